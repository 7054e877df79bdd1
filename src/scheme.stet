// The rebate that a shop is due on a month's purchases, and the least that's worth a note.
import ./money { Paise, Price, parse_hundredths }

// A rate in hundredths of a percent.
pub type Rate = Int where 0 <= it <= 10_000
pub type Threshold = Paise where it >= 0

// Once the month's purchases reach `from`, all of them earn `rate`.
pub data Slab { from: Threshold, rate: Rate }

type Hundredths = Decimal(2)

pub fn percent(rate: Rate) -> Text { Hundredths.units(rate).text().without_trailing_zeros() }

// A slab is written as RUPEES:PERCENT.
pub Slab is Shown {
  fn text(self) -> Text { "{Hundredths.units(@from)}:{percent(@rate)}" }
}

pub Slab is FromText {
  misfit = "must be RUPEES:PERCENT in plain digits, with at most two decimals each, as in 25000:1.5"

  fn read(text: Str) -> Slab? {
    (from, some(rate)) = text.cut(':') else return none
    Slab {
      from: try Threshold.of(try parse_hundredths(from)),
      rate: try Rate.of(try parse_hundredths(rate)),
    }
  }
}

pub type Scheme {
  pub readonly slabs: List<Slab>,
  pub min_note: Price = 1,  // A note for less is held back. No note is for less than a paisa.
}
  claim rises(@slabs)

spec fn rises(slabs: [Slab]) -> Bool {
  every later in 0..slabs.size {
    every earlier in 0..later {
      slabs[earlier].from < slabs[later].from and slabs[earlier].rate < slabs[later].rate
    }
  }
}

// Returns none unless each slab has a higher threshold and a higher rate than the one before it.
pub fn Scheme.of(slabs: [Slab]) -> Scheme? {
  claim if result is some(scheme) {
    scheme.slabs == slabs and scheme.min_note == 1
  } else {
    not rises(slabs)
  }

  for at in 1..slabs.size {
    if slabs[at - 1].from >= slabs[at].from or slabs[at - 1].rate >= slabs[at].rate { return none }
  }

  Scheme { slabs: copy slabs }
}

pub fn Scheme.standard() -> Scheme {
  Scheme {
    slabs: [
      Slab { from: 25_000_00, rate: 100 },
      Slab { from: 50_000_00, rate: 200 },
      Slab { from: 1_00_000_00, rate: 350 },
    ],
  }
}

// What to do with a note for less than the scheme's minimum.
pub type Petty = hold_back | issue

pub fn Scheme.least_note(self, petty: Petty) -> Price {
  match petty {
    :hold_back => @min_note
    :issue => 1
  }
}

pub fn Scheme.rate(self, purchases: Paise) -> Rate {
  // It's the best rate that the purchases have reached, or 0 if they have reached none.
  claim every slab in @slabs {
    if slab.from <= purchases { slab.rate <= result }
  }

  claim result == 0 or any slab in @slabs { slab.from <= purchases and slab.rate == result }

  at = @slabs.find_last_where(slab => slab.from <= purchases) else return 0
  @slabs[at].rate
}

// Purchases are below zero on a device that has seen a return but not yet its order.
pub fn Scheme.rebate(self, purchases: Paise) -> Paise {
  claim result * 10_000 <= purchases * @rate(purchases) < (result + 1) * 10_000

  // The shop never owes anything, and never gets more than it spent.
  claim 0 <= result <= max(purchases, 0)

  Int(i128(purchases) * @rate(purchases) / 10_000)
}

pub proof fn buying_more_never_earns_less(scheme: Scheme, less: Paise, more: Paise) {
  require less <= more

  claim scheme.rebate(less) <= scheme.rebate(more)
}
