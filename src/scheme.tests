test "the whole month earns the rate of the highest threshold that it reaches" {
  scheme = Scheme.standard()
  expect scheme.rebate(24_999_99) == 0
  expect scheme.rebate(25_000_00) == 250_00
  expect scheme.rebate(49_999_99) == 499_99
  expect scheme.rebate(50_000_00) == 1_000_00
  expect scheme.rebate(99_999_99) == 1_999_99
  expect scheme.rebate(1_00_000_00) == 3_500_00
}

test "a fraction of a paisa is dropped" {
  expect Scheme.standard().rebate(1_00_000_28) == 3_500_00
  expect Scheme.standard().rebate(1_00_000_29) == 3_500_01
}

test "nothing is due unless something was bought" {
  scheme = Scheme.of([Slab { from: 0, rate: 10_000 }]) else panic("one slab is in order")
  expect scheme.rebate(each(0, -1, Int.min_value())) == 0
  expect scheme.rebate(Int.max_value()) == Int.max_value()
}

test "thresholds and rates both have to rise" {
  second = each(
    Slab { from: 100, rate: 6 },
    Slab { from: 99, rate: 6 },
    Slab { from: 101, rate: 5 },
    Slab { from: 101, rate: 4 },
  )
  expect Scheme.of([Slab { from: 100, rate: 5 }, second]) is none
}

expect percent(0) == "0" and percent(350) == "3.5" and percent(10_000) == "100"
expect Slab.read("25000.50:1.25") == Slab { from: 25_000_50, rate: 125 }

expect Slab.read("92233720368547758.07:0")?.from == Int.max_value()
expect Slab.read("92233720368547758.08:0") is none

test "a slab reads back as it's written" (slab: Slab) { expect Slab.read("{slab}") == slab }

test "a slab is never rounded or guessed at" {
  text = each("", "5", "5:", ":1", "-1:1", "5:-1", "5:100.01", "5:1.234", "5.001:1", "5:1:1")
  expect Slab.read(text) is none
}

// Every text of up to five of these characters.
fn spellings() -> List<Text> {
  var texts: List<Text> = [""]
  for _ in 0..5 {
    texts = [""] + texts.flat_map(text => "01.,e+-_ ".char_list().map(char => "{text}{char}"))
  }

  texts
}

fn hundredths_in(text: Str) -> Int? { ((try text.to_float()) * 100.0).round().to_int() }

test "each half of a slab is digits, and may go on with a point and one or two more" {
  for text in spellings() {
    digits = text.skip(0, ascii_set("01"))
    is_plain = digits > 0 and ["", ".1", ".11"].has(text[digits..].replace("0", "1"))
    meant = if is_plain { hundredths_in(text) } else { none }
    expect Slab.read("{text}:1")?.from == meant
    expect Slab.read("1:{text}")?.rate == Rate.of(meant else -1)
  }
}
