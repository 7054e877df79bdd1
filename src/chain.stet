// The notes that stand for one shop's month, each following the one before it.
import time
import ./documents { Note, Serial, Slip }
import ./money { Paise }
import ./scheme { Scheme }

pub type Chain {
  pub readonly scheme: Scheme,
  pub readonly notes: List<Note> = [],
  pub readonly uncovered: List<Slip> = [],  // The slips that no standing note covers.
  pub readonly purchases: Paise = 0,        // The total of every slip, covered or not.
}
  claim @purchases == covered_value(@notes) + @uncovered.sum(slip => slip.value())
  claim every at, note in @notes {
    note.follows == serial_before(@notes, at) and not note.covers.is_empty()
  }
  // Up to any note, the chain adds up to its slips and to the rebate that's due on them.
  claim every size in 0..=@notes.size {
    covered_value(@notes[..size]) == purchases_before(@notes, size)
      and @notes[..size].sum(note => note.amount) == @scheme.rebate(purchases_before(@notes, size))
  }

spec fn covered_value(notes: [Note]) -> Int {
  notes.sum(note => note.covers.sum(slip => slip.value()))
}

fn serial_before(notes: [Note], at: Size) -> Serial? {
  if at == 0 { none } else { notes[at - 1].serial }
}

fn purchases_before(notes: [Note], at: Size) -> Paise {
  if at == 0 { 0 } else { notes[at - 1].purchases }
}

pub fn Chain.new(scheme: Scheme) -> Chain { Chain { scheme } }

// The total of the standing notes.
pub fn Chain.credit(self) -> Paise {
  claim result == @notes.sum(note => note.amount)

  @scheme.rebate(purchases_before(@notes, @notes.size))
}

pub fn Chain.add_slip(edit self, slip: Slip) {
  @uncovered.push(slip)
  @purchases += slip.value()
}

// Adds the note that brings the credit to what's due and returns it, unless the credit is right.
pub fn Chain.correct(edit self, serial: Serial, today: time.Date) -> Note? {
  claim @credit() == @scheme.rebate(@purchases)
  claim @purchases == old @purchases
  claim if result is some(note) {
    @notes == old @notes + [note] and note.amount != 0 and note.covers == old @uncovered
  } else {
    identical(self, old self)
  }

  amount = @scheme.rebate(@purchases) - @credit()
  if amount == 0 { return none }

  note = Note {
    serial,
    date: today,
    follows: serial_before(@notes, @notes.size),
    covers: @uncovered,
    purchases: @purchases,
    amount,
  }

  @notes.push(note)
  @uncovered.clear()
  note
}
