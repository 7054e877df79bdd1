// The notes that stand for one shop's month, each following the one before it.
//
// Devices that are out of touch can each issue a note that follows the same one. Those notes
// overlap, since they correct the same credit. Only the best ranked stands, and the others fall
// with every note that follows them. Learning of more notes can only add rivals, so a note that
// has fallen never stands again, and the chain doesn't depend on the order in which notes arrive.
import time
import ./documents { Note, Refusal, Serial, Slip }
import ./money { Paise }
import ./scheme { Petty, Scheme }

pub type Chain {
  pub readonly scheme: Scheme,
  pub readonly notes: List<Note> = [],
  pub readonly uncovered: List<Slip> = [],  // The slips that no standing note covers.
  pub readonly purchases: Paise = 0,        // The total of every slip, covered or not.
}
  claim @purchases == covered_value(@notes) + @uncovered.sum(slip => slip.value())
  claim every at, note in @notes {
    note.follows == serial_before(@notes, at) and not note.covers.is_empty()
  }
  claim every later in 0..@notes.size {
    every earlier in 0..later { @notes[earlier].serial != @notes[later].serial }
  }
  // Up to any note, the chain adds up to its slips and to the rebate that's due on them.
  claim every size in 0..=@notes.size {
    covered_value(@notes[..size]) == purchases_before(@notes, size)
      and @notes[..size].sum(note => note.amount) == @scheme.rebate(purchases_before(@notes, size))
  }
  claim every method { @scheme == old @scheme }

spec fn covered_value(notes: [Note]) -> Int {
  notes.sum(note => note.covers.sum(slip => slip.value()))
}

pub spec fn times_covered(notes: [Note], slip: Slip) -> Int {
  notes.sum(note => note.covers.count_of(slip))
}

pub spec fn Chain.times_held(self, slip: Slip) -> Int {
  times_covered(@notes, slip) + @uncovered.count_of(slip)
}

// Which of two overlapping notes stands, as README.md words it.
pub spec fn beats(note: Note, rival: Note) -> Bool {
  if note.date != rival.date { return note.date < rival.date }
  if note.covers.size != rival.covers.size { return note.covers.size > rival.covers.size }
  if note.serial.device != rival.serial.device { return note.serial.device < rival.serial.device }
  note.serial.number < rival.serial.number
}

// If the note follows one of these notes, or is a first correction, then the one that stands in its
// place is either that note or one that beats it.
pub spec fn has_answered(notes: [Note], note: Note) -> Bool {
  every at in 0..=notes.size {
    if note.follows == serial_before(notes, at) {
      at < notes.size and (notes[at] == note or beats(notes[at], note))
    }
  }
}

fn serial_before(notes: [Note], at: Size) -> Serial? {
  if at == 0 { none } else { notes[at - 1].serial }
}

fn purchases_before(notes: [Note], at: Size) -> Paise {
  if at == 0 { 0 } else { notes[at - 1].purchases }
}

pub fn Chain.new(scheme: Scheme) -> Chain { Chain { scheme } }

// The total of the standing notes.
pub fn Chain.credit(self) -> Paise {
  claim result == @notes.sum(note => note.amount)

  @scheme.rebate(purchases_before(@notes, @notes.size))
}

pub fn Chain.add_slip(edit self, slip: Slip) {
  @uncovered.push(slip)
  @purchases += slip.value()
}

// What the standing notes are short of the rebate due. It's below zero if they give too much.
pub spec fn Chain.difference(self) -> Int { @scheme.rebate(@purchases) - @credit() }

// Adds the note that brings the credit to what's due and returns it, unless the credit is right or
// the note is held back. Its slips then wait among the uncovered ones.
pub fn Chain.correct(
  edit self,
  serial: Serial,
  today: time.Date,
  petty: Petty = :hold_back,
) -> Note? {
  proved require every note in @notes { note.serial != serial }
  claim every slip: Slip { @times_held(slip) == (old self).times_held(slip) }
  claim (result is none) == ((old self).difference().abs() < @scheme.least_note(petty))
  claim if result is some(note) {
    note.amount == (old self).difference() and @difference() == 0
  }

  claim @purchases == old @purchases
  claim if result is some(note) {
    @notes == old @notes + [note] and note.amount != 0 and note.covers == old @uncovered
  } else {
    identical(self, old self)
  }

  claim if result is some(note) {
    has_answered(@notes, note) and every other: Note {
      if has_answered(old @notes, other) and other.follows != serial {
        has_answered(@notes, other) and other.follows != note.follows
      }
    }
  }

  amount = @scheme.rebate(@purchases) - @credit()
  if amount.abs() < @scheme.least_note(petty) { return none }

  note = Note {
    serial,
    date: today,
    follows: serial_before(@notes, @notes.size),
    covers: @uncovered,
    purchases: @purchases,
    amount,
  }

  @notes.push(note)
  @uncovered.clear()
  note
}

// Takes in a note that was issued before, here or elsewhere. Returns the notes that fall as a
// result: this one if it loses, and otherwise the ones that it displaces.
pub fn Chain.offer(edit self, note: Note) -> List<Note> {
  proved require every other in @notes { other.serial != note.serial }
  claim every slip: Slip { @times_held(slip) == (old self).times_held(slip) }
  claim if fails { identical(self, old self) }
  claim @purchases == old @purchases
  claim if succeeds {
    (result == [note] and identical(self, old self))
      or (@notes.last() == note and @notes[..@notes.size - 1] + result == old @notes)
  }

  claim if succeeds and note.follows != note.serial { has_answered(@notes, note) }
  claim every other: Note {
    if has_answered(old @notes, other) and other.follows != note.serial {
      has_answered(@notes, other)
    }
  }

  at = @place_after(note.follows) else return [note]
  if @notes.get(at) is some(rival) and not outranks(note, rival) { return [note] }

  var uncovered = slips_in(@notes[at..]) + @uncovered
  remove_each(edit uncovered, note.covers)
  if not @adds_up(note, purchases_before(@notes, at)) { fail Refusal.wrong_amount }

  displaced = @notes.split_off(at)
  @notes.push(note)
  @uncovered = uncovered
  displaced
}

// Where a note that follows this one would stand, or none if this one doesn't stand.
fn Chain.place_after(self, follows: Serial?) -> Size? {
  serial = follows else return 0
  at = try @notes.find_last_where(note => note.serial == serial)
  at + 1
}

// The earlier note wins, since the shop has had it longer, and then the one with more evidence.
// Any fixed order would give the right credit, so a device with a wrong clock does no harm.
fn outranks(note: Note, rival: Note) -> Bool {
  claim result == beats(note, rival)

  (note.date, -note.covers.size, note.serial) < (rival.date, -rival.covers.size, rival.serial)
}

fn Chain.adds_up(self, note: Note, earlier_purchases: Paise) -> Bool {
  not note.covers.is_empty()
    and note.purchases == earlier_purchases + note.covers.sum(slip => slip.value())
    and note.amount == @scheme.rebate(note.purchases) - @scheme.rebate(earlier_purchases)
}

fn slips_in(notes: [Note]) -> List<Slip> {
  claim result.sum(slip => slip.value()) == covered_value(notes)
  claim every slip: Slip { result.count_of(slip) == times_covered(notes, slip) }

  notes.flat_map(note => note.covers)
}

fn remove_each(edit slips: List<Slip>, unwanted: [Slip]) {
  claim if succeeds {
    slips.sum(slip => slip.value())
      == (old slips).sum(slip => slip.value()) - unwanted.sum(slip => slip.value())
  }

  claim if succeeds {
    every slip: Slip {
      slips.count_of(slip) == (old slips).count_of(slip) - unwanted.count_of(slip)
    }
  }

  for slip in unwanted {
    at = slips.find(slip) else fail Refusal.unknown_evidence
    _ = slips.remove(at)
  }
}
