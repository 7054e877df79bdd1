// Proofs that one error gets one correction, and that it's the same one on every device.
import ./account { Account }
import ./chain { has_answered, times_covered }
import ./documents { Note, Slip }

// The note was issued, and hasn't been offset.
spec fn is_effective(account: Account, note: Note) -> Bool {
  account.holds_note(note) and not account.documents.has(:offset(note.serial))
}

spec fn hold_same_notes(first: Account, second: Account) -> Bool {
  every note: Note { first.holds_note(note) == second.holds_note(note) }
}

pub proof fn one_error_gets_one_correction(
  account: Account,
  first: Note,
  second: Note,
  slip: Slip,
) {
  require account.is_settled()
  require is_effective(account, first), is_effective(account, second), first != second

  claim first.follows != second.follows
  claim not (first.covers.has(slip) and second.covers.has(slip))

  covered_twice(account.chain.notes, first, second, slip)
}

// It doesn't matter in what order the notes came, or which slips and offsets have come so far.
pub proof fn same_notes_stand(first: Account, second: Account) {
  require hold_same_notes(first, second)

  claim first.chain.notes == second.chain.notes

  chains_match_up_to(first, second, min(first.chain.notes.size, second.chain.notes.size))
}

pub proof fn same_notes_take_effect(first: Account, second: Account, note: Note) {
  require first.is_settled(), second.is_settled()
  require hold_same_notes(first, second)

  claim is_effective(first, note) == is_effective(second, note)

  same_notes_stand(first, second)
}

proof fn chains_match_up_to(first: Account, second: Account, size: Size) {
  require hold_same_notes(first, second)
  require size <= first.chain.notes.size, size <= second.chain.notes.size

  claim first.chain.notes[..size] == second.chain.notes[..size]
  claim (size == first.chain.notes.size) == (size == second.chain.notes.size)

  if size > 0 {
    chains_match_up_to(first, second, size - 1)
    prove has_answered(first.chain.notes, second.chain.notes[size - 1])
    prove has_answered(second.chain.notes, first.chain.notes[size - 1])
    prove first.chain.notes[size - 1] == second.chain.notes[size - 1]
  }

  if size < first.chain.notes.size {
    prove has_answered(second.chain.notes, first.chain.notes[size])
  }

  if size < second.chain.notes.size {
    prove has_answered(first.chain.notes, second.chain.notes[size])
  }
}

pub proof fn covered_twice(notes: [Note], first: Note, second: Note, slip: Slip) {
  require notes.has(first), notes.has(second), first != second

  claim times_covered(notes, slip) >= first.covers.count_of(slip) + second.covers.count_of(slip)
}
