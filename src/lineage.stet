// Proofs that limit the notes in an account.
//
// The notes form a tree, in which each hangs from the one that it follows. It's no deeper than
// there are slips, and if no device follows a note twice, no note has more children than there are
// devices.
import ./account { Account }
import ./agreement { covered_twice }
import ./chain { times_covered }
import ./documents { Document, Note, Serial }

// The note and all those behind it come to no more than `depth` notes.
pub spec fn is_within(account: Account, note: Note, depth: Int) -> Bool {
  decreases max(depth, 0)

  if depth <= 0 { return false }
  serial = note.follows else return true
  account.documents.get(:note(serial)) is some(:note(earlier))
    and is_within(account, earlier, depth - 1)
}

// The account has no other note from the same device that follows the same one.
pub spec fn is_only_try(account: Account, note: Note) -> Bool {
  every other: Note {
    if account.holds_note(other) and other.serial.device == note.serial.device {
      other == note or other.follows != note.follows
    }
  }
}

// The size of a full tree: devices + devices^2 + … + devices^depth.
pub spec fn most_notes(devices: Int, depth: Int) -> Int {
  decreases max(depth, 0)

  if depth <= 0 { 0 } else { devices * (1 + most_notes(devices, depth - 1)) }
}

pub spec fn note_count(account: Account) -> Int {
  account.documents.values().count(document => document is :note(_))
}

spec fn forms_tree(account: Account, devices: Size) -> Bool {
  every note: Note {
    if account.holds_note(note) { note.serial.device < devices and is_only_try(account, note) }
  }
}

pub proof fn notes_fit_in_a_tree(account: Account, devices: Size, depth: Int) {
  require every note: Note {
    if account.holds_note(note) {
      note.serial.device < devices
        and is_only_try(account, note)
        and is_within(account, note, depth)
    }
  }

  claim note_count(account) <= most_notes(devices, depth)

  count_levels(account, devices, depth)
  prove every document in account.documents.values() {
    if document is :note(note) { account.holds_note(note) }
  }
}

// The notes within this depth whose devices are numbered in `from..to`.
spec fn top_notes(account: Account, depth: Int, from: Int, to: Int) -> [Document] {
  account.documents.values().filter(
    document => document is :note(note)
      and from <= note.serial.device < to
      and is_within(account, note, depth)
  )
}

proof fn count_levels(account: Account, devices: Size, depth: Int) {
  require forms_tree(account, devices)
  decreases max(depth, 0)

  claim top_notes(account, depth, 0, devices).size <= most_notes(devices, depth)

  if depth > 0 {
    count_levels(account, devices, depth - 1)
    count_devices(account, devices, depth, devices)
  }
}

proof fn count_devices(account: Account, devices: Size, depth: Int, first: Size) {
  require forms_tree(account, devices)

  claim top_notes(account, depth, 0, first).size
    <= first * (1 + top_notes(account, depth - 1, 0, devices).size)

  if first > 0 {
    count_devices(account, devices, depth, first - 1)
    count_one_device(account, devices, depth, first - 1)
    prove top_notes(account, depth, 0, first).size
      == top_notes(account, depth, 0, first - 1).size
        + top_notes(account, depth, first - 1, first).size
  }
}

spec fn follows_of(document: Document) -> Serial? {
  if document is :note(note) { note.follows } else { none }
}

spec fn serial_of(document: Document) -> Serial? {
  if document is :note(note) { note.serial } else { none }
}

// Each of a device's notes has a different place: at the top, or below a note of the level above.
proof fn count_one_device(account: Account, devices: Size, depth: Int, device: Size) {
  require forms_tree(account, devices)

  claim top_notes(account, depth, device, device + 1).size
    <= 1 + top_notes(account, depth - 1, 0, devices).size

  own = top_notes(account, depth, device, device + 1)
  above = top_notes(account, depth - 1, 0, devices)
  places = above.map(document => serial_of(document)) + [none]
  prove account.documents.values().all_distinct(document => document)
  prove own.all_distinct(document => document)
  prove every document in own {
    document is :note(note) and account.holds_note(note) and note.serial.device == device
  }

  prove own.all_distinct(document => follows_of(document))
  prove every document in own { places.has(follows_of(document)) } by {
    if follows_of(document) is some(serial)
        and account.documents.get(:note(serial)) is some(earlier) {
      prove account.documents.values().has(earlier)
      prove above.has(earlier)
      prove serial_of(earlier) == serial
    }
  }

  pigeonhole(own, document => follows_of(document), places)
}

// Each standing note covers a slip that the others don't.
pub proof fn chain_is_no_longer_than(account: Account, slips: [Document]) {
  require every document: Document {
    if document is :slip(_) and account.holds(document) { slips.has(document) }
  }

  claim account.chain.notes.size <= slips.size

  notes = account.chain.notes
  prove every note in notes { slips.has(first_slip(note)) } by {
    prove times_covered(notes, note.covers[0]) >= 1
  }

  prove every later in 0..notes.size {
    every earlier in 0..later { first_slip(notes[earlier]) != first_slip(notes[later]) }
  } by {
    covered_twice(notes, notes[earlier], notes[later], notes[later].covers[0])
  }

  pigeonhole(notes, note => first_slip(note), slips)
}

spec fn first_slip(note: Note) -> Document {
  if note.covers.first() is some(slip) { :slip(slip) } else { :note(note) }
}

pub proof fn standing_note_is_within(account: Account, at: Size, depth: Int) {
  require at < account.chain.notes.size, at < depth

  claim is_within(account, account.chain.notes[at], depth)

  if at > 0 { standing_note_is_within(account, at - 1, depth - 1) }
}

// A number means the same note in both accounts, unless it's the one that ends `target`'s chain.
// That one may have taken the number of a note that was lost in a crash.
pub spec fn numbers_agree(source: Account, target: Account) -> Bool {
  every note: Note {
    if target.holds_note(note) and source.documents.has(:note(note.serial)) {
      source.holds_note(note) or target.chain.notes.last() == note
    }
  }
}

pub proof fn depth_carries_over(
  source: Account,
  target: Account,
  note: Note,
  depth: Int,
  more: Int,
) {
  require numbers_agree(source, target), target.holds_note(note)
  require is_within(source, note, depth), depth <= more
  decreases max(depth, 0)

  claim is_within(target, note, more)

  if note.follows is some(serial) and target.documents.get(:note(serial)) is some(:note(earlier)) {
    prove target.holds_note(earlier) and target.chain.notes.last() != earlier
    prove source.holds_note(earlier)
    depth_carries_over(source, target, earlier, depth - 1, more - 1)
  }
}
