// Proofs that a device's own notes stay inside the tree that lineage.stet counts.
import ./account { Account }
import ./books { AccountId, Record, has_id, is_correction }
import ./device { Device }
import ./documents { Document, Note }
import ./lineage {
  chain_is_no_longer_than, depth_carries_over, is_only_try, is_within, numbers_agree,
  standing_note_is_within,
}

pub spec fn slips_for(entered: [Record], id: AccountId) -> [Document] {
  entered.filter(record => record.account == id).map(record => record.document)
}

// The device has followed no note twice, and none of its notes is deeper than there are slips.
pub spec fn is_restrained(device: Device, entered: [Record]) -> Bool {
  opaque
  every id, account in device.books.accounts {
    every note: Note {
      if account.holds_note(note) and note.serial.device == device.books.device {
        is_only_try(account, note) and is_within(account, note, slips_for(entered, id).size)
      }
    }
  }
}

// Each note that's new to the device is one that it has just issued, or else another device's,
// with a number that it hadn't seen. Each slip has been entered.
pub spec fn is_fair_step(before: Device, after: Device, entered: [Record]) -> Bool {
  after.books.device == before.books.device and every record: Record {
    if after.holds(record) {
      match record.document {
        :slip(_) => entered.has(record)
        :note(note) => before.holds(record)
          or is_correction(after.books.accounts, after.books.device, record)
          or (note.serial.device != after.books.device
            and not has_id(before.books.accounts, record))
        :offset(_) => true
      }
    }
  }
}

pub proof fn stays_restrained(before: Device, after: Device, earlier: [Record], entered: [Record]) {
  require is_restrained(before, earlier), earlier.is_prefix_of(entered)
  require is_fair_step(before, after, entered)

  claim is_restrained(after, entered)

  prove every id, account in after.books.accounts {
    every note: Note {
      if account.holds_note(note) and note.serial.device == after.books.device {
        is_only_try(account, note) and is_within(account, note, slips_for(entered, id).size)
      }
    }
  } by {
    if before.holds(Record { account: id, document: :note(note) }) {
      old_note_is_restrained(before, after, earlier, entered, id, note)
    } else {
      new_note_is_restrained(before, after, entered, id, note)
    }
  }
}

proof fn new_note_is_restrained(
  before: Device,
  after: Device,
  entered: [Record],
  id: AccountId,
  note: Note,
) {
  require is_fair_step(before, after, entered), note.serial.device == after.books.device
  require after.holds(Record { account: id, document: :note(note) })
  require not before.holds(Record { account: id, document: :note(note) })

  claim is_only_try(after.books.accounts[id], note)
  claim is_within(after.books.accounts[id], note, slips_for(entered, id).size)

  account = after.books.accounts[id]
  slips = slips_for(entered, id)
  prove account.is_fresh(note)
  prove every document: Document {
    if document is :slip(_) and account.holds(document) { slips.has(document) }
  } by {
    prove after.holds(Record { account: id, document })
    prove entered.filter(record => record.account == id).has(Record { account: id, document })
  }

  chain_is_no_longer_than(account, slips)
  standing_note_is_within(account, account.chain.notes.size - 1, slips.size)
}

proof fn old_note_is_restrained(
  before: Device,
  after: Device,
  earlier: [Record],
  entered: [Record],
  id: AccountId,
  note: Note,
) {
  require is_restrained(before, earlier), earlier.is_prefix_of(entered)
  require is_fair_step(before, after, entered), note.serial.device == after.books.device
  require after.holds(Record { account: id, document: :note(note) })
  require before.holds(Record { account: id, document: :note(note) })

  claim is_only_try(after.books.accounts[id], note)
  claim is_within(after.books.accounts[id], note, slips_for(entered, id).size)

  source = before.books.accounts[id]
  target = after.books.accounts[id]
  prove is_only_try(source, note) and is_within(source, note, slips_for(earlier, id).size)
  prove every other: Note {
    if target.holds_note(other) {
      source.holds_note(other)
        or target.is_fresh(other)
        or (other.serial.device != note.serial.device
          and not source.documents.has(:note(other.serial)))
    }
  } by {
    prove after.holds(Record { account: id, document: :note(other) })
  }

  prove entered == earlier + entered[earlier.size..]
  prove slips_for(earlier, id).size <= slips_for(entered, id).size
  depth_carries_over(source, target, note, slips_for(earlier, id).size, slips_for(entered, id).size)
}
