// Any number of devices under any schedule, for the rules that no one device can claim.
//
// The command doesn't use this. Its methods are all that can happen to a device, and each one calls
// the real Device, so the claims below hold after any steps in any order.
import time
import ./books { AccountId, Record }
import ./device { Batch, Device }
import ./documents { DeviceId, Note, Slip }
import ./lineage {
  depth_carries_over, is_only_try, is_within, most_notes, note_count, notes_fit_in_a_tree,
}
import ./restraint { is_restrained, slips_for, stays_restrained }
import ./scheme { Scheme }

pub type Fleet {
  pub readonly devices: List<Device>,
  pub readonly entered: List<Record> = [],  // Every slip that a salesperson has entered.
}
  claim every id, device in @devices { device.books.device == id }
  claim all_genuine(@devices, @entered)
  claim every device in @devices {
    every peer, source in @devices { has_skipped_nothing(device, peer, source.disk.journal) }
  }
  claim every device in @devices { is_restrained(device, @entered) }

// A slip was really entered, and a note has been saved by its issuer, unless that's the holder.
spec fn is_genuine(devices: [Device], entered: [Record], holder: Int, record: Record) -> Bool {
  match record.document {
    :slip(_) => entered.has(record)
    :note(note) => note.serial.device == holder
      or (note.serial.device < devices.size
        and devices[note.serial.device].disk.journal.has(record))
    :offset(_) => true
  }
}

spec fn all_genuine(devices: [Device], entered: [Record]) -> Bool {
  every id, device in devices {
    every record: Record {
      if device.holds(record) { is_genuine(devices, entered, id, record) }
    }
  }
}

// The device holds all of a peer's journal before the place that it asks from, and has saved all
// before the place that it would ask from after a crash.
spec fn has_skipped_nothing(device: Device, peer: Size, journal: [Record]) -> Bool {
  read = device.request(peer).start
  saved = device.disk.cursors.get(peer) else 0
  read <= journal.size
    and saved <= journal.size
    and (every at in 0..read { device.holds(journal[at]) })
    and (every at in 0..saved { device.disk.journal.has(journal[at]) })
}

pub fn Fleet.new(size: Size, scheme: Scheme) -> Fleet {
  Fleet { devices: List.filled_by(size, id => Device.new(id, scheme)) }
}

pub fn Fleet.enter(edit self, who: DeviceId, account: AccountId, slip: Slip, today: time.Date) {
  claim if succeeds {
    @devices[who].holds(Record { account, document: :slip(slip) })
  }

  claim every id, device in @devices { is_restrained(device, @entered) } by {
    stays_restrained((old @devices)[id], device, old @entered, @entered)
  }

  @entered.push_unique(Record { account, document: :slip(slip) })
  @devices[who].enter(account, slip, today)
}

// Delivers any stretch of a journal. A journal only grows, so that covers every batch that its
// device has ever sent, however late it comes and however often.
pub fn Fleet.deliver(
  edit self,
  from: DeviceId,
  to: DeviceId,
  start: Size,
  end: Size,
  today: time.Date,
) {
  require from < @devices.size, to < @devices.size

  // This restates Fleet's claim, whose search is too long without the lemma.
  claim all_genuine(@devices, @entered) by {
    stays_genuine(
      old @devices,
      @devices,
      @entered,
      from,
      to,
      (old @devices)[from].disk.journal[start..end],
    )
  }

  batch = Batch { start, records: copy @devices[from].disk.journal[start..end] }
  prove every record in batch.records { is_fit_for(@devices[to], @entered, record) } by {
    prove @devices[from].disk.journal.count_of(record) > 0
    prove is_genuine(@devices, @entered, from, record)
    if record.document is :note(note) { issuer_holds(self, from, record.account, note) }
  }

  receive(edit @devices[to], from, batch, today, proof_only(@entered))
}

// A device that gains only records from a saved journal, and its own corrections, has none made up.
proof fn stays_genuine(
  before: [Device],
  after: [Device],
  entered: [Record],
  from: DeviceId,
  to: DeviceId,
  given: [Record],
) {
  require from < before.size, to < before.size, after.size == before.size
  require all_genuine(before, entered), after[to].books.device == to
  require every record in given { before[from].disk.journal.has(record) }
  require after[to].gained_only(given, before[to])
  require after[to].disk.journal == before[to].disk.journal
  require every id in 0..before.size { id == to or identical(after[id], before[id]) }

  claim all_genuine(after, entered)

  // What the sender has saved is genuine for any holder.
  prove every record in given { is_genuine(before, entered, to, record) } by {
    prove before[from].disk.journal.count_of(record) > 0
    prove is_genuine(before, entered, from, record)
  }
}

// A slip has been entered, and a note in the device's own name is one that it already holds.
spec fn is_fit_for(device: Device, entered: [Record], record: Record) -> Bool {
  match record.document {
    :slip(_) => entered.has(record)
    :note(note) => note.serial.device != device.books.device or device.holds(record)
    :offset(_) => true
  }
}

fn receive(
  edit device: Device,
  from: DeviceId,
  batch: Batch,
  today: time.Date,
  entered: ProofOnly<[Record]>,
) {
  proved require is_restrained(device, entered)
  proved require every record: Record {
    if device.holds(record) { is_fit_for(device, entered, record) }
  }

  proved require every record in batch.records { is_fit_for(device, entered, record) }
  claim is_restrained(device, entered) by { stays_restrained(old device, device, entered, entered) }

  device.receive(from, batch, today)
}

pub fn Fleet.release(edit self, id: DeviceId, account: AccountId, today: time.Date) {
  @devices[id].release(account, today)
  proof stays_restrained((old @devices)[id], @devices[id], @entered, @entered)
}

pub fn Fleet.save(edit self, id: DeviceId) { @devices[id].save() }

pub fn Fleet.crash(edit self, id: DeviceId, written: Size, today: time.Date) {
  @devices[id].crash(written, today)
  proof stays_restrained((old @devices)[id], @devices[id], @entered, @entered)

  // A restart goes back to the places that it had saved, and still holds all that's before them.
  prove every peer, source in old @devices {
    has_skipped_nothing(@devices[id], peer, source.disk.journal)
  } by {
    prove has_skipped_nothing((old @devices)[id], peer, source.disk.journal)
    prove @devices[id].request(peer).start == ((old @devices)[id].disk.cursors.get(peer) else 0)
  }
}

// No crash makes a device give a different note the number of one that it has shared.
pub proof fn a_number_names_one_note(
  fleet: Fleet,
  one: DeviceId,
  other: DeviceId,
  first: Record,
  second: Record,
) {
  require one < fleet.devices.size, other < fleet.devices.size
  require fleet.devices[one].holds(first), fleet.devices[other].holds(second)
  require first.account == second.account, first.document.id() == second.document.id()
  require first.document is :note(_)

  claim first == second
}

// Everything is saved, and no request would get any records.
spec fn is_quiet(fleet: Fleet) -> Bool {
  every id, device in fleet.devices {
    device.unsaved.is_empty() and every peer, source in fleet.devices {
      peer == id or device.request(peer).start == source.disk.journal.size
    }
  }
}

pub proof fn quiet_devices_agree(fleet: Fleet, one: DeviceId, other: DeviceId, record: Record) {
  require one < fleet.devices.size, other < fleet.devices.size, is_quiet(fleet)

  claim fleet.devices[one].holds(record) == fleet.devices[other].holds(record)
}

// However long the schedule, only a new slip raises the limit on an account's notes. Each note has
// at most one offset, so corrections stop when the slips do.
pub proof fn notes_are_finite(fleet: Fleet, holder: DeviceId, id: AccountId) {
  require holder < fleet.devices.size, fleet.devices[holder].books.accounts.has(id)

  claim note_count(fleet.devices[holder].books.accounts[id])
    <= most_notes(fleet.devices.size, slips_for(fleet.entered, id).size)

  account = fleet.devices[holder].books.accounts[id]
  depth = slips_for(fleet.entered, id).size
  prove every note: Note {
    if account.holds_note(note) {
      note.serial.device < fleet.devices.size
        and is_only_try(account, note)
        and is_within(account, note, depth)
    }
  } by {
    issuer_holds(fleet, holder, id, note)
    source = fleet.devices[note.serial.device].books.accounts[id]
    prove is_only_try(source, note) and is_within(source, note, depth)
    prove every other: Note {
      if account.holds_note(other) and other.serial.device == note.serial.device {
        source.holds_note(other)
      }
    } by {
      issuer_holds(fleet, holder, id, other)
    }

    prove every other: Note {
      if account.holds_note(other) and source.documents.has(:note(other.serial)) {
        source.holds_note(other)
      }
    } by {
      a_number_names_one_note(
        fleet,
        holder,
        note.serial.device,
        Record { account: id, document: :note(other) },
        Record { account: id, document: source.documents[:note(other.serial)] },
      )
    }

    depth_carries_over(source, account, note, depth, depth)
  }

  notes_fit_in_a_tree(account, fleet.devices.size, depth)
}

proof fn issuer_holds(fleet: Fleet, holder: DeviceId, id: AccountId, note: Note) {
  require holder < fleet.devices.size
  require fleet.devices[holder].holds(Record { account: id, document: :note(note) })

  claim note.serial.device < fleet.devices.size
    and fleet.devices[note.serial.device].holds(Record { account: id, document: :note(note) })

  record = Record { account: id, document: :note(note) }
  prove is_genuine(fleet.devices, fleet.entered, holder, record)
  if note.serial.device != holder {
    prove fleet.devices[note.serial.device].disk.journal.count_of(record) > 0
  }
}
