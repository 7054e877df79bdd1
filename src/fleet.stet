// Any number of devices under any schedule, for the rules that no one device can claim.
//
// The command doesn't use this. Its methods are all that can happen to a device, and each one calls
// the real Device, so the claims below hold after any steps in any order.
import time
import ./books { AccountId, Record }
import ./device { Batch, Device }
import ./documents { DeviceId, Slip }
import ./scheme { Scheme }

pub type Fleet {
  pub readonly devices: List<Device>,
  pub readonly entered: List<Record> = [],  // Every slip that a salesperson has entered.
}
  claim every id, device in @devices { device.books.device == id }
  claim all_genuine(@devices, @entered)
  claim every device in @devices {
    every peer, source in @devices { has_skipped_nothing(device, peer, source.disk.journal) }
  }

// A slip was really entered, and a note has been saved by its issuer, unless that's the holder.
spec fn is_genuine(devices: [Device], entered: [Record], holder: Int, record: Record) -> Bool {
  match record.document {
    :slip(_) => entered.has(record)
    :note(note) => note.serial.device == holder
      or (note.serial.device < devices.size
        and devices[note.serial.device].disk.journal.has(record))
    :offset(_) => true
  }
}

spec fn all_genuine(devices: [Device], entered: [Record]) -> Bool {
  every id, device in devices {
    every record: Record {
      if device.holds(record) { is_genuine(devices, entered, id, record) }
    }
  }
}

// The device holds all of a peer's journal before the place that it asks from, and has saved all
// before the place that it would ask from after a crash.
spec fn has_skipped_nothing(device: Device, peer: Size, journal: [Record]) -> Bool {
  read = device.request(peer).start
  saved = device.disk.cursors.get(peer) else 0
  read <= journal.size
    and saved <= journal.size
    and (every at in 0..read { device.holds(journal[at]) })
    and (every at in 0..saved { device.disk.journal.has(journal[at]) })
}

pub fn Fleet.new(size: Size, scheme: Scheme) -> Fleet {
  Fleet { devices: List.filled_by(size, id => Device.new(id, scheme)) }
}

pub fn Fleet.enter(edit self, account: AccountId, slip: Slip, today: time.Date) {
  @entered.push_unique(Record { account, document: :slip(slip) })
  @devices[slip.serial.device].enter(account, slip, today)
}

// Delivers any stretch of a journal. A journal only grows, so that covers every batch that its
// device has ever sent, however late it comes and however often.
pub fn Fleet.deliver(
  edit self,
  from: DeviceId,
  to: DeviceId,
  start: Size,
  end: Size,
  today: time.Date,
) {
  batch = Batch { start, records: copy @devices[from].disk.journal[start..end] }
  @devices[to].receive(from, batch, today)
}

pub fn Fleet.save(edit self, id: DeviceId) { @devices[id].save() }

pub fn Fleet.crash(edit self, id: DeviceId, written: Size, today: time.Date) {
  @devices[id].crash(written, today)
}

// No crash makes a device give a different note the number of one that it has shared.
pub proof fn a_number_names_one_note(
  fleet: Fleet,
  one: DeviceId,
  other: DeviceId,
  first: Record,
  second: Record,
) {
  require one < fleet.devices.size, other < fleet.devices.size
  require fleet.devices[one].holds(first), fleet.devices[other].holds(second)
  require first.account == second.account, first.document.id() == second.document.id()
  require first.document is :note(_)

  claim first == second
}

// Everything is saved, and no request would get any records.
spec fn is_quiet(fleet: Fleet) -> Bool {
  every id, device in fleet.devices {
    device.unsaved.is_empty() and every peer, source in fleet.devices {
      peer == id or device.request(peer).start == source.disk.journal.size
    }
  }
}

pub proof fn quiet_devices_agree(fleet: Fleet, one: DeviceId, other: DeviceId, record: Record) {
  require one < fleet.devices.size, other < fleet.devices.size, is_quiet(fleet)

  claim fleet.devices[one].holds(record) == fleet.devices[other].holds(record)
}
