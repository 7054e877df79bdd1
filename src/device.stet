// The rules that a salesperson's device follows to save, share and recover its records.
//
// Each device appends every record that it learns of to a journal, and asks its peers for the part
// of theirs that it hasn't read. Any request or batch may be lost, late or repeated.
import time
import ./books { AccountId, Books, Record, holds, is_correction, is_new_slip }
import ./documents { DeviceId, Slip }
import ./scheme { Scheme }

// Asks a peer for its journal from `start` on.
pub data Request { start: Size }
pub data Batch { start: Size, records: List<Record> }

// What survives a crash.
pub data Disk {
  journal: List<Record> = [],
  cursors: Map<DeviceId, Size> = Map(),  // How much of each peer's journal is in this one.
}

pub type Device {
  pub readonly books: Books,
  pub readonly disk: Disk = Disk {},
  pub readonly unsaved: List<Record> = [],
  cursors: Map<DeviceId, Size> = Map(),  // Like the disk's, but counting `unsaved` too.
}
  // The journal and what's still to be saved have each record of the accounts once, and no others.
  claim every record: Record {
    @disk.journal.count_of(record) + @unsaved.count_of(record)
      == if holds(@books.accounts, record) { 1 } else { 0 }
  }
  // A note is issued once it's saved. Nothing alters or removes it after that, not even a crash.
  claim every method { (old @disk.journal).is_prefix_of(@disk.journal) }
  claim every method {
    @books.device == old @books.device and @books.scheme == old @books.scheme
  }

pub spec fn Device.holds(self, record: Record) -> Bool { holds(@books.accounts, record) }

// Since `earlier`, the device has gained only records that it was given, and its own corrections.
pub spec fn Device.gained_only(self, given: [Record], earlier: Device) -> Bool {
  every record: Record {
    if @holds(record) and not earlier.holds(record) {
      given.has(record) or is_correction(@books.accounts, @books.device, record)
    }
  }
}

pub fn Device.new(id: DeviceId, scheme: Scheme) -> Device {
  claim result.books.device == id and result.books.scheme == scheme
  claim result.disk.journal.is_empty() and result.unsaved.is_empty()

  Device { books: Books.new(id, scheme) }
}

// Enters a slip. It's safe to enter it again, whether on this device or on another.
pub fn Device.enter(edit self, account: AccountId, slip: Slip, today: time.Date) {
  claim if succeeds { @holds(Record { account, document: :slip(slip) }) }

  claim @gained_only([Record { account, document: :slip(slip) }], old self)

  // An order or a return is never turned away, unless its number is taken.
  claim if is_new_slip(old @books.accounts, Record { account, document: :slip(slip) }) { succeeds }

  // Entering a slip again changes nothing.
  claim if (old self).holds(Record { account, document: :slip(slip) }) {
    succeeds and @unsaved == old @unsaved
  }

  @post([Record { account, document: :slip(slip) }], today)
}

// Issues the note that the account is holding back, if any, however petty it is.
pub fn Device.release(edit self, account: AccountId, today: time.Date) {
  require @books.accounts.has(account)
  claim @books.accounts[account].difference() == 0
  claim @gained_only([], old self)

  @unsaved.append(@books.release(account, today))
}

pub fn Device.request(self, peer: DeviceId) -> Request { Request { start: @cursor(peer) } }

pub fn Device.answer(self, request: Request) -> Batch {
  require request.start <= @disk.journal.size

  // Only what's saved is shared. Otherwise a crash could make the device forget a note that a peer
  // has, and give its number to a different one.
  claim result.start == request.start and result.records == @disk.journal[request.start..]

  Batch { start: request.start, records: copy @disk.journal[request.start..] }
}

pub fn Device.receive(edit self, peer: DeviceId, batch: Batch, today: time.Date) {
  claim if succeeds and batch.start <= (old self).cursor(peer) {
    @cursor(peer) >= batch.start + batch.records.size
      and every record in batch.records { @holds(record) }
  }

  claim @gained_only(batch.records, old self)

  // A batch that comes again causes nothing.
  claim if every record in batch.records { (old self).holds(record) } {
    succeeds and @unsaved == old @unsaved
  }

  // This answers a request from before a crash, and rests on records that the crash lost.
  if batch.start > @cursor(peer) { return }

  @post(batch.records, today)
  @cursors[peer] = max(@cursor(peer), batch.start + batch.records.size)
}

// The cursors are written last, so that they never count a record that a crash could lose.
pub fn Device.save(edit self) {
  claim @disk.journal == old @disk.journal + old @unsaved and @unsaved.is_empty()

  @disk.journal.append(replace(edit @unsaved, []))
  @disk.cursors = @cursors
}

// Loses power during a save, with only `written` of the unsaved records on the disk, and restarts
// from the disk alone. If the save cut a correction short, the restart finishes it.
pub fn Device.crash(edit self, written: Size, today: time.Date) {
  require written <= @unsaved.size
  claim @disk.journal == old @disk.journal + (old @unsaved)[..written]
  claim every record in @disk.journal { @holds(record) }
  claim every record in @unsaved { is_correction(@books.accounts, @books.device, record) }
  claim @gained_only([], old self)

  @disk.journal.extend(@unsaved[..written])
  @books = Books.new(@books.device, @books.scheme)
  @cursors = @disk.cursors

  var replayed = @books.post(@disk.journal, today)
  if replayed.refusal is not none { panic("the journal holds only records that were accepted") }
  spec added = replayed.added
  @unsaved = replayed.added.split_off(@disk.journal.size)
  prove added == @disk.journal + @unsaved
  prove every record: Record {
    added.count_of(record) == @disk.journal.count_of(record) + @unsaved.count_of(record)
  }

  // So what's left to save is none of the journal, but only what the restart issued.
  prove every record in @unsaved { not @disk.journal.has(record) }
}

fn Device.cursor(self, peer: DeviceId) -> Size { @cursors.get(peer) else 0 }

fn Device.post(edit self, records: [Record], today: time.Date) {
  posting = @books.post(records, today)
  @unsaved.extend(posting.added)
  if posting.refusal is some(refusal) { fail refusal }
}
