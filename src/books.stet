// All of one device's accounts, as it holds them in memory.
import time
import ./account { Account, is_petty }
import ./documents { DeviceId, Document, Refusal, Serial }
import ./scheme { Petty, Scheme }

pub type ShopId = Size
pub data AccountId { shop: ShopId, month: time.YearMonth }

AccountId is Ordered

pub data Record { account: AccountId, document: Document }

pub type Accounts = Map<AccountId, Account>

pub type Books {
  pub readonly device: DeviceId,
  pub readonly scheme: Scheme,
  pub readonly accounts: Accounts = Map(),
  last_note_number: Size = 0,
}
  // The device never rests with a shop's credit wrong for what it knows, except by a petty amount.
  claim every _, account in @accounts { account.is_settled() }
  claim all_follow(@accounts, @scheme)
  claim every method { @device == old @device and @scheme == old @scheme }

pub data Posting {
  // The records that were new, and then those that they caused. Each comes after all it rests on.
  added: List<Record> = [],
  refusal: Refusal? = none,  // Why a record was refused. Those after it weren't tried.
}

pub spec fn holds(accounts: Accounts, record: Record) -> Bool {
  accounts.get(record.account) is some(account)
    and account.documents.get(record.document.id()) == record.document
}

// The record is a slip, and no slip in its account has its number yet.
pub spec fn is_new_slip(accounts: Accounts, record: Record) -> Bool {
  record.document is :slip(_) and not has_id(accounts, record)
}

pub spec fn has_id(accounts: Accounts, record: Record) -> Bool {
  accounts.get(record.account) is some(account) and account.documents.has(record.document.id())
}

// The record is an offset, or a note that the device has just issued.
pub spec fn is_correction(accounts: Accounts, device: DeviceId, record: Record) -> Bool {
  match record.document {
    :slip(_) => false
    :offset(_) => true
    :note(note) => note.serial.device == device
      and accounts.get(record.account) is some(account)
      and account.is_fresh(note)
  }
}

// The device's last note number is the one that it had, or else one of these notes has it.
spec fn is_numbered_by(last: Size, earlier: Size, device: DeviceId, records: [Record]) -> Bool {
  last == earlier or any record in records {
    record.document is :note(note) and note.serial == Serial { device, number: last }
  }
}

// The list has each record that the accounts have gained since `earlier`, once, and no others.
spec fn lists_gains(records: [Record], accounts: Accounts, earlier: Accounts) -> Bool {
  every record: Record {
    records.count_of(record)
      == if holds(accounts, record) and not holds(earlier, record) { 1 } else { 0 }
  }
}

spec fn keeps_all(accounts: Accounts, earlier: Accounts) -> Bool {
  every id, was in earlier {
    accounts.get(id) is some(account) and account.keeps_all_of(was)
  }
}

// None of the records is held yet, and none is repeated.
spec fn are_new(records: [Record], accounts: Accounts) -> Bool {
  every record in records {
    not holds(accounts, record) and records.count_of(record) == 1
  }
}

spec fn all_follow(accounts: Accounts, scheme: Scheme) -> Bool {
  every _, account in accounts { account.chain.scheme == scheme }
}

spec fn keeps_schemes(accounts: Accounts, earlier: Accounts) -> Bool {
  every id: AccountId {
    accounts.get(id)?.chain.scheme == earlier.get(id)?.chain.scheme
  }
}

spec fn is_petty_in(accounts: Accounts, record: Record) -> Bool {
  accounts.get(record.account) is some(account) and is_petty(record.document, account.chain.scheme)
}

pub fn Books.new(device: DeviceId, take scheme: Scheme) -> Books { Books { device, scheme } }

// Takes in the records, and then settles the accounts that they changed. Settling waits until the
// end, since a slip is often followed by the note that covers it.
pub fn Books.post(edit self, records: [Record], today: time.Date) -> Posting {
  claim keeps_all(@accounts, old @accounts)
  claim if result.refusal is none {
    every record in records { holds(@accounts, record) }
  }

  claim lists_gains(result.added, @accounts, old @accounts)
  claim every record in result.added {
    records.has(record) or is_correction(@accounts, @device, record)
  }

  // It issues no petty note, and one that it holds back uses up no number.
  claim every record in result.added {
    records.has(record) or not is_petty(record.document, @scheme)
  }

  claim is_numbered_by(@last_note_number, old @last_note_number, @device, result.added)

  claim if records.size == 1 and is_new_slip(old @accounts, records[0]) { result.refusal is none }

  // A restart relies on this to tell its journal from what the replay issued.
  claim if result.refusal is none and are_new(records, old @accounts) {
    records.is_prefix_of(result.added)
  }

  // Records that the device already has cause nothing, so corrections stop when news does.
  claim if every record in records { holds(old @accounts, record) } {
    result.added.is_empty() and result.refusal is none
  }

  var posting = take_in(edit @accounts, @scheme, records)

  // After a crash, this is how the device finds its place in its own series of notes.
  @last_note_number = last_number_after(@last_note_number, @device, posting.added)

  spec before_settling = @accounts
  changed = accounts_of(posting.added)
  issued = settle_each(edit @accounts, edit @last_note_number, @device, changed, today)
  proof gains_add_up(old @accounts, posting.added, before_settling, issued, @accounts)
  posting.added.append(issued)
  posting
}

// Issues the note that the account is holding back, if any, and returns what it issued.
pub fn Books.release(edit self, id: AccountId, today: time.Date) -> List<Record> {
  require @accounts.has(id)
  claim @accounts[id].difference() == 0
  claim keeps_all(@accounts, old @accounts) and lists_gains(result, @accounts, old @accounts)
  claim every record in result { is_correction(@accounts, @device, record) }
  claim is_numbered_by(@last_note_number, old @last_note_number, @device, result)

  settle(edit @accounts, edit @last_note_number, @device, id, today, :issue)
}

// Adds each record to its account until one is refused, and settles nothing.
fn take_in(edit accounts: Accounts, scheme: Scheme, records: [Record]) -> Posting {
  proved require all_follow(accounts, scheme)
  claim keeps_all(accounts, old accounts) and all_follow(accounts, scheme)
  claim lists_gains(result.added, accounts, old accounts)
  claim every record in result.added { records.has(record) }
  claim if result.refusal is none {
    every record in records { holds(accounts, record) }
  }

  claim if result.refusal is none and are_new(records, old accounts) { result.added == records }
  claim if records.size == 1 and is_new_slip(old accounts, records[0]) { result.refusal is none }
  claim if every record in records { holds(old accounts, record) } {
    result.added.is_empty() and result.refusal is none
  }

  claim if every _, account in old accounts { account.is_settled() } {
    every id, account in accounts {
      account.is_settled() or any record in result.added { record.account == id }
    }
  }

  var added = List<Record>()
  for at, record in records {
    invariant keeps_all(accounts, old accounts) and all_follow(accounts, scheme)
    invariant lists_gains(added, accounts, old accounts)
    invariant every each in added { records.has(each) }
    invariant if are_new(records, old accounts) { added == records[..at] }
    invariant every done in records[..at] { holds(accounts, done) }
    invariant if at == 0 { identical(accounts, old accounts) }
    invariant if every _, account in old accounts { account.is_settled() } {
      every id, account in accounts {
        account.is_settled() or any each in added { each.account == id }
      }
    }

    edit account = accounts.get_or_insert_by(record.account, () => Account.new(scheme))
    is_new = account.add(record.document) catch refusal { return Posting { added, refusal } }
    if is_new { added.push(record) }
  }

  Posting { added }
}

// The accounts that the records are in, in the order in which each first comes.
fn accounts_of(records: [Record]) -> Set<AccountId> {
  claim every record in records { result.has(record.account) }
  claim result.is_empty() == records.is_empty()

  var ids = Set<AccountId>()
  for record in records { ids.add(record.account) }
  ids
}

// Settles these accounts in order, holding back petty notes, and returns what it issued.
fn settle_each(
  edit accounts: Accounts,
  edit last_number: Size,
  device: DeviceId,
  ids: Set<AccountId>,
  today: time.Date,
) -> List<Record> {
  proved require every id, account in accounts { ids.has(id) or account.is_settled() }
  claim every _, account in accounts { account.is_settled() }
  claim keeps_all(accounts, old accounts) and lists_gains(result, accounts, old accounts)
  claim keeps_schemes(accounts, old accounts)
  claim every record in result {
    is_correction(accounts, device, record) and not is_petty_in(accounts, record)
  }

  claim is_numbered_by(last_number, old last_number, device, result)
  claim if ids.is_empty() { result.is_empty() }

  var issued = List<Record>()
  for id in ids {
    invariant every other, account in accounts { _rest.has(other) or account.is_settled() }
    invariant keeps_all(accounts, old accounts) and lists_gains(issued, accounts, old accounts)
    invariant keeps_schemes(accounts, old accounts)
    invariant every record in issued {
      not _rest.has(record.account)
        and is_correction(accounts, device, record)
        and not is_petty_in(accounts, record)
    }

    invariant is_numbered_by(last_number, old last_number, device, issued)

    spec before = accounts
    more = settle(edit accounts, edit last_number, device, id, today, :hold_back)
    proof gains_add_up(old accounts, issued, before, more, accounts)
    issued.append(more)
  }

  issued
}

// Settles one account, and returns what it issued. A note takes the device's next number.
fn settle(
  edit accounts: Accounts,
  edit last_number: Size,
  device: DeviceId,
  id: AccountId,
  today: time.Date,
  petty: Petty,
) -> List<Record> {
  claim keeps_all(accounts, old accounts) and lists_gains(result, accounts, old accounts)
  claim accounts.get(id) is some(account) and account.is_settled()
  claim match petty {
    :hold_back => every record in result {
      not is_petty(record.document, accounts[id].chain.scheme)
    }
    :issue => accounts[id].difference() == 0
  }

  claim accounts.get(id)?.chain.scheme == (old accounts).get(id)?.chain.scheme
  claim every other: AccountId {
    other == id or identical(accounts.get(other), (old accounts).get(other))
  }

  claim every record in result {
    record.account == id and is_correction(accounts, device, record)
  }

  claim every record in result {
    if record.document is :note(note) {
      note.serial == Serial { device, number: old last_number + 1 }
    }
  }

  claim is_numbered_by(last_number, old last_number, device, result)

  edit account = accounts.get(id) else panic("a changed account exists")
  serial = Serial { device, number: last_number + 1 }
  issued = records_of(id, account.settle(serial, today, petty))
  last_number = last_number_after(last_number, device, issued)
  issued
}

// The device's last note number, once any of its notes among the records are counted.
fn last_number_after(earlier: Size, device: DeviceId, records: [Record]) -> Size {
  claim is_numbered_by(result, earlier, device, records)

  var last = earlier
  for record in records {
    if record.document is :note(note) and note.serial.device == device {
      last = max(last, note.serial.number)
    }
  }

  last
}

fn records_of(id: AccountId, documents: [Document]) -> List<Record> {
  claim every record: Record {
    result.count_of(record)
      == if record.account == id { documents.count_of(record.document) } else { 0 }
  }

  documents.map(document => Record { account: id, document })
}

proof fn gains_add_up(
  start: Accounts,
  first: [Record],
  middle: Accounts,
  second: [Record],
  end: Accounts,
) {
  require keeps_all(middle, start), lists_gains(first, middle, start)
  require keeps_all(end, middle), lists_gains(second, end, middle)

  claim lists_gains(first + second, end, start)
}
