// All of one device's accounts, as it holds them in memory.
import time
import ./account { Account }
import ./documents { DeviceId, Document, Refusal, Serial }
import ./scheme { Scheme }

pub type ShopId = Size
pub data AccountId { shop: ShopId, month: time.YearMonth }

AccountId is Ordered

pub data Record { account: AccountId, document: Document }

pub type Books {
  pub readonly device: DeviceId,
  pub readonly scheme: Scheme,
  pub readonly accounts: Map<AccountId, Account> = Map(),
  last_note_number: Size = 0,
}
  // The device never rests with a shop's credit wrong for what it knows.
  claim every _, account in @accounts { account.is_settled() }
  claim every _, account in @accounts { account.chain.scheme == @scheme }
  claim every method { @device == old @device and @scheme == old @scheme }

pub data Posting {
  // The records that were new, and then those that they caused. Each comes after all it rests on.
  added: List<Record> = [],
  refusal: Refusal? = none,  // Why a record was refused. Those after it weren't tried.
}

spec fn holds(accounts: Map<AccountId, Account>, record: Record) -> Bool {
  accounts.get(record.account) is some(account)
    and account.documents.get(record.document.id()) == record.document
}

spec fn keeps_all(accounts: Map<AccountId, Account>, earlier: Map<AccountId, Account>) -> Bool {
  every id, was in earlier {
    accounts.get(id) is some(account) and account.keeps_all_of(was)
  }
}

pub fn Books.new(device: DeviceId, take scheme: Scheme) -> Books { Books { device, scheme } }

// Takes in the records, and then settles the accounts that they changed. Settling waits until the
// end, since a slip is often followed by the note that covers it.
pub fn Books.post(edit self, records: [Record], today: time.Date) -> Posting {
  claim keeps_all(@accounts, old @accounts)
  claim if result.refusal is none {
    every record in records { holds(@accounts, record) }
  }

  // Records that the device already has cause nothing, so corrections stop when news does.
  claim if every record in records { holds(old @accounts, record) } {
    result.added.is_empty() and result.refusal is none
  }

  var posting = Posting {}, changed = Set<AccountId>()
  for at, record in records {
    invariant keeps_all(@accounts, old @accounts)
    invariant every done in records[..at] { holds(@accounts, done) }
    invariant if every each in records { holds(old @accounts, each) } {
      posting.added.is_empty() and changed.is_empty()
    }

    invariant every id, account in @accounts { changed.has(id) or account.is_settled() }

    edit account = @accounts.get_or_insert_by(record.account, () => Account.new(@scheme))
    is_new = account.add(record.document) catch refusal {
      posting.refusal = refusal
      break
    }

    if not is_new { continue }

    _ = changed.add(record.account)
    posting.added.push(record)

    // After a crash, this is how the device finds its place in its own series of notes.
    if record.document is :note(note) and note.serial.device == @device {
      @last_note_number = max(@last_note_number, note.serial.number)
    }
  }

  spec before_settling = @accounts
  for id in changed {
    invariant keeps_all(@accounts, before_settling)
    invariant every other, account in @accounts { _rest.has(other) or account.is_settled() }

    edit account = @accounts.get(id) else panic("a changed account exists")
    serial = Serial { device: @device, number: @last_note_number + 1 }
    for document in account.settle(serial, today) {
      if document is :note(_) { @last_note_number = serial.number }
      posting.added.push(Record { account: id, document })
    }
  }

  posting
}
