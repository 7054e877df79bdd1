import ./model { notes_in }
import ./samples { april, day, holding_back, order, serial, slip_record }

fn note_serials(records: [Record]) -> List<Serial> { notes_in(records).map(note => note.serial) }

test "each shop and each month has its own total" {
  may = AccountId { shop: 0, month: time.YearMonth { year: 2026, month: 5 } }
  var books = Books.new(0, Scheme.standard())
  _ = books.post(
    [
      slip_record(april(0), order(0, 1, 20_000_00)),
      slip_record(april(1), order(0, 2, 30_000_00)),
      slip_record(may, order(0, 3, 20_000_00)),
    ],
    day(1),
  )
  expect books.accounts.map((id, account) => (id, account.net_credit()))
    == [(april(0), 0), (april(1), 300_00), (may, 0)]
}

test "a slip that comes with its note causes no second one" {
  var issuer = Books.new(0, Scheme.standard()), peer = Books.new(1, Scheme.standard())
  records = issuer.post([slip_record(april(0), order(0, 1, 30_000_00))], day(1)).added
  expect records.size == 2
  expect peer.post(records, day(2)) == Posting { added: records }
  expect peer.post(records, day(2)) == Posting {}
}

test "a device's notes form one series, which it picks up again from its records" {
  var books = Books.new(3, Scheme.standard())
  posting = books.post(
    [slip_record(april(0), order(3, 1, 30_000_00)), slip_record(april(1), order(3, 2, 30_000_00))],
    day(1),
  )
  expect note_serials(posting.added) == [serial(3, 1), serial(3, 2)]

  var restarted = Books.new(3, Scheme.standard())
  _ = restarted.post(posting.added, day(2))
  expect note_serials(restarted.post([slip_record(april(0), order(3, 3, 100_00))], day(2)).added)
    == [serial(3, 3)]
}

test "each shop's month waits by itself, and a note that's held back uses up no number" {
  may = AccountId { shop: 0, month: time.YearMonth { year: 2026, month: 5 } }
  var books = Books.new(0, holding_back(500_00))
  for at, account in [april(0), april(1), may] {
    record = slip_record(account, order(0, at, 30_000_00))
    expect books.post([record], day(1)).added == [record]
  }

  expect note_serials(books.post([slip_record(may, order(0, 3, 20_000_00))], day(2)).added)
    == [serial(0, 1)]
}

test "a release takes the next number, but only if a note was held back" {
  var books = Books.new(0, holding_back(500_00))
  for shop, price in [60_000_00, 500, 30_000_00, 40_000_00] {
    _ = books.post([slip_record(april(shop), order(0, shop, price))], day(1))
  }

  released = List.filled_by(4, shop => note_serials(books.release(april(shop), day(2))))
  expect released == [[], [], [serial(0, 2)], [serial(0, 3)]]
}

test "what came before a refused record is still settled" {
  var books = Books.new(0, Scheme.standard())
  posting = books.post(
    [
      slip_record(april(0), order(0, 1, 30_000_00)),
      slip_record(april(0), order(0, 1, 40_000_00)),
      slip_record(april(0), order(0, 2, 50_000_00)),
    ],
    day(1),
  )
  expect posting.refusal == :reused_serial
  expect books.accounts.get(april(0))?.net_credit() == 300_00
}
