// The spec's rules, written the slow and obvious way, from the documents or a diary's rows alone.
import ./books { AccountId, Record }
import ./diary { Details, Row }
import ./documents { Note, Slip }
import ./scheme { Slab }

pub const standard_slabs: List<Slab> = [
  Slab { from: 25_000_00, rate: 100 },
  Slab { from: 50_000_00, rate: 200 },
  Slab { from: 1_00_000_00, rate: 350 },
]

// The most that any slab offers on these purchases. The slabs can be in any order.
pub fn rebate_due(slabs: [Slab], purchases: Int) -> Int {
  var best = 0
  for slab in slabs {
    if purchases >= slab.from { best = max(best, purchases * slab.rate / 10_000) }
  }

  best
}

// Starting from the month's first correction, the best of the notes that follow each one.
fn standing(notes: [Note]) -> List<Note> {
  var chain = List<Note>()
  loop {
    var rivals = notes.filter(note => note.follows == chain.last()?.serial)
    earliest = rivals.map(note => note.date).min() else return chain
    rivals.retain(note => note.date == earliest)
    most = rivals.map(note => note.covers.size).max()
    rivals.retain(note => note.covers.size == most)
    chain.push(rivals.sorted_by(note => note.serial.device)[0])
  }
}

pub fn notes_in(journal: [Record]) -> List<Note> {
  journal.filter_map(record => if record.document is :note(note) { note } else { none })
}

// Each device's notes are numbered 1, 2, 3 and so on.
fn expect_no_skipped_numbers(notes: [Note]) {
  for _, own in notes.group_by(note => note.serial.device) {
    expect own.map(note => note.serial.number).sorted() == List.filled_by(own.size, at => at + 1)
  }
}

// What each account's notes and offsets are short of the rebate due on its slips.
pub fn differences(journal: [Record], slabs: [Slab]) -> List<Int> {
  journal.group_by(record => record.account).map((_, records) => {
    purchases = records.sum(record => record.document.purchases())
    rebate_due(slabs, purchases) - records.sum(record => record.document.credit())
  })
}

// Expects a journal to hold each of these slips once and no others, and to settle them exactly.
pub fn expect_reconciled(journal: [Record], slips: [(AccountId, Slip)], slabs: [Slab]) {
  expect_no_skipped_numbers(notes_in(journal))

  var accounts = Set.of(slips.map(((account, _)) => account))
  for record in journal { _ = accounts.add(record.account) }

  for account in accounts {
    var held = List<Slip>(), issued = List<Note>(), notes = List<Note>(), credit = 0
    for record in journal.filter(record => record.account == account) {
      match record.document {
        :slip(slip) => held.push(slip)
        :note(note) => {
          issued.push(note)
          notes.push(note)
          credit += note.amount
        }
        :offset(offset) => {
          expect notes.count(note => note.serial == offset.note and note.amount == -offset.amount)
            == 1
          notes.retain(note => note.serial != offset.note)
          credit += offset.amount
        }
      }
    }

    made = slips.filter_map(((owner, slip)) => if owner == account { slip } else { none })
    expect held.sorted_by(slip => slip.serial) == made.sorted_by(slip => slip.serial)
    purchases = made.sum(slip => if slip.kind is :order { slip.price } else { -slip.price })
    expect credit == rebate_due(slabs, purchases)

    // Of the notes that are left, no two correct the same credit or rest on the same slip.
    for note in notes {
      expect notes.count(other => other.follows == note.follows) == 1
    }

    expect Set.of(notes) == Set.of(standing(issued))

    for slip in held {
      expect notes.sum(note => note.covers.count(each => each == slip)) <= 1
    }
  }
}

// The rows that are the first to use their number.
pub fn first_uses(rows: [Row]) -> List<(Row, Details)> {
  var firsts = List<(Row, Details)>()
  for row in rows {
    if row.event is :slip(slip) and firsts.all(((_, first)) => first.number != slip.number) {
      firsts.push((row, slip))
    }
  }

  firsts
}

pub fn may_follow(above: [Row], row: Row) -> Bool {
  if above.any(earlier => earlier.date > row.date) { return false }
  if above.last()?.date.plus_days(366) is some(latest) and row.date > latest { return false }
  :slip(slip) = row.event else return row.event != :meet(row.person)

  slips = first_uses(copy above + [row]).map(((_, first)) => first)
  if not slips.has(slip) { return false }
  if slip.kind is :order { return true }

  returns = slips.filter(other => other.kind is :goods_returned and other.subject == slip.subject)
  slips.any(
    order => order.kind is :order
      and order.number == slip.subject
      and order.price >= returns.sum(each => each.price)
  )
}

// Each statement's title, purchases and credit, which don't depend on who did or heard what.
pub fn statements_for(rows: [Row], slabs: [Slab]) -> List<(Text, Int, Int)> {
  firsts = first_uses(rows)
  var bought = Map<Text, Int>()
  for (row, order) in firsts {
    if order.kind is not :order { continue }

    edit total = bought.get_or_insert("{order.subject}, {row.date.year_month()}, in rupees", 0)
    total += order.price
    for (_, other) in firsts {
      if other.kind is :goods_returned and other.subject == order.number { total -= other.price }
    }
  }

  bought.map((title, total) => (title, total, rebate_due(slabs, total))).sorted()
}
