import ./diary { Row }
import ./model { expect_reconciled, notes_in, standard_slabs }
import ./money { Paise }
import ./network { Percent }
import ./samples { april, calm, day, diary_of, holding_back, meeting, order, return_row, sale }
import ./scheme { Scheme, Slab }

fn expect_exact(outcome: Outcome, slabs: [Slab]) {
  expect outcome.discrepancy() is none

  journal = outcome.devices[0].disk.journal
  expect_reconciled(journal, outcome.visits.map(visit => (visit.account, visit.slip)), slabs)
  for device in outcome.devices {
    expect device.disk.journal.size == journal.size
    expect Set.of(device.disk.journal) == Set.of(journal)
    expect device.unsaved.is_empty()

    // What a statement is made from is just what's on the disk.
    expect device.books.accounts.values().sum(account => account.documents.size) == journal.size
    for record in journal {
      account = device.books.accounts.get(record.account) else panic("the account is missing")
      expect account.documents.get(record.document.id()) == record.document
    }
  }
}

// Two devices, each with a slip that the other lacks.
fn strangers(plan: Plan = calm(1, 2)) -> World {
  var world = World.new(plan)
  for id in 0..2 {
    world.enter(Visit { person: id, account: april(0), slip: order(id, 1, 500) })
  }

  world
}

fn World.journal_sizes(self) -> List<Int> { @nodes.map(node => node.device.disk.journal.size) }

// Who issued each note, on which day of the month, and for how much.
fn notes_from(
  rows: [Row],
  contact: Contact = :meetings,
  offline: Percent = 0,
  scheme: Scheme = Scheme.standard(),
) -> List<(DeviceId, Int, Paise)> {
  outcome = run(Plan { ..Plan.of_diary(diary_of(rows), scheme, contact), offline })
  expect_exact(outcome, standard_slabs)

  notes = notes_in(outcome.devices[0].disk.journal)
    .map(note => (note.serial.device, Int(note.date.day), note.amount))
  notes.sorted_by(note => (note.1, note.0))
}

fn two_halves() -> List<Row> {
  [sale(day(1), "Asha", "Gupta", "A", 15_000_00), sale(day(1), "Ravi", "Gupta", "B", 15_000_00)]
}

test "an answer that comes after a device has gone offline is lost" {
  var world = strangers()
  batch = world.nodes[0].device.answer(world.nodes[1].device.request(0))
  world.network.send(Message { from: 0, to: 1, body: :batch(batch) })
  world.nodes[1].is_offline = true
  world.end_round()
  expect world.journal_sizes() == [1, 1] and world.network.is_empty()
}

test "a crash can lose any tail of what's being saved" {
  var kept = Set<Int>()
  for seed in 0..30 {
    var world = World.new(calm(seed, 1))
    for number in 1..=2 {
      world.nodes[0].device.enter(april(0), order(0, number, 500), day(1))
    }

    world.nodes[0].crash_stage = 0
    expect world.save(0) == :crashed and world.mishaps.crashes == 1
    kept.extend(world.journal_sizes())
  }

  expect kept == Set.of([0, 1, 2])
}

test "the faults stop for a close, which waits for every late message" {
  var world = strangers(Plan { ..calm(1, 2), faults: Faults { delays: 100 } })
  for _ in 0..10 { world.ask(0, 1) }
  world.nodes[0].is_offline = true
  world.nodes[1].crash_stage = 0

  world.close(world.today)
  expect world.journal_sizes() == [2, 2] and world.network.is_empty()
  expect world.mishaps.crashes == 0 and world.network.traffic.delayed == 10
}

test "a note that's still held back once the devices agree is issued by the first, and only once" {
  (last, amount) = each(
    (sale(day(3), "Ravi", "Gupta", "C", 1_00), 1),
    (return_row(day(3), "Ravi", "A", "R", 5_000_00), -50_00),
  )
  rows = two_halves() + [meeting(day(2), "Ravi", "Asha"), last]
  expect notes_from(rows, scheme: holding_back(100_00)) == [(1, 2, 300_00), (0, 4, amount)]
}

test "differences that are petty on each device make one ordinary note when they reconcile" {
  rows = two_halves() + [
    meeting(day(2), "Ravi", "Asha"),
    sale(day(3), "Asha", "Gupta", "C", 6_000_00),
    sale(day(3), "Ravi", "Gupta", "D", 6_000_00),
  ]
  expect notes_from(rows, scheme: holding_back(100_00)) == [(1, 2, 300_00), (0, 4, 120_00)]
}

test "a shop that sends everything back keeps no credit, though the last reversal is petty" {
  rows = [
    sale(day(1), "Asha", "Gupta", "A", 1_00_000_00),
    return_row(day(2), "Asha", "A", "R-1", 75_000_00),
    return_row(day(3), "Asha", "A", "R-2", 25_000_00),
  ]
  expect notes_from(rows, each(Contact.all), scheme: holding_back(1_000_00))
    == [(0, 1, 3_500_00), (0, 2, -3_250_00), (0, 4, -250_00)]
}

test "waiting slips that cancel out get no note" {
  rows = [
    sale(day(1), "Asha", "Gupta", "A", 30_000_00),
    sale(day(2), "Asha", "Gupta", "B", 500_00),
    return_row(day(3), "Asha", "B", "R", 500_00),
  ]
  expect notes_from(rows, scheme: holding_back(100_00)) == [(0, 1, 300_00)]
}

test "a diary with no slips reconciles, with or without people" {
  diary = diary_of(each<List<Row>>([], [meeting(day(1), "Asha", "Ravi")]))
  outcome = run(Plan.of_diary(diary, Scheme.standard(), each(Contact.all)))
  expect outcome.discrepancy() is none and outcome.accounts().is_empty()
}
