import ./diary { Row }
import ./model { expect_reconciled, standard_slabs }
import ./money { Paise }
import ./network { Percent, Traffic }
import ./samples {
  Jotting, Minimum, Rung, april, calm, day, diary_of, good_rows, holding_back, meeting, order,
  return_row, rising_slabs, sale, scheme_of,
}
import ./scheme { Rate, Scheme, Slab }

type Few = Int where 1 <= it <= 5

fn expect_exact(outcome: Outcome, slabs: [Slab]) {
  expect outcome.discrepancy() is none

  journal = outcome.devices[0].disk.journal
  expect_reconciled(journal, outcome.visits.map(visit => (visit.account, visit.slip)), slabs)
  for device in outcome.devices {
    expect device.disk.journal.size == journal.size
    expect Set.of(device.disk.journal) == Set.of(journal)
    expect device.unsaved.is_empty()

    // What a statement is made from is just what's on the disk.
    expect device.books.accounts.values().sum(account => account.documents.size) == journal.size
    for record in journal {
      account = device.books.accounts.get(record.account) else panic("the account is missing")
      expect account.documents.get(record.document.id()) == record.document
    }
  }
}

test "under any faults, every device ends with the exact rebate on the real trade" (
  seed: Int,
  devices: Few,
  faults: Faults,
  offline: Percent,
  crashes: Percent,
  drawn: List<(Rung, Rate)>,
) {
  slabs = each(standard_slabs, rising_slabs(drawn))
  plan = Plan { ..calm(seed, devices), scheme: scheme_of(slabs), faults, offline, crashes }
  expect_exact(run(plan), slabs)
}

test "under any faults and any minimum, the credit ends exact, and only a last note is petty" (
  seed: Int,
  devices: Few,
  faults: Faults,
  offline: Percent,
  crashes: Percent,
  drawn: List<(Rung, Rate)>,
  minimum: Minimum,
) {
  slabs = each(standard_slabs, rising_slabs(drawn))
  scheme = holding_back(minimum.price, slabs)
  plan = Plan { ..calm(seed, devices), scheme, faults, offline, crashes }
  outcome = run(plan)
  expect_exact(outcome, slabs)

  for _, account in outcome.accounts() {
    for _, document in account.documents {
      if document is :note(note) and note.amount.abs() < minimum.price {
        expect note.date == plan.closing and note.serial.device == 0
        expect account.chain.notes.last() == note
      }
    }
  }
}

test "a rough month has every kind of fault and document, and the same trade as a calm one" {
  faults = Faults { loss: 30, delays: 30, repeats: 30 }
  outcome = run(Plan { ..calm(1, 4), faults, offline: 40, crashes: 50 })
  expect_exact(outcome, standard_slabs)
  expect outcome.visits == run(calm(1, 4)).visits

  Mishaps { offline_days, crashes_in_saves, slips_entered_again, .. } = outcome.mishaps
  Traffic { lost, delayed, repeated, .. } = outcome.traffic
  expect [offline_days, crashes_in_saves, slips_entered_again, lost, delayed, repeated].all(
    count => count > 0
  )

  journal = outcome.devices[0].disk.journal
  expect journal.any(record => record.document is :offset(_))
  expect journal.any(record => record.document is :note(note) and note.amount < 0)
}

test "a device that works alone never has to offset a note, even if it keeps crashing" (seed: Int) {
  outcome = run(Plan { ..calm(seed, 1), crashes: 100 })
  expect outcome.devices[0].disk.journal.all(record => record.document is not :offset(_))
}

test "at 100 percent, each device crashes once a day, whatever else happens to it" (
  seed: Int,
  devices: Few,
  faults: Faults,
  offline: Percent,
) {
  plan = Plan { ..calm(seed, devices), faults, offline, crashes: 100 }
  expect run(plan).mishaps.crashes == devices * time.days_between(plan.start, plan.closing)
}

// The margin is over six standard deviations, even for offline days, which come in spells.
fn is_about(percent: Percent, count: Int, chances: Int) -> Bool {
  (count - chances * percent / 100).abs() <= 6 * chances.isqrt()
}

test "each fault strikes as often as its option says, whatever the others are" (
  seed: Int,
  faults: Faults,
  offline: Percent,
  crashes: Percent,
) {
  // Each device enters the same slip every day, so that a long run stays cheap.
  var world = World.new(Plan { ..calm(seed, 3), faults, offline, crashes })
  visits = List.filled_by(3, id => Visit { person: id, account: april(0), slip: order(id, 1, 500) })
  days = 1_000
  for _ in 0..days { world.run_day(visits) }

  expect is_about(offline, world.mishaps.offline_days, 3 * days)
  expect is_about(crashes, world.mishaps.crashes, 3 * days)
  expect is_about(faults.repeats, world.mishaps.slips_entered_again, 3 * days)

  Traffic { sent, lost, delayed, repeated } = world.network.traffic
  expect is_about(faults.loss, lost, sent)
  expect is_about(faults.delays, delayed, sent - lost)
  expect is_about(faults.repeats, repeated, sent - lost)
}

test "messages are late by up to four days" {
  var world = World.new(Plan { ..calm(1, 2), faults: Faults { delays: 100 }, offline: 100 })
  for _ in 0..100 { world.ask(0, 1) }

  for _ in 0..4 { world.run_day([]) }
  expect not world.network.is_empty()
  world.end_round()
  expect world.network.is_empty()
}

// Two devices, each with a slip that the other lacks.
fn strangers(plan: Plan = calm(1, 2)) -> World {
  var world = World.new(plan)
  for id in 0..2 {
    world.enter(Visit { person: id, account: april(0), slip: order(id, 1, 500) })
  }

  world
}

fn World.journal_sizes(self) -> List<Int> { @nodes.map(node => node.device.disk.journal.size) }

test "an offline device neither asks nor answers, and catches up once it's back" {
  var world = strangers()
  away = each(0, 1)
  world.nodes[away].is_offline = true
  world.gossip()
  expect world.network.traffic.sent == 1  // The other device's request.
  expect world.journal_sizes() == [1, 1]

  world.nodes[away].is_offline = false
  world.gossip()
  expect world.journal_sizes() == [2, 2]
}

test "an answer that comes after a device has gone offline is lost" {
  var world = strangers()
  batch = world.nodes[0].device.answer(world.nodes[1].device.request(0))
  world.network.send(Message { from: 0, to: 1, body: :batch(batch) })
  world.nodes[1].is_offline = true
  world.end_round()
  expect world.journal_sizes() == [1, 1] and world.network.is_empty()
}

test "a device learns of nobody else's documents on a day that's counted as offline" (seed: Int) {
  plan = Plan { ..calm(seed, 4), faults: Faults { delays: 50, repeats: 50 }, offline: 50 }
  var world = World.new(plan), trade = Trade.new(plan.devices, 2, random.new(seed))
  var days_away = 0
  while world.today < plan.closing {
    sizes = world.journal_sizes()
    world.run_day(trade.visits(world.today))
    for id, node in world.nodes {
      if not node.is_offline { continue }

      days_away += 1
      for record in node.device.disk.journal[sizes[id]..] {
        expect record.document.id() is :slip(serial) | :note(serial) and serial.device == id
      }
    }
  }

  expect world.mishaps.offline_days == days_away
}

test "a crash can lose any tail of what's being saved" {
  var kept = Set<Int>()
  for seed in 0..30 {
    var world = World.new(calm(seed, 1))
    for number in 1..=2 {
      world.nodes[0].device.enter(april(0), order(0, number, 500), day(1))
    }

    world.nodes[0].crash_stage = 0
    expect world.save(0) == :crashed and world.mishaps.crashes == 1
    kept.extend(world.journal_sizes())
  }

  expect kept == Set.of([0, 1, 2])
}

test "a device crashes in a merge, if that's its first save since the crash came due" {
  var world = strangers(Plan { ..calm(each(0..20), 2), crashes: 100 })
  var foreseen = copy world
  foreseen.choose_faults()

  // There's nothing to save after the first round.
  world.run_day([])
  expect world.mishaps.crashes == 2
  expect world.mishaps.crashes_in_saves
    == foreseen.nodes.count(node => node.crash_stage is some(0..=1))
}

test "the faults stop for a close, which waits for every late message" {
  var world = strangers(Plan { ..calm(1, 2), faults: Faults { delays: 100 } })
  for _ in 0..10 { world.ask(0, 1) }
  world.nodes[0].is_offline = true
  world.nodes[1].crash_stage = 0

  world.close(world.today)
  expect world.journal_sizes() == [2, 2] and world.network.is_empty()
  expect world.mishaps.crashes == 0 and world.network.traffic.delayed == 10
}

test "trade stops before the closing day, and no note is dated before its slips or after that" (
  seed: Int,
) {
  plan = Plan { ..calm(seed, 3), offline: 50, crashes: 30 }
  for record in run(plan).devices[0].disk.journal {
    match record.document {
      :slip(slip) => expect plan.start <= slip.date and slip.date < plan.closing
      :note(note) =>
        expect note.date <= plan.closing and note.covers.all(slip => slip.date <= note.date)
      :offset(_) => {}
    }
  }
}

// Who issued each note, on which day of the month, and for how much.
fn notes_from(
  rows: [Row],
  contact: Contact = :meetings,
  offline: Percent = 0,
  scheme: Scheme = Scheme.standard(),
) -> List<(DeviceId, Int, Paise)> {
  outcome = run(Plan { ..Plan.of_diary(diary_of(rows), scheme, contact), offline })
  expect_exact(outcome, standard_slabs)

  var notes = List<(DeviceId, Int, Paise)>()
  for record in outcome.devices[0].disk.journal {
    if record.document is :note(note) {
      notes.push((note.serial.device, note.date.day, note.amount))
    }
  }

  notes.sorted_by(note => (note.1, note.0))
}

fn two_halves() -> List<Row> {
  [sale(day(1), "Asha", "Gupta", "A", 15_000_00), sale(day(1), "Ravi", "Gupta", "B", 15_000_00)]
}

test "at a meeting the person hears first, and the other then hears the note that it caused" {
  (person, other, id) = each(("Asha", "Ravi", 0), ("Ravi", "Asha", 1))
  later = [meeting(day(2), person, other), return_row(day(3), other, "A", "R", 15_000_00)]
  expect notes_from(two_halves() + later) == [(id, 2, 300_00), (1 - id, 3, -300_00)]
}

test "a meeting passes on what was heard at an earlier one, even on the same day" {
  meetings = [meeting(day(2), "Meena", "Asha"), meeting(day(2), "Ravi", "Meena")]
  expect notes_from(two_halves() + meetings) == [(1, 2, 300_00)]
}

test "devices that don't meet have no contact until the day after the last row" {
  expect notes_from(two_halves() + [meeting(day(20), "Meena", "Asha")]) == [(0, 21, 300_00)]
}

test "any row of a later month closes the one before, even in the same month of the next year" {
  date =
    each(time.Date { year: 2026, month: 5, day: 9 }, time.Date { year: 2027, month: 4, day: 1 })
  row = each(
    meeting(date, "Ravi", "Asha"),
    sale(date, "Ravi", "Gupta", "A", 15_000_00),
    sale(date, "Meena", "Das", "C", 1),
  )
  expect notes_from(two_halves() + [row]) == [(0, 2, 300_00)]
}

test "in a diary of many months, only a close issues a petty note, and no number is skipped" (
  pages: [List<Jotting>; 6],
  minimum: Minimum,
) {
  rows = good_rows(pages)
  closes =
    rows.group_by(row => row.date.year_month()).map((_, month) => month.last()?.date.plus_days(1))
  outcome = run(Plan.of_diary(diary_of(rows), holding_back(minimum.price)))
  if not rows.is_empty() { expect_exact(outcome, standard_slabs) }

  for _, account in outcome.accounts() {
    var dates = Set<time.Date>()
    for _, document in account.documents {
      if document is :note(note) and note.amount.abs() < minimum.price {
        expect closes.has(note.date) and note.serial.device == 0 and not dates.has(note.date)
        dates.add(note.date)
      }
    }
  }
}

test "on the network, devices close only at the end" {
  rows = two_halves() + [meeting(time.Date { year: 2026, month: 5, day: 9 }, "Ravi", "Asha")]
  expect notes_from(rows, :network, offline: 100) == [(0, 10, 300_00)]
  expect notes_from(rows, :network, scheme: holding_back(500_00)) == [(0, 10, 300_00)]
}

test "a slip that someone else enters again reaches their device on that day" {
  again = sale(day(5), "Ravi", "Gupta", "A", 15_000_00)
  expect notes_from(two_halves() + [again]) == [(1, 5, 300_00)]
}

test "on the network, devices hear without a meeting, and a meeting moves nothing" {
  rows = two_halves() + [meeting(day(2), "Ravi", "Asha")]
  expect notes_from(rows, :network) == [(0, 1, 300_00)]
  expect notes_from(rows, :network, offline: 100) == [(0, 3, 300_00)]
}

test "on the network too, a slip that someone else enters again reaches their device" {
  again = sale(day(5), "Ravi", "Gupta", "A", 15_000_00)
  expect notes_from(two_halves() + [again], :network, offline: 100) == [(1, 5, 300_00)]
}

test "a note that's still held back once the devices agree is issued by the first, and only once" {
  (last, amount) = each(
    (sale(day(3), "Ravi", "Gupta", "C", 1_00), 1),
    (return_row(day(3), "Ravi", "A", "R", 5_000_00), -50_00),
  )
  rows = two_halves() + [meeting(day(2), "Ravi", "Asha"), last]
  expect notes_from(rows, scheme: holding_back(100_00)) == [(1, 2, 300_00), (0, 4, amount)]
}

test "differences that are petty on each device make one ordinary note when they reconcile" {
  rows = two_halves() + [
    meeting(day(2), "Ravi", "Asha"),
    sale(day(3), "Asha", "Gupta", "C", 6_000_00),
    sale(day(3), "Ravi", "Gupta", "D", 6_000_00),
  ]
  expect notes_from(rows, scheme: holding_back(100_00)) == [(1, 2, 300_00), (0, 4, 120_00)]
}

test "a shop that sends everything back keeps no credit, though the last reversal is petty" {
  rows = [
    sale(day(1), "Asha", "Gupta", "A", 1_00_000_00),
    return_row(day(2), "Asha", "A", "R-1", 75_000_00),
    return_row(day(3), "Asha", "A", "R-2", 25_000_00),
  ]
  expect notes_from(rows, each(Contact.all), scheme: holding_back(1_000_00))
    == [(0, 1, 3_500_00), (0, 2, -3_250_00), (0, 4, -250_00)]
}

test "waiting slips that cancel out get no note" {
  rows = [
    sale(day(1), "Asha", "Gupta", "A", 30_000_00),
    sale(day(2), "Asha", "Gupta", "B", 500_00),
    return_row(day(3), "Asha", "B", "R", 500_00),
  ]
  expect notes_from(rows, scheme: holding_back(100_00)) == [(0, 1, 300_00)]
}

test "a diary with no slips reconciles, with or without people" {
  diary = diary_of(each<List<Row>>([], [meeting(day(1), "Asha", "Ravi")]))
  outcome = run(Plan.of_diary(diary, Scheme.standard(), each(Contact.all)))
  expect outcome.discrepancy() is none and outcome.accounts().is_empty()
}
