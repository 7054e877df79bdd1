import ../model { standard_slabs }
import ../network { Percent, Traffic }
import ../samples {
  Minimum, Rung, april, calm, day, holding_back, meeting, order, rising_slabs, sale, scheme_of,
}
import ../scheme { Rate }

type Few = Int where 1 <= it <= 5

test "under any faults, every device ends with the exact rebate on the real trade" (
  seed: Int,
  devices: Few,
  faults: Faults,
  offline: Percent,
  crashes: Percent,
  drawn: List<(Rung, Rate)>,
) {
  slabs = each(standard_slabs, rising_slabs(drawn))
  plan = Plan { ..calm(seed, devices), scheme: scheme_of(slabs), faults, offline, crashes }
  expect_exact(run(plan), slabs)
}

test "under any faults and any minimum, the credit ends exact, and only a last note is petty" (
  seed: Int,
  devices: Few,
  faults: Faults,
  offline: Percent,
  crashes: Percent,
  drawn: List<(Rung, Rate)>,
  minimum: Minimum,
) {
  slabs = each(standard_slabs, rising_slabs(drawn))
  scheme = holding_back(minimum.price, slabs)
  plan = Plan { ..calm(seed, devices), scheme, faults, offline, crashes }
  outcome = run(plan)
  expect_exact(outcome, slabs)

  for _, account in outcome.accounts() {
    for _, document in account.documents {
      if document is :note(note) and note.amount.abs() < minimum.price {
        expect note.date == plan.closing and note.serial.device == 0
        expect account.chain.notes.last() == note
      }
    }
  }
}

test "a rough month has every kind of fault and document, and the same trade as a calm one" {
  faults = Faults { loss: 30, delays: 30, repeats: 30 }
  outcome = run(Plan { ..calm(1, 4), faults, offline: 40, crashes: 50 })
  expect_exact(outcome, standard_slabs)
  expect outcome.visits == run(calm(1, 4)).visits

  Mishaps { offline_days, crashes_in_saves, slips_entered_again, .. } = outcome.mishaps
  Traffic { lost, delayed, repeated, .. } = outcome.traffic
  expect [offline_days, crashes_in_saves, slips_entered_again, lost, delayed, repeated].all(
    count => count > 0
  )

  journal = outcome.devices[0].disk.journal
  expect journal.any(record => record.document is :offset(_))
  expect journal.any(record => record.document is :note(note) and note.amount < 0)
}

test "a device that works alone never has to offset a note, even if it keeps crashing" (seed: Int) {
  outcome = run(Plan { ..calm(seed, 1), crashes: 100 })
  expect outcome.devices[0].disk.journal.all(record => record.document is not :offset(_))
}

test "at 100 percent, each device crashes once a day, whatever else happens to it" (
  seed: Int,
  devices: Few,
  faults: Faults,
  offline: Percent,
) {
  plan = Plan { ..calm(seed, devices), faults, offline, crashes: 100 }
  expect run(plan).mishaps.crashes == devices * time.days_between(plan.start, plan.closing)
}

// The margin is over six standard deviations, even for offline days, which come in spells.
fn is_about(percent: Percent, count: Int, chances: Int) -> Bool {
  (count - chances * percent / 100).abs() <= 6 * chances.isqrt()
}

test "each fault strikes as often as its option says, whatever the others are" (
  seed: Int,
  faults: Faults,
  offline: Percent,
  crashes: Percent,
) {
  // Each device enters the same slip every day, so that a long run stays cheap.
  var world = World.new(Plan { ..calm(seed, 3), faults, offline, crashes })
  visits = List.filled_by(3, id => Visit { person: id, account: april(0), slip: order(id, 1, 500) })
  days = 1_000
  for _ in 0..days { world.run_day(visits) }

  expect is_about(offline, world.mishaps.offline_days, 3 * days)
  expect is_about(crashes, world.mishaps.crashes, 3 * days)
  expect is_about(faults.repeats, world.mishaps.slips_entered_again, 3 * days)

  Traffic { sent, lost, delayed, repeated } = world.network.traffic
  expect is_about(faults.loss, lost, sent)
  expect is_about(faults.delays, delayed, sent - lost)
  expect is_about(faults.repeats, repeated, sent - lost)
}

test "messages are late by up to four days" {
  var world = World.new(Plan { ..calm(1, 2), faults: Faults { delays: 100 }, offline: 100 })
  for _ in 0..100 { world.ask(0, 1) }

  for _ in 0..4 { world.run_day([]) }
  expect not world.network.is_empty()
  world.end_round()
  expect world.network.is_empty()
}

test "an offline device neither asks nor answers, and catches up once it's back" {
  var world = strangers()
  away = each(0, 1)
  world.nodes[away].is_offline = true
  world.gossip()
  expect world.network.traffic.sent == 1  // The other device's request.
  expect world.journal_sizes() == [1, 1]

  world.nodes[away].is_offline = false
  world.gossip()
  expect world.journal_sizes() == [2, 2]
}

test "a device learns of nobody else's documents on a day that's counted as offline" (seed: Int) {
  plan = Plan { ..calm(seed, 4), faults: Faults { delays: 50, repeats: 50 }, offline: 50 }
  var world = World.new(plan), trade = Trade.new(plan.devices, 2, random.new(seed))
  var days_away = 0
  while world.today < plan.closing {
    sizes = world.journal_sizes()
    world.run_day(trade.visits(world.today))
    for id, node in world.nodes {
      if not node.is_offline { continue }

      days_away += 1
      for record in node.device.disk.journal[sizes[id]..] {
        expect record.document.id() is :slip(serial) | :note(serial) and serial.device == id
      }
    }
  }

  expect world.mishaps.offline_days == days_away
}

test "a device crashes in a merge, if that's its first save since the crash came due" {
  var world = strangers(Plan { ..calm(each(0..20), 2), crashes: 100 })
  var foreseen = copy world
  foreseen.choose_faults()

  // There's nothing to save after the first round.
  world.run_day([])
  expect world.mishaps.crashes == 2
  expect world.mishaps.crashes_in_saves
    == foreseen.nodes.count(node => node.crash_stage is some(0..=1))
}

test "trade stops before the closing day, and no note is dated before its slips or after that" (
  seed: Int,
) {
  plan = Plan { ..calm(seed, 3), offline: 50, crashes: 30 }
  for record in run(plan).devices[0].disk.journal {
    match record.document {
      :slip(slip) => expect plan.start <= slip.date and slip.date < plan.closing
      :note(note) =>
        expect note.date <= plan.closing and note.covers.all(slip => slip.date <= note.date)
      :offset(_) => {}
    }
  }
}

test "on the network, devices close only at the end" {
  rows = two_halves() + [meeting(time.Date { year: 2026, month: 5, day: 9 }, "Ravi", "Asha")]
  expect notes_from(rows, :network, offline: 100) == [(0, 10, 300_00)]
  expect notes_from(rows, :network, scheme: holding_back(500_00)) == [(0, 10, 300_00)]
}

test "on the network, devices hear without a meeting, and a meeting moves nothing" {
  rows = two_halves() + [meeting(day(2), "Ravi", "Asha")]
  expect notes_from(rows, :network) == [(0, 1, 300_00)]
  expect notes_from(rows, :network, offline: 100) == [(0, 3, 300_00)]
}

test "on the network too, a slip that someone else enters again reaches their device" {
  again = sale(day(5), "Ravi", "Gupta", "A", 15_000_00)
  expect notes_from(two_halves() + [again], :network, offline: 100) == [(1, 5, 300_00)]
}
