// Runs three devices under schedules that are chosen to do harm, and not to be realistic.
import time
import ./books { AccountId, Record }
import ./documents { Kind, Slip }
import ./fleet { Fleet }
import ./model { differences, expect_reconciled, notes_in, standard_slabs }
import ./samples {
  Minimum, Rung, april, day, holding_back, order, returned, rising_slabs, scheme_of, serial,
}
import ./scheme { Rate, Slab }

type Who = Int where 0 <= it <= 2
type Day = Int where 1 <= it <= 3

// Sums of these land on the thresholds, and a paisa to either side.
table Load | price: Int {
  paisa    | 1
  small    | 12_500_00
  medium   | 25_000_00
  large    | 74_999_99
}

type Step =
  | enter(Who, is_second_shop: Bool, Kind, Load)
  | enter_again(Who, which: u8)  // Any slip so far, whoever took it.
  | send(from: Who, to: Who)
  | deliver(u8)  // Any batch that was ever sent, so some come late, some twice and some never.
  | save(Who)
  | crash(Who, written: u8)
  | set_clock(Day)  // It can go backward.

// The stretch of `from`'s journal that it would send if `to` asked now.
fn stretch(fleet: Fleet, from: Who, to: Who) -> (Size, Size) {
  batch = fleet.devices[from].answer(fleet.devices[to].request(from))
  (batch.start, batch.start + batch.records.size)
}

fn pull(edit fleet: Fleet, from: Who, to: Who, today: time.Date = day(1)) {
  (start, end) = stretch(fleet, from, to)
  fleet.deliver(from, to, start, end, today)
  fleet.save(to)
}

fn journal_sizes(fleet: Fleet) -> List<Int> {
  fleet.devices.map(device => device.disk.journal.size)
}

fn expect_agreement(fleet: Fleet, slips: [(AccountId, Slip)], slabs: [Slab]) {
  for device in fleet.devices {
    expect_reconciled(device.disk.journal, slips, slabs)
    expect Set.of(device.disk.journal) == Set.of(fleet.devices[0].disk.journal)
  }
}

test "whatever happens first, devices that stay in touch settle exactly and then stop" (
  rounds: [List<Step>; 4],
  drawn: List<(Rung, Rate)>,
  minimum: Minimum,
) {
  slabs = each(standard_slabs, rising_slabs(drawn))
  min_note = each(1, minimum.price)
  var fleet = Fleet.new(3, holding_back(min_note, slabs)), today = day(1)
  var slips = List<(AccountId, Slip)>()
  var sent = List<(Who, Who, (Size, Size))>()
  var issued = Set<Record>()
  for step in rounds.flat_map(steps => steps) {
    match step {
      :enter(who, is_second_shop, kind, load) => {
        account = april(if is_second_shop { 1 } else { 0 })
        slip = Slip { serial: serial(who, slips.size), date: today, kind, price: load.price }
        fleet.enter(who, account, slip, today)
        slips.push((account, slip))
      }
      :enter_again(who, which) => if not slips.is_empty() {
        (account, slip) = slips[Int(which) % slips.size]
        fleet.enter(who, account, slip, today)
      }
      :send(from, to) => sent.push((from, to, stretch(fleet, from, to)))
      :deliver(which) => if not sent.is_empty() {
        (from, to, (start, end)) = sent[sent.size - 1 - Int(which) % sent.size]
        fleet.deliver(from, to, start, end, today)
      }
      :save(who) => fleet.save(who)
      :crash(who, written) => {
        fleet.crash(who, Int(written) % (fleet.devices[who].unsaved.size + 1), today)
      }
      :set_clock(number) => today = day(number)
    }

    for device in fleet.devices {
      issued.extend(device.disk.journal)

      // A note is issued exactly when it's for the minimum or more.
      records = copy device.disk.journal + device.unsaved
      expect differences(records, slabs).all(difference => difference.abs() < min_note)
      expect notes_in(records).all(note => note.amount.abs() >= min_note)
    }
  }

  for (account, slip) in slips { fleet.enter(slip.serial.device, account, slip, today) }

  for id in 0..3 { fleet.save(id) }

  // Going one way round a ring keeps each device a step behind the next, which is where a rule
  // that answers corrections with corrections would never end.
  for _ in 0..8 {
    for from in reverse 0..3 { pull(edit fleet, from, (from + 1) % 3) }
  }

  // One device issues what's still held back, and the others have nothing to add to that.
  agreed = fleet.devices[0].disk.journal.size
  waiting = differences(fleet.devices[0].disk.journal, slabs).count(difference => difference != 0)
  expect waiting == 0 or min_note > 1
  for account in fleet.devices[0].books.accounts.keys() { fleet.release(0, account, today) }
  fleet.save(0)
  if waiting > 0 {
    for to in 1..3 { pull(edit fleet, 0, to) }
  }

  expect journal_sizes(fleet).all(size => size == agreed + waiting)

  expect_agreement(fleet, slips, slabs)
  expect Set.of(fleet.devices[0].disk.journal).has_all(issued)

  sizes = journal_sizes(fleet)
  for id in 0..3 { fleet.crash(id, 0, day(30)) }
  for from in 0..3 {
    for to in 0..3 { pull(edit fleet, from, to) }
  }

  expect journal_sizes(fleet) == sizes
}

// The fleets that one merge can lead to, if it changes anything, on any of these dates.
fn after_one_merge(fleet: Fleet, dates: fn(Who) -> List<Int>) -> List<Fleet> {
  var fleets = List<Fleet>()
  for to in 0..fleet.devices.size {
    for from in 0..fleet.devices.size {
      if from == to { continue }

      for date in dates(to) {
        var next = copy fleet
        pull(edit next, from, to, day(date))
        if journal_sizes(next) != journal_sizes(fleet) { fleets.push(next) }
      }
    }
  }

  fleets
}

// Tries every order of merges, with the `late` slips entered in turn at every point among them.
// `dates` gives the days that a device's clock may show at each step. Every step adds to a journal,
// so if the search ends, no order can keep corrections coming.
fn search(devices: Size, early: [Slip], late: [Slip], dates: fn(Who) -> List<Int>) {
  var start = Fleet.new(devices, scheme_of(standard_slabs))
  for slip in early { enter(edit start, slip, dates(slip.serial.device)[0]) }

  slips = copy early + late
  var pending: List<Fleet> = [start], seen = Set<List<List<Text>>>()
  while pending.pop() is some(fleet) {
    var following = after_one_merge(fleet, dates)
    if slips.get(fleet.entered.size) is some(slip) {
      for date in dates(slip.serial.device) {
        var next = copy fleet
        enter(edit next, slip, date)
        following.push(next)
      }
    }

    if following.is_empty() {
      expect_agreement(fleet, slips.map(slip => (april(0), slip)), standard_slabs)
    }

    for next in take following {
      expect journal_sizes(next).all(size => size <= 30)
      contents =
        next.devices.map(device => device.disk.journal.map(record => "{record.document}").sorted())
      if seen.add(contents) { pending.push(next) }
    }
  }
}

fn enter(edit fleet: Fleet, slip: Slip, date: Int) {
  fleet.enter(slip.serial.device, april(0), slip, day(date))
  fleet.save(slip.serial.device)
}

test "every order of merges comes to an end with the right credit, even if the clocks differ" {
  slips = each(
    [order(0, 1, 30_000_00), order(1, 1, 30_000_00), order(2, 1, 50_000_00)],
    [order(0, 1, 30_000_00), order(1, 1, 25_000_00), returned(2, 1, 10_000_00)],
    [order(0, 1, 15_000_00), order(1, 1, 15_000_00), returned(2, 1, 10_000_00)],
  )
  clocks = each([1, 1, 1], [3, 2, 1], [2, 1, 2])
  search(3, slips, [], who => [clocks[who]])
}

test "so does every order for two devices that go on trading, with clocks that jump both ways" {
  slips = [
    order(0, 1, 30_000_00),
    order(1, 1, 25_000_00),
    returned(0, 2, 10_000_00),
    order(1, 2, 55_000_00),
  ]
  search(2, [], slips, _ => [1, 2])
}

test "so does every order for three devices with two slips each" {
  slips = [
    order(0, 1, 30_000_00),
    order(1, 1, 25_000_00),
    order(2, 1, 55_000_00),
    returned(0, 2, 10_000_00),
    returned(1, 2, 1),
    order(2, 2, 5_000_00),
  ]
  search(3, slips, [], who => [3 - who])
}
