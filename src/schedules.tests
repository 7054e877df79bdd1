// Runs three devices under schedules that are chosen to do harm, and not to be realistic.
import ./books { AccountId, Record }
import ./device { Batch, Device }
import ./documents { Kind, Slip }
import ./model { expect_reconciled, standard_slabs }
import ./samples { Rung, april, day, order, returned, rising_slabs, scheme_of, serial }
import ./scheme { Rate, Slab }

type Who = Int where 0 <= it <= 2
type Day = Int where 1 <= it <= 3

// Sums of these land on the thresholds, and a paisa to either side.
table Load | price: Int {
  paisa    | 1
  small    | 12_500_00
  medium   | 25_000_00
  large    | 74_999_99
}

type Step =
  | enter(Who, is_second_shop: Bool, Kind, Load)
  | send(from: Who, to: Who)
  | deliver(u8)  // Any batch that was ever sent, so some come late, some twice and some never.
  | save(Who)
  | crash(Who, written: u8)
  | set_clock(Day)  // It can go backward.

fn three_devices(slabs: [Slab]) -> List<Device> {
  List.filled_by(3, id => Device.new(id, scheme_of(slabs)))
}

fn pull(edit devices: List<Device>, from: Int, to: Int) {
  batch = devices[from].answer(devices[to].request(from))
  devices[to].receive(from, batch, day(1))
  devices[to].save()
}

fn journal_sizes(devices: [Device]) -> List<Int> { devices.map(device => device.disk.journal.size) }

fn expect_agreement(devices: [Device], slips: [(AccountId, Slip)], slabs: [Slab]) {
  for device in devices {
    expect_reconciled(device.disk.journal, slips, slabs)
    expect Set.of(device.disk.journal) == Set.of(devices[0].disk.journal)
  }
}

test "whatever happens first, devices that stay in touch settle exactly and then stop" (
  rounds: [List<Step>; 4],
  drawn: List<(Rung, Rate)>,
) {
  slabs = each(standard_slabs, rising_slabs(drawn))
  var devices = three_devices(slabs), today = day(1)
  var slips = List<(AccountId, Slip)>(), sent = List<(Who, Who, Batch)>(), issued = Set<Record>()
  for step in rounds.flat_map(steps => steps) {
    match step {
      :enter(who, is_second_shop, kind, load) => {
        account = april(if is_second_shop { 1 } else { 0 })
        slip = Slip { serial: serial(who, slips.size), date: today, kind, price: load.price }
        devices[who].enter(account, slip, today)
        slips.push((account, slip))
      }
      :send(from, to) => sent.push((from, to, devices[from].answer(devices[to].request(from))))
      :deliver(which) => if not sent.is_empty() {
        (from, to, batch) = sent[sent.size - 1 - Int(which) % sent.size]
        devices[to].receive(from, batch, today)
      }
      :save(who) => devices[who].save()
      :crash(who, written) => {
        devices[who].crash(Int(written) % (devices[who].unsaved.size + 1), today)
      }
      :set_clock(number) => today = day(number)
    }

    for device in devices { issued.extend(device.disk.journal) }
  }

  for (account, slip) in slips { devices[slip.serial.device].enter(account, slip, today) }

  for edit device in devices { device.save() }

  // Going one way round a ring keeps each device a step behind the next, which is where a rule
  // that answers corrections with corrections would never end.
  for _ in 0..8 {
    for from in reverse 0..3 { pull(edit devices, from, (from + 1) % 3) }
  }

  expect_agreement(devices, slips, slabs)
  expect Set.of(devices[0].disk.journal).has_all(issued)

  sizes = journal_sizes(devices)
  for edit device in devices { device.crash(0, day(30)) }
  for from in 0..3 {
    for to in 0..3 { pull(edit devices, from, to) }
  }

  expect journal_sizes(devices) == sizes
}

// Every merge that changes anything adds to a journal, so if the search ends, no order of merges
// can keep corrections coming.
test "every order of merges comes to an end, with the right credit" {
  slips = each(
    [order(0, 1, 30_000_00), order(1, 1, 30_000_00), order(2, 1, 50_000_00)],
    [order(0, 1, 30_000_00), order(1, 1, 25_000_00), returned(2, 1, 10_000_00)],
    [order(0, 1, 15_000_00), order(1, 1, 15_000_00), returned(2, 1, 10_000_00)],
  )
  var start = three_devices(standard_slabs)
  for id, slip in slips {
    start[id].enter(april(0), slip, day(1))
    start[id].save()
  }

  var pending: List<List<Device>> = [start], seen = Set<Text>()
  while pending.pop() is some(devices) {
    var is_final = true
    for (from, to) in [(0, 1), (0, 2), (1, 0), (1, 2), (2, 0), (2, 1)] {
      var next = copy devices
      pull(edit next, from, to)
      if journal_sizes(next) == journal_sizes(devices) { continue }

      is_final = false
      expect next[to].disk.journal.size <= 30
      contents = next.map(device => device.disk.journal.map(record => "{record.document}").sorted())
      if seen.add("{contents}") { pending.push(next) }
    }

    if is_final {
      expect_agreement(devices, slips.map(slip => (april(0), slip)), standard_slabs)
    }
  }
}
