import ./money { Price }
import ./samples { april, day, holding_back, order, serial }

fn new_device(id: DeviceId) -> Device { Device.new(id, Scheme.standard()) }

fn Device.sell(edit self, number: Size, price: Price) {
  @enter(april(0), order(@books.device, number, price), day(1))
}

fn Device.batch_from(self, peer: Device) -> Batch { peer.answer(@request(peer.books.device)) }

fn Device.pull(edit self, peer: Device) {
  @receive(peer.books.device, @batch_from(peer), day(1))
  @save()
}

fn Device.credit(self) -> Int? { @books.accounts.get(april(0))?.net_credit() }

test "records reach a device through a third one" {
  var first = new_device(0), second = new_device(1), third = new_device(2)
  first.sell(1, 30_000_00)
  first.save()
  second.pull(first)
  third.pull(second)
  expect third.disk.journal == first.disk.journal
  expect third.batch_from(second).records.is_empty()
}

test "a slip that two devices enter earns a note on each, and counts once when they merge" {
  var first = new_device(0), second = new_device(1)
  first.sell(1, 30_000_00)
  first.save()
  second.enter(april(0), order(0, 1, 30_000_00), day(2))
  expect second.credit() == 300_00

  second.pull(first)
  first.pull(second)
  expect first.credit() == 300_00 and second.credit() == 300_00
  expect first.disk.journal.size == 4  // The slip, two notes and an offset.
}

test "nothing is shared until it's saved" {
  var device = new_device(0)
  device.sell(1, 30_000_00)
  expect new_device(1).batch_from(device).records.is_empty()
}

test "wherever a crash cuts a save, entering the order again gives one slip and one note" {
  var device = new_device(0)
  device.sell(1, 30_000_00)
  expected = copy device.unsaved
  device.crash(each(0..=2), day(1))
  device.sell(1, 30_000_00)
  device.save()
  expect device.disk.journal == expected
}

test "a waiting slip is saved and shared, and after a crash the next note still covers it" {
  var first = Device.new(0, holding_back(500_00)), second = Device.new(1, holding_back(500_00))
  first.sell(1, 30_000_00)
  first.save()
  first.crash(0, day(1))
  second.pull(first)

  var device = each(first, second)
  expect device.credit() == 0
  device.sell(2, 20_000_00)
  :note(note) = device.unsaved[1].document else panic("the slip is followed by its note")
  expect note.serial.number == 1 and note.amount == 1_000_00
  expect note.covers == [order(0, 1, 30_000_00), order(device.books.device, 2, 20_000_00)]
}

test "wherever a crash cuts the release of a petty note, releasing it again gives one note" {
  var device = Device.new(0, holding_back(500_00))
  device.sell(1, 30_000_00)
  device.save()
  device.release(april(0), day(2))
  expected = copy device.disk.journal + device.unsaved

  device.crash(each(0..=1), day(2))
  device.release(april(0), day(2))
  device.save()
  expect device.disk.journal == expected and device.credit() == 300_00
}

test "wherever a crash cuts a merge, the next one finishes it" {
  var first = new_device(0), second = new_device(1)
  first.sell(1, 30_000_00)
  first.save()
  second.sell(1, 40_000_00)
  second.save()

  second.receive(0, second.batch_from(first), day(1))
  expect second.unsaved.size == 4  // The slip, its note, an offset and a correction.
  second.crash(each(0..=4), day(1))
  second.pull(first)
  first.pull(second)
  expect first.credit() == 1_400_00 and second.credit() == 1_400_00
}

test "a batch that skips what a crash lost is ignored" {
  var first = new_device(0), second = new_device(1)
  first.sell(1, 30_000_00)
  first.save()
  second.receive(0, second.batch_from(first), day(1))
  first.sell(2, 30_000_00)
  first.save()
  late = second.batch_from(first)

  second.crash(0, day(1))
  second.receive(0, late, day(1))
  expect second.credit() is none
  second.pull(first)
  expect second.disk.journal == first.disk.journal
}

test "a restart goes on from the place in a peer's journal that was last saved" {
  var first = new_device(0), second = new_device(1)
  first.sell(1, 30_000_00)
  first.save()
  second.pull(first)
  second.crash(0, day(1))
  expect second.request(0).start == 2
}

test "an old batch that comes again changes nothing" {
  var first = new_device(0), second = new_device(1)
  first.sell(1, 30_000_00)
  first.save()
  early = second.batch_from(first)
  first.sell(2, 30_000_00)
  first.save()
  second.pull(first)

  second.receive(0, early, day(2))
  expect second.unsaved.is_empty() and second.request(0).start == 4
}

test "a refused batch is asked for again" {
  var device = new_device(1)
  device.sell(1, 500)
  clash = Record { account: april(0), document: :slip(order(1, 1, 600)) }
  expect device.receive(0, Batch { start: 0, records: [clash] }, day(1)) fails :reused_serial
  expect device.request(0).start == 0
}
