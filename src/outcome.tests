import ./device { Batch }
import ./plan { Plan }
import ./samples { april, calm, day, diary_of, holding_back, order, return_row, sale, slip_record }
import ./scheme { Scheme }
import ./simulation { run }

test "the closing check notices a device that's ahead, and a slip that no device has" {
  var outcome = run(calm(1, 2))
  extra = Visit { person: 0, account: outcome.visits[0].account, slip: order(0, 9_999, 1) }
  outcome.visits.push(extra)
  expect outcome.discrepancy() == :wrong_purchases

  outcome.devices[0].enter(extra.account, extra.slip, day(30))
  expect outcome.discrepancy() == :devices_differ
}

test "the closing check notices a shop that the devices or the trade lack, even at a net of zero" {
  rows = [sale(day(1), "Asha", "Gupta", "A", 500), return_row(day(1), "Asha", "A", "R", 500)]
  outcome = run(Plan.of_diary(diary_of(rows), Scheme.standard()))
  expect outcome.discrepancy() is none
  expect Outcome { ..outcome, visits: [] }.discrepancy() == :wrong_purchases
  expect Outcome { ..outcome, devices: [] }.discrepancy() == :wrong_purchases
}

test "the closing check notices an account that only one device has, or that it alone lacks" {
  var outcome = run(calm(1, 3))
  odd = each(0..3)
  (own_shop, others_shop) = each<(Size?, Size?)>((7, none), (none, 7), (7, 8))
  for id, edit device in outcome.devices {
    shop = (if id == odd { own_shop } else { others_shop }) else continue
    record = slip_record(april(shop), order(0, 9_999, 1))
    device.receive(9, Batch { start: 0, records: [record] }, day(30))
  }

  expect outcome.discrepancy() == :devices_differ
}

test "the closing check notices a note that's still held back" {
  visit = Visit { person: 0, account: april(0), slip: order(0, 1, 30_000_00) }
  var device = Device.new(0, holding_back(500_00))
  device.enter(visit.account, visit.slip, day(1))
  outcome = Outcome { devices: [device], visits: [visit], traffic: Traffic {}, mishaps: Mishaps {} }
  expect outcome.discrepancy() == :wrong_credit
}
