fn quarter(seed: Int) -> List<Visit> {
  var trade = Trade.new(3, 4, random.new(seed)), visits = List<Visit>()
  first = time.Date { year: 2026, month: 4, day: 1 }
  for today in first.through(time.Date { year: 2026, month: 6, day: 30 }) {
    visits.append(trade.visits(today))
  }

  visits
}

test "slips have their own numbers, and no shop returns more than it ordered" (seed: Int) {
  var totals = Map<AccountId, Int>(), serials = Set<Serial>()
  for visit in quarter(seed) {
    expect serials.add(visit.slip.serial)
    edit total = totals.get_or_insert(visit.account, 0)
    total += visit.slip.value()
    expect total >= 0
  }
}

test "only returns count against an earlier month" {
  late = quarter(1).filter(visit => visit.account.month != visit.slip.date.year_month())
  expect not late.is_empty() and late.all(visit => visit.slip.kind is :goods_returned)
}
