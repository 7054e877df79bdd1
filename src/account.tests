import ./samples { day, holding_back, merge, order, returned, serial }

fn account_of(documents: [Document], scheme: Scheme = Scheme.standard()) -> Account {
  var account = Account.new(scheme)
  for document in documents { _ = account.add(document) }
  account
}

fn Account.settle_on(edit self, device: Size) -> List<Paise> {
  @settle(serial(device, @documents.size), day(1)).map(document => document.credit())
}

test "two devices that correct the same error make one effective correction" {
  var first = account_of([:slip(order(0, 1, 15_000_00)), :slip(order(1, 1, 15_000_00))])
  var second = copy first
  expect first.settle_on(0) == [300_00]
  expect second.settle_on(1) == [300_00]

  // Both notice the overlap too, and their offsets turn out to be one document.
  merge(edit first, second)
  merge(edit second, first)
  expect first.net_credit() == 600_00
  expect first.settle_on(0) == [-300_00]
  expect second.settle_on(1) == [-300_00]
  merge(edit first, second)
  expect first.documents == second.documents
  expect first.net_credit() == 300_00
  expect first.settle_on(0).is_empty()
}

test "two devices that reverse the same credit make one effective reversal" {
  var first = account_of([:slip(order(0, 1, 25_000_00))])
  _ = first.settle_on(0)
  _ = first.add(:slip(returned(1, 1, 1)))
  var second = copy first
  expect first.settle_on(0) == [-250_00]
  expect second.settle_on(1) == [-250_00]

  merge(edit first, second)
  expect first.settle_on(0) == [250_00]
  expect first.net_credit() == 0
}

test "notes on different evidence are replaced by what the merged purchases earn" {
  var first = account_of([:slip(order(0, 1, 30_000_00))])
  var second = account_of([:slip(order(1, 1, 40_000_00))])
  expect first.settle_on(0) == [300_00]
  expect second.settle_on(1) == [400_00]

  merge(edit first, second)
  expect first.settle_on(0) == [-400_00, 1_100_00]
  expect first.purchases() == 70_000_00 and first.net_credit() == 1_400_00
}

test "an overlap is offset even if the note that makes up the difference is held back" {
  shared = Document.slip(order(0, 1, 20_000_00))
  var first = account_of([shared, :slip(order(0, 2, 10_000_00))], holding_back(100_00))
  var second = account_of([shared, :slip(order(1, 1, 6_000_00))], holding_back(100_00))
  expect first.settle_on(0) == [300_00]
  expect second.settle_on(1) == [260_00]

  merge(edit first, second)
  expect first.settle_on(0) == [-260_00]
  expect first.purchases() == 36_000_00 and first.net_credit() == 300_00
}

test "a repeated slip counts once, and its number can't be used for another" {
  var account = account_of([:slip(order(0, 1, 500))])
  expect not account.add(:slip(order(0, 1, 500)))
  expect account.add(:slip(order(0, 1, 501))) fails :reused_serial
  expect account.purchases() == 500
}

test "a note can't come before the one that it follows" {
  var issuer = account_of([:slip(order(0, 1, 30_000_00))])
  _ = issuer.settle_on(0)
  _ = issuer.add(:slip(order(0, 2, 100_00)))
  _ = issuer.settle_on(0)
  [first_slip, _, second_slip, second_note] = issuer.documents.values() else panic("four were made")

  var account = account_of([first_slip, second_slip])
  expect account.add(second_note) fails :unknown_evidence
}

test "an offset has to cancel exactly a note that has fallen" {
  var account = account_of([:slip(order(0, 1, 30_000_00))])
  var rival = copy account
  _ = account.settle_on(0)
  _ = rival.settle_on(1)
  merge(edit account, rival)
  expect account.add(:offset(Offset {
    note: serial(0, 1),
    amount: -300_00,
  })) fails :unknown_evidence

  expect account.add(:offset(Offset { note: serial(1, 1), amount: -300_01 })) fails :wrong_amount
  expect account.add(:offset(Offset { note: serial(1, 1), amount: -300_00 }))
}
