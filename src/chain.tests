import ./samples { day, order, returned, serial }

test "a note is issued when a threshold is crossed, and covers all the slips behind it" {
  var chain = Chain.new(Scheme.standard())
  chain.add_slip(order(0, 1, 20_000_00))
  expect chain.correct(serial(0, 1), day(1)) is none

  chain.add_slip(order(0, 2, 10_000_00))
  expect chain.correct(serial(0, 1), day(2)) == Note {
    serial: serial(0, 1),
    date: day(2),
    follows: none,
    covers: [order(0, 1, 20_000_00), order(0, 2, 10_000_00)],
    purchases: 30_000_00,
    amount: 300_00,
  }

  expect chain.correct(serial(0, 2), day(3)) is none
}

test "a return that falls below a threshold reverses the difference" {
  var chain = Chain.new(Scheme.standard())
  chain.add_slip(order(0, 1, 50_000_00))
  expect chain.correct(serial(0, 1), day(1))?.amount == 1_000_00

  chain.add_slip(returned(0, 2, 10_000_00))
  reversal = chain.correct(serial(0, 2), day(2)) else panic("the credit is too high")
  expect reversal.amount == -600_00 and reversal.follows == serial(0, 1)
  expect chain.credit() == 400_00
}
