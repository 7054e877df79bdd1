import ./samples { day, holding_back, order, returned, serial }

test "a note is issued when a threshold is crossed, and covers all the slips behind it" {
  var chain = Chain.new(Scheme.standard())
  chain.add_slip(order(0, 1, 20_000_00))
  expect chain.correct(serial(0, 1), day(1)) is none

  chain.add_slip(order(0, 2, 10_000_00))
  expect chain.correct(serial(0, 1), day(2)) == Note {
    serial: serial(0, 1),
    date: day(2),
    follows: none,
    covers: [order(0, 1, 20_000_00), order(0, 2, 10_000_00)],
    purchases: 30_000_00,
    amount: 300_00,
  }

  expect chain.correct(serial(0, 2), day(3)) is none
}

test "a return that falls below a threshold reverses the difference" {
  var chain = Chain.new(Scheme.standard())
  chain.add_slip(order(0, 1, 50_000_00))
  expect chain.correct(serial(0, 1), day(1))?.amount == 1_000_00

  chain.add_slip(returned(0, 2, 10_000_00))
  reversal = chain.correct(serial(0, 2), day(2)) else panic("the credit is too high")
  expect reversal.amount == -600_00 and reversal.follows == serial(0, 1)
  expect chain.credit() == 400_00
}

test "a note for less than the minimum is held back, and the next covers all the waiting slips" {
  (slip, amount) = each((order(0, 3, 1), 100_00), (returned(0, 3, 19_999_99), -100_00))
  var chain = Chain.new(holding_back(100_00))
  chain.add_slip(order(0, 1, 35_000_00))
  _ = chain.correct(serial(0, 1), day(1))

  chain.add_slip(order(0, 2, 9_999_99))
  expect chain.correct(serial(0, 2), day(2)) is none

  chain.add_slip(slip)
  note = chain.correct(serial(0, 2), day(3)) else panic("it's for exactly the minimum")
  expect note.amount == amount and note.covers == [order(0, 2, 9_999_99), slip]
}

test "a petty reversal is held back too" {
  var chain = Chain.new(holding_back(100_00))
  chain.add_slip(order(0, 1, 35_000_00))
  _ = chain.correct(serial(0, 1), day(1))

  chain.add_slip(returned(0, 2, 9_999_00))
  expect chain.correct(serial(0, 2), day(2)) is none
  expect chain.purchases == 25_001_00 and chain.credit() == 350_00
}

const first_order = order(0, 1, 30_000_00)
const second_order = order(1, 1, 40_000_00)

fn chain_of(slips: [Slip]) -> Chain {
  var chain = Chain.new(Scheme.standard())
  for slip in slips { chain.add_slip(slip) }
  chain
}

fn Chain.issue(edit self, device: Size, date: Int) -> Note {
  @correct(serial(device, @notes.size + 1), day(date)) else panic("a correction is due")
}

// The note that a device issues when it knows only these slips.
fn first_note(device: Size, date: Int, slips: [Slip]) -> Note {
  var chain = chain_of(slips)
  chain.issue(device, date)
}

test "of two overlapping notes, the same one stands whichever arrives first" {
  (winner, loser) = each(
    (first_note(1, 1, [second_order]), first_note(0, 2, [first_order, second_order])),  // earlier
    (first_note(1, 1, [first_order, second_order]), first_note(0, 1, [first_order])),  // fuller
    (first_note(0, 1, [first_order]), first_note(1, 1, [first_order])),  // lower serial
  )
  (first, second) = each((winner, loser), (loser, winner))

  var chain = chain_of([first_order, second_order])
  expect chain.offer(first).is_empty()
  expect chain.offer(second) == [loser]
  expect chain.notes == [winner]
}

test "the lower-numbered device wins a tie, however many notes each has issued" {
  winner = Note { ..first_note(0, 1, [first_order]), serial: serial(0, each(1..=3)) }
  loser = Note { ..first_note(1, 1, [first_order]), serial: serial(1, each(1..=3)) }
  (first, second) = each((winner, loser), (loser, winner))

  var chain = chain_of([first_order])
  expect chain.offer(first).is_empty()
  expect chain.offer(second) == [loser]
}

test "a note falls with the one that it follows, and its slips are covered afresh" {
  var chain = chain_of([first_order])
  credit = chain.issue(0, 2)
  chain.add_slip(returned(0, 2, 1_000_00))
  reversal = chain.issue(0, 3)

  rival = first_note(1, 1, [second_order])
  chain.add_slip(second_order)
  expect chain.offer(rival) == [credit, reversal]
  expect chain.issue(2, 4).covers == [first_order, returned(0, 2, 1_000_00)]
  expect chain.credit() == 1_380_00

  var late = chain_of([first_order, second_order, returned(0, 2, 1_000_00)])
  _ = late.offer(rival)
  expect late.offer(credit) == [credit]
  expect late.offer(reversal) == [reversal]
}

test "a note can't stand unless its evidence is here and bears it out" {
  note = first_note(1, 1, [first_order])
  var chain = chain_of([first_order])
  expect chain.offer(first_note(1, 1, [second_order])) fails :unknown_evidence
  expect chain.offer(Note { ..note, covers: [first_order, first_order] }) fails :unknown_evidence
  expect chain.offer(Note { ..note, amount: 300_01 }) fails :wrong_amount
  expect chain.offer(Note { ..note, purchases: 30_000_01 }) fails :wrong_amount
  expect chain.offer(Note { ..note, covers: [], purchases: 0, amount: 0 }) fails :wrong_amount
}
