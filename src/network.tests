// Sends 100 numbered messages at once, and returns the numbers in the order that they arrive.
fn arrivals(edit network: Network) -> List<Int> {
  for start in 0..100 {
    network.send(Message { from: 0, to: 1, body: :request(Request { start }) })
  }

  var numbers = List<Int>()
  while not network.is_empty() {
    while network.next_due() is some(message) {
      if message.body is :request(request) { numbers.push(request.start) }
    }

    network.next_round()
  }

  numbers
}

test "without faults, each message arrives once and in order" {
  var network = Network.new(Faults {}, random.new(1))
  expect arrivals(edit network) == List.filled_by(100, number => number)
}

test "delays reorder messages, and lose none" {
  var network = Network.new(Faults { delays: 50 }, random.new(1))
  numbers = arrivals(edit network)
  expect not numbers.is_sorted() and numbers.sorted() == List.filled_by(100, number => number)
}

test "the counts account for every message" (faults: Faults, seed: Int) {
  var network = Network.new(faults, random.new(seed))
  numbers = arrivals(edit network)
  expect Set.of(numbers).size == 100 - network.traffic.lost
  expect numbers.size == 100 - network.traffic.lost + network.traffic.repeated
  if faults.loss == 100 { expect numbers.is_empty() }
  if faults.loss == 0 and faults.repeats == 100 { expect numbers.size == 200 }
}
