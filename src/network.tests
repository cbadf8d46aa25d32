// Sends the numbers below 1,000, and returns what arrives.
fn arrivals(edit network: Network<Int>, seed: u64) -> List<Int> {
  var rng = random.new(seed), arrived = List<Int>()
  for message in 0..1000 { network.send(message, edit rng) }
  while network.next(edit rng) is some(message) { arrived.push(message) }
  arrived
}

test "without faults, every message arrives once, out of order" {
  var network = Network<Int>.new(Faults {})
  arrived = arrivals(edit network, seed: 1)
  expect not arrived.is_sorted()
  expect arrived.sorted() == List.filled_by(1000, message => message)
}

test "about the chosen share is lost or repeated, and the counts are exact" {
  var network = Network<Int>.new(Faults { loss: 30, repeats: 10 })
  arrived = arrivals(edit network, seed: each(1, 2, 3))
  Traffic { sent, lost, repeated } = network.traffic
  expect sent == 1000 and 250 < lost < 350 and 50 < repeated < 110
  expect Set.of(arrived).size == sent - lost
  expect arrived.size == sent - lost + repeated
}
