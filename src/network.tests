// Sends 1,000 numbered packets at once, and returns the numbers that arrive at each tick.
fn Network.carry_burst(edit self, ticks: Size) -> List<List<Size>> {
  for first in 0..1000 {
    packet = Packet { first, messages: [], received: 0 }
    @send(Envelope { from: 0, to: 1, sample: 0, packet })
  }

  var arrivals = List<List<Size>>()
  for _ in 0..ticks {
    arrivals.push(@tick().map(envelope => envelope.packet.first))
  }

  arrivals
}

test "a perfect network delivers everything once, at the next tick" {
  var network = Network(Conditions {}, random.new(1))
  arrivals = network.carry_burst(2)
  expect arrivals[0].sorted() == List.filled_by(1000, number => number)
  expect arrivals[1].is_empty()
}

test "packets are spread over every delay up to the longest" {
  var network = Network(Conditions { max_delay: 4 }, random.new(1))
  sizes = network.carry_burst(6).map(numbers => numbers.size)
  expect sizes[..4].all(size => 200 < size < 300) and sizes[..4].sum() == 1000
  expect sizes[4..] == [0, 0]
}

test "packets are lost and repeated as often as asked, and counted" {
  var network = Network(Conditions { loss: 30, repeat: 50 }, random.new(1))
  arrived = network.carry_burst(1)[0]
  Traffic { sent, lost, repeated } = network.traffic
  expect sent == 1000 and 250 < lost < 350 and 300 < repeated < 400
  expect Set.of(arrived).size == sent - lost
  expect arrived.size == sent - lost + repeated
}

test "nothing gets through a network that loses everything" {
  var network = Network(Conditions { loss: 100, repeat: 100 }, random.new(1))
  expect network.carry_burst(2) == [[], []]
}
