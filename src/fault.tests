const value = Message { round: 2, topic: :value, value: 7 }
const vouch = Message { round: 2, topic: :vouch(1), value: 7 }

// The faulty node's reading is 9, and it's one of four.
fn told(fault: Fault, honest: Message, to: NodeId) -> List<Message> {
  var rng = random.new(1)
  fault.distort(honest, 9, to, 4, edit rng)
}

expect told(:stuck, value, 0) == [Message { ..value, value: 9 }]
expect told(:stuck, vouch, 0) == [vouch]
expect told(:two_faced, value, 0) == [Message { ..value, value: -max_reading }]
expect told(:two_faced, value, 1) == [Message { ..value, value: max_reading }]

test "a parrot repeats its lie, and sends a stale copy" {
  lie = Message { ..vouch, value: 9 }
  expect told(:parrot, vouch, 1) == [lie, lie, lie, lie, Message { ..lie, round: 1 }]
}

test "a babbler speaks of later rounds, and of nodes that don't exist" {
  var rng = random.new(1), messages = List<Message>()
  for _ in 0..100 { messages += Fault.babble.distort(value, 9, 0, 4, edit rng) }
  expect messages.any(message => message.round > 2)
  expect messages.any(message => not message.topic.exists_among(4))
}
