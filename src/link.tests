fn numbered(round: Size) -> Message { Message { round, topic: :value, value: 7 } }

test "a message is sent again until it's acknowledged, and then the link is quiet" {
  var here = Link(10, resend_after: 3), there = Link(10, resend_after: 3)
  here.queue(numbered(0))
  packet = Packet { first: 0, messages: [numbered(0)], received: 0 }
  for tick in 0..7 {
    expect here.tick() == if tick % 3 == 0 { packet } else { none }
  }

  expect there.receive(packet) == [numbered(0)]
  expect there.receive(packet) == []
  expect here.receive(there.tick() else panic("an acknowledgment is owed")) == []
  for _ in 0..7 { expect here.tick() is none and there.tick() is none }
}

// A Link has no `==`, since two of its fields are only for proofs. These are all the others.
fn Link.is_like(self, other: Link) -> Bool {
  (@window, @resend_after) == (other.window, other.resend_after)
    and @unacknowledged == other.unacknowledged
    and (@acknowledged, @sent, @received) == (other.acknowledged, other.sent, other.received)
    and (@owes_acknowledgment, @ticks_waited) == (other.owes_acknowledgment, other.ticks_waited)
}

test "a packet that no honest peer could send is ignored" {
  var link = Link(10, resend_after: 3)
  link.queue(numbered(0))
  before = copy link
  expect link.receive(Packet { first: 0, messages: [], received: 1 }) == []
  expect link.receive(Packet { first: 1, messages: [numbered(1)], received: 0 }) == []
  expect link.is_like(before)
}

type Side = Int where 0 <= it <= 1

// `deliver` picks any packet that the side has ever sent, so the rest are lost, late or repeated.
type Action = queue(Side) | tick(Side) | deliver(Side, u8)

test "each side gets the other's messages once and in order" (actions: List<Action>) {
  var links = List.filled(2, Link(2, resend_after: 2))
  var packets = List.filled(2, List<Packet>())
  var queued = List.filled(2, List<Message>()), arrived = List.filled(2, List<Message>())
  for action in actions {
    match action {
      :queue(side) => {
        message = numbered(2 * queued[side].size + side)
        queued[side].push(message)
        links[side].queue(message)
      }
      :tick(side) => if links[side].tick() is some(packet) { packets[side].push(packet) }
      :deliver(side, pick) => if not packets[side].is_empty() {
        arrived[side] += links[1 - side].receive(packets[side][Int(pick) % packets[side].size])
      }
    }
  }

  // From here on, every packet gets through.
  for _ in 0..actions.size + 2 {
    for side in 0..2 {
      if links[side].tick() is some(packet) { arrived[side] += links[1 - side].receive(packet) }
    }
  }

  expect arrived == queued
}
