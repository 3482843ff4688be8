// Retransmission between a node and one of its peers.
//
// Messages are numbered in the order that they're queued. Every packet starts at the oldest one
// that the peer hasn't acknowledged, so whichever packet gets through makes up for the lost ones.
import ./node { Message }

pub data Packet {
  first: Size,  // The number of the first of these messages.
  messages: List<Message>,
  received: Size,  // How many messages the sender has had from this packet's receiver.
}

pub type Positive = Size where it >= 1

pub type Link {
  window: Positive,  // The most messages in a packet, so that a dead peer's don't keep growing.
  resend_after: Positive,  // In ticks.
  unacknowledged: List<Message> = [],
  acknowledged: Size = 0,
  sent: Size = 0,  // How many messages have been sent at least once.
  received: Size = 0,
  owes_acknowledgment: Bool = false,
  ticks_waited: Size = 0,
}
  claim @acknowledged <= @sent <= @acknowledged + min(@unacknowledged.size, @window)

pub fn Link.new(window: Positive, resend_after: Positive) -> Link { Link { window, resend_after } }

pub fn Link.queue(edit self, message: Message) { @unacknowledged.push(message) }

// Lets one tick pass, and returns a packet if there's news, or an answer is overdue.
pub fn Link.tick(edit self) -> Packet? {
  messages = @unacknowledged.first_items(@window)
  if not messages.is_empty() { @ticks_waited += 1 }
  has_news = @acknowledged + messages.size > @sent
  if not (has_news or @owes_acknowledgment or @ticks_waited >= @resend_after) { return none }

  @sent = @acknowledged + messages.size
  @owes_acknowledgment = false
  @ticks_waited = 0
  Packet { first: @acknowledged, messages: copy messages, received: @received }
}

// Returns the packet's messages that haven't arrived before.
pub fn Link.receive(edit self, packet: Packet) -> List<Message> {
  // An honest peer never acknowledges what wasn't sent, or skips what wasn't acknowledged.
  if packet.received > @sent or packet.first > @received { return [] }

  if packet.received > @acknowledged {
    @unacknowledged.remove_range(0, packet.received - @acknowledged)
    @acknowledged = packet.received
    if @unacknowledged.is_empty() { @ticks_waited = 0 }
  }

  // Even a repeat is acknowledged, since it may mean that the last acknowledgment was lost.
  if not packet.messages.is_empty() { @owes_acknowledgment = true }

  seen = @received - packet.first
  if seen >= packet.messages.size { return [] }
  @received += packet.messages.size - seen
  copy packet.messages[seen..]
}
