// Retransmission between a node and one of its peers.
//
// Messages are numbered in the order that they're queued. Every packet starts at the oldest one
// that the peer hasn't acknowledged, so whichever packet gets through makes up for the lost ones.
import ./node { Message }

pub data Packet {
  first: Size,  // The number of the first of these messages.
  messages: List<Message>,
  received: Size,  // How many messages the sender has had from this packet's receiver.
}

pub type Positive = Size where it >= 1

pub type Link {
  window: Positive,  // The most messages in a packet, so that a dead peer's don't keep growing.
  resend_after: Positive,  // In ticks.
  unacknowledged: List<Message> = [],
  acknowledged: Size = 0,
  sent: Size = 0,  // How many messages have been sent at least once.
  received: Size = 0,
  owes_acknowledgment: Bool = false,
  ticks_waited: Size = 0,
  pub readonly queued: ProofOnly<List<Message>> = proof_only([]),       // All that was ever queued.
  pub readonly handed_over: ProofOnly<List<Message>> = proof_only([]),  // All that was received.
}
  claim @acknowledged <= @sent <= @acknowledged + min(@unacknowledged.size, @window)
  claim @acknowledged <= @queued.size and @queued[@acknowledged..] == @unacknowledged
  claim @handed_over.size == @received
  claim @ticks_waited < @resend_after

// Whether the other end has handed over the start of what was queued here, once and in order, and
// this end has only stopped sending what the other really has.
pub spec fn Link.feeds(self, peer: Link) -> Bool {
  peer.handed_over.is_prefix_of(@queued) and @acknowledged <= peer.received <= @sent
}

// Whether this end could have sent the packet, now or at any time before.
pub spec fn Link.could_have_sent(self, packet: Packet) -> Bool {
  end = packet.first + packet.messages.size
  packet.first <= @acknowledged
    and end <= @sent
    and packet.messages == @queued[packet.first..end]
    and packet.received <= @received
}

// Whether this is a later state of the same end, whose old packets are still good.
pub spec fn Link.continues(self, earlier: Link) -> Bool {
  earlier.queued.is_prefix_of(@queued)
    and earlier.acknowledged <= @acknowledged
    and earlier.sent <= @sent
    and earlier.received <= @received
}

// Whether this end has only queued and sent since then, and has received nothing new.
pub spec fn Link.has_only_sent_since(self, earlier: Link) -> Bool {
  @continues(earlier)
    and @acknowledged == earlier.acknowledged
    and @handed_over == earlier.handed_over
}

// Whether all that was queued is known to have arrived.
pub spec fn Link.is_drained(self) -> Bool { @acknowledged == @queued.size }

// Whether the next packet is due at least as soon as it was.
spec fn Link.is_no_later_than(self, earlier: Link) -> Bool {
  @resend_after == earlier.resend_after
    and (@is_drained() or @ticks_waited >= earlier.ticks_waited)
    and (@owes_acknowledgment or not earlier.owes_acknowledgment)
}

pub fn Link.new(window: Positive, resend_after: Positive) -> Link {
  claim result.queued == [] and result.handed_over == []

  Link { window, resend_after }
}

pub fn Link.queue(edit self, message: Message) {
  claim @queued == old @queued + [message] and @has_only_sent_since(old self)
  claim @is_no_later_than(old self)

  @unacknowledged.push(message)
  @queued = proof_only(@queued + [message])
}

// Lets one tick pass, and returns a packet if there's news, or an answer is overdue.
pub fn Link.tick(edit self) -> Packet? {
  claim @queued == old @queued and @has_only_sent_since(old self)
  claim if result is some(packet) { @could_have_sent(packet) }

  // It's never silent for `resend_after` ticks while a message is waiting, or at all while an
  // acknowledgment is.
  claim @resend_after == old @resend_after
  claim if result is none { @is_drained() or @ticks_waited > old @ticks_waited }
  claim if old @owes_acknowledgment { result is not none }

  // Each packet has the oldest message that's waiting, and acknowledges all that has arrived.
  claim if result is some(packet) {
    packet.first == @acknowledged
      and packet.messages.is_empty() == @is_drained()
      and packet.received == @received
  }

  messages = @unacknowledged.first_items(@window)
  if not messages.is_empty() { @ticks_waited += 1 }
  has_news = @acknowledged + messages.size > @sent
  if not (has_news or @owes_acknowledgment or @ticks_waited >= @resend_after) { return none }

  @sent = message_count(@acknowledged + messages.size)
  @owes_acknowledgment = false
  @ticks_waited = 0
  Packet { first: @acknowledged, messages: copy messages, received: @received }
}

// Returns the packet's messages that haven't arrived before.
pub fn Link.receive(edit self, packet: Packet) -> List<Message> {
  claim @queued == old @queued and @handed_over == old @handed_over + result
  claim every message in result { packet.messages.has(message) }
  claim @continues(old self) and @is_no_later_than(old self)

  // The two ends stay in step, however late the packet is and however often it has come before.
  claim every peer: Link {
    if peer.feeds(old self) and (old self).feeds(peer) and peer.could_have_sent(packet) {
      peer.feeds(self) and @feeds(peer)
    }
  }

  // No packet from the other end is wasted. All of its messages have now been handed over and will
  // be acknowledged, and what it acknowledges won't be sent again.
  claim every peer: Link {
    if peer.feeds(old self) and (old self).feeds(peer) and peer.could_have_sent(packet) {
      @received >= packet.first + packet.messages.size
        and (packet.messages.is_empty() or @owes_acknowledgment)
        and @acknowledged >= packet.received
    }
  }

  // An honest peer never acknowledges what wasn't sent, or skips what wasn't acknowledged.
  if packet.received > @sent or packet.first > @received { return [] }

  if packet.received > @acknowledged {
    @unacknowledged.remove_range(0, packet.received - @acknowledged)
    @acknowledged = packet.received
    if @unacknowledged.is_empty() { @ticks_waited = 0 }
  }

  // Even a repeat is acknowledged, since it may mean that the last acknowledgment was lost.
  if not packet.messages.is_empty() { @owes_acknowledgment = true }

  seen = @received - packet.first
  if seen >= packet.messages.size { return [] }
  @received = message_count(packet.first + packet.messages.size)
  @handed_over = proof_only(@handed_over + packet.messages[seen..])
  copy packet.messages[seen..]
}

fn message_count(count: Int) -> Size { Size.of(count) else panic("no link carries 2^56 messages") }
