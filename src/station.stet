// One node's place in the simulation: its sensor, its fault if it has one, and its ends of the
// links to its peers. Its state under the rules is in the cluster.
import random
import ./ballot { ClusterSize, NodeId, max_nodes }
import ./cluster { Cluster }
import ./link { Link }
import ./network { Delay, Envelope, Network }
import ./node { Message }
import ./sensor { Sensor }

pub type Station {
  pub readonly id: NodeId,
  pub readonly sensor: Sensor,
  pub readonly crashes_at: Int?,  // crashes.stet has the rule for this.
  pub readonly finished_at: Int? = none,
  pub readonly links: List<Link>,  // There's one for each node, but a station doesn't use its own.
}
  claim @id < @links.size <= max_nodes

  // Only a faulty node ever stops.
  claim if @sensor.fault is none { @crashes_at is none }

pub spec fn Station.is_honest(self) -> Bool { @sensor.fault is none }

// Whether the cluster's node has this station's reading, and is faulty just if the station is.
pub spec fn Station.belongs_to(self, cluster: Cluster) -> Bool {
  @links.size == cluster.plan.size
    and cluster.nodes[@id].reading == @sensor.reading
    and cluster.faulty[@id] == not @is_honest()
}

pub spec fn Station.is_unused(self) -> Bool {
  every link in @links { link.queued == [] and link.handed_over == [] }
}

// Whether this is the same station as an earlier one, and hasn't put off its crash.
pub spec fn Station.continues(self, earlier: Station) -> Bool {
  @id == earlier.id
    and @sensor == earlier.sensor
    and (earlier.crashes_at is not some(due) or (@crashes_at is some(tick) and tick <= due))
    and @links.size == earlier.links.size
    and every peer, link in @links { link.continues(earlier.links[peer]) }
}

pub spec fn Station.has_only_sent_since(self, earlier: Station) -> Bool {
  @continues(earlier)
    and every peer, link in @links { link.has_only_sent_since(earlier.links[peer]) }
}

pub spec fn Station.could_have_sent(self, envelope: Envelope) -> Bool {
  envelope.from == @id
    and envelope.to != @id
    and envelope.to < @links.size
    and @links[envelope.to].could_have_sent(envelope.packet)
}

// Whether all that this station has queued is something that its node can say.
pub spec fn Station.forges_nothing(self, cluster: Cluster) -> Bool {
  every link in @links, message in link.queued { cluster.can_say(@id, message) }
}

// Whether this is an honest station whose node has said something that isn't yet queued for every
// peer, or that the node hasn't heard itself.
pub spec fn Station.withholds(self, message: Message, cluster: Cluster) -> Bool {
  node = cluster.nodes.get(@id) else return false
  is_queued = every peer, link in @links { peer == @id or link.queued.has(message) }
  @is_honest() and node.has_said(message) and not (is_queued and node.has_heard(@id, message))
}

pub spec fn Station.withholds_nothing(self, cluster: Cluster) -> Bool {
  every message: Message { not @withholds(message, cluster) }
}

// Whether this station's node has heard all that its links have handed over from honest peers.
pub spec fn Station.has_passed_on_all(self, cluster: Cluster) -> Bool {
  @belongs_to(cluster) and every peer, link in @links, message in link.handed_over {
    cluster.faulty[peer] or cluster.nodes[@id].has_heard(peer, message)
  }
}

// Whether all that this station's node counts as a peer's voice came over its link to that peer.
pub spec fn Station.hears_only_its_links(self, cluster: Cluster) -> Bool {
  @belongs_to(cluster) and every peer, link in @links, message: Message {
    if peer != @id and cluster.nodes[@id].has_heard(peer, message) { link.handed_over.has(message) }
  }
}

pub fn Station.new(
  id: NodeId,
  sensor: Sensor,
  size: ClusterSize,
  max_delay: Delay,
  crashes_at: Int?,
) -> Station {
  require id < size
  proved require if sensor.fault is none { crashes_at is none }
  claim result.id == id and result.sensor == sensor and result.links.size == size
  claim result.is_unused()

  // A packet has room for two rounds of a node's messages, and an answer has time to come back.
  link = Link(window: 4 * (size + 1), resend_after: 2 * max_delay + 1)
  Station { id, sensor, crashes_at, links: List.filled(size, link) }
}

pub fn Station.is_up(self, now: Int) -> Bool {
  claim if @is_honest() { result }

  @crashes_at is not some(tick) or now < tick
}

pub fn Station.crash(edit self, now: Int) {
  proved require not @is_honest() and @is_up(now)

  @crashes_at = now
}

pub fn Station.note_if_finished(edit self, cluster: Cluster, now: Int) {
  require @id < cluster.nodes.size

  if @finished_at is none and cluster.nodes[@id].unrounded_value() is not none {
    @finished_at = now
  }
}

// Lets one tick pass on each link.
pub fn Station.send_packets(edit self, sample: Size, edit network: Network) {
  claim @has_only_sent_since(old self) and network.conditions == old network.conditions
  claim every peer, link in @links { link.queued == (old @links)[peer].queued }
  claim every envelope: Envelope {
    if network.carries(envelope) {
      (old network).carries(envelope) or (envelope.sample == sample and @could_have_sent(envelope))
    }
  }

  for to in 0..@links.size {
    if to != @id and @links[to].tick() is some(packet) {
      network.send(Envelope { from: @id, to, sample, packet })
    }
  }
}

pub fn Station.receive(edit self, envelope: Envelope, edit cluster: Cluster, edit rng: random.Rng) {
  proved require @belongs_to(cluster) and envelope.from < @links.size
  proved require @forges_nothing(cluster)
    and @withholds_nothing(cluster)
    and @has_passed_on_all(cluster)
    and @hears_only_its_links(cluster)
  proved require every message in envelope.packet.messages {
    cluster.can_say(envelope.from, message)
  }

  claim @continues(old self) and cluster.has_advanced(@id, old cluster)
  claim @forges_nothing(cluster) and @withholds_nothing(cluster) and @has_passed_on_all(cluster)
  claim @hears_only_its_links(cluster)
  claim every peer, link in @links {
    peer == envelope.from or link.has_only_sent_since((old @links)[peer])
  }

  claim every message in @links[envelope.from].handed_over {
    (old @links)[envelope.from].handed_over.has(message) or envelope.packet.messages.has(message)
  }

  claim every peer: Link {
    if peer.feeds((old @links)[envelope.from])
        and (old @links)[envelope.from].feeds(peer)
        and peer.could_have_sent(envelope.packet) {
      peer.feeds(@links[envelope.from]) and @links[envelope.from].feeds(peer)
    }
  }

  Envelope { from, packet, .. } = envelope
  messages = @links[from].receive(packet)
  spec received = self
  for at, message in messages {
    invariant @has_only_sent_since(received) and cluster.has_advanced(@id, old cluster)
    invariant @hears_only_its_links(cluster)
    invariant cluster.faulty[from]
      or every done in messages[..at] { cluster.nodes[@id].has_heard(from, done) }

    @hear(from, message, edit cluster, edit rng)
  }
}

fn Station.hear(
  edit self,
  from: NodeId,
  message: Message,
  edit cluster: Cluster,
  edit rng: random.Rng,
) {
  proved require @belongs_to(cluster) and cluster.can_say(from, message)
  proved require @forges_nothing(cluster) and @withholds_nothing(cluster)
  claim @has_only_sent_since(old self) and cluster.has_advanced(@id, old cluster)
  claim @forges_nothing(cluster) and @withholds_nothing(cluster)
  claim cluster.faulty[from] or cluster.nodes[@id].has_heard(from, message)
  claim if (old self).hears_only_its_links(old cluster) and @links[from].handed_over.has(message) {
    @hears_only_its_links(cluster)
  }

  replies = cluster.deliver(from, @id, message)
  spec delivered = cluster
  for at, reply in replies {
    invariant @has_only_sent_since(old self) and cluster.has_advanced(@id, delivered)
    invariant @forges_nothing(cluster) and cluster.has_heard_no_peer_since(@id, delivered)
    invariant every said: Message {
      if @withholds(said, cluster) { replies[at..].has(said) }
    }

    @broadcast(reply, edit cluster, edit rng)
  }
}

// Queues a message for each peer. The sender hears it at once, and may have more to say.
pub fn Station.broadcast(edit self, first: Message, edit cluster: Cluster, edit rng: random.Rng) {
  proved require @belongs_to(cluster) and @forges_nothing(cluster) and cluster.can_say(@id, first)
  claim @has_only_sent_since(old self) and cluster.has_advanced(@id, old cluster)
  claim @forges_nothing(cluster) and cluster.has_heard_no_peer_since(@id, old cluster)
  claim every message: Message {
    if @withholds(message, cluster) {
      message != first and (old self).withholds(message, old cluster)
    }
  }

  var unsent = Deque<Message>()
  unsent.push_back(first)
  while unsent.pop_front() is some(message) {
    invariant every said in unsent { cluster.can_say(@id, said) }
    invariant every said: Message {
      if @withholds(said, cluster) {
        unsent.items().has(said) or (said != first and (old self).withholds(said, old cluster))
      }
    }

    spec waiting = unsent.items()
    replies = @say(message, edit cluster, edit rng)
    for at, reply in replies {
      invariant unsent.items() == waiting + replies[..at]

      unsent.push_back(reply)
    }
  }
}

// Returns the node's replies to its own message.
fn Station.say(
  edit self,
  message: Message,
  edit cluster: Cluster,
  edit rng: random.Rng,
) -> List<Message> {
  proved require @belongs_to(cluster) and @forges_nothing(cluster) and cluster.can_say(@id, message)
  claim @has_only_sent_since(old self) and cluster.has_advanced(@id, old cluster)
  claim @forges_nothing(cluster) and every reply in result { cluster.can_say(@id, reply) }
  claim cluster.has_heard_no_peer_since(@id, old cluster)
  claim every said: Message {
    if @withholds(said, cluster) {
      result.has(said) or (said != message and (old self).withholds(said, old cluster))
    }
  }

  @tell_peers(message, edit rng)
  cluster.deliver(@id, @id, message)
}

fn Station.tell_peers(edit self, message: Message, edit rng: random.Rng) {
  claim @has_only_sent_since(old self)
  claim if @is_honest() {
    every peer, link in @links {
      link.queued == (old @links)[peer].queued + if peer == @id { [] } else { [message] }
    }
  }

  for to in 0..@links.size {
    if to == @id { continue }
    if @sensor.fault is some(liar) {
      lies = liar.distort(message, @sensor.reading, to, @links.size, edit rng)
      for lie in lies { @links[to].queue(lie) }
    } else {
      @links[to].queue(message)
    }
  }
}
