// A simulated network that loses, delays and repeats packets. It never changes one, or what its
// envelope says. Time is counted in ticks, and the same seed gives the same run.
import random
import ./ballot { NodeId }
import ./link { Packet }

pub type Percent = Int where 0 <= it <= 100

// A tick is only the unit that delays are drawn in, and the simulation visits every one. A finer
// unit than this would make a run slower, and no different in kind.
pub type Delay = Int where 1 <= it <= 1000

pub data Conditions {
  loss: Percent = 0,
  repeat: Percent = 0,  // Of the packets that aren't lost, how many arrive twice.
  max_delay: Delay = 1,
}

// A liar chooses what's in its packets, but not who they're from, or the sample they were sent in.
pub data Envelope { from: NodeId, to: NodeId, sample: Size, packet: Packet }

pub data Traffic { sent: Int = 0, lost: Int = 0, repeated: Int = 0 }

pub type Network {
  pub readonly conditions: Conditions,
  rng: random.Rng,
  in_flight: Deque<List<Envelope>>,  // The first list arrives at the next tick, and so on.
  pub readonly traffic: Traffic = Traffic {},
}
  claim @in_flight.size == @conditions.max_delay

pub spec fn Network.carries(self, envelope: Envelope) -> Bool {
  any batch in @in_flight { batch.has(envelope) }
}

pub fn Network.new(conditions: Conditions, rng: random.Rng) -> Network {
  claim result.conditions == conditions
  claim every envelope: Envelope { not result.carries(envelope) }

  var in_flight = Deque<List<Envelope>>()
  for _ in 0..conditions.max_delay { in_flight.push_back([]) }
  Network { conditions, rng, in_flight }
}

pub fn Network.send(edit self, take envelope: Envelope) {
  claim @conditions == old @conditions

  // It takes on this envelope, as it is, unless it counts it as lost.
  claim if @conditions.loss == 0 { @traffic.lost == old @traffic.lost }
  claim every other: Envelope {
    @carries(other)
      == ((old self).carries(other) or (other == envelope and @traffic.lost == old @traffic.lost))
  }

  @traffic.sent += 1
  if @happens(@conditions.loss) {
    @traffic.lost += 1
    return
  }

  if @happens(@conditions.repeat) {
    @traffic.repeated += 1
    @delay(envelope)
  }

  @delay(envelope)
}

// Lets one tick pass, and returns what arrives, in no particular order.
pub fn Network.tick(edit self) -> List<Envelope> {
  claim @conditions == old @conditions

  // Nothing is made up, changed or dropped on the way.
  claim every envelope: Envelope {
    (old self).carries(envelope) == (@carries(envelope) or result.has(envelope))
  }

  @in_flight.push_back([])
  var arriving = @in_flight.pop_front() else panic("a list was just added")
  @rng.shuffle(edit arriving)
  arriving
}

fn Network.happens(edit self, chance: Percent) -> Bool { @rng.below(100) < chance }

fn Network.delay(edit self, take envelope: Envelope) {
  claim @conditions == old @conditions and @traffic == old @traffic
  claim every other: Envelope {
    @carries(other) == ((old self).carries(other) or other == envelope)
  }

  wait = @rng.below(@conditions.max_delay)
  @in_flight[wait].push(envelope)
}
