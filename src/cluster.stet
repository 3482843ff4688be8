// All the nodes together, seen by an observer who knows which of them are faulty. The nodes
// themselves never know that.
//
// Whoever drives a cluster may deliver messages in any order, any number of times or never, and may
// say anything at all in a faulty node's name.
//
// A node starts from its reading, and its last round ends on its unrounded value. Its final value,
// which is reported and goes to the pump, is that value after any rounding to the plan's step.
part proofs/counting, proofs/vouching, proofs/honest_range, proofs/agreement, proofs/finishing
part proofs/rounding

import ./ballot { NodeId, max_faulty, quorum }
import ./cross_check { CrossCheck }
import ./node { Message, Node }
import ./plan { Plan, Step, halved }
import ./reading { Amount, Range, Reading }
import ./round { count_confirmed }
import ./step {
  can_round, is_multiple, is_small_move, nearest_in, nearest_multiple, safe_multiples,
}

// The ways in which a cluster could start outside what the rules can promise anything for.
pub type Refusal = too_many_faulty | wider_than_span

pub type Cluster {
  pub readonly plan: Plan,
  pub readonly faulty: List<Bool>,
  pub readonly nodes: List<Node>,  // A faulty node's is what it would do if it were honest.
}
  claim follow_plan(@nodes, @plan) and @faulty.size == @plan.size
  claim 3 * @faulty.count(is_faulty => is_faulty) < @plan.size
  claim start_within(@nodes, @faulty, @plan.span)
  claim hears_what_was_said(@nodes, @faulty) and vouches_rest_on_echoes(@nodes, @faulty)

pub spec fn is_honest(faulty: [Bool], id: Int) -> Bool { 0 <= id < faulty.size and not faulty[id] }

// Whether all that the honest nodes have said has got through to every honest node.
pub spec fn Cluster.is_caught_up(self) -> Bool {
  every listener in 0..@nodes.size, speaker in 0..@nodes.size, message: Message {
    if is_honest(@faulty, listener)
        and is_honest(@faulty, speaker)
        and @nodes[speaker].has_said(message) {
      @nodes[listener].has_heard(speaker, message)
    }
  }
}

// Whether this has the same plan, faults and readings as an earlier cluster, and every unrounded
// value that it had.
pub spec fn Cluster.continues(self, earlier: Cluster) -> Bool {
  @plan == earlier.plan
    and @faulty == earlier.faulty
    and @nodes.size == earlier.nodes.size
    and every id, node in earlier.nodes {
      @nodes[id].reading == node.reading
        and (node.unrounded_value() is none
          or @nodes[id].unrounded_value() == node.unrounded_value())
    }
}

// Whether only this node has changed since then, and it has taken nothing back and forgotten
// nothing.
pub spec fn Cluster.has_advanced(self, id: NodeId, earlier: Cluster) -> Bool {
  @continues(earlier)
    and id < @nodes.size
    and (every other, node in @nodes { other == id or node == earlier.nodes[other] })
    and (every said: Message {
      if earlier.nodes[id].has_said(said) { @nodes[id].has_said(said) }
    })
    and every voice: Int, heard: Message {
      if earlier.nodes[id].has_heard(voice, heard) { @nodes[id].has_heard(voice, heard) }
    }
}

pub spec fn Cluster.has_heard_no_peer_since(self, id: NodeId, earlier: Cluster) -> Bool {
  id < @nodes.size and id < earlier.nodes.size and every voice: Int, heard: Message {
    if voice != id and @nodes[id].has_heard(voice, heard) {
      earlier.nodes[id].has_heard(voice, heard)
    }
  }
}

// A faulty node can say anything.
pub spec fn Cluster.can_say(self, id: NodeId, message: Message) -> Bool {
  id < @nodes.size and (@faulty[id] or @nodes[id].has_said(message))
}

pub fn Cluster.new(plan: Plan, readings: [Reading], faulty: [Bool]) -> Cluster {
  require readings.size == plan.size, faulty.size == plan.size
  claim if succeeds { result.plan == plan and result.faulty == faulty }
  claim if succeeds {
    every id, node in result.nodes { node.reading == readings[id] and node.is_starting() }
  }

  claim succeeds
    == (3 * faulty.count(is_faulty => is_faulty) < plan.size
      and every a in 0..plan.size, b in 0..plan.size {
        faulty[a] or faulty[b] or readings[a] - readings[b] <= plan.span
      })

  claim (fails Refusal.too_many_faulty) == (3 * faulty.count(is_faulty => is_faulty) >= plan.size)

  if faulty.count(is_faulty => is_faulty) > max_faulty(plan.size) { fail Refusal.too_many_faulty }
  for a, high in readings {
    for b, low in readings {
      if not faulty[a] and not faulty[b] and high - low > plan.span { fail Refusal.wider_than_span }
    }
  }

  var nodes = List<Node>()
  for reading in readings { nodes.push(Node(plan, reading)) }
  Cluster { plan, faulty, nodes }
}

// Returns the messages that `to` sends in reply.
pub fn Cluster.deliver(edit self, from: NodeId, to: NodeId, message: Message) -> List<Message> {
  require from < @plan.size, to < @plan.size

  // This is all that's asked of the network: it can't put words in an honest node's mouth.
  proved require @can_say(from, message)
  require @faulty[from] or @nodes[from].has_said(message)

  claim @has_advanced(to, old self)

  // The replies are just what the node has newly said, and it takes nothing back.
  claim every said: Message {
    @nodes[to].has_said(said) == ((old @nodes)[to].has_said(said) or result.has(said))
  }

  claim every reply in result { not (old @nodes)[to].has_said(reply) }

  // It adds no voice but the sender's.
  claim every voice: Int, heard: Message {
    if @nodes[to].has_heard(voice, heard) {
      (old @nodes)[to].has_heard(voice, heard) or (voice == from and heard == message)
    }
  }

  // An honest node's message always counts, however late it is.
  claim @faulty[from] or @nodes[to].has_heard(from, message)

  spec before = @nodes
  replies = @nodes[to].hear(from, message)
  proof still_rest_on_echoes(before, @nodes, @faulty, @plan)
  replies
}

// Each node's value after the last round, or none for one that's faulty or hasn't finished.
pub fn Cluster.unrounded_values(self) -> List<Reading?> {
  claim result.size == @nodes.size
  claim every id, unrounded in result {
    unrounded == if @faulty[id] { none } else { @nodes[id].unrounded_value() }
  }

  // Each is within the range of the honest starting readings.
  claim every unrounded in result {
    if unrounded is some(value) {
      (any id, node in @nodes { not @faulty[id] and node.reading <= value })
        and (any id, node in @nodes { not @faulty[id] and node.reading >= value })
    }
  }

  // Any two are within the tolerance of each other.
  claim every first in result, second in result {
    if first is some(a) and second is some(b) { a - b <= @plan.tolerance }
  }

  proof gap_is_halved(self, @plan.rounds)
  prove every id, node in @nodes {
    if not @faulty[id] and node.unrounded_value() is some(value) {
      is_in_honest_range(@nodes, @faulty, value)
    }
  } by {
    stays_in_honest_range(self, id, @plan.rounds)
  }

  List.filled_by(@nodes.size, id => if @faulty[id] { none } else { @nodes[id].unrounded_value() })
}

// Whether there's any safe way to move the unrounded values onto multiples of the step.
pub spec fn Cluster.has_safe_multiples(self, step: Step) -> Bool {
  @honest_range() is some(readings)
    and @unrounded_range() is some(unrounded)
    and can_round(unrounded, readings, step, @plan.tolerance)
}

// Whether the multiples nearest to the unrounded values are within the honest readings, and within
// the tolerance of each other.
pub spec fn Cluster.nearest_are_safe(self, step: Step) -> Bool {
  every a in 0..@nodes.size, b in 0..@nodes.size {
    if is_honest(@faulty, a)
        and is_honest(@faulty, b)
        and @nodes[a].unrounded_value() is some(ours)
        and @nodes[b].unrounded_value() is some(theirs) {
      nearest_multiple(ours, step) - nearest_multiple(theirs, step) <= @plan.tolerance.units
        and (any id, node in @nodes {
          not @faulty[id] and node.reading.units <= nearest_multiple(ours, step)
        })
        and (any id, node in @nodes {
          not @faulty[id] and node.reading.units >= nearest_multiple(ours, step)
        })
    }
  }
}

// Whether a node with this unrounded value may have that final value.
pub spec fn Cluster.follows_step(self, unrounded: Reading, final: Reading) -> Bool {
  step = @plan.step else return final == unrounded
  (final.units - unrounded.units).abs() < step.units
    and is_small_move(unrounded, final, step, @plan.tolerance)
    and (if is_multiple(unrounded, step) { final == unrounded })
    and (if @has_safe_multiples(step) { is_multiple(final, step) } else { final == unrounded })
    and (if @nearest_are_safe(step) { final.units == nearest_multiple(unrounded, step) })
}

// Each node's final value, or none for a faulty one. It takes an observer to round safely, since
// that depends on the readings and the unrounded values of all the honest nodes.
pub fn Cluster.final_values(self) -> List<Reading?> {
  proved require every id, node in @nodes { @faulty[id] or node.unrounded_value() is not none }
  claim result.size == @nodes.size
  claim every id, final in result { (final is none) == @faulty[id] }
  claim every id, final in result {
    if final is some(value) {
      @nodes[id].unrounded_value() is some(unrounded) and @follows_step(unrounded, value)
    }
  }

  // No step takes a pump outside the honest readings, or further than the tolerance from another.
  claim every final in result {
    if final is some(value) { is_in_honest_range(@nodes, @faulty, value) }
  }

  claim every first in result, second in result {
    if first is some(a) and second is some(b) { a - b <= @plan.tolerance }
  }

  values = @unrounded_values()
  step = @plan.step else return values
  (some(readings), some(unrounded)) =
    (@honest_range(), @unrounded_range()) else panic("the honest nodes have finished")
  proof nearest_ends_are_safe(self, readings, unrounded, step)
  proof nearest_keeps_order(unrounded, step)
  multiples = safe_multiples(unrounded, readings, step, @plan.tolerance) else return values
  values.map(entry => entry.map(value => nearest_in(multiples, value, step)))
}

pub fn Cluster.is_finished(self) -> Bool {
  claim result == every id, node in @nodes { @faulty[id] or node.unrounded_value() is not none }

  // The honest nodes finish once their messages get through, whatever the others have or haven't
  // said.
  claim if @is_caught_up() { result }

  prove if @is_caught_up() { all_have_values(self, @plan.rounds) } by {
    gets_through(self, @plan.rounds)
  }

  for id, node in @nodes {
    if not @faulty[id] and node.unrounded_value() is none { return false }
  }

  true
}

// The range of the honest starting readings.
pub fn Cluster.honest_range(self) -> Range? { @range_after(0) }

// The range of the honest nodes' unrounded values, once they have all finished.
pub fn Cluster.unrounded_range(self) -> Range? { @range_after(@plan.rounds) }

// The range of the honest nodes' values after this many rounds, once they all have one.
pub fn Cluster.range_after(self, rounds: Size) -> Range? {
  claim (result is not none)
    == every id, node in @nodes { @faulty[id] or node.value_after(rounds) is not none }

  // It leaves out no honest node, and is just wide enough for them.
  claim if result is some(range) {
    (every id, node in @nodes {
      @faulty[id] or (node.value_after(rounds) is some(value) and range.has(value))
    })
      and (any id, node in @nodes { not @faulty[id] and node.value_after(rounds) == range.low })
      and (any id, node in @nodes { not @faulty[id] and node.value_after(rounds) == range.high })
  }

  var values = List<Reading>()
  for id, node in @nodes {
    invariant every other in 0..id {
      @faulty[other] or (@nodes[other].value_after(rounds) is some(value) and values.has(value))
    }

    invariant every value in values {
      any other in 0..id {
        not @faulty[other] and @nodes[other].value_after(rounds) == value
      }
    }

    if not @faulty[id] { values.push(try node.value_after(rounds)) }
  }

  Range { low: try values.min(), high: try values.max() }
}
