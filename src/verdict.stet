// Reads the result off a simulation: the nodes' final values, and whether they agreed.
part proofs/final_values

import ./cluster { Refusal }
import ./reading { Range, Reading }
import ./simulation { Simulation, crashes_come_first, drained_links_catch_up }
import ./step { is_multiple, is_small_move }

// An agreement has the range of the honest nodes' final values, and that of their unrounded ones.
pub type Verdict = agreed(final: Range, unrounded: Range) | missed_deadline | refused(Refusal)

pub fn verdict_of(simulation: Simulation) -> Verdict {
  claim if simulation.all_honest_finished() {
    result is :agreed(final, unrounded)
      and agreement(simulation) == final
      and simulation.cluster.unrounded_range() == unrounded
  } else {
    result is :missed_deadline
  }

  final = agreement(simulation) else return :missed_deadline
  unrounded = simulation.cluster.unrounded_range() else panic("the honest nodes have finished")
  :agreed(final, unrounded)
}

pub spec fn is_honest_final(simulation: Simulation, value: Reading) -> Bool {
  simulation.all_honest_finished() and any id, station in simulation.stations {
    station.is_honest() and simulation.cluster.final_values()[id] == value
  }
}

pub spec fn is_in_honest_range(simulation: Simulation, value: Reading) -> Bool {
  (any station in simulation.stations { station.is_honest() and station.sensor.reading <= value })
    and (any station in simulation.stations {
      station.is_honest() and station.sensor.reading >= value
    })
}

// Each node's final value, or none for one that's faulty or hasn't finished.
pub fn final_values(simulation: Simulation) -> List<Reading?> {
  spec plan = simulation.cluster.plan
  spec nodes = simulation.cluster.nodes
  claim result.size == simulation.stations.size
  claim every id, final in result {
    (final is not none)
      == (simulation.stations[id].is_honest() and nodes[id].unrounded_value() is not none)
  }

  // Even if the deadline came first, each is safe to dose by.
  claim every final in result {
    if final is some(value) { is_in_honest_range(simulation, value) }
  }

  claim every first in result, second in result {
    if first is some(a) and second is some(b) { a - b <= plan.tolerance }
  }

  // None is far from its node's unrounded value, and a multiple stays as it is.
  claim every id, final in result {
    if final is some(value) and nodes[id].unrounded_value() is some(unrounded) {
      is_small_move(unrounded, value, plan.step, plan.tolerance)
        and if plan.step is not some(step) or is_multiple(unrounded, step) { value == unrounded }
    }
  }

  claim if simulation.all_honest_finished() { result == simulation.cluster.final_values() }

  proof nodes_match_stations(simulation)
  cluster = simulation.cluster
  if cluster.is_finished() { return cluster.final_values() }
  unrounded = cluster.unrounded_values()
  if cluster.plan.step is none or unrounded.all(value => value is none) { return unrounded }

  // A node can't take its value back, so it has to leave room for those that finish later. A copy
  // of the run shows where they will. It does end, since packets got through to the first node.
  var rest = copy simulation
  rest.run(deadline: none)
  finals = rest.cluster.final_values()
  List.filled_by(finals.size, id => if unrounded[id] is none { none } else { finals[id] })
}

// The range of the honest nodes' final values, once they all have one.
pub fn agreement(simulation: Simulation) -> Range? {
  claim never panics
  claim (result is not none) == simulation.all_honest_finished()

  // There's always agreement, unless a link between honest nodes still has a message to resend.
  claim if simulation.honest_links_are_drained() { result is not none }

  // Every node that was meant to crash did so at an earlier tick.
  claim if result is not none { simulation.all_crashed_by(simulation.now - 1) }

  // It's just wide enough for their final values.
  claim if result is some(range) {
    is_honest_final(simulation, range.low)
      and is_honest_final(simulation, range.high)
      and every value: Reading {
        if is_honest_final(simulation, value) { range.has(value) }
      }
  }

  // It's safe to dose by.
  claim if result is some(range) {
    range.high - range.low <= simulation.cluster.plan.tolerance
      and is_in_honest_range(simulation, range.low)
      and is_in_honest_range(simulation, range.high)
  }

  // The step hasn't moved either end far.
  spec plan = simulation.cluster.plan
  claim if result is some(range) {
    simulation.cluster.unrounded_range() is some(unrounded)
      and is_small_move(unrounded.low, range.low, plan.step, plan.tolerance)
      and is_small_move(unrounded.high, range.high, plan.step, plan.tolerance)
  }

  proof drained_links_catch_up(simulation)
  proof crashes_come_first(simulation)
  if not simulation.cluster.is_finished() { return none }
  finals = simulation.cluster.final_values()
  proof some_node_has_a_final(simulation, finals)
  range = range_of(finals)
  proof range_of_finals_is_safe(simulation, finals, range)
  range
}

spec fn is_range_of(range: Range, finals: [Reading?]) -> Bool {
  finals.has(range.low) and finals.has(range.high) and every final in finals {
    if final is some(value) { range.has(value) }
  }
}

fn range_of(finals: [Reading?]) -> Range {
  proved require any final in finals { final is not none }
  claim never panics
  claim is_range_of(result, finals)

  values = finals.filter_map(final => final)
  (some(low), some(high)) = (values.min(), values.max()) else panic("most nodes are honest")
  Range { low, high }
}
