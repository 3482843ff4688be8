// Why what the cluster promises of its nodes holds of the simulation's stations, and of the range
// that they agree on.
part of verdict

proof fn nodes_match_stations(simulation: Simulation) {
  claim every id, node in simulation.cluster.nodes {
    node.reading == simulation.stations[id].sensor.reading
      and simulation.cluster.faulty[id] != simulation.stations[id].is_honest()
  }
}

// Fewer than a third of the nodes are faulty, so at least one is honest.
proof fn some_node_has_a_final(simulation: Simulation, finals: [Reading?]) {
  require simulation.cluster.is_finished(), finals == simulation.cluster.final_values()
  claim any final in finals { final is not none }
}

// Each end of the range is an honest node's final value. Every node's move was small, so the lowest
// and highest values moved little too, even if they now belong to other nodes.
proof fn range_of_finals_is_safe(simulation: Simulation, finals: [Reading?], range: Range) {
  require simulation.cluster.is_finished(), finals == simulation.cluster.final_values()
  require is_range_of(range, finals)
  claim is_honest_final(simulation, range.low) and is_honest_final(simulation, range.high)
  claim is_in_honest_range(simulation, range.low) and is_in_honest_range(simulation, range.high)

  spec plan = simulation.cluster.plan
  claim simulation.cluster.unrounded_range() is some(unrounded)
    and is_small_move(unrounded.low, range.low, plan.step, plan.tolerance)
    and is_small_move(unrounded.high, range.high, plan.step, plan.tolerance)

  nodes_match_stations(simulation)
  prove every id, final in finals {
    if final is some(value) {
      simulation.stations[id].is_honest() and is_honest_final(simulation, value)
    }
  }

  prove every id, node in simulation.cluster.nodes {
    simulation.cluster.faulty[id]
      or (node.value_after(plan.rounds) is some(unrounded)
        and finals[id] is some(value)
        and range.has(value)
        and is_small_move(unrounded, value, plan.step, plan.tolerance))
  }
}
