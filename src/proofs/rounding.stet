// Why it's enough to round the two ends of the unrounded range, and let the other nodes follow.
part of cluster

// Each end is an honest node's unrounded value, so what holds of every such value holds of it.
proof fn nearest_ends_are_safe(cluster: Cluster, readings: Range, unrounded: Range, step: Step) {
  require cluster.honest_range() == readings, cluster.unrounded_range() == unrounded

  spec lowest = nearest_multiple(unrounded.low, step)
  spec highest = nearest_multiple(unrounded.high, step)
  claim if cluster.nearest_are_safe(step) {
    readings.low.units <= lowest
      and highest <= readings.high.units
      and highest - lowest <= cluster.plan.tolerance.units
  }

  prove every id, node in cluster.nodes { cluster.faulty[id] or readings.has(node.reading) }
  prove any id, node in cluster.nodes {
    is_honest(cluster.faulty, id) and node.unrounded_value() == unrounded.low
  }

  prove any id, node in cluster.nodes {
    is_honest(cluster.faulty, id) and node.unrounded_value() == unrounded.high
  }
}

proof fn nearest_keeps_order(range: Range, step: Step) {
  claim every value: Reading {
    if range.has(value) {
      nearest_multiple(range.low, step)
        <= nearest_multiple(value, step)
        <= nearest_multiple(range.high, step)
    }
  }
}
