// Why an honest node's value never leaves the range of the honest readings.
part of cluster

spec fn is_in_honest_range(nodes: [Node], faulty: [Bool], value: Reading) -> Bool {
  (any id, node in nodes { is_honest(faulty, id) and node.reading <= value })
    and (any id, node in nodes { is_honest(faulty, id) and node.reading >= value })
}

// Finds two honest nodes whose values, going into a round, enclose the range that it ended with.
spec fn enclosing(cluster: Cluster, id: Size, round: Size, range: Range) -> (Int, Int) {
  require id < cluster.nodes.size, round < cluster.plan.rounds
  require cluster.nodes[id].rounds[round].outcome == range
  claim is_honest(cluster.faulty, result.0) and is_honest(cluster.faulty, result.1)
  claim cluster.nodes[result.0].value_after(round) is some(value) and value <= range.low
  claim cluster.nodes[result.1].value_after(round) is some(value) and value >= range.high

  checks = cluster.nodes[id].rounds[round].checks
  below = honest_among(
    checks,
    cluster.faulty,
    check => check.confirmed is some(value) and value <= range.low,
  )
  above = honest_among(
    checks,
    cluster.faulty,
    check => check.confirmed is some(value) and value >= range.high,
  )
  proof confirms_truly(cluster, id, round, below)
  proof confirms_truly(cluster, id, round, above)
  (below, above)
}

proof fn stays_in_honest_range(cluster: Cluster, id: Size, rounds: Size) {
  require is_honest(cluster.faulty, id), rounds <= cluster.plan.rounds
  claim if cluster.nodes[id].value_after(rounds) is some(value) {
    is_in_honest_range(cluster.nodes, cluster.faulty, value)
  }

  decreases rounds

  if rounds > 0 and cluster.nodes[id].rounds[rounds - 1].outcome is some(range) {
    (below, above) = enclosing(cluster, id, rounds - 1, range)
    stays_in_honest_range(cluster, below, rounds - 1)
    stays_in_honest_range(cluster, above, rounds - 1)
  }
}
