// Why an honest node's value never leaves the range of the honest readings.
part of cluster

// What an honest node counts as an honest node's voice, that node really said.
spec fn hears_what_was_said(nodes: [Node], faulty: [Bool]) -> Bool {
  every listener in 0..nodes.size, speaker in 0..nodes.size, message: Message {
    if is_honest(faulty, speaker) and nodes[listener].has_heard(speaker, message) {
      nodes[speaker].has_said(message)
    }
  }
}

// What an honest node vouches for as an honest node's value really is its value.
spec fn vouches_truly(nodes: [Node], faulty: [Bool]) -> Bool {
  every id in 0..nodes.size, origin in 0..nodes.size, round: Size, value: Reading {
    if is_honest(faulty, id)
        and is_honest(faulty, origin)
        and nodes[id].has_said(Message { round, topic: :vouch(origin), value }) {
      nodes[origin].value_after(round) == value
    }
  }
}

spec fn follow_plan(nodes: [Node], plan: Plan) -> Bool {
  nodes.size == plan.size
    and every node in nodes { node.size == plan.size and node.rounds.size == plan.rounds }
}

spec fn is_in_honest_range(nodes: [Node], faulty: [Bool], value: Reading) -> Bool {
  (any id, node in nodes { is_honest(faulty, id) and node.reading <= value })
    and (any id, node in nodes { is_honest(faulty, id) and node.reading >= value })
}

// Finds an honest node whose item passes, given that more pass than there are faulty nodes.
spec fn honest_among<T: Exact>(items: [T], faulty: [Bool], passes: fn(T) -> Bool) -> Int {
  claim if items.size == faulty.size
      and items.count(passes) > faulty.count(is_faulty => is_faulty) {
    is_honest(faulty, result) and passes(items[result])
  }

  if items.size == 0 or items.size != faulty.size { return 0 }
  last = items.size - 1
  if not faulty[last] and passes(items[last]) { return last }
  honest_among(items[..last], faulty[..last], passes)
}

// A vouch rests on an honest node's echo or vouch, which was made before this delivery.
proof fn still_vouches_truly(before: [Node], after: [Node], faulty: [Bool], plan: Plan) {
  require follow_plan(before, plan), follow_plan(after, plan)
  require faulty.size == plan.size, 3 * faulty.count(is_faulty => is_faulty) < plan.size
  require hears_what_was_said(before, faulty), vouches_truly(before, faulty)
  require every id in 0..after.size, message: Message {
    if before[id].has_said(message) { after[id].has_said(message) }
  }

  require every listener in 0..after.size, speaker in 0..after.size, message: Message {
    if is_honest(faulty, speaker) and after[listener].has_heard(speaker, message) {
      before[speaker].has_said(message)
    }
  }

  claim vouches_truly(after, faulty)

  prove every id in 0..after.size, origin in 0..after.size, round: Size, value: Reading {
    if is_honest(faulty, id)
        and is_honest(faulty, origin)
        and after[id].has_said(Message { round, topic: :vouch(origin), value }) {
      after[origin].value_after(round) == value
    }
  } by {
    check = after[id].rounds[round].checks[origin]
    own = Message { round, topic: :value, value }
    if check.echoes.support(value) > max_faulty(check.size) {
      voter = honest_among(check.echoes.votes, faulty, vote => vote == value)
      prove after[id].has_heard(voter, Message { round, topic: :echo(origin), value })
      prove before[voter].has_heard(origin, own)
      prove before[origin].has_said(own)
    } else {
      voter = honest_among(check.vouches.votes, faulty, vote => vote == value)
      prove after[id].has_heard(voter, Message { round, topic: :vouch(origin), value })
      prove before[origin].value_after(round) == value
    }

    prove before[origin].has_said(own)
    prove after[origin].has_said(own)
  }
}

proof fn confirms_truly(cluster: Cluster, id: Size, round: Size, origin: Size) {
  require id < cluster.nodes.size, round < cluster.plan.rounds, is_honest(cluster.faulty, origin)
  claim if cluster.nodes[id].rounds[round].checks[origin].confirmed is some(value) {
    cluster.nodes[origin].value_after(round) == value
  }

  check = cluster.nodes[id].rounds[round].checks[origin]
  if check.confirmed is some(value) {
    vouch = Message { round, topic: :vouch(origin), value }
    voter = honest_among(check.vouches.votes, cluster.faulty, vote => vote == value)
    prove cluster.nodes[id].has_heard(voter, vouch)
    prove cluster.nodes[voter].has_said(vouch)
  }
}

// Finds two honest nodes whose values, going into a round, enclose the range that it ended with.
spec fn enclosing(cluster: Cluster, id: Size, round: Size, range: Range) -> (Int, Int) {
  require id < cluster.nodes.size, round < cluster.plan.rounds
  require cluster.nodes[id].rounds[round].outcome == range
  claim is_honest(cluster.faulty, result.0) and is_honest(cluster.faulty, result.1)
  claim cluster.nodes[result.0].value_after(round) is some(value) and value <= range.low
  claim cluster.nodes[result.1].value_after(round) is some(value) and value >= range.high

  checks = cluster.nodes[id].rounds[round].checks
  below = honest_among(
    checks,
    cluster.faulty,
    check => check.confirmed is some(value) and value <= range.low,
  )
  above = honest_among(
    checks,
    cluster.faulty,
    check => check.confirmed is some(value) and value >= range.high,
  )
  proof confirms_truly(cluster, id, round, below)
  proof confirms_truly(cluster, id, round, above)
  (below, above)
}

proof fn stays_in_honest_range(cluster: Cluster, id: Size, rounds: Size) {
  require is_honest(cluster.faulty, id), rounds <= cluster.plan.rounds
  claim if cluster.nodes[id].value_after(rounds) is some(value) {
    is_in_honest_range(cluster.nodes, cluster.faulty, value)
  }

  decreases rounds

  if rounds > 0 and cluster.nodes[id].rounds[rounds - 1].outcome is some(range) {
    (below, above) = enclosing(cluster, id, rounds - 1, range)
    stays_in_honest_range(cluster, below, rounds - 1)
    stays_in_honest_range(cluster, above, rounds - 1)
  }
}
