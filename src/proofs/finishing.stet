// Why honest nodes that have heard each other out have all finished.
part of cluster

spec fn all_have_values(cluster: Cluster, rounds: Size) -> Bool {
  every id, node in cluster.nodes { cluster.faulty[id] or node.value_after(rounds) is not none }
}

spec fn check_at(cluster: Cluster, id: Size, round: Size, origin: Size) -> CrossCheck {
  require id < cluster.plan.size, round < cluster.plan.rounds, origin < cluster.plan.size

  cluster.nodes[id].rounds[round].checks[origin]
}

// Once every honest node has vouched for something, they have all confirmed it.
proof fn vouching_confirms(cluster: Cluster, id: Size, round: Size, origin: Size) {
  require cluster.is_caught_up(), is_honest(cluster.faulty, id)
  require round < cluster.plan.rounds, origin < cluster.plan.size
  require every peer in 0..cluster.plan.size {
    cluster.faulty[peer] or check_at(cluster, peer, round, origin).vouched is not none
  }

  claim check_at(cluster, id, round, origin).confirmed is not none

  check = check_at(cluster, id, round, origin)
  if check.vouched is some(value) {
    prove every peer in 0..cluster.plan.size {
      if not cluster.faulty[peer] { check.vouches.votes[peer] == value }
    } by {
      vouches_agree(cluster, id, peer, round, origin)
      vouch = Message { round, topic: :vouch(origin), value }
      prove cluster.nodes[peer].has_said(vouch)
      prove cluster.nodes[id].has_heard(peer, vouch)
    }

    all_honest_count(check.vouches.votes, cluster.faulty, vote => vote == value)
    prove check.vouches.support(value) > 2 * max_faulty(check.size)
  }
}

// Every honest node echoes an honest origin's value, and that's a quorum.
proof fn honest_value_wins_vouch(cluster: Cluster, id: Size, round: Size, origin: Size) {
  require cluster.is_caught_up(), is_honest(cluster.faulty, id), is_honest(cluster.faulty, origin)
  require round < cluster.plan.rounds, all_have_values(cluster, round)
  claim check_at(cluster, id, round, origin).vouched is not none

  check = check_at(cluster, id, round, origin)
  if cluster.nodes[origin].value_after(round) is some(value) {
    own = Message { round, topic: :value, value }
    echo = Message { round, topic: :echo(origin), value }
    prove cluster.nodes[origin].has_said(own)
    prove every peer in 0..cluster.plan.size {
      if not cluster.faulty[peer] { check.echoes.votes[peer] == value }
    } by {
      prove cluster.nodes[peer].has_heard(origin, own)
      prove cluster.nodes[peer].has_said(echo)
      prove cluster.nodes[id].has_heard(peer, echo)
    }

    all_honest_count(check.echoes.votes, cluster.faulty, vote => vote == value)
    prove check.echoes.support(value) >= quorum(check.size)
  }
}

// Enough of the vouches that confirmed a value at one node are honest to win over another.
proof fn confirmation_wins_vouch(
  cluster: Cluster,
  first: Size,
  id: Size,
  round: Size,
  origin: Size,
  value: Reading,
) {
  require cluster.is_caught_up(), first < cluster.plan.size, is_honest(cluster.faulty, id)
  require round < cluster.plan.rounds, origin < cluster.plan.size
  require check_at(cluster, first, round, origin).confirmed == value
  claim check_at(cluster, id, round, origin).vouched is not none

  theirs = check_at(cluster, first, round, origin).vouches
  ours = check_at(cluster, id, round, origin).vouches
  vouch = Message { round, topic: :vouch(origin), value }
  prove every peer in 0..cluster.plan.size {
    if not cluster.faulty[peer] and theirs.votes[peer] == value { ours.votes[peer] == value }
  } by {
    prove cluster.nodes[first].has_heard(peer, vouch)
    prove cluster.nodes[peer].has_said(vouch)
    prove cluster.nodes[id].has_heard(peer, vouch)
  }

  honest_carry_over(theirs.votes, ours.votes, cluster.faulty, vote => vote == value)
  prove ours.support(value) > max_faulty(cluster.plan.size)
}

// What one node has confirmed, every honest node has, even if the origin is a liar.
proof fn confirmation_spreads(cluster: Cluster, first: Size, id: Size, round: Size, origin: Size) {
  require cluster.is_caught_up(), first < cluster.plan.size, is_honest(cluster.faulty, id)
  require round < cluster.plan.rounds, origin < cluster.plan.size
  claim if check_at(cluster, first, round, origin).confirmed is some(value) {
    check_at(cluster, id, round, origin).confirmed == value
  }

  if check_at(cluster, first, round, origin).confirmed is some(value) {
    prove every peer in 0..cluster.plan.size {
      if not cluster.faulty[peer] { check_at(cluster, peer, round, origin).vouched is not none }
    } by {
      confirmation_wins_vouch(cluster, first, peer, round, origin, value)
    }

    vouching_confirms(cluster, id, round, origin)
    if check_at(cluster, id, round, origin).confirmed is some(ours) {
      vouches_agree(
        cluster,
        honest_voucher(cluster, first, round, origin, value),
        honest_voucher(cluster, id, round, origin, ours),
        round,
        origin,
      )
    }
  }
}

// The honest values alone are enough to trim.
proof fn has_trimmed(cluster: Cluster, id: Size, round: Size) {
  require cluster.is_caught_up(), is_honest(cluster.faulty, id)
  require round < cluster.plan.rounds, all_have_values(cluster, round)
  claim cluster.nodes[id].rounds[round].trimmed is not none

  checks = cluster.nodes[id].rounds[round].checks
  prove every origin in 0..cluster.plan.size {
    if not cluster.faulty[origin] { checks[origin].confirmed is not none }
  } by {
    prove every peer in 0..cluster.plan.size {
      if not cluster.faulty[peer] { check_at(cluster, peer, round, origin).vouched is not none }
    } by {
      honest_value_wins_vouch(cluster, peer, round, origin)
    }

    vouching_confirms(cluster, id, round, origin)
  }

  all_honest_count(checks, cluster.faulty, check => check.confirmed is not none)
}

proof fn confirmed_count_grows(
  theirs: [CrossCheck],
  ours: [CrossCheck],
  in_theirs: fn(Reading) -> Bool,
  in_ours: fn(Reading) -> Bool,
) {
  require theirs.size == ours.size
  require every origin in 0..ours.size {
    if theirs[origin].confirmed is some(value) and in_theirs(value) {
      ours[origin].confirmed == value and in_ours(value)
    }
  }

  claim count_confirmed(theirs, in_theirs) <= count_confirmed(ours, in_ours)
}

// This node has confirmed all the values that a peer's estimate came from, so it doesn't trim it
// off.
proof fn estimate_fits(
  cluster: Cluster,
  peer: Size,
  id: Size,
  round: Size,
  range: Range,
  estimate: Reading,
) {
  require cluster.is_caught_up(), peer < cluster.plan.size, is_honest(cluster.faulty, id)
  require round < cluster.plan.rounds
  require cluster.nodes[id].rounds[round].trimmed == range
  require cluster.nodes[peer].rounds[round].estimate == estimate
  claim range.has(estimate)

  theirs = cluster.nodes[peer].rounds[round].checks
  ours = cluster.nodes[id].rounds[round].checks
  prove every origin in 0..cluster.plan.size {
    if theirs[origin].confirmed is some(value) { ours[origin].confirmed == value }
  } by {
    confirmation_spreads(cluster, peer, id, round, origin)
  }

  if estimate < range.low {
    confirmed_count_grows(theirs, ours, value => value <= estimate, value => value < range.low)
  }

  if estimate > range.high {
    confirmed_count_grows(theirs, ours, value => value >= estimate, value => value > range.high)
  }
}

proof fn round_ends(cluster: Cluster, id: Size, round: Size) {
  require cluster.is_caught_up(), is_honest(cluster.faulty, id)
  require round < cluster.plan.rounds, all_have_values(cluster, round)
  claim cluster.nodes[id].rounds[round].outcome is not none

  has_trimmed(cluster, id, round)
  estimates = cluster.nodes[id].rounds[round].estimates
  if cluster.nodes[id].rounds[round].trimmed is some(range) {
    prove every peer in 0..cluster.plan.size {
      if not cluster.faulty[peer] { estimates.votes[peer] is some(value) and range.has(value) }
    } by {
      has_trimmed(cluster, peer, round)
      if cluster.nodes[peer].rounds[round].estimate is some(value) {
        estimate_fits(cluster, peer, id, round, range, value)
        prove cluster.nodes[peer].has_said(Message { round, topic: :estimate, value })
      }
    }

    all_honest_count(
      estimates.votes,
      cluster.faulty,
      vote => vote is some(value) and range.has(value),
    )
  }
}

proof fn gets_through(cluster: Cluster, rounds: Size) {
  require cluster.is_caught_up(), rounds <= cluster.plan.rounds
  claim all_have_values(cluster, rounds)
  decreases rounds

  if rounds > 0 {
    gets_through(cluster, rounds - 1)
    prove every id, node in cluster.nodes {
      if not cluster.faulty[id] { node.value_after(rounds) is not none }
    } by {
      round_ends(cluster, id, rounds - 1)
    }
  }
}
