// Why every round halves the gap between honest nodes.
part of cluster

spec fn start_within(nodes: [Node], faulty: [Bool], span: Amount) -> Bool {
  every a in 0..nodes.size, b in 0..nodes.size {
    if is_honest(faulty, a) and is_honest(faulty, b) { nodes[a].reading - nodes[b].reading <= span }
  }
}

// Whether the honest values after this many rounds are at most `gap` millionths apart.
spec fn are_within(cluster: Cluster, rounds: Size, gap: Int) -> Bool {
  every a in 0..cluster.nodes.size, b in 0..cluster.nodes.size {
    if is_honest(cluster.faulty, a)
        and is_honest(cluster.faulty, b)
        and cluster.nodes[a].value_after(rounds) is some(high)
        and cluster.nodes[b].value_after(rounds) is some(low) {
      high.units - low.units <= gap
    }
  }
}

// Some honest node's estimate is in both of the ranges that two nodes end a round with.
proof fn outcomes_overlap(
  cluster: Cluster,
  a: Size,
  b: Size,
  round: Size,
  ours: Range,
  theirs: Range,
) {
  require a < cluster.nodes.size, b < cluster.nodes.size, round < cluster.plan.rounds
  require cluster.nodes[a].rounds[round].outcome == ours
  require cluster.nodes[b].rounds[round].outcome == theirs
  claim ours.low <= theirs.high

  our_votes = cluster.nodes[a].rounds[round].estimates.votes
  their_votes = cluster.nodes[b].rounds[round].estimates.votes
  witness = honest_in_both(
    our_votes,
    their_votes,
    cluster.faulty,
    vote => vote is some(value) and ours.has(value),
    vote => vote is some(value) and theirs.has(value),
  )

  // The witness is honest, so it gave both nodes the same estimate.
  prove is_honest(cluster.faulty, witness)
  if our_votes[witness] is some(value) {
    prove cluster.nodes[a].has_heard(witness, Message { round, topic: :estimate, value })
  }

  if their_votes[witness] is some(value) {
    prove cluster.nodes[b].has_heard(witness, Message { round, topic: :estimate, value })
  }
}

// Two ranges that overlap, inside one gap, have middles at most half of that gap apart.
proof fn round_halves_gap(cluster: Cluster, a: Size, b: Size, round: Size, gap: Int) {
  require a < cluster.nodes.size, b < cluster.nodes.size, round < cluster.plan.rounds
  require are_within(cluster, round, gap)
  claim if cluster.nodes[a].value_after(round + 1) is some(high)
      and cluster.nodes[b].value_after(round + 1) is some(low) {
    high.units - low.units <= (gap + 1) / 2
  }

  if cluster.nodes[a].rounds[round].outcome is some(ours)
      and cluster.nodes[b].rounds[round].outcome is some(theirs) {
    outcomes_overlap(cluster, a, b, round, ours, theirs)
    (_, above) = enclosing(cluster, a, round, ours)
    (below, _) = enclosing(cluster, b, round, theirs)
    prove is_honest(cluster.faulty, above) and is_honest(cluster.faulty, below)
    prove ours.high.units - theirs.low.units <= gap
  }
}

proof fn gap_is_halved(cluster: Cluster, rounds: Size) {
  require rounds <= cluster.plan.rounds
  claim are_within(cluster, rounds, halved(cluster.plan.span.units, rounds))
  decreases rounds

  if rounds > 0 {
    gap_is_halved(cluster, rounds - 1)
    gap = halved(cluster.plan.span.units, rounds - 1)
    prove every a in 0..cluster.nodes.size, b in 0..cluster.nodes.size {
      if cluster.nodes[a].value_after(rounds) is some(high)
          and cluster.nodes[b].value_after(rounds) is some(low) {
        high.units - low.units <= (gap + 1) / 2
      }
    } by {
      round_halves_gap(cluster, a, b, rounds - 1, gap)
    }
  }
}
