// Why cross-checking works: honest nodes only vouch for one value from each origin in a round, and
// if the origin is honest, that's its real value.
part of cluster

spec fn follow_plan(nodes: [Node], plan: Plan) -> Bool {
  nodes.size == plan.size
    and every node in nodes { node.size == plan.size and node.rounds.size == plan.rounds }
}

// What a node counts as an honest node's voice, that node really said.
spec fn hears_what_was_said(nodes: [Node], faulty: [Bool]) -> Bool {
  every listener in 0..nodes.size, speaker in 0..nodes.size, message: Message {
    if is_honest(faulty, speaker) and nodes[listener].has_heard(speaker, message) {
      nodes[speaker].has_said(message)
    }
  }
}

spec fn has_echo_quorum(node: Node, round: Size, origin: Size, value: Reading) -> Bool {
  round < node.rounds.size
    and origin < node.size
    and node.rounds[round].checks[origin].echoes.support(value) >= quorum(node.size)
}

// Whatever an honest node vouches for, some node has heard a quorum echo.
spec fn vouches_rest_on_echoes(nodes: [Node], faulty: [Bool]) -> Bool {
  every id in 0..nodes.size, origin in 0..nodes.size, round: Size, value: Reading {
    if is_honest(faulty, id)
        and nodes[id].has_said(Message { round, topic: :vouch(origin), value }) {
      any node in nodes { has_echo_quorum(node, round, origin, value) }
    }
  }
}

proof fn keeps_echo_quorum(before: Node, after: Node, round: Size, origin: Size, value: Reading) {
  require before.size == after.size, has_echo_quorum(before, round, origin, value)
  require before.rounds.size == after.rounds.size
  require every voice: Int, message: Message {
    if before.has_heard(voice, message) { after.has_heard(voice, message) }
  }

  claim has_echo_quorum(after, round, origin, value)

  earlier = before.rounds[round].checks[origin].echoes.votes
  later = after.rounds[round].checks[origin].echoes.votes
  echo = Message { round, topic: :echo(origin), value }
  prove every voice in 0..earlier.size {
    if earlier[voice] == value { later[voice] == value }
  } by {
    prove before.has_heard(voice, echo)
    prove after.has_heard(voice, echo)
  }

  count_grows(earlier, later, vote => vote == value, vote => vote == value)
}

// A vouch rests on a quorum of echoes, or on an honest node's vouch from before this delivery.
proof fn still_rest_on_echoes(before: [Node], after: [Node], faulty: [Bool], plan: Plan) {
  require follow_plan(before, plan), follow_plan(after, plan)
  require faulty.size == plan.size, 3 * faulty.count(is_faulty => is_faulty) < plan.size
  require vouches_rest_on_echoes(before, faulty)
  require every listener in 0..after.size, speaker: Int, message: Message {
    if before[listener].has_heard(speaker, message) { after[listener].has_heard(speaker, message) }
  }

  require every listener in 0..after.size, speaker in 0..after.size, message: Message {
    if is_honest(faulty, speaker) and after[listener].has_heard(speaker, message) {
      before[speaker].has_said(message)
    }
  }

  claim vouches_rest_on_echoes(after, faulty)

  prove every id in 0..after.size, origin in 0..after.size, round: Size, value: Reading {
    if is_honest(faulty, id)
        and after[id].has_said(Message { round, topic: :vouch(origin), value }) {
      any node in after { has_echo_quorum(node, round, origin, value) }
    }
  } by {
    if not has_echo_quorum(after[id], round, origin, value) {
      vouch = Message { round, topic: :vouch(origin), value }
      votes = after[id].rounds[round].checks[origin].vouches.votes
      voter = honest_among(votes, faulty, vote => vote == value)
      prove after[id].has_heard(voter, vouch)
      prove before[voter].has_said(vouch)
      if before.find_where(node => has_echo_quorum(node, round, origin, value)) is some(first) {
        keeps_echo_quorum(before[first], after[first], round, origin, value)
      }
    }
  }
}

// Finds a quorum of echoes for what an honest node has vouched for, as some node heard them.
spec fn echoes_behind(
  cluster: Cluster,
  id: Size,
  round: Size,
  origin: Size,
  value: Reading,
) -> [Reading?] {
  require is_honest(cluster.faulty, id)
  require cluster.nodes[id].has_said(Message { round, topic: :vouch(origin), value })
  claim result.size == cluster.plan.size
  claim result.count(vote => vote == value) >= quorum(cluster.plan.size)
  claim every voter, vote in result {
    if is_honest(cluster.faulty, voter) and vote == value {
      cluster.nodes[voter].rounds[round].checks[origin].echoed == value
    }
  }

  listener =
    cluster.nodes.find_where(node => has_echo_quorum(node, round, origin, value)) else return []
  votes = cluster.nodes[listener].rounds[round].checks[origin].echoes.votes
  prove every voter, vote in votes {
    if is_honest(cluster.faulty, voter) and vote == value {
      cluster.nodes[voter].rounds[round].checks[origin].echoed == value
    }
  } by {
    prove cluster.nodes[listener].has_heard(voter, Message { round, topic: :echo(origin), value })
  }

  votes
}

// Finds an honest node that has vouched for a value which this node has confirmed.
spec fn honest_voucher(
  cluster: Cluster,
  id: Size,
  round: Size,
  origin: Size,
  value: Reading,
) -> Int {
  require id < cluster.plan.size, round < cluster.plan.rounds, origin < cluster.plan.size
  require cluster.nodes[id].rounds[round].checks[origin].confirmed == value
  claim is_honest(cluster.faulty, result)
  claim cluster.nodes[result].has_said(Message { round, topic: :vouch(origin), value })

  votes = cluster.nodes[id].rounds[round].checks[origin].vouches.votes
  voter = honest_among(votes, cluster.faulty, vote => vote == value)
  prove cluster.nodes[id].has_heard(voter, Message { round, topic: :vouch(origin), value })
  voter
}

proof fn confirms_truly(cluster: Cluster, id: Size, round: Size, origin: Size) {
  require id < cluster.nodes.size, round < cluster.plan.rounds, is_honest(cluster.faulty, origin)
  claim if cluster.nodes[id].rounds[round].checks[origin].confirmed is some(value) {
    cluster.nodes[origin].value_after(round) == value
  }

  if cluster.nodes[id].rounds[round].checks[origin].confirmed is some(value) {
    voucher = honest_voucher(cluster, id, round, origin, value)
    echoes = echoes_behind(cluster, voucher, round, origin, value)
    echoer = honest_among(echoes, cluster.faulty, vote => vote == value)
    prove cluster.nodes[echoer].has_heard(origin, Message { round, topic: :value, value })
  }
}

// Two quorums of echoes share an honest node, which only echoed one value.
proof fn vouches_agree(cluster: Cluster, a: Size, b: Size, round: Size, origin: Size) {
  require is_honest(cluster.faulty, a), is_honest(cluster.faulty, b)
  require round < cluster.plan.rounds, origin < cluster.plan.size
  claim if cluster.nodes[a].rounds[round].checks[origin].vouched is some(ours)
      and cluster.nodes[b].rounds[round].checks[origin].vouched is some(theirs) {
    ours == theirs
  }

  if cluster.nodes[a].rounds[round].checks[origin].vouched is some(ours)
      and cluster.nodes[b].rounds[round].checks[origin].vouched is some(theirs) {
    echoer = honest_in_both(
      echoes_behind(cluster, a, round, origin, ours),
      echoes_behind(cluster, b, round, origin, theirs),
      cluster.faulty,
      vote => vote == ours,
      vote => vote == theirs,
    )
    prove is_honest(cluster.faulty, echoer)
    prove cluster.nodes[echoer].rounds[round].checks[origin].echoed == ours
  }
}
