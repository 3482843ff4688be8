// Why every crash comes before the agreement. A node needs an honest peer's last estimate to
// finish, and that takes at least a tick to arrive.
part of simulation

spec fn Simulation.no_last_estimate_has_arrived(self) -> Bool {
  every station in @stations, peer, link in station.links, message in link.handed_over {
    not is_last_estimate(@cluster, peer, message)
  }
}

spec fn Simulation.brings_last_estimate(self, envelope: Envelope) -> Bool {
  envelope.sample == @sample and any message in envelope.packet.messages {
    is_last_estimate(@cluster, envelope.from, message)
  }
}

// A packet holds what was queued, and an honest node only queues what it has said.
proof fn estimate_was_given(simulation: Simulation, envelope: Envelope) {
  require is_stale_or_genuine(envelope, simulation.sample, simulation.stations)
  claim if simulation.brings_last_estimate(envelope) { is_last_estimate_given(simulation.cluster) }
}

// A node that has finished has a quorum of last estimates. With four nodes or more, that's more
// than its own and the faulty ones'.
proof fn finishing_takes_a_peer(cluster: Cluster, id: NodeId) {
  require id < cluster.nodes.size, cluster.plan.size >= 4
  require cluster.nodes[id].unrounded_value() is not none
  claim any peer: Int, message: Message {
    peer != id
      and is_last_estimate(cluster, peer, message)
      and cluster.nodes[id].has_heard(peer, message)
  }

  round = cluster.plan.rounds - 1
  if cluster.nodes[id].rounds[round].outcome is some(range) {
    votes = cluster.nodes[id].rounds[round].estimates.votes
    others = votes.with_item_at(id, none)
    peer = honest_among(others, cluster.faulty, vote => vote is some(value) and range.has(value))
    if votes[peer] is some(value) {
      prove cluster.nodes[id].has_heard(peer, Message { round, topic: :estimate, value })
    }
  }
}

pub proof fn crashes_come_first(simulation: Simulation) {
  claim if simulation.all_honest_finished() { simulation.all_crashed_by(simulation.now - 1) }

  if not simulation.all_honest_finished() { return }
  Simulation { cluster, stations, .. } = simulation
  if cluster.plan.size < 4 {
    // None is faulty, so there's nobody to crash.
    prove every id, station in stations { not cluster.faulty[id] and station.is_honest() }
  } else if cluster.faulty.find_where(is_faulty => not is_faulty) is some(id) {
    prove stations[id].hears_only_its_links(cluster)
    finishing_takes_a_peer(cluster, id)

    // The simulation only lets a last estimate arrive after the last crash.
    prove not simulation.no_last_estimate_has_arrived()
  }
}
