// Why every crash comes before the agreement. A node needs an honest peer's last estimate to
// finish, and that takes at least a tick to arrive.
part of simulation

spec fn Simulation.no_last_estimate_has_arrived(self) -> Bool {
  every station in @stations, peer, link in station.links, message in link.handed_over {
    not @cluster.is_last_estimate(peer, message)
  }
}

spec fn Simulation.brings_last_estimate(self, envelope: Envelope) -> Bool {
  envelope.sample == @sample and any message in envelope.packet.messages {
    @cluster.is_last_estimate(envelope.from, message)
  }
}

// A packet holds what was queued, and an honest node only queues what it has said.
proof fn estimate_was_given(simulation: Simulation, envelope: Envelope) {
  require is_stale_or_genuine(envelope, simulation.sample, simulation.stations)
  claim if simulation.brings_last_estimate(envelope) { simulation.cluster.is_closing() }
}

pub proof fn crashes_come_first(simulation: Simulation) {
  claim if simulation.all_honest_finished() { simulation.all_crashed_by(simulation.now - 1) }

  if not simulation.all_honest_finished() { return }
  Simulation { cluster, stations, .. } = simulation
  if cluster.plan.size < 4 {
    prove every id, station in stations { not cluster.faulty[id] and station.is_honest() }
  } else if cluster.faulty.find_where(is_faulty => not is_faulty) is some(id) {
    prove stations[id].hears_only_its_links(cluster)
    finishing_takes_a_peer(cluster, id)
    prove not simulation.no_last_estimate_has_arrived()
  }
}
