// Why nothing sent during one sample counts in another.
part of simulation

// What a node counts as a peer's voice, the peer queued for it on one of this sample's links. That
// holds for a liar too.
pub proof fn only_this_sample_counts(simulation: Simulation, from: NodeId, to: NodeId) {
  require from < simulation.stations.size, to < simulation.stations.size, from != to
  claim every message: Message {
    if simulation.cluster.nodes[to].has_heard(from, message) {
      simulation.stations[from].links[to].queued.has(message)
    }
  }

  // What was heard was handed over by the link.
  prove simulation.stations[to].hears_only_its_links(simulation.cluster)

  // What was handed over was queued at its other end.
  prove simulation.stations[from].links[to].feeds(simulation.stations[to].links[from])
}
