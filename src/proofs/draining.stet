// Why honest nodes have heard each other out, once their links have nothing left to resend.
part of simulation

// What a node says is queued, what's acknowledged was handed over, and what's handed over is heard.
pub proof fn drained_links_catch_up(simulation: Simulation) {
  claim if simulation.honest_links_are_drained() { simulation.cluster.is_caught_up() }

  if not simulation.honest_links_are_drained() { return }
  Simulation { cluster, stations, .. } = simulation
  prove every listener in 0..stations.size, speaker in 0..stations.size, message: Message {
    if stations[listener].is_honest()
        and stations[speaker].is_honest()
        and cluster.nodes[speaker].has_said(message) {
      cluster.nodes[listener].has_heard(speaker, message)
    }
  } by {
    prove not stations[speaker].withholds(message, cluster)
    if listener != speaker {
      prove stations[speaker].links[listener].feeds(stations[listener].links[speaker])
      prove stations[listener].links[speaker].handed_over
        == stations[speaker].links[listener].queued
      prove stations[listener].has_passed_on_all(cluster)
    }
  }
}
