// Runs a cluster over the simulated network, a tick at a time.
import random
import ./cluster { Cluster }
import ./network { Conditions, Envelope, Network }
import ./plan { Plan }
import ./station { Sensor, Station }

pub type Simulation {
  pub readonly cluster: Cluster,
  pub readonly stations: List<Station>,
  pub readonly network: Network,
  pub readonly now: Int = 0,
  fault_rng: random.Rng,
}

pub fn Simulation.new(
  plan: Plan,
  sensors: [Sensor],
  conditions: Conditions,
  seed: u64,
) -> Simulation {
  require sensors.size == plan.size

  var cluster = Cluster(
    plan,
    sensors.map(sensor => sensor.reading),
    sensors.map(sensor => sensor.fault is not none),
  )

  var fault_rng = random.stream(seed, 1), stations = List<Station>()
  for id, sensor in sensors {
    stations.push(Station(id, sensor, plan.size, conditions.max_delay, edit fault_rng))
  }

  for id in 0..plan.size {
    stations[id].broadcast(cluster.nodes[id].first_message(), edit cluster, edit fault_rng)
  }

  network = Network(conditions, random.stream(seed, 0))
  var simulation = Simulation { cluster, stations, network, fault_rng }
  simulation.note_who_finished()
  simulation
}

// Runs until every honest node has finished, or else until the deadline.
pub fn Simulation.run(edit self, deadline: Int?) {
  while not @cluster.is_finished() {
    if deadline is some(last) and @now >= last { return }
    @send_packets()
    @now += 1
    for envelope in @network.tick() { @receive(envelope) }
    @note_who_finished()
  }
}

fn Simulation.note_who_finished(edit self) {
  for edit station in @stations { station.note_if_finished(@cluster, @now) }
}

fn Simulation.send_packets(edit self) {
  for edit station in @stations {
    if station.is_up(@now) { station.send_packets(edit @network) }
  }
}

fn Simulation.receive(edit self, envelope: Envelope) {
  edit station = @stations[envelope.to]
  if station.is_up(@now) { station.receive(envelope, edit @cluster, edit @fault_rng) }
}
