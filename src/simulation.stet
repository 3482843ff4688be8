// Runs a cluster on one sample of the water, over the simulated network, a tick at a time.
part crashes, proofs/crashing, proofs/draining, proofs/samples

import random
import ./admission { has_few_faulty, is_starting_from, is_within_span, starting_cluster }
import ./ballot { NodeId }
import ./cluster { Cluster, honest_among, is_honest }
import ./fault { Fault }
import ./network { Conditions, Delay, Envelope, Network }
import ./node { Message }
import ./plan { Plan }
import ./plant { Plant }
import ./sensor { Sensor }
import ./station { Station }

pub type Simulation {
  pub readonly cluster: Cluster,
  pub readonly stations: List<Station>,
  pub readonly network: Network,
  pub readonly sample: Size,
  pub readonly now: Int = 0,    // In ticks since this sample started.
  pub readonly stale: Int = 0,  // How many packets of earlier samples have arrived in this one.
  fault_rng: random.Rng,
}
  claim @stations.size == @cluster.plan.size
  claim every id, station in @stations { station.id == id and station.belongs_to(@cluster) }

  // Each link has handed over the start of what was queued at its other end, once and in order.
  claim are_in_step(@stations)
  claim every envelope: Envelope {
    if @network.carries(envelope) { is_stale_or_genuine(envelope, @sample, @stations) }
  }

  // Nobody puts words in an honest node's mouth.
  claim every station in @stations { station.forges_nothing(@cluster) }

  // No honest node's message is mislaid between the node and a link, at either end.
  claim every station in @stations { station.withholds_nothing(@cluster) }
  claim every station in @stations { station.has_passed_on_all(@cluster) }

  // Nothing else counts as a peer's voice, not even a liar's.
  claim every station in @stations { station.hears_only_its_links(@cluster) }

  // What would let a node finish never arrives until the tick after the last crash.
  claim @all_crashed_by(@now - 1) or @no_last_estimate_has_arrived()

spec fn are_in_step(stations: [Station]) -> Bool {
  every from in 0..stations.size, to in 0..stations.size {
    to < stations[from].links.size
      and from < stations[to].links.size
      and stations[from].links[to].feeds(stations[to].links[from])
  }
}

spec fn is_stale_or_genuine(envelope: Envelope, sample: Size, stations: [Station]) -> Bool {
  if envelope.sample != sample { return envelope.sample < sample }
  envelope.from < stations.size and stations[envelope.from].could_have_sent(envelope)
}

// Whether this simulates the plan, the sensors and the network that it was given.
pub spec fn Simulation.simulates(
  self,
  plan: Plan,
  sensors: [Sensor],
  conditions: Conditions,
) -> Bool {
  @cluster.plan == plan
    and @network.conditions == conditions
    and @stations.size == sensors.size
    and every id, station in @stations { station.sensor == sensors[id] }
}

// Whether this simulates the same things as an earlier one, and has every unrounded value that it
// had.
pub spec fn Simulation.continues(self, earlier: Simulation) -> Bool {
  @cluster.continues(earlier.cluster)
    and @sample == earlier.sample
    and @network.conditions == earlier.network.conditions
    and every id, station in @stations { station.continues(earlier.stations[id]) }
}

pub spec fn Simulation.all_honest_finished(self) -> Bool {
  every id, station in @stations {
    if station.is_honest() { @cluster.nodes[id].unrounded_value() is not none }
  }
}

// Whether all that the honest nodes have queued for each other has been acknowledged.
pub spec fn Simulation.honest_links_are_drained(self) -> Bool {
  every from, station in @stations, to, link in station.links {
    if from != to and station.is_honest() and @stations[to].is_honest() { link.is_drained() }
  }
}

pub fn Simulation.new(
  plan: Plan,
  sensors: [Sensor],
  conditions: Conditions,
  seed: u64,
) -> Simulation {
  require sensors.size == plan.size
  claim if succeeds {
    result.simulates(plan, sensors, conditions) and result.now == 0
  }

  claim succeeds == (has_few_faulty(sensors) and is_within_span(sensors, plan))

  Simulation.start(starting_cluster(plan, sensors), sensors, Plant(conditions, seed))
}

pub fn Simulation.start(take cluster: Cluster, sensors: [Sensor], take plant: Plant) -> Simulation {
  proved require is_starting_from(cluster, sensors)
  claim result.simulates((old cluster).plan, sensors, (old plant).network.conditions)
  claim result.now == 0 and result.stale == 0

  // Nothing has been heard from a peer yet, and all that's in flight is stale.
  claim every station in result.stations, link in station.links { link.handed_over == [] }
  claim identical(result.network, (old plant).network)
  claim every envelope: Envelope {
    if result.network.carries(envelope) { envelope.sample < result.sample }
  }

  Plant { network, next_sample, .. } = plant
  max_delay = network.conditions.max_delay
  var fault_rng = plant.fault_rng, stations = List<Station>()
  for id, sensor in sensors {
    invariant stations.size == id
    invariant every other, station in stations {
      station.id == other
        and station.sensor == sensors[other]
        and station.belongs_to(cluster)
        and station.is_unused()
    }

    crashes_at = draw_crash_tick(sensor.fault, max_delay, edit fault_rng)
    stations.push(Station(id, sensor, sensors.size, max_delay, crashes_at))
  }

  send_first_messages(edit stations, edit cluster, edit fault_rng)
  var simulation = Simulation { cluster, stations, network, sample: next_sample, fault_rng }
  simulation.note_who_finished()
  simulation
}

// Ends this sample, whether or not it agreed. Packets in flight stay in flight.
pub fn Simulation.end(take self) -> Plant {
  claim identical(result.network, old @network)

  Plant.after(@sample, take @network, @fault_rng)
}

fn send_first_messages(edit stations: [Station], edit cluster: Cluster, edit rng: random.Rng) {
  proved require stations.size == cluster.plan.size
  proved require every id, station in stations {
    station.id == id
      and station.belongs_to(cluster)
      and station.is_unused()
      and cluster.nodes[id].is_starting()
  }

  claim cluster.continues(old cluster)
  claim every id, station in stations {
    station.has_only_sent_since((old stations)[id])
      and station.forges_nothing(cluster)
      and station.withholds_nothing(cluster)
      and station.hears_only_its_links(cluster)
  }

  for id in 0..stations.size {
    invariant cluster.continues(old cluster)
    invariant every other in 0..id {
      stations[other].has_only_sent_since((old stations)[other])
        and stations[other].forges_nothing(cluster)
        and stations[other].withholds_nothing(cluster)
        and stations[other].hears_only_its_links(cluster)
    }

    invariant every other in id..stations.size {
      identical(stations[other], (old stations)[other]) and cluster.nodes[other].is_starting()
    }

    stations[id].broadcast(cluster.nodes[id].first_message(), edit cluster, edit rng)
  }
}

// Runs until every honest node has finished, or else until the deadline.
pub fn Simulation.run(edit self, deadline: Int?) {
  claim @continues(old self)

  // It doesn't give up before the deadline, or go on after it.
  claim @all_honest_finished() or (deadline is some(last) and @now >= last)
  claim if deadline is some(last) { @now <= max(last, old @now) }

  while not @cluster.is_finished() {
    invariant @continues(old self)

    @bring_crashes_forward()  // A crash on the deadline's own tick still happens.
    if deadline is some(last) and @now >= last { return }
    @send_packets()
    @now += 1
    @receive_packets()
    @note_who_finished()
  }
}

fn Simulation.note_who_finished(edit self) {
  claim @continues(old self) and @now == old @now

  for edit station in @stations { station.note_if_finished(@cluster, @now) }
}

fn Simulation.send_packets(edit self) {
  claim @continues(old self) and @now == old @now

  for edit station in @stations {
    if station.is_up(@now) { station.send_packets(@sample, edit @network) }
  }
}

fn Simulation.receive_packets(edit self) {
  proved require if is_last_estimate_given(@cluster) { @all_crashed_by(@now - 1) }
  claim @continues(old self) and @now == old @now

  arriving = @network.tick()
  prove every envelope in arriving {
    if @brings_last_estimate(envelope) { is_last_estimate_given(@cluster) }
  } by {
    estimate_was_given(self, envelope)
  }

  for envelope in arriving {
    invariant @continues(old self) and @now == old @now
    invariant every other in arriving { is_stale_or_genuine(other, @sample, @stations) }
    invariant @all_crashed_by(@now - 1)
      or every other in arriving { not @brings_last_estimate(other) }

    @receive(envelope)
  }
}

fn Simulation.receive(edit self, envelope: Envelope) {
  proved require is_stale_or_genuine(envelope, @sample, @stations)
  proved require if @brings_last_estimate(envelope) { @all_crashed_by(@now - 1) }
  claim @continues(old self) and @now == old @now

  // A packet of another sample is counted, whoever it's from or to, and changes nothing else.
  claim if envelope.sample != @sample {
    identical(self, Simulation { ..old self, stale: old @stale + 1 })
  } else {
    @stale == old @stale
  }

  // A link numbers its messages from 0 in each sample, so it would take an old packet as new.
  if envelope.sample != @sample {
    @stale += 1
    return
  }

  edit station = @stations[envelope.to]
  if station.is_up(@now) { station.receive(envelope, edit @cluster, edit @fault_rng) }
}
