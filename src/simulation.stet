// Runs a cluster over the simulated network, a tick at a time.
import random
import ./ballot { NodeId }
import ./cluster { Cluster }
import ./fault { Fault }
import ./link { Link }
import ./network { Conditions, Envelope, Network }
import ./node { Message }
import ./plan { Plan }
import ./reading { Reading }

pub data Sensor { reading: Reading, fault: Fault? = none }

// What the simulation keeps for each node, apart from its state under the rules.
pub type Station {
  pub readonly sensor: Sensor,
  pub readonly crashes_at: Int?,
  pub readonly finished_at: Int? = none,
  links: List<Link>,  // There's one for each node, though a station doesn't use its own.
}

fn Station.is_up(self, now: Int) -> Bool { @crashes_at is not some(tick) or now < tick }

pub type Simulation {
  pub readonly cluster: Cluster,
  pub readonly stations: List<Station>,
  pub readonly network: Network,
  pub readonly now: Int = 0,
  fault_rng: random.Rng,
}

pub fn Simulation.new(
  plan: Plan,
  sensors: [Sensor],
  conditions: Conditions,
  seed: u64,
) -> Simulation {
  require sensors.size == plan.size

  cluster = Cluster(
    plan,
    sensors.map(sensor => sensor.reading),
    sensors.map(sensor => sensor.fault is not none),
  )

  // A packet has room for two rounds of a node's messages, and an answer has time to come back.
  link = Link(window: 4 * (plan.size + 1), resend_after: 2 * conditions.max_delay + 1)

  var rng = random.stream(seed, 1)
  stations = sensors.map(sensor => Station {
    sensor,
    crashes_at: crash_time(sensor.fault, conditions, edit rng),
    links: List.filled(plan.size, link),
  })

  var simulation = Simulation {
    cluster,
    stations,
    network: Network(conditions, random.stream(seed, 0)),
    fault_rng: rng,
  }

  for id in 0..plan.size {
    simulation.broadcast(id, simulation.cluster.nodes[id].first_message())
  }

  simulation.note_who_finished()
  simulation
}

// A crash comes in the first round or two, while the nodes still disagree and it can do harm.
fn crash_time(fault: Fault?, conditions: Conditions, edit rng: random.Rng) -> Int? {
  match try fault {
    :dead => 0
    :crash => rng.between(1, 4 * conditions.max_delay)
    :stuck | :two_faced | :parrot | :babble => none
  }
}

// Runs until every honest node has finished, or else until the deadline.
pub fn Simulation.run(edit self, deadline: Int?) {
  while not @cluster.is_finished() {
    if deadline is some(last) and @now >= last { return }
    @send_packets()
    @now += 1
    for envelope in @network.tick() { @receive(envelope) }
    @note_who_finished()
  }
}

fn Simulation.note_who_finished(edit self) {
  for id, edit station in @stations {
    if station.finished_at is none and @cluster.nodes[id].final_value() is not none {
      station.finished_at = @now
    }
  }
}

fn Simulation.send_packets(edit self) {
  for from, edit station in @stations {
    if not station.is_up(@now) { continue }
    for to, edit link in station.links {
      if link.tick() is some(packet) { @network.send(Envelope { from, to, packet }) }
    }
  }
}

fn Simulation.receive(edit self, envelope: Envelope) {
  Envelope { from, to, packet } = envelope
  if not @stations[to].is_up(@now) { return }
  for message in @stations[to].links[from].receive(packet) {
    for reply in @cluster.deliver(from, to, message) { @broadcast(to, reply) }
  }
}

// Queues a message for each peer. The sender hears it at once, and may have more to say.
fn Simulation.broadcast(edit self, from: NodeId, first: Message) {
  Sensor { reading, fault } = @stations[from].sensor
  var unsent = Deque<Message>()
  unsent.push_back(first)
  while unsent.pop_front() is some(message) {
    for to, edit link in @stations[from].links {
      if to == from { continue }
      if fault is some(liar) {
        lies = liar.distort(message, reading, to, @cluster.plan.size, edit @fault_rng)
        for lie in lies { link.queue(lie) }
      } else {
        link.queue(message)
      }
    }

    for reply in @cluster.deliver(from, from, message) { unsent.push_back(reply) }
  }
}
