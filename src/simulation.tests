import ./fault { Fault }
import ./helpers { Loss, Ph, ShortDelay, expect_agreement, honest, rough }
import ./network { Percent }
import ./reading { Amount, Reading, max_reading }
import ./round { Topic }
import ./verdict { agreement }

const slow_and_repetitive = Conditions { repeat: 100, max_delay: 40 }

fn simulated(sensors: [Sensor], conditions: Conditions, seed: u64 = 1) -> Simulation {
  var simulation = Simulation(Plan(sensors.size, 14, 0.5), sensors, conditions, seed)
  simulation.run(deadline: 100_000)
  simulation
}

// Three honest nodes and a faulty one that reads 900, on a perfect network.
fn with_faulty(fault: Fault, at: NodeId, seed: u64 = 1) -> Simulation {
  var sensors = honest([1, 2, 3])
  sensors.insert(at, Sensor { reading: 900, fault })
  Simulation(Plan(4, 14, 0.5), sensors, Conditions {}, seed)
}

fn Simulation.followed_by(take self, sensors: [Sensor]) -> Simulation {
  cluster = starting_cluster(@cluster.plan, sensors)
  Simulation.start(cluster, sensors, @end())
}

// Runs one tick, and returns the packets that arrived in it.
fn Simulation.tap_tick(edit self) -> List<Envelope> {
  var preview = copy self
  preview.send_packets()
  @run(deadline: @now + 1)
  preview.network.tick()
}

// Runs to the end, and returns the messages that came down the wire from one node to another.
fn Simulation.tap(edit self, from: NodeId, to: NodeId) -> List<Message> {
  var messages = List<Message>()
  while not @cluster.is_finished() {
    expect @now < 1000
    for envelope in @tap_tick().filter(envelope => envelope.from == from and envelope.to == to) {
      messages.extend(envelope.packet.messages[messages.size - envelope.packet.first..])
    }
  }

  messages
}

// What a node would have said in a round, if it were honest.
fn Simulation.truth(self, id: NodeId, round: Size) -> List<Message> {
  node = @cluster.nodes[id]
  var said: List<(Topic, Reading?)> = [
    (:value, node.value_after(round)),
    (:estimate, node.rounds[round].estimate),
  ]

  for origin, check in node.rounds[round].checks {
    said += [(:echo(origin), check.echoed), (:vouch(origin), check.vouched)]
  }

  said.filter_map(((topic, value)) => Message { round, topic, value: try value })
}

// The packets in flight, by the tick at which they'll arrive.
fn Simulation.in_flight(self) -> List<List<Envelope>> {
  var network = copy @network, arrivals = List<List<Envelope>>()
  for _ in 0..network.conditions.max_delay { arrivals.push(network.tick()) }
  arrivals
}

// Agreeing

test "a lone node has its value at once" {
  simulation = simulated(honest([7.2]), rough)
  expect simulation.cluster.unrounded_values() == [7.2]
  expect simulation.stations[0].finished_at == 0
}

test "three nodes outlast a dead one" {
  sensors = honest([7, 7.1, 8]) + [Sensor { reading: 0, fault: :dead }]
  expect simulated(sensors, rough).cluster.unrounded_values() == [7.1, 7.1, 7.1, none]
}

test "liars who are all alike can't drag the honest nodes to either side" {
  fault = each(Fault.all)
  liar = Sensor { reading: each(-max_reading, max_reading), fault }
  sensors = [liar] + honest([0, 14, 0, 14, 7]) + [liar]
  expect_agreement(
    sensors,
    simulated(sensors, rough, seed: u64(each(0..5))).cluster.unrounded_values(),
  )
}

test "honest nodes that read the same keep that very reading" {
  sensors = honest([7.3, 7.3, 7.3]) + [Sensor { reading: 7.4, fault: each(Fault.all) }]
  expect simulated(sensors, rough).cluster.unrounded_values() == [7.3, 7.3, 7.3, none]
}

test "honest nodes agree, with any faults and on any network" (
  readings: [Ph; 7],
  faults: [(Fault, Reading); 3],
  honest_count: u8,
  loss: Loss,
  repeat: Percent,
  max_delay: ShortDelay,
  seed: u64,
) {
  // There are one to seven honest nodes, and as many faulty ones as they can bear.
  var sensors = List<Sensor>()
  for reading in readings[..1 + honest_count % 7] { sensors.push(Sensor { reading }) }
  for (fault, reading) in faults[..(sensors.size - 1) / 2] {
    sensors.push(Sensor { reading, fault })
  }

  var rng = random.new(seed)
  rng.shuffle(edit sensors)

  simulation = simulated(sensors, Conditions { loss, repeat, max_delay }, seed)
  expect_agreement(sensors, simulation.cluster.unrounded_values())
}

test "a node's finishing time is the tick at which it first has an unrounded value" {
  sensors = honest([1, 5, 9]) + [Sensor { reading: 13, fault: each(Fault.all) }]
  var simulation = Simulation(Plan(4, 14, 4), sensors, rough, 1)
  var times: List<Int?> = [none, none, none]
  for tick in 1..1000 {
    simulation.run(deadline: tick)
    expect simulation.now == tick
    for id, edit time in times {
      if time is none and simulation.cluster.unrounded_values()[id] is not none { time = tick }
      expect simulation.stations[id].finished_at == time
    }

    if not times.has(none) { break }
  }

  expect simulation.cluster.is_finished()
}

// The network

test "the same seed gives the same run, and another gives another" {
  sensors = honest([1, 5, 9, 13])
  traffic = simulated(sensors, rough, seed: 1).network.traffic
  expect simulated(sensors, rough, seed: 1).network.traffic == traffic
  expect simulated(sensors, rough, seed: 2).network.traffic != traffic
}

test "a run is as slow, as lossy and as repetitive as its network" {
  sensors = honest([1, 5, 9, 13])

  // A round is four messages in a row: a value, an echo, a vouch and an estimate. There are five
  // rounds, so a run takes at most 20 delays, and one that's over 2,000 ticks had some over 100.
  expect simulated(sensors, Conditions { max_delay: 1 }).now == 20
  expect 2000 < simulated(sensors, Conditions { max_delay: 1000 }).now <= 20_000

  traffic = simulated(sensors, Conditions { loss: 80, repeat: 50, max_delay: 5 }).network.traffic
  expect 75 <= 100 * traffic.lost / traffic.sent <= 85
  expect 40 <= 100 * traffic.repeated / (traffic.sent - traffic.lost) <= 60
}

test "nodes finish though 99 packets in 100 are lost" {
  sensors = honest([1, 5, 9, 13])
  expect_agreement(sensors, simulated(sensors, Conditions { loss: 99 }).cluster.unrounded_values())
}

// Nodes would finish even if the simulation neglected a link, since they bear a faulty peer.
test "every node hears every other one out, and then the network falls quiet" {
  size = each(2, 4, 7, 13)
  sensors = List.filled_by(size, id => Sensor { reading: Amount(id) })
  var simulation = Simulation(Plan(size, 14, 7), sensors, rough, 1)
  var sent = List<Int>()
  for _ in 0..400 {
    simulation.send_packets()
    simulation.receive_packets()
    sent.push(simulation.network.traffic.sent)
  }

  expect sent[300] == sent[399]
  for node in simulation.cluster.nodes {
    round = node.rounds[0]
    expect not round.estimates.votes.has(none)
    for origin, check in round.checks {
      expect check.echoes.support(sensors[origin].reading) == size
      expect check.vouches.support(sensors[origin].reading) == size
    }
  }
}

test "nobody makes up a value if nothing gets through" {
  simulation = simulated(honest([7, 7, 7, 7]), Conditions { loss: 100 })
  expect simulation.now == 100_000
  expect simulation.cluster.unrounded_values() == [none, none, none, none]
}

// Liars

test "a stuck node's reading does reach the others" {
  sensors = honest([1, 2, 3]) + [Sensor { reading: 900, fault: :stuck }]
  expect simulated(sensors, Conditions {}).cluster.nodes[0].rounds[1].checks[3].echoed == 900
}

test "honest nodes really take in a two-faced node's different values" {
  var simulation = with_faulty(:two_faced, at: 3)
  simulation.run(deadline: 1000)
  for round in 0..3 {
    taken = simulation.cluster.nodes[..3].map(node => node.rounds[round].checks[3].echoed)
    expect taken == [-max_reading, max_reading, -max_reading]
  }
}

test "each peer is sent all of a liar's lies, and nothing else" {
  fault = each(Fault.stuck, :two_faced, :parrot)
  liar = each(0..4)
  peer = (liar + each(1..4)) % 4
  var simulation = with_faulty(fault, at: liar)
  sent = simulation.tap(liar, peer)

  // The run may end before the lies of its last rounds are out.
  for round in 0..2 {
    var lies = List<Message>()
    for truth in simulation.truth(liar, round) {
      value: Reading = match fault {
        :two_faced => if peer is 0 | 2 { -max_reading } else { max_reading }
        :stuck if truth.topic is not :value => truth.value
        else => 900
      }

      copies = if fault is :parrot and truth.topic == :vouch(peer) { 4 } else { 1 }
      lies.grow_by(copies, Message { ..truth, value })
    }

    if fault is :parrot {
      for truth in simulation.truth(liar, round + 1) {
        lies.push(Message { round, topic: truth.topic, value: 900 })
      }
    }

    expect lies.size >= 9
    expect sent.count(message => message.round == round) == lies.size
    for lie in lies {
      expect sent.count(message => message == lie) == lies.count(other => other == lie)
    }
  }
}

test "a babbler's peer is sent the truth, and nonsense that's never the same" {
  var simulation = with_faulty(:babble, at: 3)
  sent = simulation.tap(3, each(0..3))
  expect simulation.truth(3, 0).all(truth => sent.has(truth))

  nonsense = sent.filter(message => not simulation.cluster.nodes[3].has_said(message))
  expect nonsense.size == sent.size / 2
  expect Set.of(nonsense.map(message => message.value)).size == nonsense.size
  expect nonsense.any(message => not message.topic.exists_among(4))
}

// Crashes

test "a node that crashes hears nothing more" {
  simulation = simulated(honest([7, 7.1, 8]) + [Sensor { reading: 0, fault: :crash }], rough)
  expect simulation.cluster.is_finished()
  expect simulation.stations[3].crashes_at is some(tick) and 1 <= tick <= 20
  expect simulation.stations[3].finished_at is none
}

test "a node sends packets until it crashes, and a dead one never does" {
  fault = each(Fault.dead, :crash)
  var simulation = with_faulty(fault, at: 3, seed: u64(each(0..8)))
  crashes_at = simulation.stations[3].crashes_at else panic("this node crashes")
  expect (crashes_at == 0) == (fault is :dead)
  for tick in 0..15 {
    expect simulation.tap_tick().any(envelope => envelope.from == 3) == (tick < crashes_at)
  }
}

test "every crash node gets to speak, and then stops before the run agrees" (
  other: Fault?,
  has_one_round: Bool,
  loss: Loss,
  max_delay: ShortDelay,
  seed: u64,
) {
  var sensors = honest([1, 5, 9]) + [Sensor { reading: 13, fault: :crash }]
  if other is not none {
    sensors += honest([2, 3]) + [Sensor { reading: 4, fault: other }]
  }

  plan = Plan(sensors.size, 14, if has_one_round { 7 } else { 4 })
  var simulation = Simulation(plan, sensors, Conditions { loss, max_delay }, seed)
  var tapped = copy simulation, last_heard: List<Int?> = List.filled(sensors.size, none)
  simulation.run(deadline: 100_000)
  for tick in 1..=simulation.now {
    for envelope in tapped.tap_tick() { last_heard[envelope.from] = tick }
  }

  expect agreement(simulation) is not none
  for station in simulation.stations.filter(station => station.sensor.fault == :crash) {
    crash = station.crashes_at else panic("this node crashes")
    expect 0 < crash < simulation.now and tapped.stations[station.id].crashes_at == crash
    expect if last_heard[station.id] is some(tick) { tick < crash + max_delay } else { loss > 0 }
  }
}

test "a crashed node returns at a new sample, and a crash counts from its sample's start" {
  crashing = honest([7, 7.1, 8]) + [Sensor { reading: 0, fault: :crash }]
  var simulation = simulated(crashing, Conditions {}).followed_by(crashing)
  crashes_at = simulation.stations[3].crashes_at else panic("this node crashes")
  expect 1 <= crashes_at <= 4
  for tick in 0..10 {
    expect simulation.tap_tick().any(envelope => envelope.from == 3) == (tick < crashes_at)
  }

  // A quorum now needs the node that crashed.
  simulation = simulation.followed_by([Sensor { reading: 0, fault: :dead }] + honest([1, 2, 3]))
  simulation.run(deadline: 20)
  expect simulation.cluster.unrounded_values() == [none, 2, 2, 2]
}

// One sample after another

test "packets in flight arrive on time in the next sample, and each copy is stale there" {
  first = simulated(honest([1, 5, 9, 13]), slow_and_repetitive)
  due = first.in_flight()
  expect due.any(batch => batch.any(envelope => envelope.to == 3))

  last = Sensor { reading: 7, fault: if each(true, false) { :dead } else { none } }
  var second = first.followed_by(honest([7, 7, 7]) + [last])
  expect second.now == 0 and second.stale == 0
  for tick in 1..=40 {
    second.run(deadline: tick)
    expect second.now == tick and second.stale == due[..tick].sum(batch => batch.size)
  }

  // Nothing older is resent, so no more come.
  second.run(deadline: none)
  expect second.now > 40 and second.stale == due.sum(batch => batch.size)
}

test "a packet is still stale many samples later" {
  var simulation = Simulation(Plan(4, 14, 0.5), honest([1, 5, 9, 13]), slow_and_repetitive, 1)
  simulation.run(deadline: 1)
  due = simulation.in_flight().sum(batch => batch.size)
  for _ in 0..300 { simulation = simulation.followed_by(honest([2, 2, 2, 2])) }
  simulation.run(deadline: none)
  expect simulation.stale == due and due > 0
  expect simulation.cluster.unrounded_values() == [2, 2, 2, 2]
}

// A sample is cut short, so that its first packets are still in flight. Those are the ones that a
// new link would accept.
test "no node hears a value from an earlier sample, whoever sent it" (
  fault: Fault?,
  cut_at: ShortDelay,
  seed: u64,
) {
  earlier = honest([1, 2, 3]) + [Sensor { reading: 4, fault }]
  var simulation = Simulation(Plan(4, 14, 7), earlier, slow_and_repetitive, seed)
  simulation.run(deadline: cut_at)
  simulation = simulation.followed_by(honest([9, 9, 9, 9]))
  simulation.run(deadline: 100_000)

  expect simulation.stale > 0
  expect simulation.cluster.unrounded_values() == [9, 9, 9, 9]
  for node in simulation.cluster.nodes {
    for check in node.rounds[0].checks {
      heard = [check.echoed] + check.echoes.votes + check.vouches.votes
      expect heard.all(value => value is none or value == 9)
    }
  }
}
