import ./fault { Fault }
import ./helpers { log_text }
import ./network { Conditions }
import ./plan { Plan }
import ./reading { Amount, Range }
import ./sensor { Sensor }

const sensors: List<Sensor> = [
  Sensor { reading: 7 },
  Sensor { reading: 7.25 },
  Sensor { reading: 0, fault: :dead },
  Sensor { reading: 8 },
]

test "a run that ends in agreement" {
  var simulation = Simulation(Plan(4, 8, 1), sensors, Conditions {}, 1)
  simulation.run(deadline: none)
  expect report(simulation) == """
    4 nodes, with 1 faulty. The rules bear up to 1, and run 3 rounds.

    round  lowest  highest  gap
    start  7       8        1
    1-3    7.25    7.25     0

    node  reading  final  status
    1     7        7.25   finished at tick 12
    2     7.25     7.25   finished at tick 12
    3     0        -      faulty: dead
    4     8        7.25   finished at tick 12

    12 ticks, 102 packets: 0 lost, 0 repeated.
    Agreed on 7.25.

    """
}

test "a run that's cut short shows its progress, but no final value" {
  var simulation = Simulation(Plan(4, 8, 1), sensors, Conditions {}, 1)
  simulation.run(deadline: 5)
  expect report(simulation) == """
    4 nodes, with 1 faulty. The rules bear up to 1, and run 3 rounds.

    round  lowest  highest  gap
    start  7       8        1
    1      7.25    7.25     0

    node  reading  final  status
    1     7        -      unfinished
    2     7.25     -      unfinished
    3     0        -      faulty: dead
    4     8        -      unfinished

    5 ticks, 45 packets: 0 lost, 0 repeated.
    No agreement by the deadline. Do not dose.

    """
}

test "a crash is only reported once it has happened" {
  crashing = sensors.map(sensor => Sensor { ..sensor, fault: sensor.fault.map(_ => Fault.crash) })
  var simulation = Simulation(Plan(4, 8, 1), crashing, Conditions {}, 1)
  tick = simulation.stations[2].crashes_at else panic("this node crashes")
  simulation.run(deadline: tick - 1)
  expect report(simulation).contains("faulty: crash\n")
  simulation.run(deadline: tick)
  expect report(simulation).contains("faulty: crashed at tick {tick}\n")
}

// Reads the table of rounds back, with an entry for each round that it covers.
fn rounds_shown(cluster: Cluster) -> List<(Int, List<Amount>)> {
  var rounds = List<(Int, List<Amount>)>()
  for line in progress(cluster).lines()[1..] {
    words = line.words().list()
    label = words[0].replace("start", "0")
    ends = label.split('-').map(end => end.to_int() else panic("a round is a number"))
    amounts = words[1..].map(word => Amount.read(word) else panic("a value is a number"))
    for round in ends[0]..=ends[ends.size - 1] { rounds.push((round, amounts)) }
  }

  rounds
}

test "at every tick, the table has just the rounds that all the honest nodes have ended" (
  fault: Fault,
  seed: u64,
) {
  readings: List<Sensor> = [
    Sensor { reading: 0 },
    Sensor { reading: 6, fault },
    Sensor { reading: 5 },
    Sensor { reading: 14 },
  ]

  var simulation = Simulation(Plan(4, 14, 2), readings, Conditions { loss: 60 }, seed)
  loop {
    var ended = List<(Int, List<Amount>)>()
    for round in 0..=3 {
      values = [0, 2, 3].filter_map(id => simulation.cluster.nodes[id].value_after(round)).sorted()
      if values is [low, _, high] { ended.push((round, [low, high, high - low])) }
    }

    expect rounds_shown(simulation.cluster) == ended
    if simulation.cluster.is_finished() { break }
    simulation.run(deadline: simulation.now + 1)
  }
}

test "a log's sentences have commas in their counts, and its table has none" {
  log = SampleLog.parse(log_text(List.filled(1440, "8")))
  seven = Range { low: 7, high: 7 }
  outcome = Outcome { verdict: :agreed(seven, seven), ticks: 123456, stale: 1000 }
  text = log_report(log, Plan(1, 1, 1), List.filled(1440, outcome), drift: 0.5)
  expect text.lines()[..4] == [
    "1 node. The rules bear up to 0, and run 1 round.",
    "",
    "sample  faulty  ticks   stale  verdict",
    "1       0       123456  1000   Agreed on 7.",
  ]

  expect text.ends_with(
    ".\n\nCheck N1: off from 1 to 1440, 1,440 samples.\nAgreed on 1,440 of 1,440 samples.\n"
  )
}
