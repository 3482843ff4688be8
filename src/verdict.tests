import ./fault { Fault }
import ./helpers { expect_agreement, honest }
import ./network { Conditions }
import ./plan { Plan, Step }
import ./reading { Amount }
import ./sensor { Sensor }

test "a node that finishes first leaves room for a later one that's already on a multiple" {
  // Nodes 0 and 1 end on 7.45 by tick 105, and node 2 on 7.1 at tick 117. 7.1 is 32 steps, and the
  // nearest multiple to 7.45 is two more, which is beyond the tolerance.
  sensors = honest([6.2, 6.4, 7.8]) + [Sensor { reading: 14, fault: :stuck }]
  conditions = Conditions { loss: 60, repeat: 10, max_delay: 5 }
  var simulation = Simulation(Plan(4, 1.6, 0.4, step: 0.221875), sensors, conditions, 26)
  simulation.run(deadline: 105)
  expect final_values(simulation) == [7.321875, 7.321875, none, none] and simulation.now == 105
  simulation.run(deadline: none)
  expect final_values(simulation) == [7.321875, 7.321875, 7.1, none]
}

test "with a step, a run in which nothing gets through still ends at its deadline" {
  size = each(2..=7)
  sensors = honest(List.filled(size, 7.25))
  var simulation = Simulation(Plan(size, 14, 0.5, step: 0.1), sensors, Conditions { loss: 100 }, 1)
  simulation.run(deadline: 50)
  expect final_values(simulation).all(value => value is none)
}

type Few = Int where 1 <= it <= 30

test "at every tick, a step keeps the spec's promises, takes no value back and changes no count" (
  readings: [Few; 4],
  fault: Fault?,
  step_size: Few,
  seed: u64,
) {
  // There's just one round, so the nodes can end apart.
  var sensors = honest(readings.map(count => Amount.units(count * 30_000)))
  sensors[3].fault = fault
  step: Step = Amount.units(step_size * 15_000)
  var plain = Simulation(Plan(4, 1, 0.5), sensors, Conditions { loss: 60 }, seed)
  var stepped = Simulation(Plan(4, 1, 0.5, step), sensors, Conditions { loss: 60 }, seed)
  var earlier = final_values(stepped)
  while not plain.cluster.is_finished() {
    plain.run(deadline: plain.now + 1)
    stepped.run(deadline: plain.now)
    expect stepped.now == plain.now and stepped.network.traffic == plain.network.traffic

    values = final_values(stepped)
    for id, unrounded in final_values(plain) {
      expect (values[id] is none) == (unrounded is none)
      expect earlier[id] is none or values[id] == earlier[id]
      if unrounded is some(value) and value.units % step.units == 0 { expect values[id] == value }
    }

    earlier = values
  }

  expect_agreement(sensors, earlier)
}
