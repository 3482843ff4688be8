// dose --tolerance AMOUNT READING[:FAULT]...
//
// Exits with 0 if the honest nodes agreed, with 1 if the deadline came first, and with 2 if the
// command line is wrong.
must only panic explicitly

import cli
import io
import system
import ./ballot { max_faulty }
import ./cluster { Refusal }
import ./input { Mistake, parse_sensor }
import ./network { Conditions, Delay, Percent }
import ./plan { Plan, Span, Tolerance, widest_span }
import ./reading { shown }
import ./report { report }
import ./simulation { Simulation }

// Simulates water sensors that agree on a reading, though some of them lie. Give one reading for
// each node. To make a node faulty, add :dead, :crash, :stuck, :two-faced, :parrot or :babble to
// its reading, as in 9.5:stuck.
data Options {
  sensors: SensorWords,
  tolerance: Tolerance,  // how far apart the honest nodes may end
  span: Span?,           // the most that honest readings can differ by, which saves rounds
  loss: Percent = 20,    // the percentage of packets that are lost
  repeat: Percent = 10,  // the percentage of the rest that arrive twice
  max_delay: Delay = 5,  // the most ticks that a packet takes
  seed: u64 = 1,         // the same seed gives the same run
  deadline: Size?,       // give up after this many ticks
} where loss < 100 or deadline is not none, "--loss 100 would never end without a --deadline"

type SensorWords = List<Text> where it.size > 0

Options is cli.Cli {
  sensors as "READING",
  tolerance as "-t --tolerance AMOUNT",
  span as "--span AMOUNT",
  loss as "--loss PERCENT",
  repeat as "--repeat PERCENT",
  max_delay as "--max-delay TICKS",
  deadline as "--deadline TICKS"
}

fn explain(refusal: Refusal, plan: Plan) -> Text {
  match refusal {
    :too_many_faulty => "fewer than a third of the nodes may be faulty, "
      + "which is at most {max_faulty(plan.size)} of {plan.size}"
    :wider_than_span => "the honest readings differ by more than the --span of {shown(plan.span)}"
  }
}

// Whether the simulation has the plan, the sensors and the network that the engineer asked for.
spec fn is_as_asked(simulation: Simulation, options: Options) -> Bool {
  plan = simulation.cluster.plan
  conditions = simulation.network.conditions
  plan.tolerance == options.tolerance
    and plan.span == (options.span else widest_span)
    and conditions.loss == options.loss
    and conditions.repeat == options.repeat
    and conditions.max_delay == options.max_delay
    and simulation.stations.size == options.sensors.size
    and every id, word in options.sensors {
      parse_sensor(word) returns sensor and simulation.stations[id].sensor == sensor
    }
}

fn set_up(options: Options) -> Simulation {
  claim if succeeds { is_as_asked(result, options) and result.now == 0 }

  sensors = options.sensors.map(word => parse_sensor(word))
  plan = Plan(sensors.size, options.span else widest_span, options.tolerance)
  Options { loss, repeat, max_delay, seed, .. } = options
  Simulation(plan, sensors, Conditions { loss, repeat, max_delay }, seed) catch refusal {
    fail Mistake { message: explain(refusal, plan) }
  }
}

fn main() -> u8 {
  // It only reports on the run that was asked for, and neither cuts that short nor lets it go past
  // the deadline.
  claim before report(simulation) {
    any cli.read<Options>(_, _, _, _, _) returned options {
      is_as_asked(simulation, options)
        and (simulation.all_honest_finished() or options.deadline == simulation.now)
        and (options.deadline is not some(last) or simulation.now <= last)
    }
  }

  claim every report(simulation) returned _ {
    result == if simulation.all_honest_finished() { 0 } else { 1 }
  }

  claim report called or result == 2

  options = cli.read<Options>("dose") catch e { return cli.report(e) }
  var simulation = set_up(options) catch mistake {
    return io.report(2, "dose: {system.unquoted_line(mistake.message)}")
  }

  simulation.run(options.deadline)
  for line in report(simulation).lines() { Console.print(line) }
  if simulation.agreement() is not none { 0 } else { 1 }
}
