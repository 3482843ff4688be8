// dose --tolerance AMOUNT [--step AMOUNT] READING[:FAULT]...
// dose --tolerance AMOUNT [--step AMOUNT] --log FILE [--drift AMOUNT]
//
// Exits with 0 if the honest nodes agreed on every sample, with 1 if they didn't, and with 2 if the
// command line or the log is wrong.
must only panic explicitly

import cli
import io
import system
import ./ballot { ClusterSize, max_faulty }
import ./cluster { Refusal }
import ./drift { Drift }
import ./input { Mistake, check_node_count, parse_sensor }
import ./log_run { run_log }
import ./network { Conditions, Delay, Percent }
import ./plan { Plan, Span, Step, Tolerance, widest_span }
import ./reading { shown }
import ./report { log_report, report }
import ./sample_log { SampleLog }
import ./simulation { Simulation }
import ./verdict { agreement }

// Simulates water sensors that agree on a reading, though some of them lie. Give one reading for
// each node. To make a node faulty, add :dead, :crash, :stuck, :two-faced, :parrot or :babble to
// its reading, as in 9.5:stuck. Or give a comma-separated --log, whose first line has a title and
// the nodes' names, and whose other lines each have a label and the nodes' readings.
data Options {
  sensors: List<Text>,
  tolerance: Tolerance,  // how far apart the honest nodes may end
  step: Step?,           // end on multiples of this, where the honest range and tolerance allow
  span: Span?,           // the most that honest readings can differ by, which saves rounds
  loss: Percent = 20,    // the percentage of packets that are lost
  repeat: Percent = 10,  // the percentage of the rest that arrive twice
  max_delay: Delay = 5,  // the most ticks that a packet takes
  seed: u64 = 1,         // the same seed gives the same run
  deadline: Size?,       // give up after this many ticks
  log: cli.FileOrDash?,  // run each sample in this file, in place of the readings
  drift: Drift?,         // list a log's nodes that stay more than this outside the agreed range
}
  where log is not none or sensors.size > 0,
    "too few arguments for READING...: expected at least 1",
    log is none or sensors.size == 0, "--log can't be given with readings",
    log is not none or drift is none, "--drift needs a --log",
    loss < 100 or deadline is not none, "--loss 100 would never end without a --deadline"

Options is cli.Cli {
  sensors as "READING",
  tolerance as "-t --tolerance AMOUNT",
  step as "--step AMOUNT",
  span as "--span AMOUNT",
  loss as "--loss PERCENT",
  repeat as "--repeat PERCENT",
  max_delay as "--max-delay TICKS",
  deadline as "--deadline TICKS",
  log as "--log FILE",
  drift as "--drift AMOUNT"
}

fn Options.plan(self, size: ClusterSize) -> Plan {
  Plan(size, @span else widest_span, @tolerance, @step)
}

fn Options.conditions(self) -> Conditions {
  Conditions { loss: @loss, repeat: @repeat, max_delay: @max_delay }
}

fn explain(refusal: Refusal, plan: Plan) -> Text {
  match refusal {
    :too_many_faulty => "fewer than a third of the nodes may be faulty, "
      + "which is at most {max_faulty(plan.size)} of {plan.size}"
    :wider_than_span => "the honest readings differ by more than the --span of {shown(plan.span)}"
  }
}

spec fn has_settings(plan: Plan, conditions: Conditions, options: Options) -> Bool {
  plan.tolerance == options.tolerance
    and plan.step == options.step
    and plan.span == (options.span else widest_span)
    and conditions.loss == options.loss
    and conditions.repeat == options.repeat
    and conditions.max_delay == options.max_delay
}

// Whether the simulation has the plan, the sensors and the network that the engineer asked for.
spec fn is_as_asked(simulation: Simulation, options: Options) -> Bool {
  has_settings(simulation.cluster.plan, simulation.network.conditions, options)
    and simulation.stations.size == options.sensors.size
    and every id, word in options.sensors {
      parse_sensor(word) returns sensor and simulation.stations[id].sensor == sensor
    }
}

fn set_up(options: Options) -> Simulation {
  require options.log is none
  claim if succeeds { is_as_asked(result, options) and result.now == 0 }

  check_node_count(options.sensors.size)
  sensors = options.sensors.map(word => parse_sensor(word))
  plan = options.plan(sensors.size)
  Simulation(plan, sensors, options.conditions(), options.seed) catch refusal {
    fail Mistake { message: explain(refusal, plan) }
  }
}

fn read_log(path: Path?) -> SampleLog {
  contents = io.reader_or_stdin(path).read_all() catch e {
    fail Mistake { message: "can't read the log: {e}" }
  }

  SampleLog.parse(contents)
}

fn refuse(mistake: Mistake) -> u8 {
  io.report(2, "dose: {system.unquoted_line(mistake.message)}")
}

fn main() -> u8 {
  // It only reports on the run that was asked for, and neither cuts that short nor lets it go past
  // the deadline.
  claim before report(simulation) {
    any cli.read<Options>(_, _, _, _, _) returned options {
      is_as_asked(simulation, options)
        and (simulation.all_honest_finished() or options.deadline == simulation.now)
        and (options.deadline is not some(last) or simulation.now <= last)
    }
  }

  claim every report(simulation) returned _ {
    result == if simulation.all_honest_finished() { 0 } else { 1 }
  }

  // Likewise for a log: it's the one that was read, and it's run as was asked.
  claim before run_log(log, plan, conditions, seed, deadline) {
    any cli.read<Options>(_, _, _, _, _) returned options {
      read_log returned log
        and has_settings(plan, conditions, options)
        and (seed, deadline) == (options.seed, options.deadline)
    }
  }

  claim before log_report(log, plan, outcomes, _) { run_log(log, plan, _, _, _) returned outcomes }
  claim every log_report(_, _, outcomes, _) returned _ {
    result == if (every outcome in outcomes { outcome.verdict is :agreed(_, _) }) { 0 } else { 1 }
  }

  claim report called or log_report called or result == 2

  options = cli.read<Options>("dose") catch e { return cli.report(e) }
  if options.log is some(file) {
    log = read_log(file.path()) catch mistake { return refuse(mistake) }
    plan = options.plan(log.names.size)
    outcomes = run_log(log, plan, options.conditions(), options.seed, options.deadline)
    for line in log_report(log, plan, outcomes, options.drift).lines() { Console.print(line) }
    return if outcomes.all(outcome => outcome.is_agreed()) { 0 } else { 1 }
  }

  var simulation = set_up(options) catch mistake { return refuse(mistake) }
  simulation.run(options.deadline)
  for line in report(simulation).lines() { Console.print(line) }
  if agreement(simulation) is not none { 0 } else { 1 }
}
