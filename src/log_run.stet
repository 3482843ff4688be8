// Runs a log's samples in order, over one network.
import ./admission { has_few_faulty, is_within_span, starting_cluster }
import ./cluster { Refusal }
import ./network { Conditions }
import ./plan { Plan }
import ./plant { Plant }
import ./sample_log { SampleLog }
import ./sensor { Sensor }
import ./simulation { Simulation }
import ./step { is_small_move }
import ./verdict { Verdict, verdict_of }

// What came of one sample.
pub data Outcome { verdict: Verdict, ticks: Int = 0, stale: Int = 0 }

pub fn Outcome.is_agreed(self) -> Bool { @verdict is :agreed(_, _) }

pub fn Outcome.missed_deadline(self) -> Bool { @verdict is :missed_deadline }

// Whether an outcome keeps the rules of a single run on these sensors.
spec fn Outcome.keeps_rules(self, sensors: [Sensor], plan: Plan, deadline: Size?) -> Bool {
  if not (has_few_faulty(sensors) and is_within_span(sensors, plan)) {
    reason: Refusal = if has_few_faulty(sensors) { :wider_than_span } else { :too_many_faulty }
    return @verdict == :refused(reason) and @ticks == 0 and @stale == 0
  }

  match @verdict {
    :agreed(final, unrounded) => final.high - final.low <= plan.tolerance
      and (any sensor in sensors { sensor.fault is none and sensor.reading <= final.low })
      and (any sensor in sensors { sensor.fault is none and sensor.reading >= final.high })
      and is_small_move(unrounded.low, final.low, plan.step, plan.tolerance)
      and is_small_move(unrounded.high, final.high, plan.step, plan.tolerance)
      and (deadline is not some(last) or @ticks <= last)
    :missed_deadline => deadline is some(last) and @ticks == last
    :refused(_) => false
  }
}

// Returns an outcome for each sample. Each has the whole deadline to itself.
pub fn run_log(
  log: SampleLog,
  plan: Plan,
  conditions: Conditions,
  seed: u64,
  deadline: Size?,
) -> List<Outcome> {
  require plan.size == log.names.size
  claim result.size == log.samples.size
  claim every at, sample in log.samples { result[at].keeps_rules(sample.sensors(), plan, deadline) }

  claim before Simulation.start(_, _, plant) { plant.network.conditions == conditions }

  var plant = Plant(conditions, seed), outcomes = List<Outcome>()
  for at, sample in log.samples {
    invariant plant.network.conditions == conditions and outcomes.size == at
    invariant every done in 0..at {
      outcomes[done].keeps_rules(log.samples[done].sensors(), plan, deadline)
    }

    sensors = sample.sensors()
    cluster = starting_cluster(plan, sensors) catch refusal {
      outcomes.push(Outcome { verdict: :refused(refusal) })
      continue
    }

    var simulation = Simulation.start(cluster, sensors, plant)
    simulation.run(deadline)
    verdict = verdict_of(simulation)
    outcomes.push(Outcome { verdict, ticks: simulation.now, stale: simulation.stale })
    plant = simulation.end()
  }

  outcomes
}
