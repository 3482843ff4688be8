// Runs a log's samples in order, over one network.
import ./cluster { Refusal }
import ./network { Conditions }
import ./plan { Plan }
import ./reading { Range }
import ./sample_log { SampleLog }
import ./simulation { Plant, Simulation, starting_cluster }

pub type Verdict = agreed(Range) | missed_deadline | refused(Refusal)

// What came of one sample.
pub data Outcome { verdict: Verdict, ticks: Int = 0, stale: Int = 0 }

pub fn Outcome.is_agreed(self) -> Bool { @verdict is :agreed(_) }

// Returns an outcome for each sample. Each has the whole deadline to itself.
pub fn run_log(
  log: SampleLog,
  plan: Plan,
  conditions: Conditions,
  seed: u64,
  deadline: Size?,
) -> List<Outcome> {
  require plan.size == log.names.size
  claim result.size == log.samples.size

  var plant = Plant(conditions, seed), outcomes = List<Outcome>()
  for sample in log.samples {
    sensors = sample.sensors()
    cluster = starting_cluster(plan, sensors) catch refusal {
      outcomes.push(Outcome { verdict: :refused(refusal) })
      continue
    }

    var simulation = Simulation.start(cluster, sensors, plant)
    simulation.run(deadline)
    verdict = verdict_of(simulation)
    outcomes.push(Outcome { verdict, ticks: simulation.now, stale: simulation.stale })
    plant = simulation.end()
  }

  outcomes
}

pub fn verdict_of(simulation: Simulation) -> Verdict {
  if simulation.agreement() is some(range) { :agreed(range) } else { :missed_deadline }
}
