// When a node stops. A `:dead` one is down from the start. A `:crash` one stops at the earlier of:
//
// - a tick that the seed draws, early in the run, while the nodes still disagree and a crash can do
//   harm, and
// - the tick at which an honest node first gives its estimate for the last round.
//
// A short run could agree before the drawn tick, and so never try the crash that was asked for. The
// second tick always comes before the agreement, as proofs/crashing.stet shows.
part of simulation

// A round is a value, an echo, a vouch and an estimate, each of which waits for the one before.
const hops_in_a_round = 4

// A `:crash` node is up at tick 0, to send its first packets. It's down by the time that the first
// round would end, if every packet took the longest delay and none was lost.
fn draw_crash_tick(fault: Fault?, max_delay: Delay, edit rng: random.Rng) -> Int? {
  match try fault {
    :dead => 0
    :crash => rng.between(1, hops_in_a_round * max_delay)
    :stuck | :two_faced | :parrot | :babble => none
  }
}

// Stops each `:crash` node that's still up, once a last estimate has been given. `run` calls this
// before it checks the deadline, so that a run which is cut short at this tick reports the same
// crash as one that goes on.
fn Simulation.bring_crashes_forward(edit self) {
  claim @continues(old self) and @now == old @now
  claim if is_last_estimate_given(@cluster) { @all_crashed_by(@now) }

  for edit station in @stations {
    if station.sensor.fault == :crash and station.is_up(@now) and is_last_estimate_given(@cluster) {
      station.crash(@now)
    }
  }
}

// Whether any honest node has given its estimate for the last round.
fn is_last_estimate_given(cluster: Cluster) -> Bool {
  claim every id, node in cluster.nodes, message: Message {
    if is_last_estimate(cluster, id, message) and node.has_said(message) { result }
  }

  last = cluster.plan.rounds - 1
  for id, node in cluster.nodes {
    if not cluster.faulty[id] and node.rounds[last].estimate is not none { return true }
  }

  false
}

// Whether this is an honest node's estimate for the last round.
spec fn is_last_estimate(cluster: Cluster, speaker: Int, message: Message) -> Bool {
  is_honest(cluster.faulty, speaker)
    and message.round == cluster.plan.rounds - 1
    and message.topic is :estimate
}

pub spec fn Simulation.all_crashed_by(self, tick: Int) -> Bool {
  every station in @stations {
    if station.sensor.fault == :crash { station.crashes_at is some(crash) and crash <= tick }
  }
}
