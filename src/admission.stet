// Decides whether a sample may run, and makes the cluster that it starts with.
import ./cluster { Cluster, Refusal }
import ./plan { Plan }
import ./sensor { Sensor }

pub spec fn has_few_faulty(sensors: [Sensor]) -> Bool {
  3 * sensors.count(sensor => sensor.fault is not none) < sensors.size
}

pub spec fn is_within_span(sensors: [Sensor], plan: Plan) -> Bool {
  every a in sensors, b in sensors {
    a.fault is not none or b.fault is not none or a.reading - b.reading <= plan.span
  }
}

// Whether the cluster has just these sensors' readings and faults, and has yet to say anything.
pub spec fn is_starting_from(cluster: Cluster, sensors: [Sensor]) -> Bool {
  cluster.plan.size == sensors.size and every id, sensor in sensors {
    cluster.nodes[id].reading == sensor.reading
      and cluster.faulty[id] == (sensor.fault is not none)
      and cluster.nodes[id].is_starting()
  }
}

// This is apart from `Simulation.start`, so that a refused sample doesn't use up the plant.
pub fn starting_cluster(plan: Plan, sensors: [Sensor]) -> Cluster {
  require sensors.size == plan.size
  claim if succeeds { result.plan == plan and is_starting_from(result, sensors) }
  claim succeeds == (has_few_faulty(sensors) and is_within_span(sensors, plan))
  claim (fails Refusal.too_many_faulty) == not has_few_faulty(sensors)

  Cluster(
    plan,
    sensors.map(sensor => sensor.reading),
    sensors.map(sensor => sensor.fault is not none),
  )
}
