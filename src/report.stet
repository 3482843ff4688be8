// Describes a simulation for the engineer who ran it.
import unicode
import ./ballot { max_faulty }
import ./cluster { Cluster }
import ./network { Traffic }
import ./reading { Range, shown }
import ./simulation { Simulation }
import ./station { Station }

pub fn report(simulation: Simulation) -> Text {
  claim result.ends_with(verdict(simulation))

  details = [
    heading(simulation),
    progress(simulation.cluster),
    nodes(simulation),
    traffic(simulation),
  ]
  details.join("\n") + "\n" + verdict(simulation)
}

fn heading(simulation: Simulation) -> Text {
  Cluster { plan, faulty, .. } = simulation.cluster
  "{plan.size.with_noun("node", "nodes")}, with {faulty.count(is_faulty => is_faulty)} faulty. "
    + "The rules bear up to {max_faulty(plan.size)}, and run "
    + "{plan.rounds.with_noun("round", "rounds")}.\n"
}

// Shows the honest values after each round that every honest node has ended. Rounds in a row that
// end alike share a line.
fn progress(cluster: Cluster) -> Text {
  var rows: List<List<Text>> = [["round", "lowest", "highest", "gap"]]
  var first = 0
  for last in 0..=cluster.plan.rounds {
    range = cluster.honest_range(last)
    if 0 < last < cluster.plan.rounds and cluster.honest_range(last + 1) == range { continue }
    label = if last == 0 { "start" } else if first == last { "{last}" } else { "{first}-{last}" }
    if range is some(ended) {
      rows.push([label, shown(ended.low), shown(ended.high), shown(ended.width())])
    }

    first = last + 1
  }

  unicode.format_table(rows, [])
}

fn nodes(simulation: Simulation) -> Text {
  var rows: List<List<Text>> = [["node", "reading", "final", "status"]]
  for id, final in simulation.cluster.final_values() {
    station = simulation.stations[id]
    rows.push([
      "{id + 1}",
      shown(station.sensor.reading),
      if final is some(value) { shown(value) } else { "-" },
      status(station, simulation.now),
    ])
  }

  unicode.format_table(rows, [])
}

fn status(station: Station, now: Int) -> Text {
  match (station.sensor.fault, station.crashes_at, station.finished_at) {
    (some(:crash), some(tick), _) if tick <= now => "faulty: crashed at tick {tick}"
    (some(fault), _, _) => "faulty: {fault.word}"
    (none, _, some(tick)) => "finished at tick {tick}"
    (none, _, none) => "unfinished"
  }
}

fn traffic(simulation: Simulation) -> Text {
  Traffic { sent, lost, repeated } = simulation.network.traffic
  "{simulation.now.with_noun("tick", "ticks")}, {sent.with_noun("packet", "packets")}: "
    + "{lost.with_commas()} lost, {repeated.with_commas()} repeated."
}

fn verdict(simulation: Simulation) -> Text {
  claim result.starts_with("Agreed") == simulation.all_honest_finished()
  claim simulation.all_honest_finished() or result.ends_with("Do not dose.\n")

  Range { low, high } =
    simulation.agreement() else return "No agreement by the deadline. Do not dose.\n"

  if low == high { return "Agreed on {shown(low)}.\n" }
  "Agreed on {shown(low)} to {shown(high)}, "
    + "within the tolerance of {shown(simulation.cluster.plan.tolerance)}.\n"
}
