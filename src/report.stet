// Describes a simulation, or a whole log's, for the engineer who ran it.
import printf
import unicode
import ./ballot { max_faulty }
import ./cluster { Cluster }
import ./drift { Drift, Spell, find_spells }
import ./log_run { Outcome }
import ./network { Traffic }
import ./plan { Plan }
import ./reading { shown }
import ./sample_log { SampleLog }
import ./simulation { Simulation }
import ./station { Station }
import ./verdict { Verdict, final_values, verdict_of }

pub fn report(simulation: Simulation) -> Text {
  claim result.ends_with(verdict_line(simulation))

  details = [
    heading(simulation),
    progress(simulation.cluster),
    nodes(simulation),
    traffic(simulation),
  ]
  details.join("\n") + "\n" + verdict_line(simulation)
}

fn heading(simulation: Simulation) -> Text {
  Cluster { plan, faulty, .. } = simulation.cluster
  "{plan.size.with_noun("node", "nodes")}, with {faulty.count(is_faulty => is_faulty)} faulty. "
    + rules(plan)
}

fn rules(plan: Plan) -> Text {
  "The rules bear up to {max_faulty(plan.size)}, and run "
    + "{plan.rounds.with_noun("round", "rounds")}.\n"
}

// Shows the honest values after each round that every honest node has ended. Rounds in a row that
// end alike share a line.
fn progress(cluster: Cluster) -> Text {
  var rows: List<List<Text>> = [["round", "lowest", "highest", "gap"]]
  var first = 0
  for last in 0..=cluster.plan.rounds {
    range = cluster.range_after(last)
    if 0 < last < cluster.plan.rounds and cluster.range_after(last + 1) == range { continue }
    label = if last == 0 { "start" } else if first == last { "{last}" } else { "{first}-{last}" }
    if range is some(ended) {
      rows.push([label, shown(ended.low), shown(ended.high), shown(ended.width())])
    }

    first = last + 1
  }

  unicode.format_table(rows, [])
}

fn nodes(simulation: Simulation) -> Text {
  var rows: List<List<Text>> = [["node", "reading", "final", "status"]]
  for id, final in final_values(simulation) {
    station = simulation.stations[id]
    rows.push([
      "{id + 1}",
      shown(station.sensor.reading),
      if final is some(value) { shown(value) } else { "-" },
      status(station, simulation.now),
    ])
  }

  unicode.format_table(rows, [])
}

fn status(station: Station, now: Int) -> Text {
  match (station.sensor.fault, station.crashes_at, station.finished_at) {
    (some(:crash), some(tick), _) if tick <= now => "faulty: crashed at tick {tick}"
    (some(fault), _, _) => "faulty: {fault.word}"
    (none, _, some(tick)) => "finished at tick {tick}"
    (none, _, none) => "unfinished"
  }
}

fn traffic(simulation: Simulation) -> Text {
  Traffic { sent, lost, repeated } = simulation.network.traffic
  "{simulation.now.with_noun("tick", "ticks")}, {sent.with_noun("packet", "packets")}: "
    + "{lost.with_commas()} lost, {repeated.with_commas()} repeated."
}

fn verdict_line(simulation: Simulation) -> Text {
  claim result.starts_with("Agreed") == simulation.all_honest_finished()
  claim simulation.all_honest_finished() or result.ends_with("Do not dose.\n")

  sentence(verdict_of(simulation), simulation.cluster.plan) + "\n"
}

fn sentence(verdict: Verdict, plan: Plan) -> Text {
  claim result.starts_with("Agreed") == (verdict is :agreed(_, _))
  claim verdict is :agreed(_, _) or result.ends_with("Do not dose.")

  match verdict {
    :agreed(final, _) if final.low == final.high => "Agreed on {shown(final.low)}."
    :agreed(final, _) => "Agreed on {shown(final.low)} to {shown(final.high)}, "
      + "within the tolerance of {shown(plan.tolerance)}."
    :missed_deadline => "No agreement by the deadline. Do not dose."
    :refused(:too_many_faulty) => "Too many faulty nodes. Do not dose."
    :refused(:wider_than_span) => "Readings wider than the span. Do not dose."
  }
}

pub fn log_report(log: SampleLog, plan: Plan, outcomes: [Outcome], drift: Drift?) -> Text {
  require outcomes.size == log.samples.size

  spells = if drift is some(amount) { find_spells(log, outcomes, amount) } else { [] }
  agreed = outcomes.count(outcome => outcome.is_agreed())
  [
    "{plan.size.with_noun("node", "nodes")}. {rules(plan)}",
    samples(log, plan, outcomes),
    spells.map(spell => check_line(spell, log)).join("")
      + "Agreed on {agreed.with_commas()} of {outcomes.size.with_noun("sample", "samples")}.\n",
  ].join("\n")
}

fn samples(log: SampleLog, plan: Plan, outcomes: [Outcome]) -> Text {
  require outcomes.size == log.samples.size

  var rows: List<List<Text>> = [["sample", "faulty", "ticks", "stale", "verdict"]]
  for at, sample in log.samples {
    outcome = outcomes[at]
    rows.push([
      sample.label,
      "{sample.sensors().count(sensor => sensor.fault is not none)}",
      "{outcome.ticks}",
      "{outcome.stale}",
      sentence(outcome.verdict, plan),
    ])
  }

  unicode.format_table(rows, [])
}

fn check_line(spell: Spell, log: SampleLog) -> Text {
  require spell.node < log.names.size, spell.first < log.samples.size, spell.last < log.samples.size

  (first, last) = (log.samples[spell.first], log.samples[spell.last])
  line = "Check {log.names[spell.node]}: off from {first.label} to {last.label}, "
    + "{spell.count.with_noun("sample", "samples")}."

  // The table does the same to its labels, so that a log can't redraw the engineer's terminal.
  printf.replace_control_chars(line) + "\n"
}
