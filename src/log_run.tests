import ./fault { Fault }
import ./helpers { Loss, Ph, ShortDelay, cell_text, log_text, rough }
import ./network { Percent }
import ./reading { Amount, Range, Reading }
import ./verdict { agreement }

// Runs these rows of four cells, with a span of 14 and a tolerance of 0.5.
fn run_rows(
  rows: [Text],
  conditions: Conditions,
  seed: u64 = 1,
  deadline: Size = 100_000,
) -> List<Outcome> {
  run_log(SampleLog.parse(log_text(rows)), Plan(4, 14, 0.5), conditions, seed, deadline)
}

fn agreed_on(value: Reading) -> Verdict {
  range = Range { low: value, high: value }
  :agreed(range, range)
}

test "each sample has its own honest nodes and readings" {
  expect run_rows(["1,2,3,", "900:stuck,-2,-1,-4", "900,901,5:dead,903"], Conditions {}) == [
    Outcome { verdict: agreed_on(2), ticks: 20 },
    Outcome { verdict: agreed_on(-1.5), ticks: 20 },
    Outcome { verdict: agreed_on(901), ticks: 20 },
  ]
}

test "too many faulty nodes come before too wide a span, and neither stops the log" {
  expect run_rows(["0,90,,7:stuck", ",,,", "0,14.000001,7,", "0,14,7,"], Conditions {}) == [
    Outcome { verdict: :refused(:too_many_faulty) },
    Outcome { verdict: :refused(:too_many_faulty) },
    Outcome { verdict: :refused(:wider_than_span) },
    Outcome { verdict: agreed_on(7), ticks: 20 },
  ]
}

test "each sample has the whole deadline, and may finish on its last tick" {
  rows: List<Text> = ["7,7,7,7", "8,8,8,8"]
  expect run_rows(rows, Conditions {}, deadline: 20)
    == [Outcome { verdict: agreed_on(7), ticks: 20 }, Outcome { verdict: agreed_on(8), ticks: 20 }]

  ticks = each(0, 19)
  expect run_rows(rows, Conditions {}, deadline: ticks)
    == List.filled(2, Outcome { verdict: :missed_deadline, ticks })
}

test "a sample that isn't run leaves no mark on the others" (seed: u64) {
  (first, second) = ("1,5,9,13:babble", "2:crash,4,6,8")
  plain = run_rows([first, second], rough, seed)
  padded = run_rows(["1:crash,2:crash,3,4", first, "0,90,7,7:crash", second], rough, seed)
  expect [padded[1], padded[3]] == plain
  expect padded[2] == Outcome { verdict: :refused(:wider_than_span), ticks: 0, stale: 0 }
}

test "the first sample runs as it would alone" (fault: Fault, seed: u64) {
  row = "1,5,{cell_text(900, fault)},13"
  sensors = SampleLog.parse(log_text([row])).samples[0].sensors()
  var alone = Simulation(Plan(4, 14, 0.5), sensors, rough, seed)
  alone.run(deadline: 100_000)
  range = agreement(alone) else panic("the nodes agree in time")
  expect run_rows([row, "7,7,7,7"], rough, seed)[0]
    == Outcome { verdict: :agreed(range, range), ticks: alone.now, stale: 0 }
}

test "the packets that a sample leaves in flight are counted in the next, and not again" {
  // In its one tick, each sample sends 12 packets, which all arrive twice.
  outcomes = run_rows(List.filled(200, "7,7,7,7"), Conditions { repeat: 100, max_delay: 2 }, 1, 1)
  expect outcomes[0].stale == 0 and outcomes.all(outcome => outcome.stale <= 24)

  // Half of them take two ticks, and so arrive in the next sample.
  expect 2200 < outcomes.sum(outcome => outcome.stale) < 2600
}

type OneOfFour = Int where 0 <= it <= 3
type Deadline = Size where it <= 200

test "every sample keeps the rules of a single run, though the last one's packets still arrive" (
  samples: [([Ph; 4], OneOfFour, Fault?); 4],
  network: (Loss, Percent, ShortDelay),
  cut_at: Deadline?,
  seed: u64,
) {
  // The samples are 100 apart, so a value from another would be far outside the honest range.
  var rows = List<Text>(), honest = List<List<Amount>>()
  for at, (readings, liar, fault) in samples {
    var values = readings.map(reading => reading + Amount(100 * at))
    cells = List.filled_by(4, id => cell_text(values[id], if id == liar { fault } else { none }))
    rows.push(cells.join(","))
    if fault is not none { _ = values.remove(liar) }
    honest.push(values.sorted())
  }

  conditions = Conditions { loss: network.0, repeat: network.1, max_delay: network.2 }
  outcomes = run_rows(rows, conditions, seed, cut_at else 100_000)
  for at, outcome in outcomes {
    if outcome.verdict is :agreed(range, _) {
      expect honest[at][0] <= range.low and honest[at].any(value => value >= range.high)
      expect range.high - range.low <= 0.5 and outcome.ticks <= (cut_at else 100_000)
    } else {
      expect outcome.verdict is :missed_deadline and outcome.ticks == cut_at
    }
  }
}
