import ./fault { Fault }
import ./network { Percent }
import ./reading { Amount, Range, Reading }
import ./verdict { agreement }

const rough = Conditions { loss: 30, repeat: 20, max_delay: 5 }

// Runs these lines, which have no labels, on four nodes with a span of 14 and a tolerance of 0.5.
fn run_lines(
  lines: [Str],
  conditions: Conditions,
  seed: u64 = 1,
  deadline: Size = 100_000,
) -> List<Outcome> {
  log = SampleLog.parse("time,A,B,C,D\n" + lines.map(line => "now,{line}\n").join(""))
  run_log(log, Plan(4, 14, 0.5), conditions, seed, deadline)
}

fn agreed_on(value: Reading) -> Verdict {
  range = Range { low: value, high: value }
  :agreed(range, range)
}

test "each sample has its own honest nodes and readings" {
  expect run_lines(["1,2,3,", "900:stuck,-2,-1,-4", "900,901,5:dead,903"], Conditions {}) == [
    Outcome { verdict: agreed_on(2), ticks: 20 },
    Outcome { verdict: agreed_on(-1.5), ticks: 20 },
    Outcome { verdict: agreed_on(901), ticks: 20 },
  ]
}

test "too many faulty nodes come before too wide a span, and neither stops the log" {
  expect run_lines(["0,90,,7:stuck", ",,,", "0,14.000001,7,", "0,14,7,"], Conditions {}) == [
    Outcome { verdict: :refused(:too_many_faulty) },
    Outcome { verdict: :refused(:too_many_faulty) },
    Outcome { verdict: :refused(:wider_than_span) },
    Outcome { verdict: agreed_on(7), ticks: 20 },
  ]
}

test "each sample has the whole deadline, and may finish on its last tick" {
  lines = ["7,7,7,7", "8,8,8,8"]
  expect run_lines(lines, Conditions {}, deadline: 20)
    == [Outcome { verdict: agreed_on(7), ticks: 20 }, Outcome { verdict: agreed_on(8), ticks: 20 }]

  ticks = each(0, 19)
  expect run_lines(lines, Conditions {}, deadline: ticks)
    == List.filled(2, Outcome { verdict: :missed_deadline, ticks })
}

test "a sample that isn't run leaves no mark on the others" (seed: u64) {
  (first, second) = ("1,5,9,13:babble", "2:crash,4,6,8")
  plain = run_lines([first, second], rough, seed)
  padded = run_lines(["1:crash,2:crash,3,4", first, "0,90,7,7:crash", second], rough, seed)
  expect [padded[1], padded[3]] == plain
  expect padded[2] == Outcome { verdict: :refused(:wider_than_span), ticks: 0, stale: 0 }
}

test "the first sample runs as it would alone" (fault: Fault, seed: u64) {
  line = "1,5,900:{fault.word},13"
  sensors = SampleLog.parse("t,A,B,C,D\nnow,{line}").samples[0].sensors()
  var alone = Simulation(Plan(4, 14, 0.5), sensors, rough, seed)
  alone.run(deadline: 100_000)
  range = agreement(alone) else panic("the nodes agree in time")
  expect run_lines([line, "7,7,7,7"], rough, seed)[0]
    == Outcome { verdict: :agreed(range, range), ticks: alone.now, stale: 0 }
}

test "the packets that a sample leaves in flight are counted in the next, and not again" {
  // In its one tick, each sample sends 12 packets, which all arrive twice.
  outcomes = run_lines(List.filled(200, "7,7,7,7"), Conditions { repeat: 100, max_delay: 2 }, 1, 1)
  expect outcomes[0].stale == 0 and outcomes.all(outcome => outcome.stale <= 24)

  // Half of them take two ticks, and so arrive in the next sample.
  expect 2200 < outcomes.sum(outcome => outcome.stale) < 2600
}

type Ph = Reading where 0 <= it <= 14
type Node = Int where 0 <= it <= 3
type Delay = Int where 1 <= it <= 12
type Loss = Int where 0 <= it <= 50
type Deadline = Size where it <= 200

test "every sample keeps the rules of a single run, though the last one's packets still arrive" (
  samples: [([Ph; 4], Node, Fault?); 4],
  network: (Loss, Percent, Delay),
  cut_at: Deadline?,
  seed: u64,
) {
  // The samples are 100 apart, so a value from another would be far outside the honest range.
  var lines = List<Text>(), honest = List<List<Amount>>()
  for at, (readings, liar, fault) in samples {
    var values = readings.map(reading => reading + Amount(100 * at))
    var words = values.map(value => value.text())
    if fault is some(lie) {
      words[liar].add(":{lie.word}")
      _ = values.remove(liar)
    }

    lines.push(words.join(","))
    honest.push(values.sorted())
  }

  conditions = Conditions { loss: network.0, repeat: network.1, max_delay: network.2 }
  outcomes = run_lines(lines.map(line => line[..]), conditions, seed, cut_at else 100_000)
  for at, outcome in outcomes {
    if outcome.verdict is :agreed(range, _) {
      expect honest[at][0] <= range.low and honest[at].any(value => value >= range.high)
      expect range.high - range.low <= 0.5 and outcome.ticks <= (cut_at else 100_000)
    } else {
      expect outcome.verdict is :missed_deadline and outcome.ticks == cut_at
    }
  }
}
