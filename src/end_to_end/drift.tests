// The `Check` lines that `--drift` adds to a log, with and without a step.
import server/scenarios { CommandResult, run_command }
import ../fault { Fault }
import ../helpers { cell_text, log_text }
import ../main { perfect, refused, run_on_log, with_tool }
import ../reading { Amount }

fn check_lines(options: Str, log: Str) -> List<Text> {
  run = run_on_log("-t 0.1 --span 14 {options}", log)
  expect run.stderr == ""
  run.stdout.lines().filter(line => line.starts_with("Check")).map(line => copy line)
}

test "each whole spell gets a line, in order of node and then time" with scenarios {
  with_tool(() => {
    log = """
      t,P,Q,R,S
      1,7,7,7,8
      2,7,7,7,8
      3,7,7,7,7.5
      4,7,7,7,7.500001
      5,6.4,7,7,7.6
      6,6.4:stuck,7,7,8
      7,,7,7,9
      8,7:dead,7,7,7
      9,6,7,7,7
      10,6,7,7,7
      11,6.499999,7,7,7

      """
    stdout = """
      4 nodes. The rules bear up to 1, and run 2 rounds.

      sample  faulty  ticks  stale  verdict
      1       0       8      0      Agreed on 7.
      2       0       8      0      Agreed on 7.
      3       0       8      0      Agreed on 7.
      4       0       8      0      Agreed on 7.
      5       0       8      0      Agreed on 7.
      6       1       8      0      Agreed on 7.
      7       1       8      0      Agreed on 7.
      8       1       8      0      Agreed on 7.
      9       0       8      0      Agreed on 7.
      10      0       8      0      Agreed on 7.
      11      0       8      0      Agreed on 7.

      Check P: off from 5 to 7, 3 samples.
      Check P: off from 9 to 11, 3 samples.
      Check S: off from 4 to 7, 4 samples.
      Agreed on 11 of 11 samples.

      """
    expect run_on_log("-t 1 --span 4 {perfect} --drift 0.5", log)
      == CommandResult { exit_code: 0, stdout }
  })
}

test "drift adds its lines, and changes nothing else" with scenarios {
  with_tool(() => {
    log = log_text(["7,7,7,9", "7,7,7,", "7,7,7,5:babble", "7,7,7,7:crash"])
    plain = run_on_log("-t 1 --span 4", log)
    expect plain.exit_code == 0 and not plain.stdout.contains("Check")
    stdout = plain.stdout.replace("\n\nAgreed", "\n\nCheck N4: off from 1 to 3, 3 samples.\nAgreed")
    expect run_on_log("-t 1 --span 4 --drift 0", log) == CommandResult { exit_code: 0, stdout }
  })
}

test "a spell counts the samples that aren't run" with scenarios {
  with_tool(() => {
    log = """
      time,A,B,C,D
      08:00,7.1,7.2,7.3,9
      08:05,7.1,,7.3,9:stuck
      08:10,7.1,7.2,7.3,
      08:15,7.1,7.2,7.3,90
      08:20,7.2,7.3,7.4,12

      """
    stdout = """
      4 nodes. The rules bear up to 1, and run 8 rounds.

      sample  faulty  ticks  stale  verdict
      08:00   0       32     0      Agreed on 7.25.
      08:05   2       0      0      Too many faulty nodes. Do not dose.
      08:10   1       32     0      Agreed on 7.2.
      08:15   0       0      0      Readings wider than the span. Do not dose.
      08:20   0       32     0      Agreed on 7.35.

      Check D: off from 08:00 to 08:20, 5 samples.
      Agreed on 3 of 5 samples.

      """
    expect run_on_log("-t 0.1 --span 14 {perfect} --drift 0.5", log)
      == CommandResult { exit_code: 1, stdout }
  })
}

test "the sensors that stop the dosing are named" with scenarios {
  with_tool(() => {
    expect check_lines("--drift 0.5", log_text(List.filled(3, "7,7,7,90")))
      == ["Check N4: off from 1 to 3, 3 samples."]
    expect check_lines("--drift 0.5", log_text(List.filled(3, "7.1,7.2,,")))
      == ["Check N3: off from 1 to 3, 3 samples.", "Check N4: off from 1 to 3, 3 samples."]
  })
}

test "a sample that isn't run can start, lengthen or end a spell" with scenarios {
  with_tool(() => {
    log = """
      time,1,2,3,4
      a,7,7,7,90
      b,6.5,7,7.2,90
      c,6.4,7,7,90
      d,6.4,7,7,9
      e,7,7,90,7
      f,7.1,7.2,,
      g,,,,
      h,7.1,7.2,,

      """
    stdout = """
      4 nodes. The rules bear up to 1, and run 8 rounds.

      sample  faulty  ticks  stale  verdict
      a       0       0      0      Readings wider than the span. Do not dose.
      b       0       0      0      Readings wider than the span. Do not dose.
      c       0       0      0      Readings wider than the span. Do not dose.
      d       0       32     0      Agreed on 7.
      e       0       0      0      Readings wider than the span. Do not dose.
      f       2       0      0      Too many faulty nodes. Do not dose.
      g       4       0      0      Too many faulty nodes. Do not dose.
      h       2       0      0      Too many faulty nodes. Do not dose.

      Check 3: off from e to h, 4 samples.
      Check 4: off from a to d, 4 samples.
      Check 4: off from f to h, 3 samples.
      Agreed on 1 of 8 samples.

      """
    expect run_on_log("-t 0.1 --span 14 {perfect} --drift 0.5", log)
      == CommandResult { exit_code: 1, stdout }
  })
}

test "missed deadlines don't stop a log, or make a spell" with scenarios {
  with_tool(() => {
    log = """
      time,A,B,C,D
      a,7,7.1,7.2,
      b,7,20,7.2:babble,7:parrot
      c,7,7.1,7.2,
      d,7,7.1,7.2,

      """
    stdout = """
      4 nodes. The rules bear up to 1, and run 5 rounds.

      sample  faulty  ticks  stale  verdict
      a       1       50     0      No agreement by the deadline. Do not dose.
      b       2       0      0      Too many faulty nodes. Do not dose.
      c       1       50     0      No agreement by the deadline. Do not dose.
      d       1       50     0      No agreement by the deadline. Do not dose.

      Agreed on 0 of 4 samples.

      """
    expect run_on_log("-t 0.1 --span 2 --loss 100 --deadline 50 --drift 0", log)
      == CommandResult { exit_code: 1, stdout }
  })
}

test "samples that aren't run make a spell, across missed deadlines" with scenarios {
  with_tool(() => {
    log = """
      time,A,B,C,D,E
      a,7,7,9:stuck,9:stuck,9:dead
      b,7,7,7,7,7
      c,7,8.5,9,9,90
      d,7,7,7,7,7
      e,,7,9,9,

      """
    stdout = """
      5 nodes. The rules bear up to 1, and run 8 rounds.

      sample  faulty  ticks  stale  verdict
      a       3       0      0      Too many faulty nodes. Do not dose.
      b       0       31     0      No agreement by the deadline. Do not dose.
      c       0       0      0      Readings wider than the span. Do not dose.
      d       0       31     0      No agreement by the deadline. Do not dose.
      e       2       0      0      Too many faulty nodes. Do not dose.

      Check A: off from a to e, 3 samples.
      Agreed on 0 of 5 samples.

      """
    expect run_on_log("-t 0.1 --span 14 {perfect} --drift 0.5 --deadline 31", log)
      == CommandResult { exit_code: 1, stdout }
  })
}

test "a log's verdicts are on the step, but drift isn't measured from them" with scenarios {
  with_tool(() => {
    log = """
      time,A,B,C,D
      08:00,7.02,7.21,7.27,7.72
      08:05,7.05,7.22,7.26,7.73
      08:10,7.1,,,7.3
      08:15,7.01,7.2,7.3,7.71
      08:20,7.11,7.26,,7.42
      08:25,7.1,7.3,7.4,9:stuck
      08:30,7.1,7.3,7.3,7.5

      """
    stdout = """
      4 nodes. The rules bear up to 1, and run 8 rounds.

      sample  faulty  ticks  stale  verdict
      08:00   0       32     0      Agreed on 7.2.
      08:05   0       32     0      Agreed on 7.2.
      08:10   2       0      0      Too many faulty nodes. Do not dose.
      08:15   0       32     0      Agreed on 7.2.
      08:20   1       32     0      Agreed on 7.3.
      08:25   1       32     0      Agreed on 7.3.
      08:30   0       32     0      Agreed on 7.3.

      Agreed on 6 of 7 samples.

      """
    expect run_on_log("-t 0.1 --step 0.1 --span 14 {perfect} --drift 0.5", log)
      == CommandResult { exit_code: 1, stdout }
  })
}

test "a step doesn't put the blame on the good sensors" with scenarios {
  with_tool(() => {
    log = """
      time,A,B,C,D
      a,7.21,7.21,7.21,7.3
      b,7.26,7.26,7.26,7.3
      c,7.26,7.26,7.26,7.3
      d,7.21,7.22,7.23,7.3

      """
    stdout = """
      4 nodes. The rules bear up to 1, and run 8 rounds.

      sample  faulty  ticks  stale  verdict
      a       0       32     0      Agreed on 7.3.
      b       0       32     0      Agreed on 7.3.
      c       0       32     0      Agreed on 7.3.
      d       0       32     0      Agreed on 7.3.

      Check D: off from a to d, 4 samples.
      Agreed on 4 of 4 samples.

      """
    expect run_on_log("-t 0.1 --span 14 {perfect} --step 0.1 --drift 0.03", log)
      == CommandResult { exit_code: 0, stdout }

    steady = log_text(List.filled(3, "7.21,7.21,7.21,7.3"))
    expect check_lines("--drift 0.06 --step 0.1", steady)
      == ["Check N4: off from 1 to 3, 3 samples."]
  })
}

type Hundredths = Int where 1 <= it <= 40

test "no step changes the Check lines" (
  samples: [([Hundredths; 4], Fault?); 5],
  step: Hundredths,
  drift: Hundredths,
  seed: u64,
) with scenarios {
  log = log_text(samples.map(((readings, fault)) => {
    values = readings.map(hundredths => 7 + Amount.units(hundredths * 10_000))
    List.filled_by(4, id => cell_text(values[id], if id == 3 { fault } else { none })).join(",")
  }))

  with_tool(() => {
    options = "--seed {seed} --drift 0.{(drift / 4).zero_pad(2)}"
    expect check_lines("{options} --step 0.{step.zero_pad(2)}", log) == check_lines(options, log)
  })
}

test "drift is refused without a log, or below zero" with scenarios {
  with_tool(() => {
    expect run_command("-t 1 --drift 0 7 7") == refused("--drift needs a --log (see --help)")
    expect run_on_log("-t 1 --drift -0.000001", "time,A\nnow,7\n")
      == refused("--drift must be at least 0 (see --help)")
  })
}
