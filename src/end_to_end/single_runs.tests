// A single run's report and exit code, with and without a deadline.
import server/scenarios { CommandResult, run_command }
import ../main { perfect, with_tool }

// This is the README's run. Its honest nodes finish at ticks 204, 220 and 215.
const staggered = "-t 0.1 --span 2 --loss 60 --seed 86 6.2 6.4 7.8 14:stuck"

// The rows of the report's first table, without its headings.
fn round_rows(stdout: Str) -> List<Str> {
  lines = stdout.lines()[3..]
  copy lines[..lines.find("") else lines.size]
}

test "a run that agrees exits with 0" with scenarios {
  with_tool(() => {
    run = run_command("--tolerance 0.01 7 7.25 0:dead 8")
    expect run.exit_code == 0 and run.stderr == ""
    expect run.stdout.starts_with(
      "4 nodes, with 1 faulty. The rules bear up to 1, and run 48 rounds."
    )
    expect run.stdout.ends_with("\nAgreed on 7.25.\n")
  })
}

test "nodes that end apart are reported with their range" with scenarios {
  with_tool(() => {
    run = run_command("-t 1 --span 2 --loss 60 --seed 6 6.2 6.4 7.8 14:stuck")
    expect run.exit_code == 0
    expect run.stdout.ends_with("\nAgreed on 6.4 to 7.1, within the tolerance of 1.\n")
  })
}

test "readings may be negative, and as large as the limit" with scenarios {
  with_tool(() => {
    expect run_command("-t 0.5 -3 -4").stdout.ends_with("\nAgreed on -3.5.\n")
    expect run_command("-t 0.000001 -1000000000000 1000000000000").stdout
      .ends_with("\nAgreed on 0.\n")
  })
}

test "every fault can be named" with scenarios {
  with_tool(() => {
    for word in ["dead", "crash", "stuck", "two-faced", "parrot", "babble"] {
      expect run_command("-t 1 --span 0 7 7 7 9:{word}").stdout.ends_with("\nAgreed on 7.\n")
    }
  })
}

test "a lone node agrees at tick 0, on its own reading" with scenarios {
  with_tool(() => {
    stdout = """
      1 node, with 0 faulty. The rules bear up to 0, and run 1 round.

      round  lowest  highest  gap
      start  7.25    7.25     0
      1      7.25    7.25     0

      node  reading  final  status
      1     7.25     7.25   finished at tick 0

      0 ticks, 0 packets: 0 lost, 0 repeated.
      Agreed on 7.25.

      """
    expect run_command("-t 0.1 --span 0 --step 0.1 --loss 100 --deadline 0 7.25")
      == CommandResult { exit_code: 0, stdout }
  })
}

test "three nodes trim nothing, so one wild reading moves them all" with scenarios {
  with_tool(() => {
    stdout = """
      3 nodes, with 0 faulty. The rules bear up to 0, and run 4 rounds.

      round  lowest  highest  gap
      start  7       900      893
      1-4    453.5   453.5    0

      node  reading  final  status
      1     7        453.5  finished at tick 12
      2     7        453.5  finished at tick 12
      3     900      453.5  finished at tick 12

      12 ticks, 72 packets: 0 lost, 0 repeated.
      Agreed on 453.5.

      """
    expect run_command("-t 100 --span 893 {perfect} 7 7 900")
      == CommandResult { exit_code: 0, stdout }
  })
}

test "a round that a node skipped has no row, even if the run agrees" with scenarios {
  with_tool(() => {
    // Node 1 ends round 5 on its peers' values, before it has heard enough to end round 4.
    run = run_command(
      "-t 0.5 --span 14 --loss 90 --repeat 0 --max-delay 1 --seed 2656 0 14 5 6:babble"
    )
    expect run.exit_code == 0
    expect round_rows(run.stdout).map(row => row.cut(' ').0) == ["start", "1-3", "5"]
  })
}

test "a run that misses its deadline exits with 1" with scenarios {
  with_tool(() => {
    run = run_command("-t 1 --loss 100 --deadline 50 7 8")
    expect run.exit_code == 1
    expect run.stdout.ends_with("\nNo agreement by the deadline. Do not dose.\n")
  })
}

test "one node's final value is no agreement" with scenarios {
  with_tool(() => {
    stdout = """
      4 nodes, with 1 faulty. The rules bear up to 1, and run 5 rounds.

      round  lowest  highest  gap
      start  6.2     7.8      1.6
      1      7.1     7.8      0.7
      2      7.1     7.45     0.35
      3-4    7.1     7.1      0

      node  reading  final  status
      1     6.2      7.1    finished at tick 204
      2     6.4      -      unfinished
      3     7.8      -      unfinished
      4     14       -      faulty: stuck

      210 ticks, 420 packets: 249 lost, 20 repeated.
      No agreement by the deadline. Do not dose.

      """
    expect run_command("--deadline 210 {staggered}") == CommandResult { exit_code: 1, stdout }
  })
}

test "the verdict waits for the last honest node, which may finish on the deadline" with scenarios {
  with_tool(() => {
    for (deadline, finished) in [(0, 0), (203, 0), (204, 1), (215, 2), (219, 2)] {
      run = run_command("--deadline {deadline} {staggered}")
      expect run.stdout.count("finished at tick") == finished
      expect run.exit_code == 1
      expect run.stdout.ends_with("\nNo agreement by the deadline. Do not dose.\n")
    }

    unhurried = run_command(staggered)
    expect unhurried.exit_code == 0 and unhurried.stdout.ends_with("\nAgreed on 7.1.\n")
    expect run_command("--deadline 220 {staggered}") == unhurried
    expect run_command("--deadline 221 {staggered}") == unhurried
  })
}

test "a deadline doesn't make nodes that are apart look as if they agreed" with scenarios {
  with_tool(() => {
    // Nodes 2 and 3 have 6.4 by tick 35, and node 1 gets 7.1 at tick 40.
    apart = "-t 1 --span 2 --loss 60 --seed 6 6.2 6.4 7.8 14:stuck"
    start = "start  6.2     7.8      1.6"
    expect round_rows(run_command("--deadline 35 {apart}").stdout) == [start]
    expect round_rows(run_command("--deadline 40 {apart}").stdout)
      == [start, "1      6.4     7.1      0.7"]
  })
}
