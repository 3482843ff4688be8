// What `--step` makes of the final values, in a single run and in a log.
import server/scenarios { CommandResult, run_command }
import ../main { perfect, refused, run_on_log, with_tool }

test "with a step, nodes take the lower of two multiples that are equally near" with scenarios {
  with_tool(() => {
    stdout = """
      4 nodes, with 0 faulty. The rules bear up to 1, and run 8 rounds.

      round  lowest  highest  gap
      start  7.03    7.44     0.41
      1-8    7.25    7.25     0

      node  reading  final  status
      1     7.03     7.2    finished at tick 32
      2     7.21     7.2    finished at tick 32
      3     7.29     7.2    finished at tick 32
      4     7.44     7.2    finished at tick 32

      32 ticks, 384 packets: 0 lost, 0 repeated.
      Agreed on 7.2.

      """
    expect run_command("-t 0.1 --step 0.1 --span 14 {perfect} 7.03 7.21 7.29 7.44")
      == CommandResult { exit_code: 0, stdout }
  })
}

test "below zero, the lower multiple is the one further from zero" with scenarios {
  with_tool(() => {
    stdout = """
      4 nodes, with 0 faulty. The rules bear up to 1, and run 8 rounds.

      round  lowest  highest  gap
      start  -7.4    -7.1     0.3
      1-8    -7.25   -7.25    0

      node  reading  final  status
      1     -7.1     -7.3   finished at tick 32
      2     -7.2     -7.3   finished at tick 32
      3     -7.3     -7.3   finished at tick 32
      4     -7.4     -7.3   finished at tick 32

      32 ticks, 384 packets: 0 lost, 0 repeated.
      Agreed on -7.3.

      """
    expect run_command("-t 0.1 --step 0.1 --span 14 {perfect} -7.1 -7.2 -7.3 -7.4")
      == CommandResult { exit_code: 0, stdout }
  })
}

test "nodes that end apart each take their own nearest multiple" with scenarios {
  with_tool(() => {
    stdout = """
      4 nodes, with 1 faulty. The rules bear up to 1, and run 2 rounds.

      round  lowest  highest  gap
      start  6.2     7.8      1.6
      1      7.1     7.8      0.7
      2      7.1     7.45     0.35

      node  reading  final  status
      1     6.2      7.5    finished at tick 105
      2     6.4      7.5    finished at tick 101
      3     7.8      7      finished at tick 117
      4     14       -      faulty: stuck

      117 ticks, 234 packets: 146 lost, 6 repeated.
      Agreed on 7 to 7.5, within the tolerance of 0.5.

      """
    expect run_command("-t 0.5 --step 0.25 --span 2 --loss 60 --seed 26 6.2 6.4 7.8 14:stuck")
      == CommandResult { exit_code: 0, stdout }
  })
}

test "nodes that end apart may land on one multiple" with scenarios {
  with_tool(() => {
    stdout = """
      4 nodes, with 1 faulty. The rules bear up to 1, and run 2 rounds.

      round  lowest  highest  gap
      start  6.8     7.3      0.5
      1      7.1     7.3      0.2
      2      7.1     7.2      0.1

      node  reading  final  status
      1     6.8      7      finished at tick 105
      2     6.9      7      finished at tick 101
      3     7.3      7      finished at tick 117
      4     14       -      faulty: stuck

      117 ticks, 234 packets: 146 lost, 6 repeated.
      Agreed on 7.

      """
    expect run_command("-t 0.5 --step 0.5 --span 2 --loss 60 --seed 26 6.8 6.9 7.3 14:stuck")
      == CommandResult { exit_code: 0, stdout }
  })
}

test "a node that finished before a missed deadline shows its multiple" with scenarios {
  with_tool(() => {
    stdout = """
      4 nodes, with 1 faulty. The rules bear up to 1, and run 5 rounds.

      round  lowest  highest  gap
      start  6.2     7.8      1.6
      1      7.1     7.8      0.7
      2      7.1     7.45     0.35
      3-4    7.1     7.1      0

      node  reading  final  status
      1     6.2      7.08   finished at tick 204
      2     6.4      -      unfinished
      3     7.8      7.08   finished at tick 215
      4     14       -      faulty: stuck

      215 ticks, 427 packets: 253 lost, 20 repeated.
      No agreement by the deadline. Do not dose.

      """
    expect run_command(
      "-t 0.12 --step 0.04 --span 2 --loss 60 --seed 86 --deadline 215 6.2 6.4 7.8 14:stuck"
    ) == CommandResult { exit_code: 1, stdout }
  })
}

test "a step never takes a verdict outside the honest readings" with scenarios {
  with_tool(() => {
    // Each of these ends on 7.225 without a step. A liar's reading doesn't make 7.2 safe.
    for (readings, verdict) in [
      ("7.2 7.22 7.23 7.24", "7.2"),
      ("7.21 7.22 7.23 7.3", "7.3"),
      ("7.21 7.22 7.23 7.24", "7.225"),
      ("7.2:stuck 7.22 7.23 7.24", "7.225"),
    ] {
      run = run_command("-t 0.1 --step 0.1 --span 14 {perfect} {readings}")
      expect run.exit_code == 0 and run.stdout.ends_with("\nAgreed on {verdict}.\n")
    }
  })
}

test "a step never parts the nodes by more than the tolerance" with scenarios {
  with_tool(() => {
    // These end on 7.1 and 7.45 without a step, whose nearest multiples are 7 and 7.5.
    apart = "-t 0.45 --span 1.6 --loss 60 --seed 26 6.2 6.4 7.8 14:stuck"
    expect run_command("--step 0.25 {apart}").stdout
      .ends_with("\nAgreed on 7.25 to 7.5, within the tolerance of 0.45.\n")
    expect run_command("--step 0.5 {apart}").stdout.ends_with("\nAgreed on 7.5.\n")
  })
}

test "one drifted sensor can't use the step to set the dose" with scenarios {
  with_tool(() => {
    stdout = """
      4 nodes, with 0 faulty. The rules bear up to 1, and run 8 rounds.

      round  lowest  highest  gap
      start  7.01    9        1.99
      1-8    7.01    7.01     0

      node  reading  final  status
      1     7.01     7.01   finished at tick 32
      2     7.01     7.01   finished at tick 32
      3     7.01     7.01   finished at tick 32
      4     9        7.01   finished at tick 32

      32 ticks, 384 packets: 0 lost, 0 repeated.
      Agreed on 7.01.

      """
    expect run_command("--step 0.5 -t 0.1 --span 14 {perfect} 7.01 7.01 7.01 9")
      == CommandResult { exit_code: 0, stdout }
  })
}

test "a step may move a value by just the tolerance, if that's over half a step" with scenarios {
  with_tool(() => {
    log = """
      time,A,B,C,D
      a,7.06,7.06,7.06,9
      b,7.099999,7.099999,7.099999,9
      c,7.1,7.1,7.1,9
      d,-7.1,-7.1,-7.1,-9
      e,-7.09,-7.09,-7.09,-9
      f,7,7.06,7.06,9

      """
    stdout = """
      4 nodes. The rules bear up to 1, and run 8 rounds.

      sample  faulty  ticks  stale  verdict
      a       0       32     0      Agreed on 7.06.
      b       0       32     0      Agreed on 7.099999.
      c       0       32     0      Agreed on 7.2.
      d       0       32     0      Agreed on -7.2.
      e       0       32     0      Agreed on -7.09.
      f       0       32     0      Agreed on 7.04.

      Agreed on 6 of 6 samples.

      """
    expect run_on_log("-t 0.1 --span 14 {perfect} --step 0.16", log)
      == CommandResult { exit_code: 0, stdout }
  })
}

test "a step is written like the tolerance, and is in the help" with scenarios {
  with_tool(() => {
    expect run_command("-t 0.1 --step 0 7.1 7.2 7.3 7.4")
      == refused("--step must be more than 0 (see --help)")
    for word in ["-0.1", "0.0000001", "fine", "99999999999999"] {
      run = run_command("-t 0.1 --step {word} 7")
      expect run.exit_code == 2 and run.stdout == ""
      expect run.stderr
        == run_command("--tolerance {word} 7").stderr.replace("--tolerance", "--step")
    }

    expect run_command("--help").stdout.contains("--step AMOUNT")
  })
}
