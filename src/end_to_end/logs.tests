// A log's rows and exit code.
import server/scenarios { CommandResult, run_command }
import ../helpers { log_text }
import ../main { perfect, run_on_log, with_tool }

test "a log is read from standard input, and each sample gets a row" with scenarios {
  with_tool(() => {
    input = "Sampled at, inlet , mid,outlet,spare\r\n\r\n6 Jan 08:00, 7.1 ,7.2,7.3,  \r\n"
      + "6 Jan 08:05,900:stuck,-2,-1,-4\r\n  \r\n6 Jan 08:10,900,901,5:dead,903\r\n"
      + "6 Jan 08:15,7.1,7.2,7.3,7.4"
    stdout = """
      4 nodes. The rules bear up to 1, and run 8 rounds.

      sample       faulty  ticks  stale  verdict
      6 Jan 08:00  1       32     0      Agreed on 7.2.
      6 Jan 08:05  1       32     0      Agreed on -1.5.
      6 Jan 08:10  1       32     0      Agreed on 901.
      6 Jan 08:15  0       32     0      Agreed on 7.25.

      Agreed on 4 of 4 samples.

      """
    expect run_command("-t 0.1 --span 14 {perfect} --deadline 32 --log -", input)
      == CommandResult { exit_code: 0, stdout }
  })
}

test "a log's first sample is the README's run" with scenarios {
  with_tool(() => {
    stdout = """
      4 nodes. The rules bear up to 1, and run 5 rounds.

      sample  faulty  ticks  stale  verdict
      noon    1       220    0      Agreed on 7.1.

      Agreed on 1 of 1 sample.

      """
    log = "time,A,B,C,D\nnoon,6.2,6.4,7.8,14:stuck\n"
    expect run_on_log("-t 0.1 --span 2 --loss 60 --seed 86", log)
      == CommandResult { exit_code: 0, stdout }
    expect run_on_log("-t 1 --span 2 --loss 60 --seed 6", log).stdout
      .contains("  Agreed on 6.4 to 7.1, within the tolerance of 1.\n")
  })
}

test "one sample without agreement, wherever it is, makes the exit code 1" with scenarios {
  with_tool(() => {
    for bad in 0..3 {
      var rows = List<Text>.filled(3, "7,7")
      rows[bad] = "7,"
      run = run_on_log("-t 1 --span 1", log_text(rows))
      expect run.exit_code == 1 and run.stdout.ends_with("\n\nAgreed on 2 of 3 samples.\n")
    }
  })
}

test "a name or a label can't put control characters in the report" with scenarios {
  with_tool(() => {
    run = run_on_log("-t 1 --span 0 --drift 0", "t,A,B,C,D\u{1b}c\n" + "a\rb,7,7,7,\n".repeat(3))
    expect not run.stdout.has('\r') and not run.stdout.contains("\u{1b}")
    expect run.stdout.contains("Check D\u{fffd}c: off from a\u{fffd}b to a\u{fffd}b, 3 samples.\n")
  })
}
