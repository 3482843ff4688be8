// The logs that are refused, and the damage that can't be seen.
import server/scenarios { CommandResult, run_command }
import ../main { perfect, refused, run_on_log, with_tool }

test "a bad log is refused, with nothing on standard output" with scenarios {
  with_tool(() => {
    short = "time,A,B,C,D\n08:00,7.1,7.2,7.3,7.4\n\n08:05,7.1,7.2,7.3\n08:10,7.1,x,7.3,7.4\n"
    expect run_on_log("-t 0.1", short) == refused("line 4: a sample needs 5 cells, and this has 4")
    expect run_on_log("-t 0.1", "time,A,B,C,A\n08:00,7.1,7.2,7.3,7.4\n")
      == refused("line 1: two nodes are named \"A\"")
    expect run_command("-t 0.1 --log -") == refused("the log has no samples")
    expect run_command("-t 0.1 --log gone.csv")
      == refused("can't read the log: \"gone.csv\": no such file or folder")
  })
}

test "a log's cell with a fault but no reading is refused" with scenarios {
  with_tool(() => {
    log = "time,A,B,C,D\n08:00,7.1,7.2,7.3,\n08:05,7.1,7.2,7.3,:dead\n"
    run = run_on_log("-t 0.1 --step 0.1", log)
    expect run.exit_code == 2 and run.stdout == "" and run.stderr.starts_with("dose: line 3: ")
  })
}

test "a log that has lost its line of names is refused" with scenarios {
  with_tool(() => {
    expect run_on_log("-t 0.1 --span 14 {perfect}", "08:00,7.1,7.2,7.3,90\n08:05,7.1,7.2,7.3,7.4\n")
      == refused("line 1: this has readings where the nodes' names should be")
  })
}

test "two logs that were joined together are refused" with scenarios {
  with_tool(() => {
    log = "time,1,2,3,4\na,1,2,3,4\n\ntime, 1,2,3,4\nb,7,7,7,7\n"
    expect run_on_log("-t 0.1 --span 14 {perfect}", log)
      == refused("line 4: this repeats the line of names")
  })
}

test "a first sample of whole numbers passes for the names" with scenarios {
  with_tool(() => {
    log = "08:00,7,8,9,90\n08:05,-0.000004,-0.000003,0,1\n08:10,7.1,7.2,7.3,7"
    stdout = """
      4 nodes. The rules bear up to 1, and run 8 rounds.

      sample  faulty  ticks  stale  verdict
      08:05   0       32     0      Agreed on -0.000002.
      08:10   0       32     0      Agreed on 7.15.

      Agreed on 2 of 2 samples.

      """
    expect run_on_log("-t 0.1 --span 14 {perfect}", log) == CommandResult { exit_code: 0, stdout }
  })
}
