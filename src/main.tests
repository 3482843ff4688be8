// These tests run the real main on a simulated machine.
import server/scenarios { CommandResult, run_command, write_file }
import ./helpers { cell_text, log_text }
import ./sensor { Sensor }

pub const perfect = "--loss 0 --repeat 0 --max-delay 1"

pub fn with_tool(scene: fn()) { scenarios.run(main, autostart: false, scene) }

pub fn refused(message: Str) -> CommandResult {
  CommandResult { exit_code: 2, stderr: "dose: {message}\n" }
}

pub fn run_on_log(options: Str, log: Str) -> CommandResult {
  write_file("log.csv", log)
  run_command("{options} --log log.csv")
}

test "a run that agrees exits with 0" with scenarios {
  with_tool(() => {
    run = run_command("--tolerance 0.01 7 7.25 0:dead 8")
    expect run.exit_code == 0 and run.stderr == ""
    expect run.stdout.starts_with(
      "4 nodes, with 1 faulty. The rules bear up to 1, and run 48 rounds."
    )
    expect run.stdout.ends_with("\nAgreed on 7.25.\n")
  })
}

test "nodes that end apart are reported with their range" with scenarios {
  with_tool(() => {
    run = run_command("-t 1 --span 2 --loss 60 --seed 6 6.2 6.4 7.8 14:stuck")
    expect run.exit_code == 0
    expect run.stdout.ends_with("\nAgreed on 6.4 to 7.1, within the tolerance of 1.\n")
  })
}

test "readings may be negative, and as large as the limit" with scenarios {
  with_tool(() => {
    expect run_command("-t 0.5 -3 -4").stdout.ends_with("\nAgreed on -3.5.\n")
    expect run_command("-t 0.000001 -1000000000000 1000000000000").stdout
      .ends_with("\nAgreed on 0.\n")
  })
}

test "every fault can be named" with scenarios {
  with_tool(() => {
    for word in ["dead", "crash", "stuck", "two-faced", "parrot", "babble"] {
      expect run_command("-t 1 --span 0 7 7 7 9:{word}").stdout.ends_with("\nAgreed on 7.\n")
    }
  })
}

test "a run that misses its deadline exits with 1" with scenarios {
  with_tool(() => {
    run = run_command("-t 1 --loss 100 --deadline 50 7 8")
    expect run.exit_code == 1
    expect run.stdout.ends_with("\nNo agreement by the deadline. Do not dose.\n")
  })
}

// This is the README's run. Its honest nodes finish at ticks 204, 220 and 215.
const staggered = "-t 0.1 --span 2 --loss 60 --seed 86 6.2 6.4 7.8 14:stuck"

test "one node's final value is no agreement" with scenarios {
  with_tool(() => {
    stdout = """
      4 nodes, with 1 faulty. The rules bear up to 1, and run 5 rounds.

      round  lowest  highest  gap
      start  6.2     7.8      1.6
      1      7.1     7.8      0.7
      2      7.1     7.45     0.35
      3-4    7.1     7.1      0

      node  reading  final  status
      1     6.2      7.1    finished at tick 204
      2     6.4      -      unfinished
      3     7.8      -      unfinished
      4     14       -      faulty: stuck

      210 ticks, 420 packets: 249 lost, 20 repeated.
      No agreement by the deadline. Do not dose.

      """
    expect run_command("--deadline 210 {staggered}") == CommandResult { exit_code: 1, stdout }
  })
}

test "the verdict waits for the last honest node, which may finish on the deadline" with scenarios {
  with_tool(() => {
    for (deadline, finished) in [(0, 0), (203, 0), (204, 1), (215, 2), (219, 2)] {
      run = run_command("--deadline {deadline} {staggered}")
      expect run.stdout.count("finished at tick") == finished
      expect run.exit_code == 1
      expect run.stdout.ends_with("\nNo agreement by the deadline. Do not dose.\n")
    }

    unhurried = run_command(staggered)
    expect unhurried.exit_code == 0 and unhurried.stdout.ends_with("\nAgreed on 7.1.\n")
    expect run_command("--deadline 220 {staggered}") == unhurried
    expect run_command("--deadline 221 {staggered}") == unhurried
  })
}

// The rows of the report's first table, without its headings.
fn round_rows(stdout: Str) -> List<Str> {
  lines = stdout.lines()[3..]
  copy lines[..lines.find("") else lines.size]
}

test "a deadline doesn't make nodes that are apart look as if they agreed" with scenarios {
  with_tool(() => {
    // Nodes 2 and 3 have 6.4 by tick 35, and node 1 gets 7.1 at tick 40.
    apart = "-t 1 --span 2 --loss 60 --seed 6 6.2 6.4 7.8 14:stuck"
    start = "start  6.2     7.8      1.6"
    expect round_rows(run_command("--deadline 35 {apart}").stdout) == [start]
    expect round_rows(run_command("--deadline 40 {apart}").stdout)
      == [start, "1      6.4     7.1      0.7"]
  })
}

test "a round that a node skipped has no row, even if the run agrees" with scenarios {
  with_tool(() => {
    // Node 1 ends round 5 on its peers' values, before it has heard enough to end round 4.
    run = run_command(
      "-t 0.5 --span 14 --loss 90 --repeat 0 --max-delay 1 --seed 2656 0 14 5 6:babble"
    )
    expect run.exit_code == 0
    expect round_rows(run.stdout).map(row => row.cut(' ').0) == ["start", "1-3", "5"]
  })
}

const four_sensors: List<Sensor> = [
  Sensor { reading: 6.2 },
  Sensor { reading: 14, fault: :parrot },
  Sensor { reading: 6.4 },
  Sensor { reading: 7.8 },
]

// The report of a simulation that's set up by hand, and not from a command line.
fn reported(plan: Plan, conditions: Conditions, seed: u64) -> Text {
  var simulation = Simulation(plan, four_sensors, conditions, seed)
  simulation.run(deadline: none)
  report(simulation)
}

test "each option reaches the simulation as it was given" with scenarios {
  with_tool(() => {
    networks: List<(Conditions, u64)> = [
      (Conditions { loss: 0, repeat: 100, max_delay: 1 }, 0),
      (Conditions { loss: 99, repeat: 0, max_delay: 6 }, u64.max_value()),
      (Conditions { loss: 35, repeat: 65, max_delay: 1000 }, 86),
    ]

    for (conditions, seed) in networks {
      Conditions { loss, repeat, max_delay } = conditions
      run = run_command(
        "-t 0.5 --span 2 --loss {loss} --repeat {repeat} --max-delay {max_delay} --seed {seed} "
          + "6.2 14:parrot 6.4 7.8"
      )
      expect run.stdout == reported(Plan(4, 2, 0.5), conditions, seed)
    }
  })
}

test "options that are left out have the README's defaults" with scenarios {
  with_tool(() => {
    conditions = Conditions { loss: 20, repeat: 10, max_delay: 5 }
    expect run_command("-t 0.5 6.2 14:parrot 6.4 7.8").stdout
      == reported(Plan(4, 2_000_000_000_000, 0.5), conditions, seed: 1)
  })
}

test "a cluster that the rules can promise nothing for is refused" with scenarios {
  with_tool(() => {
    expect run_command("-t 1 7 7 7:dead")
      == refused("fewer than a third of the nodes may be faulty, which is at most 0 of 3")
    expect run_command("-t 0.1 7 7 7 7 7:dead 7:stuck")
      == refused("fewer than a third of the nodes may be faulty, which is at most 1 of 6")
    expect run_command("-t 0.1 --span 7.199999 0 0 7.2 7.2")
      == refused("the honest readings differ by more than the --span of 7.199999")
    expect run_command("-t 1 --span 1 7 9")
      == refused("the honest readings differ by more than the --span of 1")
    expect run_command("-t 0 7") == refused("--tolerance must be more than 0 (see --help)")
    expect run_command("-t 1 --loss 100 7 8")
      == refused("--loss 100 would never end without a --deadline (see --help)")
  })
}

test "a mistake in a reading is named" with scenarios {
  with_tool(() => {
    for word in ["seven", "7.0000001", "1000000000000.000001"] {
      expect run_command("-t 1 7 {word}") == refused(
        "\"{word}\" isn't a reading, which is a number with at most 6 decimal places, "
          + "within 1,000,000,000,000 of zero"
      )
    }

    expect run_command("-t 1 7:sly")
      == refused("\"sly\" isn't one of the faults: dead, crash, stuck, two-faced, parrot, babble")
    expect run_command("-t 1")
      == refused("too few arguments for READING...: expected at least 1 (see --help)")
  })
}

test "a log is refused with readings, or if its run would never end" with scenarios {
  with_tool(() => {
    write_file("log.csv", "time,A,B,C,D\n08:00,7.1,7.2,7.3,7.4\n")
    expect run_command("-t 0.1 --log log.csv 7.1 7.2 7.3 7.4")
      == refused("--log can't be given with readings (see --help)")
    expect run_command("-t 0.1 --loss 100 --log log.csv")
      == refused("--loss 100 would never end without a --deadline (see --help)")
  })
}

test "101 nodes are refused, in a single run or a log" with scenarios {
  with_tool(() => {
    options = "-t 0.1 --span 14 {perfect} --deadline 1"
    expect run_command(options + " 7".repeat(101))
      == refused("there may be at most 100 nodes, and this has 101")
    expect run_on_log(options, log_text([List.filled(101, "7").join(",")]))
      == refused("line 1: there may be at most 100 nodes, and this has 101")
  })
}

test "100 nodes are allowed, in a single run or a log" with scenarios {
  with_tool(() => {
    options = "-t 1 --span 2 --deadline 0"
    expect run_command(options + " 7".repeat(100)).stdout.starts_with("100 nodes, with 0 faulty.")
    expect run_on_log(options, log_text([List.filled(100, "7").join(",")])).stdout
      .starts_with("100 nodes.")
  })
}

test "a crash node crashes before a run of one round agrees" with scenarios {
  with_tool(() => {
    for seed in 1..=300 {
      run = run_command("-t 1 --span 2 --seed {seed} 7.1 7.2 7.3 7.4:crash")
      expect run.exit_code == 0 and run.stdout.contains("faulty: crashed at tick ")

      // The run's ticks come straight after the last node's status.
      words = run.stdout.split_text("faulty: crashed at tick ")[1].words().list()
      expect (words[0].to_int(), words[1].to_int()) is (some(crash), some(end)) and 0 < crash < end
    }
  })
}

test "three nodes trim nothing, so one wild reading moves them all" with scenarios {
  with_tool(() => {
    stdout = """
      3 nodes, with 0 faulty. The rules bear up to 0, and run 4 rounds.

      round  lowest  highest  gap
      start  7       900      893
      1-4    453.5   453.5    0

      node  reading  final  status
      1     7        453.5  finished at tick 12
      2     7        453.5  finished at tick 12
      3     900      453.5  finished at tick 12

      12 ticks, 72 packets: 0 lost, 0 repeated.
      Agreed on 453.5.

      """
    expect run_command("-t 100 --span 893 {perfect} 7 7 900")
      == CommandResult { exit_code: 0, stdout }
  })
}

test "a lone node agrees at tick 0, on its own reading" with scenarios {
  with_tool(() => {
    stdout = """
      1 node, with 0 faulty. The rules bear up to 0, and run 1 round.

      round  lowest  highest  gap
      start  7.25    7.25     0
      1      7.25    7.25     0

      node  reading  final  status
      1     7.25     7.25   finished at tick 0

      0 ticks, 0 packets: 0 lost, 0 repeated.
      Agreed on 7.25.

      """
    expect run_command("-t 0.1 --span 0 --step 0.1 --loss 100 --deadline 0 7.25")
      == CommandResult { exit_code: 0, stdout }
  })
}

// The last estimates are given at tick 3, and the run agrees at tick 4.
const short_crash = "-t 1 --span 2 --seed 10 7.1 7.2 7.3 7.4:crash"

test "a crash comes no later than the last round's first estimate" with scenarios {
  with_tool(() => {
    stdout = """
      4 nodes, with 1 faulty. The rules bear up to 1, and run 1 round.

      round  lowest  highest  gap
      start  7.1     7.3      0.2
      1      7.25    7.25     0

      node  reading  final  status
      1     7.1      7.25   finished at tick 4
      2     7.2      7.25   finished at tick 4
      3     7.3      7.25   finished at tick 4
      4     7.4      -      faulty: crashed at tick 3

      4 ticks, 45 packets: 0 lost, 0 repeated.
      Agreed on 7.25.

      """
    expect run_command("{perfect} {short_crash}") == CommandResult { exit_code: 0, stdout }
  })
}

test "a crash on the deadline's own tick is reported" with scenarios {
  with_tool(() => {
    stdout = """
      4 nodes, with 1 faulty. The rules bear up to 1, and run 1 round.

      round  lowest  highest  gap
      start  7.1     7.3      0.2

      node  reading  final  status
      1     7.1      -      unfinished
      2     7.2      -      unfinished
      3     7.3      -      unfinished
      4     7.4      -      faulty: crashed at tick 3

      3 ticks, 36 packets: 0 lost, 0 repeated.
      No agreement by the deadline. Do not dose.

      """
    expect run_command("--deadline 3 {perfect} {short_crash}")
      == CommandResult { exit_code: 1, stdout }
  })
}
