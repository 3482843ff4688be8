// Runs the real main on a simulated machine. The tests here are of the command line, and those in
// end_to_end/ are of what the program does with it.
import server/scenarios { CommandResult, run_command, write_file }
import ./helpers { log_text }
import ./sensor { Sensor }

pub const perfect = "--loss 0 --repeat 0 --max-delay 1"

pub fn with_tool(scene: fn()) { scenarios.run(main, autostart: false, scene) }

pub fn refused(message: Str) -> CommandResult {
  CommandResult { exit_code: 2, stderr: "dose: {message}\n" }
}

pub fn run_on_log(options: Str, log: Str) -> CommandResult {
  write_file("log.csv", log)
  run_command("{options} --log log.csv")
}

const four_sensors: List<Sensor> = [
  Sensor { reading: 6.2 },
  Sensor { reading: 14, fault: :parrot },
  Sensor { reading: 6.4 },
  Sensor { reading: 7.8 },
]

// The report of a simulation that's set up by hand, and not from a command line.
fn reported(plan: Plan, conditions: Conditions, seed: u64) -> Text {
  var simulation = Simulation(plan, four_sensors, conditions, seed)
  simulation.run(deadline: none)
  report(simulation)
}

test "each option reaches the simulation as it was given" with scenarios {
  with_tool(() => {
    networks: List<(Conditions, u64)> = [
      (Conditions { loss: 0, repeat: 100, max_delay: 1 }, 0),
      (Conditions { loss: 99, repeat: 0, max_delay: 6 }, u64.max_value()),
      (Conditions { loss: 35, repeat: 65, max_delay: 1000 }, 86),
    ]

    for (conditions, seed) in networks {
      Conditions { loss, repeat, max_delay } = conditions
      run = run_command(
        "-t 0.5 --span 2 --loss {loss} --repeat {repeat} --max-delay {max_delay} --seed {seed} "
          + "6.2 14:parrot 6.4 7.8"
      )
      expect run.stdout == reported(Plan(4, 2, 0.5), conditions, seed)
    }
  })
}

test "options that are left out have the README's defaults" with scenarios {
  with_tool(() => {
    conditions = Conditions { loss: 20, repeat: 10, max_delay: 5 }
    expect run_command("-t 0.5 6.2 14:parrot 6.4 7.8").stdout
      == reported(Plan(4, 2_000_000_000_000, 0.5), conditions, seed: 1)
  })
}

test "a cluster that the rules can promise nothing for is refused" with scenarios {
  with_tool(() => {
    expect run_command("-t 1 7 7 7:dead")
      == refused("fewer than a third of the nodes may be faulty, which is at most 0 of 3")
    expect run_command("-t 0.1 7 7 7 7 7:dead 7:stuck")
      == refused("fewer than a third of the nodes may be faulty, which is at most 1 of 6")
    expect run_command("-t 0.1 --span 7.199999 0 0 7.2 7.2")
      == refused("the honest readings differ by more than the --span of 7.199999")
    expect run_command("-t 1 --span 1 7 9")
      == refused("the honest readings differ by more than the --span of 1")
    expect run_command("-t 0 7") == refused("--tolerance must be more than 0 (see --help)")
    expect run_command("-t 1 --loss 100 7 8")
      == refused("--loss 100 would never end without a --deadline (see --help)")
  })
}

test "a mistake in a reading is named" with scenarios {
  with_tool(() => {
    for word in ["seven", "7.0000001", "1000000000000.000001"] {
      expect run_command("-t 1 7 {word}") == refused(
        "\"{word}\" isn't a reading, which is a number with at most 6 decimal places, "
          + "within 1,000,000,000,000 of zero"
      )
    }

    expect run_command("-t 1 7:sly")
      == refused("\"sly\" isn't one of the faults: dead, crash, stuck, two-faced, parrot, babble")
    expect run_command("-t 1")
      == refused("too few arguments for READING...: expected at least 1 (see --help)")
  })
}

test "a log is refused with readings, or if its run would never end" with scenarios {
  with_tool(() => {
    write_file("log.csv", "time,A,B,C,D\n08:00,7.1,7.2,7.3,7.4\n")
    expect run_command("-t 0.1 --log log.csv 7.1 7.2 7.3 7.4")
      == refused("--log can't be given with readings (see --help)")
    expect run_command("-t 0.1 --loss 100 --log log.csv")
      == refused("--loss 100 would never end without a --deadline (see --help)")
  })
}

test "101 nodes are refused, in a single run or a log" with scenarios {
  with_tool(() => {
    options = "-t 0.1 --span 14 {perfect} --deadline 1"
    expect run_command(options + " 7".repeat(101))
      == refused("there may be at most 100 nodes, and this has 101")
    expect run_on_log(options, log_text([List.filled(101, "7").join(",")]))
      == refused("line 1: there may be at most 100 nodes, and this has 101")
  })
}

test "100 nodes are allowed, in a single run or a log" with scenarios {
  with_tool(() => {
    options = "-t 1 --span 2 --deadline 0"
    expect run_command(options + " 7".repeat(100)).stdout.starts_with("100 nodes, with 0 faulty.")
    expect run_on_log(options, log_text([List.filled(100, "7").join(",")])).stdout
      .starts_with("100 nodes.")
  })
}
