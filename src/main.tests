// These tests run the real main on a simulated machine.
import server/scenarios { CommandResult, run_command }

fn with_tool(scene: fn()) { scenarios.run(main, autostart: false, scene) }

fn refused(message: Str) -> CommandResult {
  CommandResult { exit_code: 2, stderr: "dose: {message}\n" }
}

test "a run that agrees exits with 0" with scenarios {
  with_tool(() => {
    run = run_command("--tolerance 0.01 7 7.25 0:dead 8")
    expect run.exit_code == 0 and run.stderr == ""
    expect run.stdout.starts_with(
      "4 nodes, with 1 faulty. The rules bear up to 1, and run 48 rounds."
    )
    expect run.stdout.ends_with("\nAgreed on 7.25.\n")
  })
}

test "nodes that end apart are reported with their range" with scenarios {
  with_tool(() => {
    run = run_command("-t 1 --span 2 --loss 60 --seed 6 6.2 6.4 7.8 14:stuck")
    expect run.exit_code == 0
    expect run.stdout.ends_with("\nAgreed on 6.4 to 7.1, within the tolerance of 1.\n")
  })
}

test "readings may be negative, and as large as the limit" with scenarios {
  with_tool(() => {
    expect run_command("-t 0.5 -3 -4").stdout.ends_with("\nAgreed on -3.5.\n")
    expect run_command("-t 0.000001 -1000000000000 1000000000000").stdout
      .ends_with("\nAgreed on 0.\n")
  })
}

test "every fault can be named" with scenarios {
  with_tool(() => {
    for word in ["dead", "crash", "stuck", "two-faced", "parrot", "babble"] {
      expect run_command("-t 1 --span 0 7 7 7 9:{word}").stdout.ends_with("\nAgreed on 7.\n")
    }
  })
}

test "a run that misses its deadline exits with 1" with scenarios {
  with_tool(() => {
    run = run_command("-t 1 --loss 100 --deadline 50 7 8")
    expect run.exit_code == 1
    expect run.stdout.ends_with("\nNo agreement by the deadline. Do not dose.\n")
  })
}

test "a cluster that the rules can promise nothing for is refused" with scenarios {
  with_tool(() => {
    expect run_command("-t 1 7 7 7:dead")
      == refused("fewer than a third of the nodes may be faulty, which is at most 0 of 3")
    expect run_command("-t 1 --span 1 7 9")
      == refused("the honest readings differ by more than the --span of 1")
    expect run_command("-t 0 7") == refused("--tolerance must be more than 0 (see --help)")
    expect run_command("-t 1 --loss 100 7 8")
      == refused("--loss 100 would never end without a --deadline (see --help)")
  })
}

test "a mistake in a reading is named" with scenarios {
  with_tool(() => {
    for word in ["seven", "7.0000001", "1000000000000.000001"] {
      expect run_command("-t 1 7 {word}") == refused(
        "\"{word}\" isn't a reading, which is a number with at most 6 decimal places, "
          + "within 1,000,000,000,000 of zero"
      )
    }

    expect run_command("-t 1 7:sly")
      == refused("\"sly\" isn't one of the faults: dead, crash, stuck, two-faced, parrot, babble")
    expect run_command("-t 1")
      == refused("too few arguments for READING...: expected at least 1 (see --help)")
  })
}
