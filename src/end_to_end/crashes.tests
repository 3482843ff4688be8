// When a `:crash` node stops.
import server/scenarios { CommandResult, run_command }
import ../main { perfect, with_tool }

// The last estimates are given at tick 3, and the run agrees at tick 4.
const short_crash = "-t 1 --span 2 --seed 10 7.1 7.2 7.3 7.4:crash"

test "a crash node crashes before a run of one round agrees" with scenarios {
  with_tool(() => {
    for seed in 1..=300 {
      run = run_command("-t 1 --span 2 --seed {seed} 7.1 7.2 7.3 7.4:crash")
      expect run.exit_code == 0 and run.stdout.contains("faulty: crashed at tick ")

      // The run's ticks come straight after the last node's status.
      words = run.stdout.split_text("faulty: crashed at tick ")[1].words().list()
      expect (words[0].to_int(), words[1].to_int()) is (some(crash), some(end)) and 0 < crash < end
    }
  })
}

test "a crash comes no later than the last round's first estimate" with scenarios {
  with_tool(() => {
    stdout = """
      4 nodes, with 1 faulty. The rules bear up to 1, and run 1 round.

      round  lowest  highest  gap
      start  7.1     7.3      0.2
      1      7.25    7.25     0

      node  reading  final  status
      1     7.1      7.25   finished at tick 4
      2     7.2      7.25   finished at tick 4
      3     7.3      7.25   finished at tick 4
      4     7.4      -      faulty: crashed at tick 3

      4 ticks, 45 packets: 0 lost, 0 repeated.
      Agreed on 7.25.

      """
    expect run_command("{perfect} {short_crash}") == CommandResult { exit_code: 0, stdout }
  })
}

test "a crash on the deadline's own tick is reported" with scenarios {
  with_tool(() => {
    stdout = """
      4 nodes, with 1 faulty. The rules bear up to 1, and run 1 round.

      round  lowest  highest  gap
      start  7.1     7.3      0.2

      node  reading  final  status
      1     7.1      -      unfinished
      2     7.2      -      unfinished
      3     7.3      -      unfinished
      4     7.4      -      faulty: crashed at tick 3

      3 ticks, 36 packets: 0 lost, 0 repeated.
      No agreement by the deadline. Do not dose.

      """
    expect run_command("--deadline 3 {perfect} {short_crash}")
      == CommandResult { exit_code: 1, stdout }
  })
}
