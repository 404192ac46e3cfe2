// A whole run: its report, its options and its exit code.
import server/scenarios { CommandResult, run_command }
import ./helpers { session, steady_booth, steady_report, wedding, with_booth }

test "the report on a steady booth" with scenarios {
  with_booth(steady_booth, () => {
    expect run_command("booth") == CommandResult { stdout: steady_report }
  })
}

test "any seed and number of tests reach the rig as they're given" (seed: Int, more_tests: u8)
    with scenarios {
  tests = 40 + Int(more_tests)
  with_booth(wedding(), () => {
    expect run_command("booth --seed {seed} --tests {tests}")
      == CommandResult { stdout: session(wedding(), tests, seed).report }
  })
}

test "each seed gives its own run, and the first is the default" with scenarios {
  with_booth(wedding(), () => {
    seeds = [1, 0, 2, 3, -1, -2, 257, 1 + (1 << 32), Int.max_value(), Int.min_value()]
    reports = seeds.map(seed => run_command("booth --seed {seed}").stdout)
    expect Set.of(reports).size == seeds.size
    expect run_command("booth").stdout == reports[0]
  })
}

test "a booth with no jumps is only measured and planned" with scenarios {
  with_booth(steady_booth.cut_text("jump").0, () => {
    expect run_command("booth") == CommandResult { stdout: steady_report.cut_text("\nJumps").0 }
  })
}

test "if no camera fits, each is named and it exits with 1" with scenarios {
  with_booth(steady_booth.replace("100us jitter=0us", "100us jitter=1ms"), () => {
    result = run_command("booth")
    expect result.exit_code == 1
    expect result.stderr == "frozen-moment: no camera fits, so there's nothing to shoot\n"
    expect result.stdout.contains("key     unused")
    for name in ["front", "slow", "back"] {
      expect result.stdout.contains("Left out {name}: flash key is too unsteady")
    }
  })
}
