// A whole run: its report, its options and its exit code.
import server/scenarios { CommandResult, run_command }
import ./helpers { nothing_fits, session, steady_booth, steady_report, wedding, with_booth }

test "the report on a steady booth" with scenarios {
  with_booth(steady_booth, () => {
    expect run_command("booth") == CommandResult { stdout: steady_report }
  })
}

test "any seed and number of tests reach the rig as they're given" (seed: Int, more_tests: u8)
    with scenarios {
  tests = 40 + Int(more_tests)
  with_booth(wedding(), () => {
    expect run_command("booth --seed {seed} --tests {tests}")
      == CommandResult { stdout: session(wedding(), tests, seed).report }
  })
}

test "each seed gives its own run, and the first is the default" with scenarios {
  with_booth(wedding(), () => {
    seeds = [1, 0, 2, 3, -1, -2, 257, 1 + (1 << 32), Int.max_value(), Int.min_value()]
    reports = seeds.map(seed => run_command("booth --seed {seed}").stdout)
    expect Set.of(reports).size == seeds.size
    expect run_command("booth").stdout == reports[0]
  })
}

test "a booth with no jumps is only measured and planned" with scenarios {
  with_booth(steady_booth.cut_text("jump").0, () => {
    expect run_command("booth") == CommandResult { stdout: steady_report.cut_text("\nJumps").0 }
  })
}

test "if no camera fits, each is named and it exits with 1" with scenarios {
  with_booth(steady_booth.replace("100us jitter=0us", "100us jitter=1ms"), () => {
    result = run_command("booth")
    expect result.exit_code == 1
    expect result.stderr == "frozen-moment: no camera fits, so there's nothing to shoot\n"
    expect result.stdout.contains("key     unused")
    for name in ["front", "slow", "back"] {
      expect result.stdout.contains("Left out {name}: flash key is too unsteady")
    }
  })
}

test "ties keep the file's order, jumps can share a name, and a byte order mark is skipped"
    with scenarios {
  text = """
    \u{feff}flash fill delay=0us jitter=0us duration=1ms recharge=1s
    flash key delay=0us jitter=0us duration=1ms recharge=1s
    camera zed angle=22.5 flash=key delay=50ms jitter=0us readout=4ms exposure=8ms
    camera last angle=359.999 flash=key delay=50ms jitter=0us readout=4ms exposure=8ms
    camera abe delay=50ms jitter=0us readout=4ms exposure=8ms flash=fill angle=22.500
    jump zoe at=5s
    jump ann at=5000ms
    jump zoe at=2s
    """

  printed = """
    Delays in ms, from 64 tests of each flash in 63.127001 s

    flash    lights after
    fill   0.000 to 0.000
    key    0.000 to 0.000

    camera    angle     top row opens  bottom row opens
    zed        22.5  50.000 to 50.000  54.000 to 54.000
    abe        22.5  50.000 to 50.000  54.000 to 54.000
    last    359.999  50.000 to 50.000  54.000 to 54.000

    Triggers in ms, counted from the instant

    flash  trigger   light falls in    all rows open
    fill    -0.499  -0.499 to 0.501  -1.999 to 2.001
    key     -0.499  -0.499 to 0.501  -1.999 to 2.001

    frame  camera  flash  trigger
        1  zed     key    -55.999
        2  abe     fill   -55.999
        3  last    key    -55.999

    Jumps in s, counted from the end of the tests

    jump  name       due    caught  waits for
       1  zoe   2.000000  2.000000
       2  zoe   5.000000  5.000000
       3  ann   5.000000  6.001000  flash fill

    Shot zoe: 3 frames, 0.000 ms apart at most
    Shot zoe: 3 frames, 0.000 ms apart at most
    Shot ann: 3 frames, 0.000 ms apart at most

    """

  with_booth(text, () => {
    expect run_command("booth") == CommandResult { stdout: printed }
  })
}

test "a booth with no cameras is measured, and exits with 1" with scenarios {
  text = """
    flash key delay=0us jitter=0us duration=1ms recharge=1s
    jump bride at=5s
    """

  printed = """
    Delays in ms, from 64 tests of each flash in 63.064000 s

    flash    lights after
    key    0.000 to 0.000

    camera  angle  top row opens  bottom row opens

    Triggers in ms, counted from the instant

    flash  trigger  light falls in  all rows open
    key     unused

    frame  camera  flash  trigger

    """

  with_booth(text, () => { expect run_command("booth") == nothing_fits(printed) })
}
