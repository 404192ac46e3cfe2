// These tests run the real main on a simulated machine.
import server/scenarios { CommandResult, run_command }

// Nothing here has jitter, so every number in the report can be worked out by hand.
const steady_booth = """
  flash key delay=100us jitter=0us duration=1ms recharge=2s
  camera back  angle=180 flash=key delay=30ms jitter=0us readout=5ms exposure=8ms
  camera slow  angle=90  flash=key delay=70ms jitter=0us readout=20ms exposure=10ms
  camera front angle=0   flash=key delay=50ms jitter=0us readout=2ms exposure=7ms
  jump ann at=5s
  jump bo at=6s
  """

const steady_report = """
  Delays in ms, from 64 tests of each flash in 126.133401 s

  flash    lights after
  key    0.100 to 0.100

  camera  angle     top row opens  bottom row opens
  front       0  50.000 to 50.000  52.000 to 52.000
  slow       90  70.000 to 70.000  90.000 to 90.000
  back      180  30.000 to 30.000  35.000 to 35.000

  Triggers in ms, counted from the instant

  flash  trigger   light falls in    all rows open
  key     -0.599  -0.499 to 0.501  -1.499 to 1.501

  frame  camera  flash  trigger
      1  front   key    -54.499
      2  back    key    -36.499

  Left out slow: its rows are surely all open for 0.000 ms, and flash key needs 1.000 ms

  Jumps in s, counted from the end of the tests

  jump  name       due    caught  waits for
     1  ann   5.000000  5.000000
     2  bo    6.000000  7.001100  flash key

  Shot ann: 2 frames, 0.000 ms apart at most
  Shot bo: 2 frames, 0.000 ms apart at most

  """

fn with_booth(text: Str, scene: fn()) {
  scenarios.run(main, autostart: false, files: [("booth", text)], scene)
}

test "the report on a steady booth" with scenarios {
  with_booth(steady_booth, () => {
    expect run_command("booth") == CommandResult { stdout: steady_report }
  })
}

test "bad input exits with 2, and says where the mistake is" with scenarios {
  with_booth("\njump ann", () => {
    expect run_command("booth")
      == CommandResult { exit_code: 2, stderr: "frozen-moment: booth:2: at is missing\n" }
    expect run_command("x")
      == CommandResult { exit_code: 2, stderr: "frozen-moment: \"x\": no such file or folder\n" }
  })
}

test "if no camera fits, each is named and it exits with 1" with scenarios {
  with_booth(steady_booth.replace("100us jitter=0us", "100us jitter=1ms"), () => {
    result = run_command("booth")
    expect result.exit_code == 1
    expect result.stderr == "frozen-moment: no camera fits, so there's nothing to shoot\n"
    expect result.stdout.contains("key     unused")
    for name in ["front", "slow", "back"] {
      expect result.stdout.contains("Left out {name}: flash key is too unsteady")
    }
  })
}
