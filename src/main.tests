// These tests run the real main on a simulated machine.
import server/scenarios { CommandResult, read_file_bytes, run_command }
import ./gif_reader

// Nothing here has jitter, so every number in the report can be worked out by hand.
const steady_booth = """
  flash key delay=100us jitter=0us duration=1ms recharge=2s
  camera back  angle=180 flash=key delay=30ms jitter=0us readout=5ms exposure=8ms
  camera slow  angle=90  flash=key delay=70ms jitter=0us readout=20ms exposure=10ms
  camera front angle=0   flash=key delay=50ms jitter=0us readout=2ms exposure=7ms
  jump ann at=5s
  jump bo at=6s
  """

const steady_report = """
  Delays in ms, from 64 tests of each flash in 126.133401 s

  flash    lights after
  key    0.100 to 0.100

  camera  angle     top row opens  bottom row opens
  front       0  50.000 to 50.000  52.000 to 52.000
  slow       90  70.000 to 70.000  90.000 to 90.000
  back      180  30.000 to 30.000  35.000 to 35.000

  Triggers in ms, counted from the instant

  flash  trigger   light falls in    all rows open
  key     -0.599  -0.499 to 0.501  -1.499 to 1.501

  frame  camera  flash  trigger
      1  front   key    -54.499
      2  back    key    -36.499

  Left out slow: its rows are surely all open for 0.000 ms, and flash key needs 1.000 ms

  Jumps in s, counted from the end of the tests

  jump  name       due    caught  waits for
     1  ann   5.000000  5.000000
     2  bo    6.000000  7.001100  flash key

  Shot ann: 2 frames, 0.000 ms apart at most
  Shot bo: 2 frames, 0.000 ms apart at most

  """

fn with_booth(text: Str, scene: fn()) {
  scenarios.run(main, autostart: false, files: [("booth", text)], scene)
}

test "the report on a steady booth" with scenarios {
  with_booth(steady_booth, () => {
    expect run_command("booth") == CommandResult { stdout: steady_report }
  })
}

test "bad input exits with 2, and says where the mistake is" with scenarios {
  with_booth("\njump ann", () => {
    expect run_command("booth")
      == CommandResult { exit_code: 2, stderr: "frozen-moment: booth:2: at is missing\n" }
    expect run_command("x")
      == CommandResult { exit_code: 2, stderr: "frozen-moment: \"x\": no such file or folder\n" }
  })
}

test "if no camera fits, each is named and it exits with 1" with scenarios {
  with_booth(steady_booth.replace("100us jitter=0us", "100us jitter=1ms"), () => {
    result = run_command("booth")
    expect result.exit_code == 1
    expect result.stderr == "frozen-moment: no camera fits, so there's nothing to shoot\n"
    expect result.stdout.contains("key     unused")
    for name in ["front", "slow", "back"] {
      expect result.stdout.contains("Left out {name}: flash key is too unsteady")
    }
  })
}

fn saved(path: Str) -> gif_reader.Pictures {
  gif_reader.decode(read_file_bytes(path) else panic("{path} wasn't saved"))
}

test "--out saves both pictures of each jump, and a left-out camera changes no other frame"
    with scenarios {
  with_booth(steady_booth, () => {
    expect run_command("booth --out a/b --width 8 --height 10")
      == CommandResult { stdout: steady_report }
    sheet = saved("a/b/1-ann-sheet.gif")
    expect (sheet.width, sheet.height) == (16, 10)
    two = saved("a/b/2-bo-orbit.gif").pixels

    scenarios.write_file("mended", steady_booth.replace("exposure=10ms", "exposure=30ms"))
    expect run_command("mended --out c --width 8 --height 10").exit_code == 0
    three = saved("c/2-bo-orbit.gif").pixels
    expect Set.of(three).size == 3 and two == [three[0], three[2]]
  })
}

test "pictures that can't be saved are reported" with scenarios {
  with_booth(steady_booth, () => {
    too_wide = run_command("booth --out a --width 40000")
    expect too_wide.exit_code == 2 and read_file_bytes("a/1-ann-orbit.gif") is none
    expect too_wide.stderr
      == "frozen-moment: a sheet of these frames would be over 65,535 pixels on a side\n"

    scenarios.write_file("taken", "")
    blocked = run_command("booth --out taken")
    expect blocked.exit_code == 3 and not blocked.stdout.contains("Shot ann")
  })
}
