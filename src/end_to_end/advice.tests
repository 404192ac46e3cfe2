// The first line of advice for a camera that's left out: whether more tests may keep it, and what
// exposure would.
import server/scenarios { CommandResult, run_command }
import ./helpers { nothing_fits, with_booth }

test "more tests can't keep a camera that's known exactly, even if it's a microsecond short"
    with scenarios {
  text = """
    flash key delay=100us jitter=0us duration=1ms recharge=2s
    camera phone angle=180 flash=key delay=50ms jitter=0us readout=20ms exposure=16ms
    camera exact angle=0 flash=key delay=50ms jitter=0us readout=20ms exposure=21ms
    camera close angle=90 flash=key delay=50ms jitter=0us readout=20ms exposure=20.999ms
    jump bride at=5s
    """

  printed = """
    Delays in ms, from 64 tests of each flash in 126.133401 s

    flash    lights after
    key    0.100 to 0.100

    camera  angle     top row opens  bottom row opens
    exact       0  50.000 to 50.000  70.000 to 70.000
    close      90  50.000 to 50.000  70.000 to 70.000
    phone     180  50.000 to 50.000  70.000 to 70.000

    Triggers in ms, counted from the instant

    flash  trigger   light falls in    all rows open
    key     -0.599  -0.499 to 0.501  -0.499 to 0.501

    frame  camera  flash  trigger
        1  exact   key    -70.499

    Left out close: its rows are surely all open for 0.999 ms, and flash key needs 1.000 ms
      More tests can't keep it. It would fit with exposure=21.000ms
    Left out phone: its rows are surely all open for 0.000 ms, and flash key needs 1.000 ms
      More tests can't keep it. It would fit with exposure=21.000ms

    Jumps in s, counted from the end of the tests

    jump  name        due    caught  waits for
       1  bride  5.000000  5.000000

    Shot bride: 1 frame, 0.000 ms apart at most

    """

  with_booth(text, () => {
    expect run_command("booth") == CommandResult { stdout: printed }
  })
}

// A near miss. Its rows are all open for 33 - 22 - 9 = 2 ms whatever its jitter, and the flash
// needs 0.81 ms.
const webcam_booth = """
  flash key delay=60us jitter=10us duration=800us recharge=2.5s
  camera webcam angle=0 flash=key delay=118ms jitter=9ms readout=22ms exposure=33ms
  jump bride at=5s
  """

test "a near miss is told that more tests may keep it, and what exposure would" with scenarios {
  printed = """
    Delays in ms, from 64 tests of each flash in 157.627554 s

    flash    lights after
    key    0.060 to 0.070

    camera  angle       top row opens    bottom row opens
    webcam      0  117.498 to 128.265  138.501 to 152.563

    Triggers in ms, counted from the instant

    flash  trigger  light falls in  all rows open
    key     unused

    frame  camera  flash  trigger

    Left out webcam: its rows are surely all open for 0.000 ms, and flash key needs 0.810 ms
      More tests may keep it. It would fit with exposure=35.875ms

    """

  with_booth(webcam_booth, () => { expect run_command("booth") == nothing_fits(printed) })
}

test "the near miss is kept with that exposure" with scenarios {
  printed = """
    Delays in ms, from 64 tests of each flash in 157.627554 s

    flash    lights after
    key    0.060 to 0.070

    camera  angle       top row opens    bottom row opens
    webcam      0  117.498 to 128.265  138.501 to 152.563

    Triggers in ms, counted from the instant

    flash  trigger   light falls in    all rows open
    key     -0.464  -0.404 to 0.406  -0.404 to 0.406

    frame  camera  flash   trigger
        1  webcam  key    -152.967

    Jumps in s, counted from the end of the tests

    jump  name        due    caught  waits for
       1  bride  5.000000  5.000000

    Shot bride: 1 frame, 0.000 ms apart at most

    """

  with_booth(webcam_booth.replace("33ms", "35.875ms"), () => {
    expect run_command("booth") == CommandResult { stdout: printed }
  })
}

test "the near miss is kept with more tests" with scenarios {
  printed = """
    Delays in ms, from 1,000 tests of each flash in 2498.437119 s

    flash    lights after
    key    0.060 to 0.070

    camera  angle       top row opens    bottom row opens
    webcam      0  117.826 to 127.247  139.917 to 149.293

    Triggers in ms, counted from the instant

    flash  trigger   light falls in    all rows open
    key     -0.464  -0.404 to 0.406  -0.765 to 0.768

    frame  camera  flash   trigger
        1  webcam  key    -150.058

    Jumps in s, counted from the end of the tests

    jump  name        due    caught  waits for
       1  bride  5.000000  5.000000

    Shot bride: 1 frame, 0.000 ms apart at most

    """

  with_booth(webcam_booth, () => {
    expect run_command("booth --tests 1000") == CommandResult { stdout: printed }
  })
}

test "more tests may keep a camera that could only ever fit its fallback" with scenarios {
  text = "flash long delay=60us jitter=10us duration=20ms recharge=2.5s\n"
    + webcam_booth.replace("flash=key", "flash=long fallback=key")

  with_booth(text, () => {
    expect run_command("booth").stdout
      .contains("flash long needs 20.010 ms\n  More tests may keep it.")
    expect run_command("booth --tests 1000").stdout.contains("Moved webcam to flash key:")
  })
}

test "no exposure is advised for an unsteady flash, though more tests may help" with scenarios {
  text = """
    flash shaky delay=100us jitter=1ms duration=1ms recharge=2s
    flash unsure delay=100us jitter=999us duration=1ms recharge=2s
    camera one angle=0 flash=shaky delay=50ms jitter=0us readout=4ms exposure=30ms
    camera two angle=120 flash=unsure delay=50ms jitter=0us readout=4ms exposure=30ms
    camera three angle=240 flash=unsure delay=50ms jitter=0us readout=4ms exposure=5.981ms
    """

  printed = """
    Delays in ms, from 64 tests of each flash in 126.173482 s

    flash     lights after
    shaky   0.083 to 1.110
    unsure  0.098 to 1.117

    camera  angle     top row opens  bottom row opens
    one         0  49.994 to 50.080  53.887 to 54.019
    two       120  49.983 to 50.013  53.996 to 54.005
    three     240  49.983 to 50.013  53.996 to 54.005

    Triggers in ms, counted from the instant

    flash   trigger  light falls in  all rows open
    shaky    unused
    unsure   unused

    frame  camera  flash  trigger

    Left out one: flash shaky is too unsteady to be sure of the instant
      More tests can't keep it.
    Left out two: flash unsure is too unsteady to be sure of the instant
      More tests may keep it.
    Left out three: flash unsure is too unsteady to be sure of the instant
      More tests can't keep it.

    """

  with_booth(text, () => { expect run_command("booth") == nothing_fits(printed) })
}

test "a microsecond of exposure parts a doubtful camera from a hopeless one" with scenarios {
  text = """
    flash key delay=100us jitter=0us duration=1ms recharge=2s
    camera doubtful angle=0 flash=key delay=30ms jitter=0us readout=20ms exposure=19.029ms
    camera hopeless angle=180 flash=key delay=30ms jitter=0us readout=20ms exposure=19.028ms
    """

  printed = """
    Delays in ms, from 10 tests of each flash in 18.074001 s

    flash    lights after
    key    0.100 to 0.100

    camera    angle     top row opens  bottom row opens
    doubtful      0  28.045 to 30.047  48.076 to 50.079
    hopeless    180  28.045 to 30.047  48.076 to 50.079

    Triggers in ms, counted from the instant

    flash  trigger  light falls in  all rows open
    key     unused

    frame  camera  flash  trigger

    Left out doubtful: its rows are surely all open for 0.000 ms, and flash key needs 1.000 ms
      More tests may keep it. It would fit with exposure=23.034ms
    Left out hopeless: its rows are surely all open for 0.000 ms, and flash key needs 1.000 ms
      More tests can't keep it. It would fit with exposure=23.034ms

    """

  with_booth(text, () => {
    expect run_command("booth --tests 10") == nothing_fits(printed)
  })
}

test "after one test a readout may be 0, and an exposure over an hour isn't advised"
    with scenarios {
  text = """
    flash key delay=100us jitter=0us duration=1ms recharge=2s
    camera front angle=0 flash=key delay=50ms jitter=0us readout=4ms exposure=8ms
    camera blink angle=180 flash=key delay=50ms jitter=0us readout=4ms exposure=999us
    camera sleepy angle=270 flash=key delay=900ms jitter=0us readout=4ms exposure=8ms
    """

  printed = """
    Delays in ms, from 1 test of each flash in 0.064101 s

    flash    lights after
    key    0.100 to 0.100

    camera  angle          top row opens       bottom row opens
    front       0        0.000 to 64.100        0.000 to 64.100
    blink     180        0.000 to 64.100        0.000 to 64.100
    sleepy    270  64.101 to 7200000.000  64.101 to 7200000.000

    Triggers in ms, counted from the instant

    flash  trigger  light falls in  all rows open
    key     unused

    frame  camera  flash  trigger

    Left out front: its rows are surely all open for 0.000 ms, and flash key needs 1.000 ms
      More tests may keep it. It would fit with exposure=65.100ms
    Left out blink: its rows are surely all open for 0.000 ms, and flash key needs 1.000 ms
      More tests can't keep it. It would fit with exposure=65.100ms
    Left out sleepy: its rows are surely all open for 0.000 ms, and flash key needs 1.000 ms
      More tests may keep it.

    """

  with_booth(text, () => {
    expect run_command("booth --tests 1") == nothing_fits(printed)
  })
}

test "the advised exposure is the shortest that fits either flash" with scenarios {
  text = """
    flash key delay=100us jitter=0us duration=2ms recharge=2s
    flash fill delay=60us jitter=0us duration=600us recharge=3s
    camera side angle=90 flash=key fallback=fill delay=50ms jitter=0us readout=4ms exposure=4.5ms
    """

  with_booth(text, () => {
    expect run_command("booth").stdout.ends_with("""
      Left out side: its rows are surely all open for 0.500 ms, and flash key needs 2.000 ms
        More tests can't keep it. It would fit with exposure=4.600ms
        That would move it to flash fill. It would stay with flash key at exposure=6.000ms

      """)

    scenarios.write_file("booth", text.replace("4.5ms", "4.600ms"))
    expect run_command("booth").stdout.contains("Moved side to flash fill:")
    scenarios.write_file("booth", text.replace("4.5ms", "4.599ms"))
    expect run_command("booth").exit_code == 1
  })
}
