// The lines that warn that an advised exposure would move a camera, or cost a spare.
import server/scenarios { CommandResult, run_command }
import ./helpers { with_booth }

test "advice that would move a camera says so, and gives the exposure that wouldn't"
    with scenarios {
  text = """
    flash key delay=0us jitter=0us duration=2ms recharge=1s
    flash fill delay=0us jitter=0us duration=600us recharge=60s
    camera front angle=0 flash=key delay=50ms jitter=0us readout=4ms exposure=8ms
    camera side angle=90 flash=key fallback=fill delay=50ms jitter=0us readout=4ms exposure=4.5ms
    jump a at=60s
    jump b at=62s
    jump c at=64s
    """

  printed = """
    Delays in ms, from 64 tests of each flash in 3780.101801 s

    flash    lights after
    key    0.000 to 0.000
    fill   0.000 to 0.000

    camera  angle     top row opens  bottom row opens
    front       0  50.000 to 50.000  54.000 to 54.000
    side       90  50.000 to 50.000  54.000 to 54.000

    Triggers in ms, counted from the instant

    flash  trigger   light falls in    all rows open
    key     -0.999  -0.999 to 1.001  -1.999 to 2.001
    fill    unused

    frame  camera  flash  trigger
        1  front   key    -55.999

    Left out side: its rows are surely all open for 0.500 ms, and flash key needs 2.000 ms
      More tests can't keep it. It would fit with exposure=4.600ms
      That would move it to flash fill. It would stay with flash key at exposure=6.000ms

    Jumps in s, counted from the end of the tests

    jump  name        due     caught  waits for
       1  a     60.000000  60.000000
       2  b     62.000000  62.000000
       3  c     64.000000  64.000000

    Shot a: 1 frame, 0.000 ms apart at most
    Shot b: 1 frame, 0.000 ms apart at most
    Shot c: 1 frame, 0.000 ms apart at most

    """

  with_booth(text, () => {
    expect run_command("booth") == CommandResult { stdout: printed }
  })
}

test "the exposure to stay is given up to 3600 s, and equal needs move nothing" with scenarios {
  (duration, line) = each(
    ("599us", ""),
    ("600us", ""),
    (
      "601us",
      "  That would move it to flash fill. It would stay with flash key at exposure=4.601ms\n",
    ),
    (
      "3599.996s",
      "  That would move it to flash fill. It would stay with flash key at exposure=3600000.000ms\n",
    ),
    ("3599.996001s", "  That would move it to flash fill\n"),
  )

  text = """
    flash key delay=0us jitter=0us duration={duration} recharge=1s
    flash fill delay=0us jitter=0us duration=600us recharge=1s
    camera side angle=90 flash=key fallback=fill delay=50ms jitter=0us readout=4ms exposure=4.5ms
    """

  with_booth(text, () => {
    advice = run_command("booth").stdout.cut_text("It would fit with exposure=").1
    expect advice?.cut('\n').1 == some(line)
  })
}

test "advice that would cost a spare says so" with scenarios {
  text = """
    flash key delay=0us jitter=0us duration=1ms recharge=30s
    spare key-2 for=key delay=0us jitter=0us duration=1.1ms recharge=30s
    camera front angle=0 flash=key delay=50ms jitter=0us readout=4ms exposure=8ms
    camera side angle=90 flash=key delay=50ms jitter=0us readout=4ms exposure=4.5ms
    jump a at=30s
    jump b at=32s
    """

  printed = """
    Delays in ms, from 64 tests of each flash in 1890.133401 s

    flash    lights after
    key    0.000 to 0.000
    key-2  0.000 to 0.000

    camera  angle     top row opens  bottom row opens
    front       0  50.000 to 50.000  54.000 to 54.000
    side       90  50.000 to 50.000  54.000 to 54.000

    Triggers in ms, counted from the instant

    flash  trigger   light falls in    all rows open
    key     -0.499  -0.499 to 0.501  -1.999 to 2.001
    key-2   -0.549  -0.549 to 0.551  -1.999 to 2.001

    frame  camera  flash  trigger
        1  front   key    -55.999

    Left out side: its rows are surely all open for 0.500 ms, and flash key needs 1.000 ms
      More tests can't keep it. It would fit with exposure=5.000ms
      That would leave out spare key-2

    Jumps in s, counted from the end of the tests

    jump  name        due     caught  spares  waits for
       1  a     30.000000  30.000399  -       flash key
       2  b     32.000000  32.000000  key-2

    Shot a: 1 frame, 0.000 ms apart at most
    Shot b: 1 frame, 0.000 ms apart at most

    """

  with_booth(text, () => {
    expect run_command("booth") == CommandResult { stdout: printed }
  })
}

test "the spare that's named is the first to go of those with a trigger, and follows any move"
    with scenarios {
  text = """
    flash key delay=0us jitter=0us duration=1ms recharge=2s
    flash fill delay=0us jitter=0us duration=600us recharge=2s
    flash twin delay=0us jitter=0us duration=600us recharge=2s
    flash shaky delay=0us jitter=3ms duration=2ms recharge=2s
    spare key-2 for=key delay=0us jitter=0us duration=1ms recharge=2s
    spare huge for=fill delay=0us jitter=0us duration=5ms recharge=2s
    spare brief for=fill delay=0us jitter=0us duration=500us recharge=2s
    spare wide for=fill delay=0us jitter=0us duration=601us recharge=2s
    spare wider for=fill delay=0us jitter=0us duration=2ms recharge=2s
    spare twin-2 for=twin delay=0us jitter=0us duration=2ms recharge=2s
    camera front angle=0 flash=key delay=50ms jitter=0us readout=4ms exposure=8ms
    camera back angle=60 flash=fill delay=50ms jitter=0us readout=4ms exposure=8ms
    camera moves angle=120 flash=key fallback=fill delay=50ms jitter=0us readout=4ms exposure=4.5ms
    camera tied angle=180 flash=twin fallback=fill delay=50ms jitter=0us readout=4ms exposure=4.5ms
    camera must-move angle=240 flash=shaky fallback=key delay=50ms jitter=0us readout=4ms exposure=4.5ms
    camera stuck angle=300 flash=shaky delay=50ms jitter=0us readout=4ms exposure=8ms
    """

  printed = """
    Delays in ms, from 64 tests of each flash in 126.383401 s

    flash     lights after
    key     0.000 to 0.000
    fill    0.000 to 0.000
    twin    0.000 to 0.000
    shaky   0.000 to 3.012
    key-2   0.000 to 0.000
    huge    0.000 to 0.000
    brief   0.000 to 0.000
    wide    0.000 to 0.000
    wider   0.000 to 0.000
    twin-2  0.000 to 0.000

    camera     angle     top row opens  bottom row opens
    front          0  50.000 to 50.000  54.000 to 54.000
    back          60  50.000 to 50.000  54.000 to 54.000
    moves        120  50.000 to 50.000  54.000 to 54.000
    tied         180  50.000 to 50.000  54.000 to 54.000
    must-move    240  49.918 to 50.002  53.995 to 54.044
    stuck        300  49.918 to 50.002  53.995 to 54.044

    Triggers in ms, counted from the instant

    flash   trigger   light falls in    all rows open
    key      -0.499  -0.499 to 0.501  -1.999 to 2.001
    fill     -0.299  -0.299 to 0.301  -1.999 to 2.001
    twin     unused
    shaky    unused
    key-2    -0.499  -0.499 to 0.501  -1.999 to 2.001
    huge     unused
    brief    -0.249  -0.249 to 0.251  -1.999 to 2.001
    wide     -0.300  -0.300 to 0.301  -1.999 to 2.001
    wider    -0.999  -0.999 to 1.001  -1.999 to 2.001
    twin-2   unused

    frame  camera  flash  trigger
        1  front   key    -55.999
        2  back    fill   -55.999

    Left out moves: its rows are surely all open for 0.500 ms, and flash key needs 1.000 ms
      More tests can't keep it. It would fit with exposure=4.600ms
      That would move it to flash fill. It would stay with flash key at exposure=5.000ms
      That would leave out spare wide
    Left out tied: its rows are surely all open for 0.500 ms, and flash twin needs 0.600 ms
      More tests can't keep it. It would fit with exposure=4.600ms
    Left out must-move: flash shaky is too unsteady to be sure of the instant
      More tests can't keep it. It would fit with exposure=5.126ms
      That would move it to flash key
    Left out stuck: flash shaky is too unsteady to be sure of the instant
      More tests can't keep it.
    Left out spare huge: it needs 5.000 ms, and the rows of camera back are surely all open for 4.000 ms

    """

  with_booth(text, () => {
    expect run_command("booth") == CommandResult { stdout: printed }
  })
}
