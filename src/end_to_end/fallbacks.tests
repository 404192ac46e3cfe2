// When a camera moves to its fallback, what follows from that, and that it costs no camera.
import server/scenarios { CommandResult, run_command }
import ./helpers { Few, frame_rows, nothing_fits, with_booth }

test "a camera moves to a fallback that it fits, and jumps then wait for that flash too"
    with scenarios {
  text = """
    flash key delay=100us jitter=0us duration=2ms recharge=2s
    flash fill delay=60us jitter=0us duration=600us recharge=3s
    camera front angle=0 flash=key delay=50ms jitter=0us readout=4ms exposure=8ms
    camera side angle=90 flash=key fallback=fill delay=50ms jitter=0us readout=4ms exposure=5ms
    camera back angle=180 flash=key delay=70ms jitter=0us readout=4ms exposure=8ms
    jump bride at=5s
    jump groom at=7.5s
    """

  printed = """
    Delays in ms, from 64 tests of each flash in 189.105681 s

    flash    lights after
    key    0.100 to 0.100
    fill   0.060 to 0.060

    camera  angle     top row opens  bottom row opens
    front       0  50.000 to 50.000  54.000 to 54.000
    side       90  50.000 to 50.000  54.000 to 54.000
    back      180  70.000 to 70.000  74.000 to 74.000

    Triggers in ms, counted from the instant

    flash  trigger   light falls in    all rows open
    key     -1.099  -0.999 to 1.001  -1.999 to 2.001
    fill    -0.359  -0.299 to 0.301  -0.499 to 0.501

    frame  camera  flash  trigger
        1  front   key    -55.999
        2  side    fill   -54.499
        3  back    key    -75.999

    Moved side to flash fill: its rows are surely all open for 1.000 ms, and flash key needs 2.000 ms

    Jumps in s, counted from the end of the tests

    jump  name        due    caught  waits for
       1  bride  5.000000  5.000000
       2  groom  7.500000  8.000660  flash fill

    Shot bride: 3 frames, 0.000 ms apart at most
    Shot groom: 3 frames, 0.000 ms apart at most

    """

  with_booth(text, () => {
    expect run_command("booth") == CommandResult { stdout: printed }
  })
}

test "a camera that just fits its own flash stays, and its fallback is unused" with scenarios {
  text = """
    flash key delay=100us jitter=0us duration=2ms recharge=2s
    flash fill delay=60us jitter=0us duration=600us recharge=3s
    camera front angle=0 flash=key fallback=fill delay=50ms jitter=0us readout=4ms exposure=6ms
    jump bride at=5s
    jump groom at=7.5s
    """

  printed = """
    Delays in ms, from 64 tests of each flash in 189.105681 s

    flash    lights after
    key    0.100 to 0.100
    fill   0.060 to 0.060

    camera  angle     top row opens  bottom row opens
    front       0  50.000 to 50.000  54.000 to 54.000

    Triggers in ms, counted from the instant

    flash  trigger   light falls in    all rows open
    key     -1.099  -0.999 to 1.001  -0.999 to 1.001
    fill    unused

    frame  camera  flash  trigger
        1  front   key    -54.999

    Jumps in s, counted from the end of the tests

    jump  name        due    caught  waits for
       1  bride  5.000000  5.000000
       2  groom  7.500000  7.500000

    Shot bride: 1 frame, 0.000 ms apart at most
    Shot groom: 1 frame, 0.000 ms apart at most

    """

  with_booth(text, () => {
    expect run_command("booth") == CommandResult { stdout: printed }
  })
}

test "moved and left-out cameras are named in ring order, and a flash that they all leave is unused"
    with scenarios {
  text = """
    flash key delay=100us jitter=0us duration=2ms recharge=2s
    flash fill delay=60us jitter=0us duration=600us recharge=3s
    camera last angle=270 flash=key fallback=fill delay=50ms jitter=0us readout=4ms exposure=4.6ms
    camera tied angle=180 flash=key delay=50ms jitter=0us readout=4ms exposure=5ms
    camera first angle=0 flash=key fallback=fill delay=50ms jitter=0us readout=4ms exposure=5.999ms
    camera stays angle=90 flash=fill fallback=key delay=50ms jitter=0us readout=4ms exposure=8ms
    jump bride at=5s
    """

  printed = """
    Delays in ms, from 64 tests of each flash in 189.107081 s

    flash    lights after
    key    0.100 to 0.100
    fill   0.060 to 0.060

    camera  angle     top row opens  bottom row opens
    first       0  50.000 to 50.000  54.000 to 54.000
    stays      90  50.000 to 50.000  54.000 to 54.000
    tied      180  50.000 to 50.000  54.000 to 54.000
    last      270  50.000 to 50.000  54.000 to 54.000

    Triggers in ms, counted from the instant

    flash  trigger   light falls in    all rows open
    key     unused
    fill    -0.359  -0.299 to 0.301  -0.299 to 0.301

    frame  camera  flash  trigger
        1  first   fill   -54.998
        2  stays   fill   -55.999
        3  last    fill   -54.299

    Moved first to flash fill: its rows are surely all open for 1.999 ms, and flash key needs 2.000 ms
    Left out tied: its rows are surely all open for 1.000 ms, and flash key needs 2.000 ms
      More tests can't keep it. It would fit with exposure=6.000ms
    Moved last to flash fill: its rows are surely all open for 0.600 ms, and flash key needs 2.000 ms

    Jumps in s, counted from the end of the tests

    jump  name        due    caught  waits for
       1  bride  5.000000  5.000000

    Shot bride: 3 frames, 0.000 ms apart at most

    """

  with_booth(text, () => {
    expect run_command("booth") == CommandResult { stdout: printed }
  })
}

test "a camera moves away from a flash that's too unsteady" with scenarios {
  text = """
    flash key delay=100us jitter=2us duration=2us recharge=9s
    flash fill delay=60us jitter=0us duration=600us recharge=3s
    camera front angle=0 flash=key fallback=fill delay=50ms jitter=0us readout=4ms exposure=8ms
    jump bride at=5s
    jump groom at=6s
    """

  printed = """
    Delays in ms, from 64 tests of each flash in 567.071151 s

    flash    lights after
    key    0.100 to 0.102
    fill   0.060 to 0.060

    camera  angle     top row opens  bottom row opens
    front       0  50.000 to 50.000  54.000 to 54.000

    Triggers in ms, counted from the instant

    flash  trigger   light falls in    all rows open
    key     unused
    fill    -0.359  -0.299 to 0.301  -1.999 to 2.001

    frame  camera  flash  trigger
        1  front   fill   -55.999

    Moved front to flash fill: flash key is too unsteady to be sure of the instant

    Jumps in s, counted from the end of the tests

    jump  name        due    caught  waits for
       1  bride  5.000000  5.000000
       2  groom  6.000000  8.000660  flash fill

    Shot bride: 1 frame, 0.000 ms apart at most
    Shot groom: 1 frame, 0.000 ms apart at most

    """

  with_booth(text, () => {
    expect run_command("booth") == CommandResult { stdout: printed }
  })
}

test "a moved camera decides which of its fallback's spares can be used" with scenarios {
  text = """
    flash key delay=100us jitter=0us duration=2ms recharge=2s
    flash fill delay=60us jitter=0us duration=600us recharge=3s
    spare long for=fill delay=200us jitter=0us duration=1.5ms recharge=1s
    spare short for=fill delay=300us jitter=0us duration=800us recharge=3s
    spare key-2 for=key delay=100us jitter=0us duration=500us recharge=1s
    camera front angle=0 flash=fill delay=50ms jitter=0us readout=4ms exposure=8ms
    camera side angle=90 flash=key fallback=fill delay=50ms jitter=0us readout=4ms exposure=5ms
    jump bride at=5s
    jump groom at=6s
    """

  printed = """
    Delays in ms, from 64 tests of each flash in 189.134801 s

    flash    lights after
    key    0.100 to 0.100
    fill   0.060 to 0.060
    long   0.200 to 0.200
    short  0.300 to 0.300
    key-2  0.100 to 0.100

    camera  angle     top row opens  bottom row opens
    front       0  50.000 to 50.000  54.000 to 54.000
    side       90  50.000 to 50.000  54.000 to 54.000

    Triggers in ms, counted from the instant

    flash  trigger   light falls in    all rows open
    key     unused
    fill    -0.359  -0.299 to 0.301  -0.499 to 0.501
    long    unused
    short   -0.699  -0.399 to 0.401  -0.499 to 0.501
    key-2   unused

    frame  camera  flash  trigger
        1  front   fill   -55.999
        2  side    fill   -54.499

    Moved side to flash fill: its rows are surely all open for 1.000 ms, and flash key needs 2.000 ms
    Left out spare long: it needs 1.500 ms, and the rows of camera side are surely all open for 1.000 ms

    Jumps in s, counted from the end of the tests

    jump  name        due    caught  spares  waits for
       1  bride  5.000000  5.000000  -
       2  groom  6.000000  6.000000  short

    Shot bride: 2 frames, 0.000 ms apart at most
    Shot groom: 2 frames, 0.000 ms apart at most

    """

  with_booth(text, () => {
    expect run_command("booth") == CommandResult { stdout: printed }
  })
}

test "a camera moves and a spare fires in one booth, with jitter" with scenarios {
  text = """
    flash key delay=100us jitter=40us duration=2000us recharge=3000000us
    spare key-2 for=key delay=300us jitter=60us duration=900us recharge=3000000us
    flash fill delay=60us jitter=30us duration=600us recharge=1000000us
    camera front angle=0.000 flash=key delay=52000us jitter=150us readout=3500us exposure=8000us
    camera side angle=90.000 flash=key delay=50000us jitter=100us readout=4000us exposure=5500us fallback=fill
    jump bride at=5000000us
    jump groom at=6500000us
    jump mum at=7000000us
    """

  printed = """
    Delays in ms, from 64 tests of each flash in 189.197725 s

    flash    lights after
    key    0.100 to 0.140
    key-2  0.300 to 0.360
    fill   0.060 to 0.090

    camera  angle     top row opens  bottom row opens
    front       0  51.968 to 52.167  55.465 to 55.695
    side       90  49.984 to 50.124  53.986 to 54.137

    Triggers in ms, counted from the instant

    flash  trigger   light falls in    all rows open
    key     -1.119  -1.019 to 1.021  -2.135 to 2.138
    key-2   -0.779  -0.479 to 0.481  -2.135 to 2.138
    fill    -0.374  -0.314 to 0.316  -0.672 to 0.675

    frame  camera  flash  trigger
        1  front   key    -57.830
        2  side    fill   -54.809

    Moved side to flash fill: its rows are surely all open for 1.347 ms, and flash key needs 2.040 ms

    Jumps in s, counted from the end of the tests

    jump  name        due    caught  spares  waits for
       1  bride  5.000000  5.000000  -
       2  groom  6.500000  6.500000  key-2
       3  mum    7.000000  8.002140  -       flash key

    Shot bride: 2 frames, 0.006 ms apart at most
    Shot groom: 2 frames, 0.009 ms apart at most
    Shot mum: 2 frames, 0.009 ms apart at most

    """

  with_booth(text, () => {
    expect run_command("booth --seed 7") == CommandResult { stdout: printed }
  })
}

test "a camera that fits neither flash is left out, and its line speaks of its own" with scenarios {
  text = """
    flash key delay=100us jitter=0us duration=2ms recharge=2s
    flash fill delay=60us jitter=0us duration=600us recharge=3s
    camera front angle=0 flash=fill fallback=key delay=50ms jitter=0us readout=4ms exposure=4.5ms
    jump bride at=5s
    """

  printed = """
    Delays in ms, from 64 tests of each flash in 189.107081 s

    flash    lights after
    key    0.100 to 0.100
    fill   0.060 to 0.060

    camera  angle     top row opens  bottom row opens
    front       0  50.000 to 50.000  54.000 to 54.000

    Triggers in ms, counted from the instant

    flash  trigger  light falls in  all rows open
    key     unused
    fill    unused

    frame  camera  flash  trigger

    Left out front: its rows are surely all open for 0.500 ms, and flash fill needs 0.600 ms
      More tests can't keep it. It would fit with exposure=4.600ms

    """

  with_booth(text, () => { expect run_command("booth") == nothing_fits(printed) })
}

data RingCamera { angle: Few, flash: Few, jitter: Few, exposure: Few, fallback: Few }

// Three flashes of different lengths, and cameras that each fit some of them.
fn booth_with_fallbacks(cameras: [RingCamera], has_fallbacks: Bool) -> Text {
  var text: Text = """
    flash f0 delay=100us jitter=30us duration=3ms recharge=2s
    flash f1 delay=900us jitter=10us duration=1.5ms recharge=3s
    flash f2 delay=60us jitter=20us duration=300us recharge=1s
    spare extra for=f2 delay=200us jitter=20us duration=900us recharge=1s
    jump guest at=0s

    """

  for i, camera in cameras {
    (flash, fallback) = (camera.flash % 3, camera.fallback % 3)
    text.add("camera c{i} angle={50 * camera.angle} flash=f{flash} delay=50ms readout=4ms ")
    text.add("jitter={camera.jitter * 20}us exposure={4_000 + camera.exposure * 700}us")
    if has_fallbacks and fallback != flash { text.add(" fallback=f{fallback}") }
    text.add("\n")
  }

  text
}

test "fallbacks change no measurement, and only add the cameras that are said to move" (
  cameras: List<RingCamera>,
  more_tests: u8,
  seed: Int,
) with scenarios {
  options = "--tests {20 + Int(more_tests)} --seed {seed}"
  with_booth(booth_with_fallbacks(cameras, true), () => {
    scenarios.write_file("plain", booth_with_fallbacks(cameras, false))
    found = run_command("booth {options}").stdout
    plain = run_command("plain {options}").stdout
    expect found.cut_text("Triggers").0 == plain.cut_text("Triggers").0

    stayed = frame_rows(found).filter(row => not found.contains("Moved {row.cut(' ').0} to"))
    expect stayed == frame_rows(plain)
    expect frame_rows(found).size + found.count("Left out c") == cameras.size
  })
}
