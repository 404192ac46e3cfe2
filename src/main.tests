// These tests run the real main on a simulated machine.
import system { FakeDisk }
import server/scenarios { CommandResult, read_file_bytes, run_command }
import ./end_to_end/helpers {
  Few, report_on, front_line, key_line, nothing_fits, session, steady_booth, steady_report, wedding,
  with_booth,
}
import ./units

// Its rows are all open for 33 - 22 - 9 = 2 ms whatever its jitter, and the flash needs 0.81 ms.
test "a shaky camera that fits with a millisecond to spare is kept, given more tests"
    with scenarios {
  shaky_booth = """
    flash key delay=60us jitter=10us duration=800us recharge=2.5s
    camera webcam angle=0 flash=key delay=118ms jitter=9ms readout=22ms exposure=33ms
    jump ann at=5s
    """

  with_booth(shaky_booth, () => {
    result = run_command("booth --tests 1000")
    expect result.exit_code == 0 and result.stdout.contains("Shot ann: 1 frame,")
  })
}

test "more tests can't keep a camera that's known exactly, even if it's a microsecond short"
    with scenarios {
  text = """
    flash key delay=100us jitter=0us duration=1ms recharge=2s
    camera phone angle=180 flash=key delay=50ms jitter=0us readout=20ms exposure=16ms
    camera exact angle=0 flash=key delay=50ms jitter=0us readout=20ms exposure=21ms
    camera close angle=90 flash=key delay=50ms jitter=0us readout=20ms exposure=20.999ms
    jump bride at=5s
    """

  printed = """
    Delays in ms, from 64 tests of each flash in 126.133401 s

    flash    lights after
    key    0.100 to 0.100

    camera  angle     top row opens  bottom row opens
    exact       0  50.000 to 50.000  70.000 to 70.000
    close      90  50.000 to 50.000  70.000 to 70.000
    phone     180  50.000 to 50.000  70.000 to 70.000

    Triggers in ms, counted from the instant

    flash  trigger   light falls in    all rows open
    key     -0.599  -0.499 to 0.501  -0.499 to 0.501

    frame  camera  flash  trigger
        1  exact   key    -70.499

    Left out close: its rows are surely all open for 0.999 ms, and flash key needs 1.000 ms
      More tests can't keep it. It would fit with exposure=21.000ms
    Left out phone: its rows are surely all open for 0.000 ms, and flash key needs 1.000 ms
      More tests can't keep it. It would fit with exposure=21.000ms

    Jumps in s, counted from the end of the tests

    jump  name        due    caught  waits for
       1  bride  5.000000  5.000000

    Shot bride: 1 frame, 0.000 ms apart at most

    """

  with_booth(text, () => {
    expect run_command("booth") == CommandResult { stdout: printed }
  })
}

const webcam_booth = """
  flash key delay=60us jitter=10us duration=800us recharge=2.5s
  camera webcam angle=0 flash=key delay=118ms jitter=9ms readout=22ms exposure=33ms
  jump bride at=5s
  """

test "a near miss is told that more tests may keep it, and what exposure would" with scenarios {
  printed = """
    Delays in ms, from 64 tests of each flash in 157.627554 s

    flash    lights after
    key    0.060 to 0.070

    camera  angle       top row opens    bottom row opens
    webcam      0  117.498 to 128.265  138.501 to 152.563

    Triggers in ms, counted from the instant

    flash  trigger  light falls in  all rows open
    key     unused

    frame  camera  flash  trigger

    Left out webcam: its rows are surely all open for 0.000 ms, and flash key needs 0.810 ms
      More tests may keep it. It would fit with exposure=35.875ms

    """

  with_booth(webcam_booth, () => { expect run_command("booth") == nothing_fits(printed) })
}

test "the near miss is kept with that exposure" with scenarios {
  printed = """
    Delays in ms, from 64 tests of each flash in 157.627554 s

    flash    lights after
    key    0.060 to 0.070

    camera  angle       top row opens    bottom row opens
    webcam      0  117.498 to 128.265  138.501 to 152.563

    Triggers in ms, counted from the instant

    flash  trigger   light falls in    all rows open
    key     -0.464  -0.404 to 0.406  -0.404 to 0.406

    frame  camera  flash   trigger
        1  webcam  key    -152.967

    Jumps in s, counted from the end of the tests

    jump  name        due    caught  waits for
       1  bride  5.000000  5.000000

    Shot bride: 1 frame, 0.000 ms apart at most

    """

  with_booth(webcam_booth.replace("33ms", "35.875ms"), () => {
    expect run_command("booth") == CommandResult { stdout: printed }
  })
}

test "the near miss is kept with more tests" with scenarios {
  printed = """
    Delays in ms, from 1,000 tests of each flash in 2498.437119 s

    flash    lights after
    key    0.060 to 0.070

    camera  angle       top row opens    bottom row opens
    webcam      0  117.826 to 127.247  139.917 to 149.293

    Triggers in ms, counted from the instant

    flash  trigger   light falls in    all rows open
    key     -0.464  -0.404 to 0.406  -0.765 to 0.768

    frame  camera  flash   trigger
        1  webcam  key    -150.058

    Jumps in s, counted from the end of the tests

    jump  name        due    caught  waits for
       1  bride  5.000000  5.000000

    Shot bride: 1 frame, 0.000 ms apart at most

    """

  with_booth(webcam_booth, () => {
    expect run_command("booth --tests 1000") == CommandResult { stdout: printed }
  })
}

test "no exposure is advised for an unsteady flash, though more tests may help" with scenarios {
  text = """
    flash shaky delay=100us jitter=1ms duration=1ms recharge=2s
    flash unsure delay=100us jitter=999us duration=1ms recharge=2s
    camera one angle=0 flash=shaky delay=50ms jitter=0us readout=4ms exposure=30ms
    camera two angle=120 flash=unsure delay=50ms jitter=0us readout=4ms exposure=30ms
    camera three angle=240 flash=unsure delay=50ms jitter=0us readout=4ms exposure=5.981ms
    """

  printed = """
    Delays in ms, from 64 tests of each flash in 126.173482 s

    flash     lights after
    shaky   0.083 to 1.110
    unsure  0.098 to 1.117

    camera  angle     top row opens  bottom row opens
    one         0  49.994 to 50.080  53.887 to 54.019
    two       120  49.983 to 50.013  53.996 to 54.005
    three     240  49.983 to 50.013  53.996 to 54.005

    Triggers in ms, counted from the instant

    flash   trigger  light falls in  all rows open
    shaky    unused
    unsure   unused

    frame  camera  flash  trigger

    Left out one: flash shaky is too unsteady to be sure of the instant
      More tests can't keep it.
    Left out two: flash unsure is too unsteady to be sure of the instant
      More tests may keep it.
    Left out three: flash unsure is too unsteady to be sure of the instant
      More tests can't keep it.

    """

  with_booth(text, () => { expect run_command("booth") == nothing_fits(printed) })
}

test "a microsecond of exposure parts a doubtful camera from a hopeless one" with scenarios {
  text = """
    flash key delay=100us jitter=0us duration=1ms recharge=2s
    camera doubtful angle=0 flash=key delay=30ms jitter=0us readout=20ms exposure=19.029ms
    camera hopeless angle=180 flash=key delay=30ms jitter=0us readout=20ms exposure=19.028ms
    """

  printed = """
    Delays in ms, from 10 tests of each flash in 18.074001 s

    flash    lights after
    key    0.100 to 0.100

    camera    angle     top row opens  bottom row opens
    doubtful      0  28.045 to 30.047  48.076 to 50.079
    hopeless    180  28.045 to 30.047  48.076 to 50.079

    Triggers in ms, counted from the instant

    flash  trigger  light falls in  all rows open
    key     unused

    frame  camera  flash  trigger

    Left out doubtful: its rows are surely all open for 0.000 ms, and flash key needs 1.000 ms
      More tests may keep it. It would fit with exposure=23.034ms
    Left out hopeless: its rows are surely all open for 0.000 ms, and flash key needs 1.000 ms
      More tests can't keep it. It would fit with exposure=23.034ms

    """

  with_booth(text, () => {
    expect run_command("booth --tests 10") == nothing_fits(printed)
  })
}

test "after one test a readout may be 0, and an exposure over an hour isn't advised"
    with scenarios {
  text = """
    flash key delay=100us jitter=0us duration=1ms recharge=2s
    camera front angle=0 flash=key delay=50ms jitter=0us readout=4ms exposure=8ms
    camera blink angle=180 flash=key delay=50ms jitter=0us readout=4ms exposure=999us
    camera sleepy angle=270 flash=key delay=900ms jitter=0us readout=4ms exposure=8ms
    """

  printed = """
    Delays in ms, from 1 test of each flash in 0.064101 s

    flash    lights after
    key    0.100 to 0.100

    camera  angle          top row opens       bottom row opens
    front       0        0.000 to 64.100        0.000 to 64.100
    blink     180        0.000 to 64.100        0.000 to 64.100
    sleepy    270  64.101 to 7200000.000  64.101 to 7200000.000

    Triggers in ms, counted from the instant

    flash  trigger  light falls in  all rows open
    key     unused

    frame  camera  flash  trigger

    Left out front: its rows are surely all open for 0.000 ms, and flash key needs 1.000 ms
      More tests may keep it. It would fit with exposure=65.100ms
    Left out blink: its rows are surely all open for 0.000 ms, and flash key needs 1.000 ms
      More tests can't keep it. It would fit with exposure=65.100ms
    Left out sleepy: its rows are surely all open for 0.000 ms, and flash key needs 1.000 ms
      More tests may keep it.

    """

  with_booth(text, () => {
    expect run_command("booth --tests 1") == nothing_fits(printed)
  })
}

// Times of a few units make near misses common, and the largest unit comes close to the limits.
table Unit | micros: Int {
  tiny     | 1
  usual    | 997
  huge     | 100_000_000
}

data DrawnBooth { unit: Unit, flash: [Few; 3], camera: [Few; 4], fallback: [Few; 3]? }

fn DrawnBooth.exposure(self) -> Text { "{(4 * @camera[3] + 1) * @unit.micros}us" }

fn DrawnBooth.flash_line(self, name: Str, n: [Few; 3]) -> Text {
  unit = @unit.micros
  "flash {name} delay={n[0] * unit}us jitter={n[1] / 2 * unit}us duration={(n[2] + 1) * unit}us recharge=0s"
}

// The camera that's drawn comes second, on the second flash, so another's advice wouldn't pass.
fn DrawnBooth.text(self, exposure: Str) -> Text {
  unit = @unit.micros
  (fill_line, setting) = if @fallback is some(n) {
    (@flash_line("fill", n), "fallback=fill")
  } else {
    ("", "")
  }

  """
    flash spare delay=60us jitter=10us duration=800us recharge=1s
    {@flash_line("key", @flash)}
    {fill_line}
    camera other angle=0 flash=spare delay=50ms jitter=2ms readout=20ms exposure=1ms
    camera drawn angle=9 flash=key {setting} delay={@camera[0] * unit}us jitter={@camera[1] * unit}us readout={@camera[2] * unit}us exposure={exposure}
    """
}

// The line that follows the drawn camera's "Left out" line, or none if it's kept.
fn advice_printed(text: Str, options: Str) -> Text? {
  scenarios.write_file("booth", text)
  result = run_command("booth {options}")
  left_out = result.stdout.cut_text("Left out drawn:").1
  expect result.exit_code == if left_out is none { 0 } else { 1 }
  (try left_out).lines()[1]
}

test "the advised exposure keeps a camera when it's pasted in, and a microsecond less doesn't" (
  drawn: DrawnBooth,
  more_tests: u8,
  seed: Int,
) with scenarios {
  options = "--tests {1 + Int(more_tests)} --seed {seed}"
  with_booth("", () => {
    advice = advice_printed(drawn.text(drawn.exposure()), options) else return
    exposure = advice.cut_text("exposure=").1 else return
    expect advice_printed(drawn.text(exposure), options) is none

    micros = units.parse_time(exposure) else panic("the booth file took it")
    expect advice_printed(drawn.text("{micros - 1}us"), options) is some(again)
      and again.ends_with(" It would fit with exposure={exposure}")
  })
}

test "if more tests can't keep a camera, other seeds and numbers of tests don't" (
  drawn: DrawnBooth,
  more_tests: u8,
  seed: Int,
  other_seed: Int,
) with scenarios {
  text = drawn.text(drawn.exposure())
  with_booth("", () => {
    advice = advice_printed(text, "--tests {1 + Int(more_tests)} --seed {seed}") else return
    if not advice.starts_with("  More tests can't keep it.") { return }
    for tests in [1, 64, 1_000] {
      expect advice_printed(text, "--tests {tests} --seed {other_seed}") is not none
    }
  })
}

test "the advised exposure is the shortest that fits either flash" with scenarios {
  text = """
    flash key delay=100us jitter=0us duration=2ms recharge=2s
    flash fill delay=60us jitter=0us duration=600us recharge=3s
    camera side angle=90 flash=key fallback=fill delay=50ms jitter=0us readout=4ms exposure=4.5ms
    """

  with_booth(text, () => {
    expect run_command("booth").stdout.ends_with("""
      Left out side: its rows are surely all open for 0.500 ms, and flash key needs 2.000 ms
        More tests can't keep it. It would fit with exposure=4.600ms
        That would move it to flash fill. It would stay with flash key at exposure=6.000ms

      """)

    scenarios.write_file("booth", text.replace("4.5ms", "4.600ms"))
    expect run_command("booth").stdout.contains("Moved side to flash fill:")
    scenarios.write_file("booth", text.replace("4.5ms", "4.599ms"))
    expect run_command("booth").exit_code == 1
  })
}

test "advice that would move a camera says so, and gives the exposure that wouldn't"
    with scenarios {
  text = """
    flash key delay=0us jitter=0us duration=2ms recharge=1s
    flash fill delay=0us jitter=0us duration=600us recharge=60s
    camera front angle=0 flash=key delay=50ms jitter=0us readout=4ms exposure=8ms
    camera side angle=90 flash=key fallback=fill delay=50ms jitter=0us readout=4ms exposure=4.5ms
    jump a at=60s
    jump b at=62s
    jump c at=64s
    """

  printed = """
    Delays in ms, from 64 tests of each flash in 3780.101801 s

    flash    lights after
    key    0.000 to 0.000
    fill   0.000 to 0.000

    camera  angle     top row opens  bottom row opens
    front       0  50.000 to 50.000  54.000 to 54.000
    side       90  50.000 to 50.000  54.000 to 54.000

    Triggers in ms, counted from the instant

    flash  trigger   light falls in    all rows open
    key     -0.999  -0.999 to 1.001  -1.999 to 2.001
    fill    unused

    frame  camera  flash  trigger
        1  front   key    -55.999

    Left out side: its rows are surely all open for 0.500 ms, and flash key needs 2.000 ms
      More tests can't keep it. It would fit with exposure=4.600ms
      That would move it to flash fill. It would stay with flash key at exposure=6.000ms

    Jumps in s, counted from the end of the tests

    jump  name        due     caught  waits for
       1  a     60.000000  60.000000
       2  b     62.000000  62.000000
       3  c     64.000000  64.000000

    Shot a: 1 frame, 0.000 ms apart at most
    Shot b: 1 frame, 0.000 ms apart at most
    Shot c: 1 frame, 0.000 ms apart at most

    """

  with_booth(text, () => {
    expect run_command("booth") == CommandResult { stdout: printed }
  })
}

test "the exposure to stay is given up to 3600 s, and equal needs move nothing" with scenarios {
  (duration, line) = each(
    ("599us", ""),
    ("600us", ""),
    (
      "601us",
      "  That would move it to flash fill. It would stay with flash key at exposure=4.601ms\n",
    ),
    (
      "3599.996s",
      "  That would move it to flash fill. It would stay with flash key at exposure=3600000.000ms\n",
    ),
    ("3599.996001s", "  That would move it to flash fill\n"),
  )

  text = """
    flash key delay=0us jitter=0us duration={duration} recharge=1s
    flash fill delay=0us jitter=0us duration=600us recharge=1s
    camera side angle=90 flash=key fallback=fill delay=50ms jitter=0us readout=4ms exposure=4.5ms
    """

  with_booth(text, () => {
    advice = run_command("booth").stdout.cut_text("It would fit with exposure=").1
    expect advice?.cut('\n').1 == some(line)
  })
}

test "advice that would cost a spare says so" with scenarios {
  text = """
    flash key delay=0us jitter=0us duration=1ms recharge=30s
    spare key-2 for=key delay=0us jitter=0us duration=1.1ms recharge=30s
    camera front angle=0 flash=key delay=50ms jitter=0us readout=4ms exposure=8ms
    camera side angle=90 flash=key delay=50ms jitter=0us readout=4ms exposure=4.5ms
    jump a at=30s
    jump b at=32s
    """

  printed = """
    Delays in ms, from 64 tests of each flash in 1890.133401 s

    flash    lights after
    key    0.000 to 0.000
    key-2  0.000 to 0.000

    camera  angle     top row opens  bottom row opens
    front       0  50.000 to 50.000  54.000 to 54.000
    side       90  50.000 to 50.000  54.000 to 54.000

    Triggers in ms, counted from the instant

    flash  trigger   light falls in    all rows open
    key     -0.499  -0.499 to 0.501  -1.999 to 2.001
    key-2   -0.549  -0.549 to 0.551  -1.999 to 2.001

    frame  camera  flash  trigger
        1  front   key    -55.999

    Left out side: its rows are surely all open for 0.500 ms, and flash key needs 1.000 ms
      More tests can't keep it. It would fit with exposure=5.000ms
      That would leave out spare key-2

    Jumps in s, counted from the end of the tests

    jump  name        due     caught  spares  waits for
       1  a     30.000000  30.000399  -       flash key
       2  b     32.000000  32.000000  key-2

    Shot a: 1 frame, 0.000 ms apart at most
    Shot b: 1 frame, 0.000 ms apart at most

    """

  with_booth(text, () => {
    expect run_command("booth") == CommandResult { stdout: printed }
  })
}

test "the spare that's named is the first to go of those with a trigger, and follows any move"
    with scenarios {
  text = """
    flash key delay=0us jitter=0us duration=1ms recharge=2s
    flash fill delay=0us jitter=0us duration=600us recharge=2s
    flash twin delay=0us jitter=0us duration=600us recharge=2s
    flash shaky delay=0us jitter=3ms duration=2ms recharge=2s
    spare key-2 for=key delay=0us jitter=0us duration=1ms recharge=2s
    spare huge for=fill delay=0us jitter=0us duration=5ms recharge=2s
    spare brief for=fill delay=0us jitter=0us duration=500us recharge=2s
    spare wide for=fill delay=0us jitter=0us duration=601us recharge=2s
    spare wider for=fill delay=0us jitter=0us duration=2ms recharge=2s
    spare twin-2 for=twin delay=0us jitter=0us duration=2ms recharge=2s
    camera front angle=0 flash=key delay=50ms jitter=0us readout=4ms exposure=8ms
    camera back angle=60 flash=fill delay=50ms jitter=0us readout=4ms exposure=8ms
    camera moves angle=120 flash=key fallback=fill delay=50ms jitter=0us readout=4ms exposure=4.5ms
    camera tied angle=180 flash=twin fallback=fill delay=50ms jitter=0us readout=4ms exposure=4.5ms
    camera must-move angle=240 flash=shaky fallback=key delay=50ms jitter=0us readout=4ms exposure=4.5ms
    camera stuck angle=300 flash=shaky delay=50ms jitter=0us readout=4ms exposure=8ms
    """

  printed = """
    Delays in ms, from 64 tests of each flash in 126.383401 s

    flash     lights after
    key     0.000 to 0.000
    fill    0.000 to 0.000
    twin    0.000 to 0.000
    shaky   0.000 to 3.012
    key-2   0.000 to 0.000
    huge    0.000 to 0.000
    brief   0.000 to 0.000
    wide    0.000 to 0.000
    wider   0.000 to 0.000
    twin-2  0.000 to 0.000

    camera     angle     top row opens  bottom row opens
    front          0  50.000 to 50.000  54.000 to 54.000
    back          60  50.000 to 50.000  54.000 to 54.000
    moves        120  50.000 to 50.000  54.000 to 54.000
    tied         180  50.000 to 50.000  54.000 to 54.000
    must-move    240  49.918 to 50.002  53.995 to 54.044
    stuck        300  49.918 to 50.002  53.995 to 54.044

    Triggers in ms, counted from the instant

    flash   trigger   light falls in    all rows open
    key      -0.499  -0.499 to 0.501  -1.999 to 2.001
    fill     -0.299  -0.299 to 0.301  -1.999 to 2.001
    twin     unused
    shaky    unused
    key-2    -0.499  -0.499 to 0.501  -1.999 to 2.001
    huge     unused
    brief    -0.249  -0.249 to 0.251  -1.999 to 2.001
    wide     -0.300  -0.300 to 0.301  -1.999 to 2.001
    wider    -0.999  -0.999 to 1.001  -1.999 to 2.001
    twin-2   unused

    frame  camera  flash  trigger
        1  front   key    -55.999
        2  back    fill   -55.999

    Left out moves: its rows are surely all open for 0.500 ms, and flash key needs 1.000 ms
      More tests can't keep it. It would fit with exposure=4.600ms
      That would move it to flash fill. It would stay with flash key at exposure=5.000ms
      That would leave out spare wide
    Left out tied: its rows are surely all open for 0.500 ms, and flash twin needs 0.600 ms
      More tests can't keep it. It would fit with exposure=4.600ms
    Left out must-move: flash shaky is too unsteady to be sure of the instant
      More tests can't keep it. It would fit with exposure=5.126ms
      That would move it to flash key
    Left out stuck: flash shaky is too unsteady to be sure of the instant
      More tests can't keep it.
    Left out spare huge: it needs 5.000 ms, and the rows of camera back are surely all open for 4.000 ms

    """

  with_booth(text, () => {
    expect run_command("booth") == CommandResult { stdout: printed }
  })
}

// Three flashes, any of which may be too unsteady, their spares, and cameras that often miss them.
data DrawnRing { unit: Unit, flashes: [[Few; 3]; 3], spares: [[Few; 4]; 6], cameras: [[Few; 5]; 4] }

fn DrawnRing.light(self, n: [Few]) -> Text {
  unit = @unit.micros
  "delay={n[0] * unit}us jitter={n[1] / 2 * unit}us duration={(n[2] + 1) * unit}us recharge=0s"
}

// `pasted` is a camera's position, and an exposure to replace its own.
fn DrawnRing.text(self, pasted: (Int, Text)? = none) -> Text {
  unit = @unit.micros
  var text = ""
  for i, n in @flashes { text.add("flash f{i} {@light(n)}\n") }
  for i, n in @spares { text.add("spare s{i} for=f{n[3] % 3} {@light(n)}\n") }
  for i, n in @cameras {
    text.add("camera c{i} angle={(270 + 100 * i) % 360} flash=f{n[0] % 3} ")
    if n[1] % 3 != n[0] % 3 { text.add("fallback=f{n[1] % 3} ") }
    text.add("delay=1ms jitter={n[2] / 3 * unit}us readout={n[3] / 2 * unit}us exposure=")
    text.add(
      if pasted is some((at, time)) and at == i { time } else { "{(3 * n[4] + 1) * unit}us" }
    )
    text.add("\n")
  }

  text
}

// The indented lines under a camera's "Left out" line. There are none if it's kept.
fn advice_lines(printed: Str, camera: Int) -> List<Text> {
  rest = printed.cut_text("\nLeft out c{camera}:").1 else return []
  lines = rest.lines()[1..]
  lines[..lines.find_where(line => not line.starts_with("  ")) else lines.size].map(
    line => "{line}"
  )
}

// The flash that a camera has moved to.
fn moved_to(printed: Str, camera: Int) -> Text? {
  (try printed.cut_text("\nMoved c{camera} to flash ").1).cut(':').0
}

fn has_trigger(printed: Str, spare: Int) -> Bool {
  row = printed.cut_text("\nTriggers").1?.cut_text("\ns{spare} ").1 else panic("it has a row")
  not row.trim_start().starts_with("unused")
}

test "the lines under an advised exposure say just what pasting it in does" (
  ring: DrawnRing,
  more_tests: u8,
  seed: Int,
) with scenarios {
  options = "--tests {1 + Int(more_tests)} --seed {seed}"
  with_booth("", () => {
    printed = report_on(ring.text(), options)
    for camera in 0..ring.cameras.size {
      lines = advice_lines(printed, camera)
      exposure = lines.first()?.cut_text("exposure=").1 else {
        expect lines.size <= 1
        continue
      }

      var expected = List<Text>()
      after = report_on(ring.text((camera, exposure)), options)
      expect advice_lines(after, camera).is_empty()
      if moved_to(after, camera) is some(flash) {
        move = "  That would move it to flash {flash}"
        if lines.get(1)?.cut_text("exposure=").1 is some(longer) {
          own = ring.cameras[camera][0] % 3
          expected.push("{move}. It would stay with flash f{own} at exposure={longer}")
          stays = report_on(ring.text((camera, longer)), options)
          expect advice_lines(stays, camera).is_empty() and moved_to(stays, camera) is none

          micros = units.parse_time(longer) else panic("the booth file took it")
          expect moved_to(report_on(ring.text((camera, "{micros - 1}us")), options), camera)
            == flash
        } else {
          expected.push(move)
          expect moved_to(report_on(ring.text((camera, "3600s")), options), camera) == flash
        }
      }

      for spare in 0..ring.spares.size {
        if has_trigger(printed, spare) and not has_trigger(after, spare) {
          expected.push("  That would leave out spare s{spare}")
          break
        }
      }

      expect lines[1..] == expected
    }
  })
}

test "more tests may keep a camera that could only ever fit its fallback" with scenarios {
  text = "flash long delay=60us jitter=10us duration=20ms recharge=2.5s\n"
    + webcam_booth.replace("flash=key", "flash=long fallback=key")

  with_booth(text, () => {
    expect run_command("booth").stdout
      .contains("flash long needs 20.010 ms\n  More tests may keep it.")
    expect run_command("booth --tests 1000").stdout.contains("Moved webcam to flash key:")
  })
}

test "a folder that can't be listed has no old pictures to name"
    with Fs, Disk, FileInfo, FileControl = FakeDisk.new() {
  Fs.files["a/3-cy-orbit.gif"] = []
  expect old_pictures("a", Set()) == ["3-cy-orbit.gif"]
  Fs.denied = ["a"]
  expect old_pictures("a", Set()).is_empty()
}
