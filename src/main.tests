// These tests run the real main on a simulated machine.
import system { FakeDisk }
import server/scenarios { CommandResult, read_file_bytes, run_command }
import ./end_to_end/helpers {
  Few, report_on, front_line, key_line, nothing_fits, session, steady_booth, steady_report, wedding,
  with_booth,
}
import ./units

// Times of a few units make near misses common, and the largest unit comes close to the limits.
table Unit | micros: Int {
  tiny     | 1
  usual    | 997
  huge     | 100_000_000
}

data DrawnBooth { unit: Unit, flash: [Few; 3], camera: [Few; 4], fallback: [Few; 3]? }

fn DrawnBooth.exposure(self) -> Text { "{(4 * @camera[3] + 1) * @unit.micros}us" }

fn DrawnBooth.flash_line(self, name: Str, n: [Few; 3]) -> Text {
  unit = @unit.micros
  "flash {name} delay={n[0] * unit}us jitter={n[1] / 2 * unit}us duration={(n[2] + 1) * unit}us recharge=0s"
}

// The camera that's drawn comes second, on the second flash, so another's advice wouldn't pass.
fn DrawnBooth.text(self, exposure: Str) -> Text {
  unit = @unit.micros
  (fill_line, setting) = if @fallback is some(n) {
    (@flash_line("fill", n), "fallback=fill")
  } else {
    ("", "")
  }

  """
    flash spare delay=60us jitter=10us duration=800us recharge=1s
    {@flash_line("key", @flash)}
    {fill_line}
    camera other angle=0 flash=spare delay=50ms jitter=2ms readout=20ms exposure=1ms
    camera drawn angle=9 flash=key {setting} delay={@camera[0] * unit}us jitter={@camera[1] * unit}us readout={@camera[2] * unit}us exposure={exposure}
    """
}

// The line that follows the drawn camera's "Left out" line, or none if it's kept.
fn advice_printed(text: Str, options: Str) -> Text? {
  scenarios.write_file("booth", text)
  result = run_command("booth {options}")
  left_out = result.stdout.cut_text("Left out drawn:").1
  expect result.exit_code == if left_out is none { 0 } else { 1 }
  (try left_out).lines()[1]
}

test "the advised exposure keeps a camera when it's pasted in, and a microsecond less doesn't" (
  drawn: DrawnBooth,
  more_tests: u8,
  seed: Int,
) with scenarios {
  options = "--tests {1 + Int(more_tests)} --seed {seed}"
  with_booth("", () => {
    advice = advice_printed(drawn.text(drawn.exposure()), options) else return
    exposure = advice.cut_text("exposure=").1 else return
    expect advice_printed(drawn.text(exposure), options) is none

    micros = units.parse_time(exposure) else panic("the booth file took it")
    expect advice_printed(drawn.text("{micros - 1}us"), options) is some(again)
      and again.ends_with(" It would fit with exposure={exposure}")
  })
}

test "if more tests can't keep a camera, other seeds and numbers of tests don't" (
  drawn: DrawnBooth,
  more_tests: u8,
  seed: Int,
  other_seed: Int,
) with scenarios {
  text = drawn.text(drawn.exposure())
  with_booth("", () => {
    advice = advice_printed(text, "--tests {1 + Int(more_tests)} --seed {seed}") else return
    if not advice.starts_with("  More tests can't keep it.") { return }
    for tests in [1, 64, 1_000] {
      expect advice_printed(text, "--tests {tests} --seed {other_seed}") is not none
    }
  })
}

test "advice that would move a camera says so, and gives the exposure that wouldn't"
    with scenarios {
  text = """
    flash key delay=0us jitter=0us duration=2ms recharge=1s
    flash fill delay=0us jitter=0us duration=600us recharge=60s
    camera front angle=0 flash=key delay=50ms jitter=0us readout=4ms exposure=8ms
    camera side angle=90 flash=key fallback=fill delay=50ms jitter=0us readout=4ms exposure=4.5ms
    jump a at=60s
    jump b at=62s
    jump c at=64s
    """

  printed = """
    Delays in ms, from 64 tests of each flash in 3780.101801 s

    flash    lights after
    key    0.000 to 0.000
    fill   0.000 to 0.000

    camera  angle     top row opens  bottom row opens
    front       0  50.000 to 50.000  54.000 to 54.000
    side       90  50.000 to 50.000  54.000 to 54.000

    Triggers in ms, counted from the instant

    flash  trigger   light falls in    all rows open
    key     -0.999  -0.999 to 1.001  -1.999 to 2.001
    fill    unused

    frame  camera  flash  trigger
        1  front   key    -55.999

    Left out side: its rows are surely all open for 0.500 ms, and flash key needs 2.000 ms
      More tests can't keep it. It would fit with exposure=4.600ms
      That would move it to flash fill. It would stay with flash key at exposure=6.000ms

    Jumps in s, counted from the end of the tests

    jump  name        due     caught  waits for
       1  a     60.000000  60.000000
       2  b     62.000000  62.000000
       3  c     64.000000  64.000000

    Shot a: 1 frame, 0.000 ms apart at most
    Shot b: 1 frame, 0.000 ms apart at most
    Shot c: 1 frame, 0.000 ms apart at most

    """

  with_booth(text, () => {
    expect run_command("booth") == CommandResult { stdout: printed }
  })
}

test "the exposure to stay is given up to 3600 s, and equal needs move nothing" with scenarios {
  (duration, line) = each(
    ("599us", ""),
    ("600us", ""),
    (
      "601us",
      "  That would move it to flash fill. It would stay with flash key at exposure=4.601ms\n",
    ),
    (
      "3599.996s",
      "  That would move it to flash fill. It would stay with flash key at exposure=3600000.000ms\n",
    ),
    ("3599.996001s", "  That would move it to flash fill\n"),
  )

  text = """
    flash key delay=0us jitter=0us duration={duration} recharge=1s
    flash fill delay=0us jitter=0us duration=600us recharge=1s
    camera side angle=90 flash=key fallback=fill delay=50ms jitter=0us readout=4ms exposure=4.5ms
    """

  with_booth(text, () => {
    advice = run_command("booth").stdout.cut_text("It would fit with exposure=").1
    expect advice?.cut('\n').1 == some(line)
  })
}

test "advice that would cost a spare says so" with scenarios {
  text = """
    flash key delay=0us jitter=0us duration=1ms recharge=30s
    spare key-2 for=key delay=0us jitter=0us duration=1.1ms recharge=30s
    camera front angle=0 flash=key delay=50ms jitter=0us readout=4ms exposure=8ms
    camera side angle=90 flash=key delay=50ms jitter=0us readout=4ms exposure=4.5ms
    jump a at=30s
    jump b at=32s
    """

  printed = """
    Delays in ms, from 64 tests of each flash in 1890.133401 s

    flash    lights after
    key    0.000 to 0.000
    key-2  0.000 to 0.000

    camera  angle     top row opens  bottom row opens
    front       0  50.000 to 50.000  54.000 to 54.000
    side       90  50.000 to 50.000  54.000 to 54.000

    Triggers in ms, counted from the instant

    flash  trigger   light falls in    all rows open
    key     -0.499  -0.499 to 0.501  -1.999 to 2.001
    key-2   -0.549  -0.549 to 0.551  -1.999 to 2.001

    frame  camera  flash  trigger
        1  front   key    -55.999

    Left out side: its rows are surely all open for 0.500 ms, and flash key needs 1.000 ms
      More tests can't keep it. It would fit with exposure=5.000ms
      That would leave out spare key-2

    Jumps in s, counted from the end of the tests

    jump  name        due     caught  spares  waits for
       1  a     30.000000  30.000399  -       flash key
       2  b     32.000000  32.000000  key-2

    Shot a: 1 frame, 0.000 ms apart at most
    Shot b: 1 frame, 0.000 ms apart at most

    """

  with_booth(text, () => {
    expect run_command("booth") == CommandResult { stdout: printed }
  })
}

test "the spare that's named is the first to go of those with a trigger, and follows any move"
    with scenarios {
  text = """
    flash key delay=0us jitter=0us duration=1ms recharge=2s
    flash fill delay=0us jitter=0us duration=600us recharge=2s
    flash twin delay=0us jitter=0us duration=600us recharge=2s
    flash shaky delay=0us jitter=3ms duration=2ms recharge=2s
    spare key-2 for=key delay=0us jitter=0us duration=1ms recharge=2s
    spare huge for=fill delay=0us jitter=0us duration=5ms recharge=2s
    spare brief for=fill delay=0us jitter=0us duration=500us recharge=2s
    spare wide for=fill delay=0us jitter=0us duration=601us recharge=2s
    spare wider for=fill delay=0us jitter=0us duration=2ms recharge=2s
    spare twin-2 for=twin delay=0us jitter=0us duration=2ms recharge=2s
    camera front angle=0 flash=key delay=50ms jitter=0us readout=4ms exposure=8ms
    camera back angle=60 flash=fill delay=50ms jitter=0us readout=4ms exposure=8ms
    camera moves angle=120 flash=key fallback=fill delay=50ms jitter=0us readout=4ms exposure=4.5ms
    camera tied angle=180 flash=twin fallback=fill delay=50ms jitter=0us readout=4ms exposure=4.5ms
    camera must-move angle=240 flash=shaky fallback=key delay=50ms jitter=0us readout=4ms exposure=4.5ms
    camera stuck angle=300 flash=shaky delay=50ms jitter=0us readout=4ms exposure=8ms
    """

  printed = """
    Delays in ms, from 64 tests of each flash in 126.383401 s

    flash     lights after
    key     0.000 to 0.000
    fill    0.000 to 0.000
    twin    0.000 to 0.000
    shaky   0.000 to 3.012
    key-2   0.000 to 0.000
    huge    0.000 to 0.000
    brief   0.000 to 0.000
    wide    0.000 to 0.000
    wider   0.000 to 0.000
    twin-2  0.000 to 0.000

    camera     angle     top row opens  bottom row opens
    front          0  50.000 to 50.000  54.000 to 54.000
    back          60  50.000 to 50.000  54.000 to 54.000
    moves        120  50.000 to 50.000  54.000 to 54.000
    tied         180  50.000 to 50.000  54.000 to 54.000
    must-move    240  49.918 to 50.002  53.995 to 54.044
    stuck        300  49.918 to 50.002  53.995 to 54.044

    Triggers in ms, counted from the instant

    flash   trigger   light falls in    all rows open
    key      -0.499  -0.499 to 0.501  -1.999 to 2.001
    fill     -0.299  -0.299 to 0.301  -1.999 to 2.001
    twin     unused
    shaky    unused
    key-2    -0.499  -0.499 to 0.501  -1.999 to 2.001
    huge     unused
    brief    -0.249  -0.249 to 0.251  -1.999 to 2.001
    wide     -0.300  -0.300 to 0.301  -1.999 to 2.001
    wider    -0.999  -0.999 to 1.001  -1.999 to 2.001
    twin-2   unused

    frame  camera  flash  trigger
        1  front   key    -55.999
        2  back    fill   -55.999

    Left out moves: its rows are surely all open for 0.500 ms, and flash key needs 1.000 ms
      More tests can't keep it. It would fit with exposure=4.600ms
      That would move it to flash fill. It would stay with flash key at exposure=5.000ms
      That would leave out spare wide
    Left out tied: its rows are surely all open for 0.500 ms, and flash twin needs 0.600 ms
      More tests can't keep it. It would fit with exposure=4.600ms
    Left out must-move: flash shaky is too unsteady to be sure of the instant
      More tests can't keep it. It would fit with exposure=5.126ms
      That would move it to flash key
    Left out stuck: flash shaky is too unsteady to be sure of the instant
      More tests can't keep it.
    Left out spare huge: it needs 5.000 ms, and the rows of camera back are surely all open for 4.000 ms

    """

  with_booth(text, () => {
    expect run_command("booth") == CommandResult { stdout: printed }
  })
}

// Three flashes, any of which may be too unsteady, their spares, and cameras that often miss them.
data DrawnRing { unit: Unit, flashes: [[Few; 3]; 3], spares: [[Few; 4]; 6], cameras: [[Few; 5]; 4] }

fn DrawnRing.light(self, n: [Few]) -> Text {
  unit = @unit.micros
  "delay={n[0] * unit}us jitter={n[1] / 2 * unit}us duration={(n[2] + 1) * unit}us recharge=0s"
}

// `pasted` is a camera's position, and an exposure to replace its own.
fn DrawnRing.text(self, pasted: (Int, Text)? = none) -> Text {
  unit = @unit.micros
  var text = ""
  for i, n in @flashes { text.add("flash f{i} {@light(n)}\n") }
  for i, n in @spares { text.add("spare s{i} for=f{n[3] % 3} {@light(n)}\n") }
  for i, n in @cameras {
    text.add("camera c{i} angle={(270 + 100 * i) % 360} flash=f{n[0] % 3} ")
    if n[1] % 3 != n[0] % 3 { text.add("fallback=f{n[1] % 3} ") }
    text.add("delay=1ms jitter={n[2] / 3 * unit}us readout={n[3] / 2 * unit}us exposure=")
    text.add(
      if pasted is some((at, time)) and at == i { time } else { "{(3 * n[4] + 1) * unit}us" }
    )
    text.add("\n")
  }

  text
}

// The indented lines under a camera's "Left out" line. There are none if it's kept.
fn advice_lines(printed: Str, camera: Int) -> List<Text> {
  rest = printed.cut_text("\nLeft out c{camera}:").1 else return []
  lines = rest.lines()[1..]
  lines[..lines.find_where(line => not line.starts_with("  ")) else lines.size].map(
    line => "{line}"
  )
}

// The flash that a camera has moved to.
fn moved_to(printed: Str, camera: Int) -> Text? {
  (try printed.cut_text("\nMoved c{camera} to flash ").1).cut(':').0
}

fn has_trigger(printed: Str, spare: Int) -> Bool {
  row = printed.cut_text("\nTriggers").1?.cut_text("\ns{spare} ").1 else panic("it has a row")
  not row.trim_start().starts_with("unused")
}

test "the lines under an advised exposure say just what pasting it in does" (
  ring: DrawnRing,
  more_tests: u8,
  seed: Int,
) with scenarios {
  options = "--tests {1 + Int(more_tests)} --seed {seed}"
  with_booth("", () => {
    printed = report_on(ring.text(), options)
    for camera in 0..ring.cameras.size {
      lines = advice_lines(printed, camera)
      exposure = lines.first()?.cut_text("exposure=").1 else {
        expect lines.size <= 1
        continue
      }

      var expected = List<Text>()
      after = report_on(ring.text((camera, exposure)), options)
      expect advice_lines(after, camera).is_empty()
      if moved_to(after, camera) is some(flash) {
        move = "  That would move it to flash {flash}"
        if lines.get(1)?.cut_text("exposure=").1 is some(longer) {
          own = ring.cameras[camera][0] % 3
          expected.push("{move}. It would stay with flash f{own} at exposure={longer}")
          stays = report_on(ring.text((camera, longer)), options)
          expect advice_lines(stays, camera).is_empty() and moved_to(stays, camera) is none

          micros = units.parse_time(longer) else panic("the booth file took it")
          expect moved_to(report_on(ring.text((camera, "{micros - 1}us")), options), camera)
            == flash
        } else {
          expected.push(move)
          expect moved_to(report_on(ring.text((camera, "3600s")), options), camera) == flash
        }
      }

      for spare in 0..ring.spares.size {
        if has_trigger(printed, spare) and not has_trigger(after, spare) {
          expected.push("  That would leave out spare s{spare}")
          break
        }
      }

      expect lines[1..] == expected
    }
  })
}

test "a folder that can't be listed has no old pictures to name"
    with Fs, Disk, FileInfo, FileControl = FakeDisk.new() {
  Fs.files["a/3-cy-orbit.gif"] = []
  expect old_pictures("a", Set()) == ["3-cy-orbit.gif"]
  Fs.denied = ["a"]
  expect old_pictures("a", Set()).is_empty()
}
