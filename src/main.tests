// These tests run the real main on a simulated machine.
import system { FakeDisk }
import server/scenarios { CommandResult, read_file_bytes, run_command }
import ./end_to_end/helpers {
  Few, report_on, front_line, key_line, nothing_fits, session, steady_booth, steady_report, wedding,
  with_booth,
}
import ./units

// Times of a few units make near misses common, and the largest unit comes close to the limits.
table Unit | micros: Int {
  tiny     | 1
  usual    | 997
  huge     | 100_000_000
}

data DrawnBooth { unit: Unit, flash: [Few; 3], camera: [Few; 4], fallback: [Few; 3]? }

fn DrawnBooth.exposure(self) -> Text { "{(4 * @camera[3] + 1) * @unit.micros}us" }

fn DrawnBooth.flash_line(self, name: Str, n: [Few; 3]) -> Text {
  unit = @unit.micros
  "flash {name} delay={n[0] * unit}us jitter={n[1] / 2 * unit}us duration={(n[2] + 1) * unit}us recharge=0s"
}

// The camera that's drawn comes second, on the second flash, so another's advice wouldn't pass.
fn DrawnBooth.text(self, exposure: Str) -> Text {
  unit = @unit.micros
  (fill_line, setting) = if @fallback is some(n) {
    (@flash_line("fill", n), "fallback=fill")
  } else {
    ("", "")
  }

  """
    flash spare delay=60us jitter=10us duration=800us recharge=1s
    {@flash_line("key", @flash)}
    {fill_line}
    camera other angle=0 flash=spare delay=50ms jitter=2ms readout=20ms exposure=1ms
    camera drawn angle=9 flash=key {setting} delay={@camera[0] * unit}us jitter={@camera[1] * unit}us readout={@camera[2] * unit}us exposure={exposure}
    """
}

// The line that follows the drawn camera's "Left out" line, or none if it's kept.
fn advice_printed(text: Str, options: Str) -> Text? {
  scenarios.write_file("booth", text)
  result = run_command("booth {options}")
  left_out = result.stdout.cut_text("Left out drawn:").1
  expect result.exit_code == if left_out is none { 0 } else { 1 }
  (try left_out).lines()[1]
}

test "the advised exposure keeps a camera when it's pasted in, and a microsecond less doesn't" (
  drawn: DrawnBooth,
  more_tests: u8,
  seed: Int,
) with scenarios {
  options = "--tests {1 + Int(more_tests)} --seed {seed}"
  with_booth("", () => {
    advice = advice_printed(drawn.text(drawn.exposure()), options) else return
    exposure = advice.cut_text("exposure=").1 else return
    expect advice_printed(drawn.text(exposure), options) is none

    micros = units.parse_time(exposure) else panic("the booth file took it")
    expect advice_printed(drawn.text("{micros - 1}us"), options) is some(again)
      and again.ends_with(" It would fit with exposure={exposure}")
  })
}

test "if more tests can't keep a camera, other seeds and numbers of tests don't" (
  drawn: DrawnBooth,
  more_tests: u8,
  seed: Int,
  other_seed: Int,
) with scenarios {
  text = drawn.text(drawn.exposure())
  with_booth("", () => {
    advice = advice_printed(text, "--tests {1 + Int(more_tests)} --seed {seed}") else return
    if not advice.starts_with("  More tests can't keep it.") { return }
    for tests in [1, 64, 1_000] {
      expect advice_printed(text, "--tests {tests} --seed {other_seed}") is not none
    }
  })
}

// Three flashes, any of which may be too unsteady, their spares, and cameras that often miss them.
data DrawnRing { unit: Unit, flashes: [[Few; 3]; 3], spares: [[Few; 4]; 6], cameras: [[Few; 5]; 4] }

fn DrawnRing.light(self, n: [Few]) -> Text {
  unit = @unit.micros
  "delay={n[0] * unit}us jitter={n[1] / 2 * unit}us duration={(n[2] + 1) * unit}us recharge=0s"
}

// `pasted` is a camera's position, and an exposure to replace its own.
fn DrawnRing.text(self, pasted: (Int, Text)? = none) -> Text {
  unit = @unit.micros
  var text = ""
  for i, n in @flashes { text.add("flash f{i} {@light(n)}\n") }
  for i, n in @spares { text.add("spare s{i} for=f{n[3] % 3} {@light(n)}\n") }
  for i, n in @cameras {
    text.add("camera c{i} angle={(270 + 100 * i) % 360} flash=f{n[0] % 3} ")
    if n[1] % 3 != n[0] % 3 { text.add("fallback=f{n[1] % 3} ") }
    text.add("delay=1ms jitter={n[2] / 3 * unit}us readout={n[3] / 2 * unit}us exposure=")
    text.add(
      if pasted is some((at, time)) and at == i { time } else { "{(3 * n[4] + 1) * unit}us" }
    )
    text.add("\n")
  }

  text
}

// The indented lines under a camera's "Left out" line. There are none if it's kept.
fn advice_lines(printed: Str, camera: Int) -> List<Text> {
  rest = printed.cut_text("\nLeft out c{camera}:").1 else return []
  lines = rest.lines()[1..]
  lines[..lines.find_where(line => not line.starts_with("  ")) else lines.size].map(
    line => "{line}"
  )
}

// The flash that a camera has moved to.
fn moved_to(printed: Str, camera: Int) -> Text? {
  (try printed.cut_text("\nMoved c{camera} to flash ").1).cut(':').0
}

fn has_trigger(printed: Str, spare: Int) -> Bool {
  row = printed.cut_text("\nTriggers").1?.cut_text("\ns{spare} ").1 else panic("it has a row")
  not row.trim_start().starts_with("unused")
}

test "the lines under an advised exposure say just what pasting it in does" (
  ring: DrawnRing,
  more_tests: u8,
  seed: Int,
) with scenarios {
  options = "--tests {1 + Int(more_tests)} --seed {seed}"
  with_booth("", () => {
    printed = report_on(ring.text(), options)
    for camera in 0..ring.cameras.size {
      lines = advice_lines(printed, camera)
      exposure = lines.first()?.cut_text("exposure=").1 else {
        expect lines.size <= 1
        continue
      }

      var expected = List<Text>()
      after = report_on(ring.text((camera, exposure)), options)
      expect advice_lines(after, camera).is_empty()
      if moved_to(after, camera) is some(flash) {
        move = "  That would move it to flash {flash}"
        if lines.get(1)?.cut_text("exposure=").1 is some(longer) {
          own = ring.cameras[camera][0] % 3
          expected.push("{move}. It would stay with flash f{own} at exposure={longer}")
          stays = report_on(ring.text((camera, longer)), options)
          expect advice_lines(stays, camera).is_empty() and moved_to(stays, camera) is none

          micros = units.parse_time(longer) else panic("the booth file took it")
          expect moved_to(report_on(ring.text((camera, "{micros - 1}us")), options), camera)
            == flash
        } else {
          expected.push(move)
          expect moved_to(report_on(ring.text((camera, "3600s")), options), camera) == flash
        }
      }

      for spare in 0..ring.spares.size {
        if has_trigger(printed, spare) and not has_trigger(after, spare) {
          expected.push("  That would leave out spare s{spare}")
          break
        }
      }

      expect lines[1..] == expected
    }
  })
}

test "a folder that can't be listed has no old pictures to name"
    with Fs, Disk, FileInfo, FileControl = FakeDisk.new() {
  Fs.files["a/3-cy-orbit.gif"] = []
  expect old_pictures("a", Set()) == ["3-cy-orbit.gif"]
  Fs.denied = ["a"]
  expect old_pictures("a", Set()).is_empty()
}
