// Follows the advice in drawn booths, and checks that what happens is what it said.
import server/scenarios
import /src/units
import ./helpers { Few, frame_rows, report_on, with_booth }

// A booth's times are a few of these. The largest comes close to the limits.
table Unit | micros: Int {
  tiny     | 1
  usual    | 997
  huge     | 100_000_000
}

type FlashIndex = Int where 0 <= it <= 2
type Exposure = Int where 1 <= it <= 25

data DrawnLight { delay: Few, jitter: Few, duration: Few }
data DrawnSpare { flash: FlashIndex, light: DrawnLight }

// A camera has no fallback if that's its own flash. With no delay drawn, it has one of 1 ms.
data DrawnCamera {
  flash: FlashIndex,
  fallback: FlashIndex,
  delay: Few?,
  jitter: Few,
  readout: Few,
  exposure: Exposure,
}

// Three flashes, any of which may be too unsteady, their spares, and cameras that often miss them.
data DrawnBooth {
  unit: Unit,
  flashes: [DrawnLight; 3],
  spares: [DrawnSpare; 6]?,
  cameras: [DrawnCamera; 4],
}

fn DrawnBooth.time(self, count: Int) -> Text { "{count * @unit.micros}us" }

fn DrawnBooth.light_settings(self, light: DrawnLight) -> Text {
  "delay={@time(light.delay)} jitter={@time(light.jitter / 2)} "
    + "duration={@time(light.duration + 1)} recharge=0s"
}

// `pasted` is a camera's position, and an exposure to replace its own. The cameras' order around
// the ring isn't the file's, so advice that's printed for the wrong one shows.
fn DrawnBooth.text(self, pasted: (Int, Text)? = none) -> Text {
  var text = ""
  for i, flash in @flashes { text.add("flash f{i} {@light_settings(flash)}\n") }
  if @spares is some(spares) {
    for i, spare in spares {
      text.add("spare s{i} for=f{spare.flash} {@light_settings(spare.light)}\n")
    }
  }

  for i, camera in @cameras {
    delay = camera.delay.map(count => @time(count)) else "1ms"
    exposure = if pasted is some((at, time)) and at == i { time } else { @time(camera.exposure) }
    text.add("camera c{i} angle={(270 + 100 * i) % 360} flash=f{camera.flash} ")
    if camera.fallback != camera.flash { text.add("fallback=f{camera.fallback} ") }
    text.add("delay={delay} jitter={@time(camera.jitter)} readout={@time(camera.readout)} ")
    text.add("exposure={exposure}\n")
  }

  text
}

data DrawnOptions { more_tests: u8, seed: Int }

fn DrawnOptions.text(self) -> Text { "--tests {1 + Int(@more_tests)} --seed {@seed}" }

// The indented lines under a camera's "Left out" line. There are none exactly if it gives a frame.
fn advice_lines(printed: Str, camera: Int) -> List<Text> {
  left_out = printed.cut_text("\nLeft out c{camera}:").1
  expect (left_out is none) == frame_rows(printed).any(row => row.starts_with("c{camera} "))
  rest = left_out else return []
  lines = rest.lines()[1..]
  count = lines.find_where(line => not line.starts_with("  ")) else lines.size
  expect count > 0
  lines[..count].map(line => "{line}")
}

fn exposure_in(line: Str) -> Text? { try line.cut_text("exposure=").1 }

fn microsecond_less(time: Str) -> Text {
  micros = units.parse_time(time) else panic("the booth file took it")
  "{micros - 1}us"
}

// The flash that a camera has moved to.
fn moved_to(printed: Str, camera: Int) -> Text? {
  (try printed.cut_text("\nMoved c{camera} to flash ").1).cut(':').0
}

fn has_trigger(printed: Str, spare: Int) -> Bool {
  row = printed.cut_text("\nTriggers").1?.cut_text("\ns{spare} ").1 else panic("it has a row")
  not row.trim_start().starts_with("unused")
}

test "the advised exposure keeps a camera when it's pasted in, and a microsecond less doesn't" (
  booth: DrawnBooth,
  drawn_options: DrawnOptions,
) with scenarios {
  options = drawn_options.text()
  with_booth("", () => {
    printed = report_on(booth.text(), options)
    for camera in 0..booth.cameras.size {
      advice = advice_lines(printed, camera).first() else continue
      exposure = exposure_in(advice) else continue
      expect advice_lines(report_on(booth.text((camera, exposure)), options), camera).is_empty()

      too_short = report_on(booth.text((camera, microsecond_less(exposure))), options)
      expect advice_lines(too_short, camera).first() is some(again)
        and again.ends_with(" It would fit with exposure={exposure}")
    }
  })
}

test "if more tests can't keep a camera, other seeds and numbers of tests don't" (
  booth: DrawnBooth,
  options: DrawnOptions,
  other_seed: Int,
) with scenarios {
  with_booth("", () => {
    printed = report_on(booth.text(), options.text())
    for tests in [1, 64, 1_000] {
      again = report_on(booth.text(), "--tests {tests} --seed {other_seed}")
      for camera in 0..booth.cameras.size {
        advice = advice_lines(printed, camera).first() else continue
        if advice.starts_with("  More tests can't keep it.") {
          expect not advice_lines(again, camera).is_empty()
        }
      }
    }
  })
}

test "the lines under an advised exposure say just what pasting it in does" (
  booth: DrawnBooth,
  drawn_options: DrawnOptions,
) with scenarios {
  options = drawn_options.text()
  with_booth("", () => {
    printed = report_on(booth.text(), options)
    for camera in 0..booth.cameras.size {
      lines = advice_lines(printed, camera)
      exposure = exposure_in(lines.first() else "") else {
        expect lines.size <= 1
        continue
      }

      var expected = List<Text>()
      after = report_on(booth.text((camera, exposure)), options)
      expect advice_lines(after, camera).is_empty()
      if moved_to(after, camera) is some(flash) {
        move = "  That would move it to flash {flash}"
        if exposure_in(lines.get(1) else "") is some(longer) {
          own = booth.cameras[camera].flash
          expected.push("{move}. It would stay with flash f{own} at exposure={longer}")
          stays = report_on(booth.text((camera, longer)), options)
          expect advice_lines(stays, camera).is_empty() and moved_to(stays, camera) is none

          too_short = report_on(booth.text((camera, microsecond_less(longer))), options)
          expect moved_to(too_short, camera) == flash
        } else {
          expected.push(move)
          expect moved_to(report_on(booth.text((camera, "3600s")), options), camera) == flash
        }
      }

      for spare in 0..(booth.spares?.size else 0) {
        if has_trigger(printed, spare) and not has_trigger(after, spare) {
          expected.push("  That would leave out spare s{spare}")
          break
        }
      }

      expect lines[1..] == expected
    }
  })
}
