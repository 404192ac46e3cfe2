const flash_timings = "delay=80us jitter=5us duration=1ms recharge=2s"
const flash_line = "flash key {flash_timings}\n"
const camera_timings = "delay=50ms jitter=0.2ms readout=4ms exposure=8ms"

test "reads every setting, past comments and blank lines" {
  text =
    "# a booth\r\n\n{flash_line}camera a flash=key angle=22.5 {camera_timings} # ok\njump jo at=3s"
  expect parse(text) == Booth {
    flashes: [Flash("key", 80, 5, 1_000, 2_000_000)],
    cameras: [Camera("a", 22_500, 0, 50_000, 200, 4_000, 8_000)],
    jumps: [Jump { name: "jo", due: 3_000_000 }],
  }
}

test "cameras go in order of angle and jumps in order of time, with ties as in the file" {
  var text: Text = flash_line
  for (name, number) in [("c", 300), ("z", 90), ("b", 90), ("d", 5)] {
    text.add("camera {name} angle={number} flash=key {camera_timings}\njump {name} at={number}s\n")
  }

  booth = parse(text)
  expect booth.cameras.map(camera => camera.name) == ["d", "z", "b", "c"]
  expect booth.jumps.map(jump => jump.name) == ["d", "z", "b", "c"]
}

fn flash_settings(n: [DeviceTime; 4]) -> Text {
  "recharge={n[3]}us delay={n[0]}us duration={max(n[2], 1)}us jitter={n[1]}us\n"
}

// With so few, cameras often share an angle, and jumps a time.
type Quarter = Int where 0 <= it <= 3

type Line =
  | flash([DeviceTime; 4])
  | spare(u8, [DeviceTime; 4])
  | camera(Quarter, u8, u8?, [DeviceTime; 4])
  | jump(Quarter)
  | comment

test "a file of any lines reads back as it was written" (
  first: [DeviceTime; 4],
  lines: List<Line>,
) {
  var text = "", flashes = List<Flash>(), flash_positions = List<Size>()
  var cameras_at = List.filled(4, List<Camera>()), jumps_at = List.filled(4, List<Jump>())
  for number, line in [Line.flash(first)] + lines {
    match line {
      :flash(n) => {
        name = "f{flashes.size}"
        text.add("flash {name} {flash_settings(n)}")
        flash_positions.push(flashes.size)
        flashes.push(Flash(name, n[0], n[1], max(n[2], 1), n[3]))
      }
      :spare(choice, n) => {
        flash = flash_positions[Int(choice) % flash_positions.size]
        text.add("spare s{number} for=f{flash} {flash_settings(n)}")
        flashes.push(Flash("s{number}", n[0], n[1], max(n[2], 1), n[3], spare_for: flash))
      }
      :camera(quarter, choice, other_choice, n) => {
        flash = flash_positions[Int(choice) % flash_positions.size]
        text.add("camera c{number} exposure={max(n[3], 1)}us readout={n[2]}us flash=f{flash} ")
        fallback = other_choice.map(other => flash_positions[Int(other) % flash_positions.size])
        if fallback is some(other) and other != flash { text.add("fallback=f{other} ") }
        text.add("jitter={n[1]}us angle={90 * quarter} delay={n[0]}us\n")
        cameras_at[quarter].push(
          Camera(
            "c{number}",
            90_000 * quarter,
            flash,
            n[0],
            n[1],
            n[2],
            max(n[3], 1),
            if fallback == flash { none } else { fallback },
          )
        )
      }
      :jump(quarter) => {
        name = "j{number % 3}"  // Jumps can share a name.
        text.add("\tjump {name} at={quarter}s\r\n")
        jumps_at[quarter].push(Jump { name, due: 1_000_000 * quarter })
      }
      :comment => text.add("# camera c{number} angle=0 flash=f0 {camera_timings}\n\n")
    }
  }

  expect parse(text) == Booth { flashes, cameras: cameras_at.join([]), jumps: jumps_at.join([]) }
}

expect parse("\u{feff}{flash_line}") == parse(flash_line)

table LineEnd | text: Str {
  lf          | "\n"
  cr_lf       | "\r\n"
  cr_cr_lf    | "\r\r\n"
  cr          | "\r"
  lf_cr       | "\n\r"
}

table Wording    | text: Str {
  jump           | "jump j at=1s"
  commented_jump | "jump j at=1s # note"
  comment        | "# note"
  space          | " "
  nothing        | ""
}

test "however its lines end, a file gives every jump that it shows, or its first stray CR's line" (
  lines: List<(Wording, LineEnd)>,
) {
  // Most long files have a stray CR, so every shorter one is tried too.
  var text = "", jump_count = 0, stray_line: Int? = none
  for (wording, end) in lines {
    if stray_line is none and wording is not :nothing and text.ends_with("\r") {
      stray_line = text.count("\n") + 1
    }

    text.add("{wording.text}{end.text}")
    if wording is :jump | :commented_jump { jump_count += 1 }
    if stray_line is some(line_number) {
      expect parse(text) fails Mistake(mistake)
        and mistake.line_number == line_number
        and mistake.message.contains("CR")
    } else {
      expect parse(text).jumps.size == jump_count
    }
  }
}

// The message for a mistake on this line. It follows flashes key and fill, fill's spare two and
// camera a, and comes before flash later.
fn complaint(line: Str) -> Text {
  text = """
    flash key {flash_timings}
    flash fill {flash_timings}
    spare two for=fill {flash_timings}
    camera a angle=0 flash=key {camera_timings}
    {line}
    flash later {flash_timings}
    """

  _ = parse(text) catch mistake {
    expect mistake.line_number == 5
    return mistake.message
  }

  "none"
}

test "each mistake is explained, with its line" {
  expect complaint("lamp x") == "a line has to start with flash, spare, camera or jump"
  expect complaint(each("jump", "jump at=1s", "jump ../x at=1s"))
    == "the second word has to be a name, of A-Z a-z 0-9 - _"
  expect complaint("jump x 1s") == "expected KEY=VALUE, but found 1s"
  expect complaint("jump x") == "at is missing"
  expect complaint("jump x at=1s at=2s") == "at is given twice"
  expect complaint("jump x at=1s height=2") == "a jump has no setting height"
  expect complaint("jump x at=1").starts_with("at has to be a time in whole microseconds")
  expect complaint(each("jump x at=-1s", "jump x at=31536001s")) == "at has to be from 0s to a year"
  expect complaint(flash_line) == "two flashes are named key"
  expect complaint("flash x delay=3601s") == "delay has to be from 0us to 3600s"
  expect complaint("flash x delay=0s jitter=0s duration=0s")
    == "duration has to be from 1us to 3600s"
  expect complaint("camera a") == "two cameras are named a"
  expect complaint("camera b angle=360") == "angle has to be from 0 to 359.999 degrees"
  expect complaint("camera b angle=1 flash=rim") == "no flash named rim comes before this line"
}

test "a spare needs an earlier flash and a name of its own, and nothing can name it" {
  (line, message) = each(
    ("spare x {flash_timings}", "for is missing"),
    ("spare x for=x {flash_timings}", "no flash named x comes before this line"),
    ("spare x for=later {flash_timings}", "no flash named later comes before this line"),
    ("spare x for=two {flash_timings}", "two is a spare, not a flash"),
    ("camera x angle=0 flash=two {camera_timings}", "two is a spare, not a flash"),
    ("spare key for=key {flash_timings}", "two flashes or spares are named key"),
    ("spare two for=key {flash_timings}", "two flashes or spares are named two"),
    ("spare two for=fill {flash_timings}", "two flashes or spares are named two"),
    ("flash two {flash_timings}", "two flashes or spares are named two"),
    ("spare x for=key delay=0s jitter=0s duration=0s", "duration has to be from 1us to 3600s"),
    ("spare x for=key {flash_timings} angle=0", "a spare has no setting angle"),
    ("flash x for=key {flash_timings}", "a flash has no setting for"),
  )

  expect complaint(line) == message
}

test "a fallback is an earlier flash, other than the camera's own" {
  camera = "camera x angle=0 flash=key {camera_timings}"
  (line, message) = each(
    ("{camera} fallback=key", "fallback can't be the camera's own flash"),
    ("{camera} fallback=two", "two is a spare, not a flash"),
    ("{camera} fallback=later", "no flash named later comes before this line"),
    ("{camera} fallback=", "no flash named  comes before this line"),
    ("{camera} fallback=fill fallback=fill", "fallback is given twice"),
    ("camera x angle=0 fallback=fill {camera_timings}", "flash is missing"),
    ("flash x fallback=fill {flash_timings}", "a flash has no setting fallback"),
    ("spare x for=key fallback=fill {flash_timings}", "a spare has no setting fallback"),
  )

  expect complaint(line) == message
}

const wedding: [u8] = embed "../examples/wedding.booth"

test "a damaged file is read or refused" (position: u16, new_byte: u8?) {
  var bytes = copy wedding
  index = Int(position) % bytes.size
  if new_byte is some(byte) { bytes[index] = byte } else { bytes.truncate(index) }
  booth = parse(bytes.utf8_lossy()) catch _ { return }
  expect booth.cameras.all(camera => camera.flash < booth.flashes.size)
}
