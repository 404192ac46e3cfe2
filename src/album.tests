import runtime
import tasks
import ./gif_reader { decode }
import ./hardware { Span, Sweep }

const small = Format { width: 12, height: 15 }

fn ring() -> List<Camera> {
  List.filled_by(8, i => Camera("c", i * 45_000, 0, 0, 0, 0, 9_000))
}

// Each camera's light is later than the one before, by enough to show in its picture.
fn frame_of(camera: Size, instant: Int = 0) -> Frame {
  middle = instant + 20_000 * camera
  sweep = Sweep { top_opens: middle - 3_000, readout: 1_000, exposure: 9_000 }
  Frame { camera, sweep, light: Span { start: middle - 50, end: middle + 50 } }
}

fn picture_from(camera: Size) -> List<u8> {
  var view = View(frame_of(camera), camera * 45_000, 1, 0, small), depths = [0.0; 12]
  var pixels = List.filled(12 * 15, u8(0))
  for y in 0..15 {
    view.draw_row(y, edit pixels[y * 12..(y + 1) * 12], edit depths)
  }

  pixels
}

const kept: List<Size> = [0, 2, 3, 6, 7]

// A picture depends on the time from the instant, and not on the rig's clock.
fn sample() -> Take {
  instant = 260_000_123
  Take { guest: 1, instant, frames: kept.map(camera => frame_of(camera, instant)) }
}

test "the orbit has each remaining camera's picture, in order" {
  var file = List<u8>()
  write_orbit(sample(), ring(), small, bytes => file.extend(bytes))
  expect decode(file).pixels == kept.map(camera => picture_from(camera))
  expect Set.of(decode(file).pixels).size == kept.size
}

test "an orbit loops, in about 2.5 s unless it has over 125 frames, and holds them all alike" {
  (frame_count, hold) = each((2, 125), (18, 14), (84, 3), (125, 2), (126, 2), (251, 2))
  shot = Take { guest: 0, instant: 0, frames: List.filled(frame_count, frame_of(0)) }
  var file = List<u8>()
  write_orbit(shot, ring(), Format { width: 2, height: 2 }, bytes => file.extend(bytes))
  orbit = decode(file)
  expect orbit.holds == List.filled(frame_count, hold)
  expect orbit.loops_forever and orbit.palette == colors.palette
}

test "the sheet has them from left to right and top to bottom, and then black" {
  layout = sheet_layout(kept.size, small) else panic("five small frames fit")
  var file = List<u8>()
  write_sheet(sample(), ring(), small, layout, bytes => file.extend(bytes))
  sheet = decode(file)
  expect (sheet.width, sheet.height, sheet.pixels.size) == (36, 30, 1)
  expect sheet.palette == colors.palette
  for cell in 0..6 {
    found = List.filled_by(12 * 15, i => {
      sheet.pixels[0][(cell / 3 * 15 + i / 12) * 36 + cell % 3 * 12 + i % 12]
    })

    expect found == if cell < 5 { picture_from(kept[cell]) } else { List.filled(180, colors.black) }
  }
}

test "a sheet has room for every frame, and no empty line" (extra: u16) {
  count = Int(extra) + 1
  layout = sheet_layout(count, small) else panic("65,536 small frames fit")
  columns = layout.width / 12
  expect columns * (layout.height / 15 - 1) < count <= columns * (layout.height / 15)
}

expect sheet_layout(1, Format { width: 65_535, height: 65_535 }) is not none
expect sheet_layout(2, Format { width: 32_768, height: 2 }) is none
expect sheet_layout(3, Format { width: 2, height: 32_768 }) is none

test "a picture's name is digits, a dash, a jump's name, and one of two endings" {
  (number, is_number) = each(
    ("1", true),
    ("0", true),
    ("007", true),
    ("99999999999999999999999", true),
    ("", false),
    ("+1", false),
    ("1a", false),
    (".1", false),
    ("\u{663}", false),
  )

  (name, is_name) = each(
    ("a", true),
    ("-", true),
    ("2-Best_man-orbit", true),
    ("", false),
    ("my guest", false),
    ("a.b", false),
    ("zo\u{eb}", false),
    ("a\n", false),
  )

  (ending, is_ending) = each(
    ("-orbit.gif", true),
    ("-sheet.gif", true),
    ("_orbit.gif", false),
    ("-orbit.GIF", false),
    ("-sheet.gif~", false),
    ("-orbit", false),
  )

  expect is_picture_name("{number}-{name}{ending}") == (is_number and is_name and is_ending)
}

expect not is_picture_name(each("1-orbit.gif", "-orbit.gif", ""))
expect Picture.orbit.file_name(0, "bride") == "1-bride-orbit.gif"
expect Picture.sheet.file_name(9, "best-man") == "10-best-man-sheet.gif"

test "every name that's given to a picture is known as one" (picture: Picture, guest: Size) {
  expect is_picture_name(picture.file_name(guest, each("a", "-", "2-Best_man-orbit")))
}

// One frame has 480 KB of pixels, and the sheet six times that.
test "both pictures are made in less memory than one frame takes" {
  set_time_limit(120s)
  tall = Format { width: 60, height: 8_000 }
  layout = sheet_layout(kept.size, tall) else panic("five tall frames fit")
  size = tasks.isolated(limits: tasks.Limits { memory: 400_000 }, () => {
    var written = 0
    write_orbit(sample(), ring(), tall, bytes => written += bytes.size)
    write_sheet(sample(), ring(), tall, layout, bytes => written += bytes.size)
    written
  })

  expect size > 10_000
}

fn memory_left() -> Int {
  runtime.read(:memory_left) else panic("the task has a limit")
}

// The most memory that's held whenever a piece of the file is passed on.
fn memory_held(picture: Picture, frame_count: Size, format: Format) -> Int {
  shot = Take { guest: 1, instant: 0, frames: List.filled_by(frame_count, i => frame_of(i % 8)) }
  cameras = ring()
  tasks.isolated(limits: tasks.Limits { memory: 100_000_000 }, () => {
    at_first = memory_left()
    var least = at_first
    match picture {
      :orbit => write_orbit(shot, cameras, format, _ => least = min(least, memory_left()))
      :sheet => {
        layout = sheet_layout(frame_count, format) else panic("the test's frames fit")
        write_sheet(shot, cameras, format, layout, _ => least = min(least, memory_left()))
      }
    }

    at_first - least
  })
}

// These hold no pixels, and are the same at any size. They were measured as 27 KB and 90 KB.
const outlines_bytes = 32_000
const other_bytes = 110_000

// Wide frames show a single row too many, as that's more than the allowances leave spare. Tall
// frames show memory that grows with the rows drawn, and many frames what's kept of each.
test "a picture holds one row of pixels for each camera that's being drawn, and one of depths" {
  set_time_limit(120s)
  (picture, frame_count, side_by_side, width, height) = each(
    (Picture.orbit, 2, 1, 65_535, 6),
    (:orbit, 1, 1, 60, 4_000),
    (:orbit, 100, 1, 600, 3),
    (:sheet, 1, 1, 65_535, 6),
    (:sheet, 4, 2, 32_767, 4),
    (:sheet, 2, 2, 30, 4_000),
    (:sheet, 100, 10, 600, 3),
  )

  rows = side_by_side * width + 8 * width
  held = memory_held(picture, frame_count, Format { width, height })
  expect rows <= held <= rows + side_by_side * outlines_bytes + other_bytes
}
