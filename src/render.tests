import vectors { vec3 }
import ./hardware { Sweep }

const small = Format { width: 24, height: 31 }

// The rows open 1 ms apart from `top_opens`, for 40 ms each.
fn frame_of(top_opens: Int, light: Span = Span { start: -500, end: 500 }) -> Frame {
  Frame { camera: 0, sweep: Sweep { top_opens, readout: 30_000, exposure: 40_000 }, light }
}

fn picture(frame: Frame, angle: Angle = 0, format: Format = small) -> List<List<u8>> {
  var view = View(frame, angle, 0, 0, format), depths = List.filled(format.width, 0.0)
  List.filled_by(format.height, y => {
    var row = List.filled(format.width, u8(0))
    view.draw_row(y, edit row, edit depths)
    row
  })
}

fn dark_rows(rows: [List<u8>]) -> List<Int> {
  List.filled_by(rows.size, y => y).filter(y => rows[y].all(value => value % 16 == 0))
}

test "a shutter that's late loses its bottom rows, and one that's early its top rows" {
  expect dark_rows(picture(frame_of(-35_000))).is_empty()
  expect dark_rows(picture(frame_of(-27_500))) == [28, 29, 30]
  expect dark_rows(picture(frame_of(-41_500))) == [0, 1]
}

test "a tall, well-timed frame has no dark band" {
  tall = Format { width: 100, height: 800 }
  expect dark_rows(picture(frame_of(-35_000), format: tall)).size == 0
}

test "no pixel of a well-timed frame is black, whatever the frame's shape and angle" (
  format: Format,
  angle: Angle,
  guest: Size,
  any_row: u16,
) {
  var view = View(frame_of(-35_000), angle, guest, 0, format)
  var row = List.filled(format.width, u8(0)), depths = List.filled(format.width, 0.0)
  for y in [0, Int(any_row) % format.height, format.height - 1] {
    view.draw_row(y, edit row, edit depths)
    expect row.count(value => value % 16 == 0) == 0
  }
}

test "a row that catches half of the flash is half as bright" {
  whole = picture(frame_of(-35_000))[30]
  half = picture(frame_of(-30_000))[30]
  for x in 0..small.width {
    expect (2 * Int(half[x] % 16) - Int(whole[x] % 16)).abs() <= 1
  }
}

test "a well-timed picture depends on the angle and the flash, and not on the shutter" {
  front = picture(frame_of(-35_000))
  expect picture(frame_of(each(-39_500, -30_500))) == front
  expect picture(frame_of(-35_000), angle: 90_000) != front
  expect picture(frame_of(165_000, Span { start: 199_500, end: 200_500 })) != front
}

// Where a camera sees a ball that's a meter from the middle of the room, toward these degrees.
fn seen_from(angle: Angle, degrees: Int) -> Disc {
  radians = F64(degrees).to_radians()
  ball = Ball { center: vec3(radians.sin(), 1.0, radians.cos()), radius: 0.1 }
  Lens(angle, small).project(ball) else panic("it's in front of every camera")
}

// The plain version below shares the lens, so it can't show a camera in the wrong place.
test "a camera looks from its own place on the ring, with the next one to its right" {
  degrees = each(0, 18, 90, 181, 270, 359)
  facing = seen_from(1_000 * degrees, degrees)
  expect (facing.x - 11.5).abs() < 1e-9 and (facing.depth - (ring_radius - 1.0)).abs() < 1e-9
  expect seen_from(1_000 * degrees, degrees + 18).x > 12.5
}

// Poses the scene for this row, and tries every shape at every pixel.
fn plain_row(lens: Lens, width: Int, y: Int, time: Int, gain: F64) -> List<u8> {
  outlines = scene.at(0, F64(time) / 1e6).filter_map(shape => lens.outline(shape))
  List.filled_by(width, x => {
    var nearest = F64.infinity(), value = lens.backdrop(F64(x), F64(y), gain)
    for outline in outlines {
      if outline.hit(F64(x), F64(y), lens.focal) is some(hit) and hit.depth < nearest {
        nearest = hit.depth
        value = pixel(outline.material, gain * hit.brightness)
      }
    }

    value
  })
}

test "matches a plain version, even in steady light, where each row sees a different moment" {
  angle = each(0, 77_000, 180_000, 301_500)
  format = each(small, Format { width: 2, height: 31 }, Format { width: 70, height: 31 })
  flashed = picture(frame_of(-35_000), angle, format)
  steady = picture(frame_of(-35_000, Span { start: -40_000, end: 40_000 }), angle, format)
  for y in 0..31 {
    expect flashed[y] == plain_row(Lens(angle, format), format.width, y, 0, 1.0)
    expect steady[y] == plain_row(Lens(angle, format), format.width, y, 1_000 * y - 15_000, 0.5)
  }
}
