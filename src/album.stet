// Makes the two pictures of a jump: an animation that circles it, and a sheet of all its frames.
import ./booth
import ./colors
import ./gif { Layout }
import ./hardware { Camera, Side }
import ./render { Format, View }
import ./shoot { Frame }

// One jump's frames, in order around the ring. `guest` is the jump's position in the timetable.
pub data Take { guest: Size, instant: Int, frames: List<Frame> }

fn Take.view(self, index: Int, cameras: [Camera], format: Format) -> View {
  frame = @frames[index]
  View(frame, cameras[frame.camera].angle, @guest, @instant, format)
}

pub table Picture | ending: Str {
  orbit           | "-orbit.gif"
  sheet           | "-sheet.gif"
}

// Such as 1-bride-orbit.gif, for the first jump in the timetable.
pub fn Picture.file_name(self, guest: Size, jump_name: Str) -> Text {
  "{guest + 1}-{jump_name}{@ending}"
}

// Whether a file's name has the form that `file_name` gives, with any digits for the number.
pub fn is_picture_name(file_name: Str) -> Bool {
  Picture.all.any(picture => {
    stem = file_name.strip_suffix(picture.ending) else return false
    (number, some(name)) = stem.cut('-') else return false
    not number.is_empty() and number.bytes.all(byte => byte.is_digit()) and booth.is_name(name)
  })
}

// In hundredths of a second. Browsers slow down any picture that's held for less than 2.
const orbit_time = 250
const least_hold = 2

// How long to show each frame. A GIF can only do that to the nearest hundredth of a second.
fn hold_time(frame_count: Size) -> u16 {
  require frame_count > 0
  claim result >= 2
  claim if frame_count <= 125 { 200 <= result * frame_count <= 300 } else { result == 2 }

  u16(max((orbit_time + frame_count / 2) / frame_count, least_hold))
}

pub fn write_orbit<E>(shot: Take, cameras: [Camera], format: Format, add: fn([u8]) fails E)
    fails E {
  require not shot.frames.is_empty()

  hold = hold_time(shot.frames.size)
  layout = Layout { width: format.width, height: format.height, pictures: shot.frames.size, hold }
  var view = shot.view(0, cameras, format), depths = List.filled(format.width, 0.0)
  gif.write(layout, colors.palette, add, (picture, y, edit row) => {
    if y == 0 { view = shot.view(picture, cameras, format) }
    view.draw_row(y, edit row, edit depths)
  })
}

// Lays frames out like the words on a page, in a grid that's about square. Returns none if that's
// too large for a GIF.
pub fn sheet_layout(frame_count: Size, format: Format) -> Layout? {
  require frame_count > 0

  columns = (frame_count - 1).isqrt() + 1
  width = try Side.of(columns * format.width)
  height = try Side.of(frame_count.ceil_div(columns) * format.height)
  Layout { width, height, pictures: 1 }
}

// A row of the sheet is one row from each of the cameras that are side by side there.
pub fn write_sheet<E>(
  shot: Take,
  cameras: [Camera],
  format: Format,
  layout: Layout,
  add: fn([u8]) fails E,
) fails E {
  columns = layout.width / format.width
  var views = List<View>(), depths = List.filled(format.width, 0.0)
  gif.write(layout, colors.palette, add, (_, y, edit row) => {
    if y % format.height == 0 {
      first = y / format.height * columns
      count = min(columns, shot.frames.size - first)
      views = List.filled_by(count, i => shot.view(first + i, cameras, format))
      row.fill(colors.black)  // The last line of frames may be short.
    }

    for column, edit view in views {
      left = column * format.width
      view.draw_row(y % format.height, edit row[left..left + format.width], edit depths)
    }
  })
}
