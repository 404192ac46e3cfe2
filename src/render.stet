// Draws what a camera saw, one row at a time. A row shows the scene as it was while that row was
// both open and lit, so a mistimed shutter leaves a dark band, as a real one does.
import math
import ./colors { Material, pixel }
import ./hardware { Angle, Side, Span }
import ./scene { Ball, Shape }
import ./shoot { Frame }

// These are in meters. Every camera is level, and looks at the middle of the room.
const ring_radius = 3.6
const lens_height = 1.45
const room_radius = 5.7
const nearest_visible = 1.0
const tile_size = 0.6

// With a prime number, evenly spaced cameras seldom see the same folds, so the curtain moves too.
const curtain_folds = 43.0

pub data Format { width: Side, height: Side }

// A camera's place on the ring, and how it maps the room to pixels. `focal` is in pixels.
data Lens { angle: F64, sin: F64, cos: F64, focal: F64, middle: F64, horizon: F64 }

fn Lens.new(angle: Angle, format: Format) -> Lens {
  radians = (F64(angle) / 1000.0).to_radians()
  focal = 1.2 * min(F64(format.height), 1.25 * F64(format.width))
  Lens {
    angle: radians,
    sin: radians.sin(),
    cos: radians.cos(),
    focal,
    middle: F64(format.width - 1) / 2.0,
    horizon: F64(format.height - 1) / 2.0 - 0.03 * focal,
  }
}

// A ball as it appears in the picture. `depth` is in meters, and the rest in pixels.
data Disc { x: F64, y: F64, radius: F64, depth: F64 }

fn Lens.project(self, ball: Ball) -> Disc? {
  point = scene.turned(ball.center, -@sin, @cos)
  depth = ring_radius - point.z
  if depth < nearest_visible { return none }

  scale = @focal / depth
  y = @horizon + (lens_height - point.y) * scale
  Disc { x: @middle + point.x * scale, y, radius: ball.radius * scale, depth }
}

// A shape as it appears in the picture, with the edges of a box around it.
data Outline {
  from: Disc,
  to: Disc,
  material: Material,
  left: F64,
  right: F64,
  top: F64,
  bottom: F64,
}

fn Lens.outline(self, shape: Shape) -> Outline? {
  from = try @project(shape.from)
  to = try @project(shape.to)
  Outline {
    from,
    to,
    material: shape.material,
    left: min(from.x - from.radius, to.x - to.radius),
    right: max(from.x + from.radius, to.x + to.radius),
    top: min(from.y - from.radius, to.y - to.radius),
    bottom: max(from.y + from.radius, to.y + to.radius),
  }
}

data Hit { depth: F64, brightness: F64 }

fn mix(from: F64, to: F64, share: F64) -> F64 { from + (to - from) * share }

// Treats the shape as the ball on its axis that's nearest to the pixel.
fn Outline.hit(self, x: F64, y: F64, focal: F64) -> Hit? {
  (run, rise) = (@to.x - @from.x, @to.y - @from.y)
  length_squared = run * run + rise * rise
  along = (x - @from.x) * run + (y - @from.y) * rise
  share = if length_squared > 0.0 { (along / length_squared).clamp(0.0, 1.0) } else { 0.0 }

  radius = mix(@from.radius, @to.radius, share)
  right = (x - mix(@from.x, @to.x, share)) / radius
  down = (y - mix(@from.y, @to.y, share)) / radius
  facing_squared = 1.0 - right * right - down * down
  if facing_squared <= 0.0 { return none }

  // The flash is above the camera, and a little to its left.
  facing = facing_squared.sqrt()
  lit = max(0.8 * facing - 0.5 * down - 0.33 * right, 0.0)
  depth = mix(@from.depth, @to.depth, share)
  Hit { depth: depth - facing * radius * depth / focal, brightness: 0.45 + 0.58 * lit }
}

// The room behind the shapes: a tiled floor with a pool of light on it, and a curtain.
fn Lens.backdrop(self, x: F64, y: F64, gain: F64) -> u8 {
  across = (x - @middle) / @focal
  down = (y - @horizon) / @focal
  if down > 0.0 {
    depth = lens_height / down
    (side, near) = (across * depth, ring_radius - depth)
    distance_squared = side * side + near * near
    if distance_squared < room_radius * room_radius {
      column = ((side * @cos + near * @sin) / tile_size).floor()
      row = ((near * @cos - side * @sin) / tile_size).floor()
      half = (column + row) / 2.0
      shadow = min(0.5 + 1.6 * distance_squared, 1.0)
      tile: Material = if half == half.floor() { :pale_tile } else { :dark_tile }
      return pixel(tile, gain * shadow / (1.05 + 0.11 * distance_squared))
    }
  }

  // The curtain is nearly flat across one picture.
  phase = curtain_folds * (@angle - across * (ring_radius + room_radius) / room_radius) / math.tau
  fold = (2.0 * (phase - phase.floor()) - 1.0).abs()

  // It fades upward and outward, but never to black, which would look like a mistimed shutter.
  glow = max(0.5 - 0.5 * across * across + 0.45 * down, 0.2)
  pixel(:curtain, gain * (glow + 0.25 * fold))
}

// Draws one frame. It keeps the outlines of the scene at the time of the last row, and no pixels.
pub type View {
  frame: Frame,
  guest: Size,
  instant: Int,
  height: Side,
  lens: Lens,
  posed_at: Int? = none,
  outlines: List<Outline> = [],
}

pub fn View.new(frame: Frame, angle: Angle, guest: Size, instant: Int, format: Format) -> View {
  View { frame, guest, instant, height: format.height, lens: Lens(angle, format) }
}

// When a row is both open and lit.
fn lit_span(frame: Frame, y: Int, height: Side) -> Span {
  require 0 <= y < height
  claim if frame.has_no_dark_band() { result == frame.light }

  frame.sweep.row_span(y, height).intersect(frame.light)
}

fn View.pose(edit self, time: Int) {
  if @posed_at == time { return }
  shapes = scene.at(@guest, F64(time - @instant) / 1e6)
  @outlines = shapes.filter_map(shape => @lens.outline(shape))
  @posed_at = time
}

// `depths` is scratch space, which views can share.
pub fn View.draw_row(edit self, y: Int, edit row: [u8], edit depths: [F64]) {
  require 0 <= y < @height, depths.size == row.size

  lit = lit_span(@frame, y, @height)
  if lit.length() <= 0 {
    row.fill(colors.black)
    return
  }

  @pose(lit.middle())
  gain = F64(lit.length()) / F64(@frame.light.length())
  for x, edit value in row { value = @lens.backdrop(F64(x), F64(y), gain) }

  depths.fill(F64.infinity())
  for outline in @outlines {
    if not outline.top <= F64(y) <= outline.bottom { continue }
    first = outline.left.to_int_clamped(0, row.size)
    for x in first..(outline.right + 1.0).to_int_clamped(0, row.size) {
      hit = outline.hit(F64(x), F64(y), @lens.focal) else continue
      if hit.depth < depths[x] {
        depths[x] = hit.depth
        row[x] = pixel(outline.material, gain * hit.brightness)
      }
    }
  }
}
