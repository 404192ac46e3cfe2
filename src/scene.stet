// What the cameras look at: a guest who leaps and twirls in a burst of confetti.
//
// Lengths are in meters. The guest is at the middle of the floor, y is up, and the camera at angle
// 0 looks from +z. Time is in seconds from the top of the jump, when the guest faces that camera.
import math { pi, tau }
import random
import vectors { Vec3, vec3 }
import ./colors { Material }

pub type Point = Vec3<F64>

pub data Ball { center: Point, radius: F64 }

// Everything is made of these: two balls, and the taper that joins them.
pub data Shape { from: Ball, to: Ball, material: Material }

const gravity = 9.81
const leap_height = 0.5
const turns_per_second = 0.8
const skirt_pleats = 16
const confetti_count = 90
const bulb_count = 120

fn ball(x: F64, y: F64, z: F64, radius: F64) -> Ball { Ball { center: vec3(x, y, z), radius } }

fn sphere(at: Ball, material: Material) -> Shape { Shape { from: at, to: at, material } }

// Turns a point about the middle of the floor.
pub fn turned(point: Point, sin: F64, cos: F64) -> Point {
  vec3(point.x * cos + point.z * sin, point.y, point.z * cos - point.x * sin)
}

// Guests take turns at these looks. `kick` is how far the legs spread, in radians.
data Look { dress: Material, skin: Material, hair: Material, kick: F64 }

const looks = [
  Look { dress: :ivory, skin: :fair_skin, hair: :red_hair, kick: 0.55 },
  Look { dress: :rose, skin: :brown_skin, hair: :dark_hair, kick: 0.95 },
  Look { dress: :teal, skin: :fair_skin, hair: :dark_hair, kick: 0.3 },
]

// Returns the end of a bone that swings `out` to the side from straight down, and then `back`.
fn bone_end(joint: Ball, length: F64, out: F64, back: F64, radius: F64) -> Ball {
  direction = vec3(out.sin(), -out.cos() * back.cos(), -out.cos() * back.sin())
  Ball { center: joint.center + direction.scale(length), radius }
}

fn add_head(edit shapes: List<Shape>, look: Look, joy: F64) {
  shapes.push(Shape {
    from: ball(0, 1.36, 0, 0.045),
    to: ball(0, 1.5, 0, 0.04),
    material: look.skin,
  })

  shapes.push(sphere(ball(0, 1.59, 0.01, 0.135), look.skin))
  shapes.push(sphere(ball(0, 1.62, -0.035, 0.145), look.hair))

  // The ponytail flies up from its band, and falls away at the tip.
  band = ball(0, 1.7, -0.15, 0.035)
  bend = bone_end(band, 0.15, 0.2 * joy, 0.6 + 1.4 * joy, 0.062)
  tip = bone_end(bend, 0.24, 0.5 * joy, 0.1 + 0.8 * joy, 0.018)
  shapes.push(Shape { from: band, to: bend, material: look.hair })
  shapes.push(Shape { from: bend, to: tip, material: look.hair })

  for side in [-1.0, 1.0] {
    shapes.push(sphere(ball(0.05 * side, 1.61, 0.128, 0.018), :ink))
    shapes.push(Shape {
      from: ball(0, 1.525, 0.124, 0.02),
      to: ball(0.04 * side, 1.542, 0.125, 0.009),
      material: :rose,
    })
  }
}

fn add_limbs(edit shapes: List<Shape>, look: Look, joy: F64, side: F64) {
  shoulder = ball(0.16 * side, 1.36, 0, 0.048)
  elbow = bone_end(shoulder, 0.27, side * (0.2 + 1.9 * joy), 0.5 * side * joy, 0.036)
  hand = bone_end(elbow, 0.27, side * (0.2 + 2.4 * joy), 0.5 * side * joy, 0.032)
  shapes.push(Shape { from: shoulder, to: elbow, material: look.skin })
  shapes.push(Shape { from: elbow, to: hand, material: look.skin })
  if side > 0.0 { add_bouquet(edit shapes, hand.center) }

  // One leg reaches forward, and the other is tucked behind.
  (thigh_back, shin_back) = if side > 0.0 { (0.3, 1.9) } else { (-0.75, -0.3) }
  hip = ball(0.08 * side, 0.9, 0, 0.075)
  knee = bone_end(hip, 0.42, side * look.kick * joy * 0.7, thigh_back * joy, 0.052)
  ankle = bone_end(knee, 0.42, side * look.kick * joy * 0.6, shin_back * joy, 0.035)
  toe = bone_end(ankle, 0.14, 0.0, (shin_back + 1.1) * joy - pi / 2.0, 0.028)
  shapes.push(Shape { from: hip, to: knee, material: look.skin })
  shapes.push(Shape { from: knee, to: ankle, material: look.skin })
  shapes.push(Shape { from: Ball { ..ankle, radius: 0.045 }, to: toe, material: :gold })
}

fn add_bouquet(edit shapes: List<Shape>, hand: Point) {
  top = hand + vec3(0.02, 0.12, 0.0)
  shapes.push(Shape {
    from: Ball { center: hand, radius: 0.015 },
    to: Ball { center: top, radius: 0.055 },
    material: :leaf,
  })

  for i in 0..6 {
    angle = tau * F64(i) / 6.0
    center = top + vec3(0.06 * angle.sin(), 0.05, 0.06 * angle.cos())
    shapes.push(sphere(Ball { center, radius: 0.042 }, if i % 2 == 0 { :rose } else { :gold }))
  }
}

fn add_dress(edit shapes: List<Shape>, look: Look, joy: F64) {
  waist = ball(0, 1.06, 0, 0.095)
  for side in [-1.0, 1.0] {
    shapes.push(Shape { from: waist, to: ball(0.06 * side, 1.3, 0.01, 0.1), material: look.dress })
  }

  for i in 0..skirt_pleats {
    angle = tau * F64(i) / F64(skirt_pleats)
    flare = 0.3 + joy * (0.6 + 0.14 * (3.0 * angle).sin())
    reach = 0.44 * flare.sin()
    hem = ball(reach * angle.sin(), 1.04 - 0.44 * flare.cos(), reach * angle.cos(), 0.085)
    top = ball(0.05 * angle.sin(), 1.04, 0.05 * angle.cos(), 0.05)
    shapes.push(Shape { from: top, to: hem, material: look.dress })
  }
}

// How far the guest is off the floor.
fn lift(time: F64) -> F64 { max(leap_height - gravity * time * time / 2.0, 0.0) }

fn figure(guest: Size, time: F64) -> List<Shape> {
  look = looks[guest % looks.size]
  joy = lift(time) / leap_height  // The pose opens from 0 on the floor to 1 at the top.
  var shapes = List<Shape>()
  add_head(edit shapes, look, joy)
  add_dress(edit shapes, look, joy)
  for side in [-1.0, 1.0] { add_limbs(edit shapes, look, joy, side) }

  twirl = tau * turns_per_second * time
  up = vec3(0.0, lift(time), 0.0)
  for edit shape in shapes {
    shape.from.center = turned(shape.from.center, twirl.sin(), twirl.cos()) + up
    shape.to.center = turned(shape.to.center, twirl.sin(), twirl.cos()) + up
  }

  shapes
}

const confetti_colors: [Material; 4] = [:gold, :rose, :teal, :ivory]

fn add_confetti(edit shapes: List<Shape>, guest: Size, time: F64) {
  var rng = random.new(guest)
  for i in 0..confetti_count {
    angle = tau * rng.float()
    reach = (0.55 + 0.75 * rng.float()) * (1.0 + time)
    height = 0.5 + 2.1 * rng.float() - time
    from = ball(reach * angle.sin(), height, reach * angle.cos(), 0.012)
    to = bone_end(from, 0.035, tau * rng.float() + 20.0 * time, tau * rng.float(), 0.012)
    shapes.push(Shape { from, to, material: confetti_colors[i % confetti_colors.size] })
  }
}

// A string of bulbs hangs in loops around the room, behind the cameras.
fn add_bulbs(edit shapes: List<Shape>) {
  for i in 0..bulb_count {
    angle = tau * F64(i) / F64(bulb_count)
    height = 3.4 - 0.5 * (6.0 * angle).sin().abs()
    shapes.push(sphere(ball(5.5 * angle.sin(), height, 5.5 * angle.cos(), 0.045), :gold))
  }
}

// `guest` is the jump's position in the timetable.
pub fn at(guest: Size, time: F64) -> List<Shape> {
  var shapes = figure(guest, time)
  add_confetti(edit shapes, guest, time)
  add_bulbs(edit shapes)
  shapes
}
