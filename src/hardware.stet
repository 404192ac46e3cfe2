// The simulated cameras and flashes. Every time is in microseconds.
//
// A device's delay and a camera's readout time are private to this module, so the rest of the
// program can only learn them by measuring. Whoever triggers a device has to prove that it's ready.
// Tests aren't held to that, so a device that's triggered too soon also panics.
import random

// An hour is far beyond any real device, and keeps every sum of times well inside an Int.
pub const max_device_time = 3_600_000_000

pub type DeviceTime = Int where 0 <= it <= max_device_time

// The time from `start` up to, but not including, `end`.
pub data Span { start: Int, end: Int }

pub fn Span.length(self) -> Int { @end - @start }

pub fn Span.middle(self) -> Int { @start + @length() / 2 }

pub fn Span.covers(self, other: Span) -> Bool { @start <= other.start and other.end <= @end }

// If the spans don't meet, the result ends before it starts.
pub fn Span.intersect(self, other: Span) -> Span {
  Span { start: max(@start, other.start), end: min(@end, other.end) }
}

// A flash lights `delay` after its trigger, and up to `jitter` later than that. It recharges once
// its light is out. A spare is a flash too, and can fire in place of the one whose position is
// `spare_for`.
pub type Flash {
  pub readonly name: Text,
  delay: DeviceTime,
  pub readonly jitter: DeviceTime,
  pub readonly duration: DeviceTime,
  pub readonly recharge: DeviceTime,
  pub readonly spare_for: Size?,
}

pub fn Flash.new(
  name: Str,
  delay: DeviceTime,
  jitter: DeviceTime,
  duration: DeviceTime,
  recharge: DeviceTime,
  spare_for: Size? = none,
) -> Flash {
  Flash { name, delay, jitter, duration, recharge, spare_for }
}

pub spec fn Flash.true_delay(self) -> Int { @delay }

// Whether the flash might give this light for this trigger.
pub spec fn Flash.can_give(self, light: Span, trigger: Int) -> Bool {
  @delay <= light.start - trigger <= @delay + @jitter and light.end == light.start + @duration
}

// Thousandths of a degree around the ring.
pub type Angle = Int where 0 <= it < 360_000

// A camera's top row opens `delay` after its trigger, and up to `jitter` later than that. The other
// rows follow at an even pace, the bottom one `readout` after the top. Each stays open for
// `exposure`, and sees the light of just one flash: the one whose position is `flash`, unless the
// plan moves the camera to `fallback`.
pub type Camera {
  pub readonly name: Text,
  pub readonly angle: Angle,
  pub readonly flash: Size,
  delay: DeviceTime,
  pub readonly jitter: DeviceTime,
  readout: DeviceTime,
  pub readonly exposure: DeviceTime,
  pub readonly fallback: Size?,
}

pub fn Camera.new(
  name: Str,
  angle: Angle,
  flash: Size,
  delay: DeviceTime,
  jitter: DeviceTime,
  readout: DeviceTime,
  exposure: DeviceTime,
  fallback: Size? = none,
) -> Camera {
  Camera { name, angle, flash, delay, jitter, readout, exposure, fallback }
}

pub spec fn Camera.true_top_delay(self) -> Int { @delay }

pub spec fn Camera.true_bottom_delay(self) -> Int { @delay + @readout }

// A GIF's sides are 16-bit numbers, and a rolling shutter needs a top row and a bottom row.
pub type Side = Int where 2 <= it <= 65_535

// One run of a rolling shutter.
pub data Sweep { top_opens: Int, readout: DeviceTime, exposure: DeviceTime }

// Whether the camera might give this sweep for this trigger.
pub spec fn Camera.can_give(self, sweep: Sweep, trigger: Int) -> Bool {
  @delay <= sweep.top_opens - trigger <= @delay + @jitter
    and sweep.readout == @readout
    and sweep.exposure == @exposure
}

// When a row is open, in a frame of this height.
pub fn Sweep.row_span(self, row: Int, height: Side) -> Span {
  require 0 <= row < height

  start = @top_opens + @readout * row / (height - 1)
  Span { start, end: start + @exposure }
}

// All that the controller learns from a test photo.
pub data TestPhoto { is_top_lit: Bool, is_bottom_lit: Bool }

pub type Rig {
  pub readonly flashes: List<Flash>,
  pub readonly cameras: List<Camera>,
  charged_at: List<Int>,
  idle_at: List<Int>,
  rng: random.Rng,
  spare_rng: random.Rng,  // Spares have their own, so that they change no other device's tests.
}
  claim every camera in @cameras { camera.flash < @flashes.size }
  claim @charged_at.size == @flashes.size and @idle_at.size == @cameras.size

// When each flash will have recharged.
pub spec fn Rig.true_charged_at(self) -> [Int] { @charged_at }

// When each camera will be free.
pub spec fn Rig.true_idle_at(self) -> [Int] { @idle_at }

pub spec fn Rig.is_unused(self) -> Bool {
  every time in @charged_at { time == 0 } and every time in @idle_at { time == 0 }
}

// Whether the last light is out and the last camera is free by this time.
pub spec fn Rig.is_quiet_by(self, time: Int) -> Bool {
  every i, flash in @flashes { @charged_at[i] - flash.recharge <= time }
    and every idle_at in @idle_at { idle_at <= time }
}

// Every device is ready at time 0. The seed decides the jitter.
pub fn Rig.new(take flashes: List<Flash>, take cameras: List<Camera>, seed: Int) -> Rig {
  require cameras.all(camera => camera.flash < flashes.size)
  claim result.flashes == flashes and result.cameras == cameras
  claim result.is_unused()

  charged_at = List.filled(flashes.size, 0)
  idle_at = List.filled(cameras.size, 0)
  Rig {
    flashes,
    cameras,
    charged_at,
    idle_at,
    rng: random.new(seed),
    spare_rng: random.stream(seed, 1),
  }
}

// Triggers a flash, and returns when it was alight, as the booth's light sensor reports it.
pub fn Rig.fire(edit self, index: Size, trigger: Int) -> Span {
  proved require index < @flashes.size and trigger >= @true_charged_at()[index]
  claim @flashes[index].can_give(result, trigger)
  claim @charged_at == (old @charged_at).with_item_at(index, result.end + @flashes[index].recharge)

  if trigger < @charged_at[index] { panic("a flash was triggered before it had recharged") }

  flash = @flashes[index]
  edit rng = if flash.spare_for is none { @rng } else { @spare_rng }
  start = trigger + flash.delay + rng.between(0, flash.jitter)
  light = Span { start, end: start + flash.duration }
  @charged_at[index] = light.end + flash.recharge
  light
}

// Triggers a camera for a picture. It's busy until its bottom row has closed.
pub fn Rig.expose(edit self, index: Size, trigger: Int) -> Sweep {
  proved require index < @cameras.size and trigger >= @true_idle_at()[index]
  claim @cameras[index].can_give(result, trigger)
  claim @idle_at
    == (old @idle_at).with_item_at(index, result.top_opens + result.readout + result.exposure)

  if trigger < @idle_at[index] { panic("a camera was triggered while it was busy") }

  camera = @cameras[index]
  top_opens = trigger + camera.delay + @rng.between(0, camera.jitter)
  @idle_at[index] = top_opens + camera.readout + camera.exposure
  Sweep { top_opens, readout: camera.readout, exposure: camera.exposure }
}

// Triggers a camera in bulb mode, and lets go when the light is out. A row can't close too soon in
// that mode, so it's lit exactly if it opened before then. Letting go frees the camera at once,
// even if its rows haven't opened yet.
pub fn Rig.take_test_photo(edit self, index: Size, trigger: Int, light: Span) -> TestPhoto {
  proved require index < @cameras.size and trigger >= @true_idle_at()[index]
  claim @idle_at == (old @idle_at).with_item_at(index, max(trigger, light.end))

  sweep = @expose(index, trigger)
  @idle_at[index] = max(trigger, light.end)
  TestPhoto {
    is_top_lit: sweep.top_opens < light.end,
    is_bottom_lit: sweep.top_opens + sweep.readout < light.end,
  }
}
