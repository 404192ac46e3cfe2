import ./hardware { Camera, DeviceTime, Flash }
import ./measure

fn around(instant: Int, span: Span) -> Span {
  Span { start: instant + span.start, end: instant + span.end }
}

// Measures, plans and shoots three jumps that are all due at once. The rig panics if a device is
// triggered too soon. Returns the cameras that gave frames.
fn check_session(flashes: [Flash], cameras: [Camera], tests: Int, seed: Int) -> List<Size> {
  var rig = Rig(flashes, cameras, seed)
  survey = measure.survey(edit rig, tests)
  triggers = plan.make(survey)
  kept = List.filled_by(cameras.size, i => i).filter(i => triggers.roles[i] is :kept(_))
  for slot in schedule.make(survey, triggers, [0, 0, 0]) {
    frames = jump(edit rig, proof_only(survey), triggers, slot)
    expect frames.map(frame => frame.camera) == kept
    for frame in frames {
      expect frame.light.start <= slot.instant < frame.light.end
      for row in 0..7 { expect frame.sweep.row_span(row, 7).covers(frame.light) }

      camera = cameras[frame.camera]
      :kept(cue) = triggers.roles[frame.camera] else panic("it gave a frame")
      lit_by = if cue.moved_for is none { some(camera.flash) } else { camera.fallback }
      expect lit_by == cue.flash
      fired = slot.spares.first_where(spare => flashes[spare].spare_for == lit_by) else cue.flash
      expect frame.light.length() == flashes[fired].duration
      :used(firing) = triggers.duties[fired] else panic("its flash fired")
      expect around(slot.instant, firing.light).covers(frame.light)
      for row in 0..7 {
        expect frame.sweep.row_span(row, 7).covers(around(slot.instant, firing.open))
      }
    }
  }

  kept.map(i => Size(i))
}

// Times of a few microseconds make exact fits and near misses common.
type Tiny = Int where 0 <= it <= 6

data DrawnFlash { delay: Tiny, jitter: Tiny, duration: Tiny, recharge: Tiny }
data DrawnSpare { flash: Tiny, times: DrawnFlash }
data DrawnCamera { flash: Tiny, delay: Tiny, jitter: Tiny, readout: Tiny, exposure: Tiny }
data DrawnRig { flashes: [DrawnFlash; 2], cameras: List<DrawnCamera>, more_tests: u8, seed: Int }

// How to scale the two flashes' drawn times, so that a test often meets the case that it's about.
// A camera is busy for up to about 90 us, and exposes for up to 25.
// - plain: the flashes recharge about as quickly, so either kind of device may hold a jump up.
// - spares: they recharge ten times as slowly, so that the spares get turns.
// - fallbacks: they're also longer and less steady, so that cameras miss their own and move.
table Scale | jitter_divisor: Int | duration: Int | recharge: Int | has_fallbacks: Bool {
  plain     | 2                   | 1             | 9             | false
  spares    | 2                   | 1             | 90            | false
  fallbacks | 1                   | 3             | 90            | true
}

fn DrawnFlash.flash(self, scale: Scale) -> Flash {
  Flash(
    "f",
    @delay,
    jitter: @jitter / scale.jitter_divisor,
    duration: @duration * scale.duration + 1,
    recharge: @recharge * scale.recharge,
  )
}

// A spare's delay is far from its flash's, and it's often too long or too unsteady to be used.
fn DrawnSpare.spare(self) -> Flash {
  Flash(
    "s",
    delay: @times.delay * 20,
    jitter: @times.jitter,
    duration: @times.duration * 2 + 1,
    recharge: @times.recharge * 30,
    spare_for: @flash % 2,
  )
}

fn DrawnCamera.camera(self, scale: Scale) -> Camera {
  flash = @flash % 2
  Camera(
    "c",
    angle: 0,
    flash: flash,
    delay: @delay * 9,
    jitter: @jitter,
    readout: @readout,
    exposure: @exposure * 4 + 1,
    fallback: if scale.has_fallbacks { some(1 - flash) } else { none },
  )
}

fn DrawnRig.check(self, scale: Scale, spares: [DrawnSpare]) {
  flashes = @flashes.map(drawn => drawn.flash(scale)) + spares.map(drawn => drawn.spare())
  cameras = @cameras.map(drawn => drawn.camera(scale))
  _ = check_session(flashes, cameras, Int(@more_tests) + 1, @seed)
}

test "every row catches the whole flash, in rigs that barely fit" (rig: DrawnRig) {
  rig.check(:plain, spares: [])
}

test "every row catches the whole of a spare's light, in rigs that barely fit" (
  rig: DrawnRig,
  spares: List<DrawnSpare>,
) {
  rig.check(:spares, spares)
}

test "every row of a moved camera catches the whole of its fallback, or of that flash's spare" (
  rig: DrawnRig,
  spares: List<DrawnSpare>,
) {
  rig.check(:fallbacks, spares)
}

test "every row catches the whole flash, with times of any size" (
  flash_times: [DeviceTime; 4],
  camera_times: [DeviceTime; 4],
  seed: Int,
) {
  [flash_delay, flash_jitter, duration, recharge] = flash_times
  [delay, jitter, readout, exposure] = camera_times
  flash = Flash("f", flash_delay, flash_jitter, duration, recharge)
  _ = check_session([flash], [Camera("c", 0, 0, delay, jitter, readout, exposure)], 120, seed)
}

test "a camera that fits exactly is kept, and one that's a microsecond short is left out" {
  cameras = [5_500, 5_499, 5_501].map(exposure => Camera("c", 0, 0, 70_000, 0, 5_000, exposure))
  expect check_session([Flash("f", 90, 0, 500, 2_000_000)], cameras, 64, 1) == [0, 2]
}

test "too few tests leave a good camera out, and don't spoil its picture" {
  flashes = [Flash("f", 90, 10, 500, 2_000_000)]
  cameras = [Camera("c", 0, 0, 70_000, 100, 5_000, 8_000)]
  expect check_session(flashes, cameras, 4, 1).is_empty()
  expect check_session(flashes, cameras, 24, 1) == [0]
}

fn frame_lit(start: Int, end: Int) -> Frame {
  Frame {
    camera: 0,
    sweep: Sweep { top_opens: 0, readout: 0, exposure: 1 },
    light: Span { start, end },
  }
}

test "the spread is between the middles of the earliest and latest lights, in any order" {
  frames = [frame_lit(-400, 400), frame_lit(-20, 80), frame_lit(-512, 488), frame_lit(-5, 15)]
  expect spread(frames) == 30 + 12
  expect spread(frames[..1]) == 0 and spread([]) is none
}
