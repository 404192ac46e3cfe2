import ./hardware { Camera, DeviceTime, Flash }
import ./measure

fn around(instant: Int, span: Span) -> Span {
  Span { start: instant + span.start, end: instant + span.end }
}

// Measures, plans and shoots three jumps that are all due at once. The rig panics if a device is
// triggered too soon. Returns the cameras that gave frames.
fn check_session(flashes: [Flash], cameras: [Camera], tests: Int, seed: Int) -> List<Size> {
  var rig = Rig(flashes, cameras, seed)
  survey = measure.survey(edit rig, tests)
  triggers = plan.make(survey)
  kept = List.filled_by(cameras.size, i => i).filter(i => triggers.roles[i] is :kept(_))
  for slot in schedule.make(survey, triggers, [0, 0, 0]) {
    frames = jump(edit rig, proof_only(survey), triggers, slot)
    expect frames.map(frame => frame.camera) == kept
    for frame in frames {
      expect frame.light.start <= slot.instant < frame.light.end
      for row in 0..7 { expect frame.sweep.row_span(row, 7).covers(frame.light) }

      camera = cameras[frame.camera]
      :kept(cue) = triggers.roles[frame.camera] else panic("it gave a frame")
      lit_by = if cue.moved_for is none { some(camera.flash) } else { camera.fallback }
      expect lit_by == cue.flash
      fired = slot.spares.first_where(spare => flashes[spare].spare_for == lit_by) else cue.flash
      expect frame.light.length() == flashes[fired].duration
      :used(firing) = triggers.duties[fired] else panic("its flash fired")
      expect around(slot.instant, firing.light).covers(frame.light)
      for row in 0..7 {
        expect frame.sweep.row_span(row, 7).covers(around(slot.instant, firing.open))
      }
    }
  }

  kept.map(i => Size(i))
}

// Times of a few microseconds make exact fits and near misses common.
type Tiny = Int where 0 <= it <= 6

test "every row catches the whole flash, in rigs that barely fit" (
  flash_sizes: [[Tiny; 4]; 2],
  camera_sizes: List<[Tiny; 5]>,
  tests: u8,
  seed: Int,
) {
  flashes = flash_sizes.map(n => Flash("f", n[0], n[1] / 2, n[2] + 1, n[3] * 9))
  cameras = camera_sizes.map(n => Camera("c", 0, n[0] % 2, n[1] * 9, n[2], n[3], n[4] * 4 + 1))
  _ = check_session(flashes, cameras, Int(tests) + 1, seed)
}

test "every row catches the whole of a spare's light, in rigs that barely fit" (
  flash_sizes: [[Tiny; 4]; 2],
  spare_sizes: List<[Tiny; 5]>,
  camera_sizes: List<[Tiny; 5]>,
  tests: u8,
  seed: Int,
) {
  var flashes = flash_sizes.map(n => Flash("f", n[0], n[1] / 2, n[2] + 1, n[3] * 90))
  for n in spare_sizes {
    flashes.push(Flash("s", n[0] * 20, n[1], n[2] * 2 + 1, n[3] * 30, spare_for: n[4] % 2))
  }

  cameras = camera_sizes.map(n => Camera("c", 0, n[0] % 2, n[1] * 9, n[2], n[3], n[4] * 4 + 1))
  _ = check_session(flashes, cameras, Int(tests) + 1, seed)
}

test "every row of a moved camera catches the whole of its fallback, or of that flash's spare" (
  flash_sizes: [[Tiny; 4]; 2],
  spare_sizes: List<[Tiny; 5]>,
  camera_sizes: List<[Tiny; 5]>,
  tests: u8,
  seed: Int,
) {
  var flashes = flash_sizes.map(n => Flash("f", n[0], n[1], n[2] * 3 + 1, n[3] * 90))
  for n in spare_sizes {
    flashes.push(Flash("s", n[0] * 20, n[1], n[2] * 2 + 1, n[3] * 30, spare_for: n[4] % 2))
  }

  cameras = camera_sizes.map(
    n => Camera("c", 0, n[0] % 2, n[1] * 9, n[2], n[3], n[4] * 4 + 1, fallback: 1 - n[0] % 2)
  )
  _ = check_session(flashes, cameras, Int(tests) + 1, seed)
}

test "every row catches the whole flash, with times of any size" (n: [DeviceTime; 8], seed: Int) {
  flash = Flash("f", n[0], n[1], n[2], n[3])
  _ = check_session([flash], [Camera("c", 0, 0, n[4], n[5], n[6], n[7])], 120, seed)
}

test "a camera that fits exactly is kept, and one that's a microsecond short is left out" {
  cameras = [5_500, 5_499, 5_501].map(exposure => Camera("c", 0, 0, 70_000, 0, 5_000, exposure))
  expect check_session([Flash("f", 90, 0, 500, 2_000_000)], cameras, 64, 1) == [0, 2]
}

test "too few tests leave a good camera out, and don't spoil its picture" {
  flashes = [Flash("f", 90, 10, 500, 2_000_000)]
  cameras = [Camera("c", 0, 0, 70_000, 100, 5_000, 8_000)]
  expect check_session(flashes, cameras, 4, 1).is_empty()
  expect check_session(flashes, cameras, 24, 1) == [0]
}

fn frame_lit(start: Int, end: Int) -> Frame {
  Frame {
    camera: 0,
    sweep: Sweep { top_opens: 0, readout: 0, exposure: 1 },
    light: Span { start, end },
  }
}

test "the spread is between the middles of the earliest and latest lights, in any order" {
  frames = [frame_lit(-400, 400), frame_lit(-20, 80), frame_lit(-512, 488), frame_lit(-5, 15)]
  expect spread(frames) == 30 + 12
  expect spread(frames[..1]) == 0 and spread([]) is none
}
