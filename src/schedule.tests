import ./measure { Bounds, CameraTiming, FlashTiming }

// The first flash has the only camera, and needs 121 + recharge from one trigger to the next. The
// camera needs 5,000. The second flash is far slower, but unused.
fn slots_for(recharge: Int, dues: [Int]) -> List<Slot> {
  flash = FlashTiming {
    delay: Bounds { least: 0, most: 20 },
    jitter: 20,
    duration: 101,
    recharge,
    charged_at: 1_000 + recharge,
  }

  camera = CameraTiming {
    flash: 0,
    top: Bounds { least: 900, most: 900 },
    bottom: Bounds { least: 1_000, most: 1_000 },
    jitter: 0,
    exposure: 4_000,
  }

  unused = FlashTiming { ..flash, recharge: 9_000_000, charged_at: 9_000_000 }
  survey = Survey { flashes: [flash, unused], cameras: [camera], ended: 1_000 }
  make(survey, plan.make(survey), dues)
}

test "a jump is on time if everything is ready, even at the last microsecond" {
  expect slots_for(10_000, [10_060, 20_181]) == [Slot { instant: 11_060 }, Slot { instant: 21_181 }]
}

test "jumps that are due together wait for the flash, which starts out drained by its tests" {
  expect slots_for(10_000, [0, 0, 0, 90_000]) == [
    Slot { instant: 11_060, held_by: :flash(0) },
    Slot { instant: 21_181, held_by: :flash(0) },
    Slot { instant: 31_302, held_by: :flash(0) },
    Slot { instant: 91_000 },
  ]
}

test "with a quick flash, jumps wait for the camera" {
  expect slots_for(0, [0, 0])
    == [Slot { instant: 3_949, held_by: :camera(0) }, Slot { instant: 8_949, held_by: :camera(0) }]
}

expect slots_for(0, []).is_empty()

// Times of a few microseconds make ties common.
type Tiny = Int where 0 <= it <= 6

// Two flashes with a camera each, and then their spares. A spare that's too long or too unsteady
// can't be used.
data DrawnSurvey { flashes: [[Tiny; 4]; 2], exposures: [Tiny; 2], spares: List<(Bool, [Tiny; 4])> }

fn drawn_flash(n: [Tiny; 4], duration: Int, spare_for: Size?) -> FlashTiming {
  FlashTiming {
    delay: Bounds { least: 2 * n[0], most: 2 * n[0] + n[1] / 3 },
    jitter: 0,
    duration,
    recharge: 10 * n[2],
    charged_at: 100 + 10 * n[2] - n[3],
    spare_for,
  }
}

fn DrawnSurvey.survey(self) -> Survey {
  var flashes = List.filled_by(2, i => drawn_flash(@flashes[i], 3, none))
  for (is_second, n) in @spares {
    flashes.push(drawn_flash(n, 2 * n[3] + 1, if is_second { 1 } else { 0 }))
  }

  opens = Bounds { least: 4, most: 4 }
  cameras = List.filled_by(2, i => CameraTiming {
    flash: i,
    top: opens,
    bottom: opens,
    jitter: 0,
    exposure: 5 + @exposures[i],
  })

  Survey { flashes, cameras, ended: 100 }
}

// Tries each microsecond in turn, and keeps the time on the rig's clock at which each device is
// free.
type Model {
  survey: Survey,
  plan: Plan,
  charged_at: List<Int>,
  free_at: List<Int>,
  last_jump: Int = 0,
}

// The flash itself if it's ready, or else the first of its ready spares.
fn Model.choice(self, flash: Size, instant: Int) -> Size? {
  for i, timing in @survey.flashes {
    :used(firing) = @plan.duties[i] else continue
    if (i == flash or timing.spare_for == flash) and instant + firing.trigger >= @charged_at[i] {
      return i
    }
  }

  none
}

fn Model.camera_trigger(self, camera: Size) -> Int {
  :kept(cue) = @plan.roles[camera] else panic("both cameras fit")
  cue.trigger
}

// The first flash with nothing to fire, or else the first camera that's busy.
fn Model.obstacle(self, instant: Int) -> Device? {
  for i in 0..2 {
    if @choice(i, instant) is none { return :flash(i) }
  }

  for i in 0..2 {
    if instant + @camera_trigger(i) < @free_at[i] { return :camera(i) }
  }

  none
}

fn Model.jump(edit self, due: Int) -> Slot {
  // The cameras are still busy at the last jump, so there's no need to look before it.
  var slot = Slot { instant: max(@survey.ended + due, @last_jump) }
  while @obstacle(slot.instant) is some(device) {
    slot = Slot { instant: slot.instant + 1, held_by: device }
  }

  for i, camera in @survey.cameras {
    fired = @choice(i, slot.instant) else panic("nothing is in the way")
    if fired != i { slot.spares.push(fired) }
    if slot.held_by == :flash(i) { slot.held_by = :flash(fired) }

    :used(firing) = @plan.duties[fired] else panic("it was chosen")
    @charged_at[fired] = slot.instant + firing.light.end + @survey.flashes[fired].recharge
    @free_at[i] = slot.instant + @camera_trigger(i) + camera.bottom.most + camera.exposure
  }

  @last_jump = slot.instant
  slot
}

test "taking turns agrees with trying every microsecond" (drawn: DrawnSurvey, dues: List<u8>) {
  survey = drawn.survey()
  var model = Model {
    survey,
    plan: plan.make(survey),
    charged_at: survey.flashes.map(flash => max(flash.charged_at, survey.ended)),
    free_at: [survey.ended, survey.ended],
  }

  times = dues.sorted().map(due => Int(due))
  expect make(survey, plan.make(survey), times) == times.map(due => model.jump(due))
}
