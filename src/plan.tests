fn bounds(least: Int, most: Int) -> Bounds { Bounds { least, most } }

fn flash_timing(delay: Bounds, duration: Int, jitter: Int = 0) -> FlashTiming {
  FlashTiming { delay, jitter, duration, recharge: 0, charged_at: 0 }
}

// Every row of this camera is surely open from 1,330 to 1,000 + exposure.
fn camera_timing(exposure: Int, flash: Size = 0) -> CameraTiming {
  CameraTiming {
    flash,
    top: bounds(1_000, 1_030),
    bottom: bounds(1_300, 1_330),
    jitter: 10,
    exposure,
  }
}

// The role of a booth's only camera.
fn role_alone(camera: CameraTiming, flashes: [FlashTiming]) -> Role {
  make(Survey { flashes, cameras: [camera], ended: 0 }).roles[0]
}

test "a flash's window is the intersection of its cameras', and an unused flash doesn't fire" {
  flash = flash_timing(bounds(50, 70), 101)
  cameras = [camera_timing(1_451), camera_timing(451, flash: 0), camera_timing(450, flash: 1)]
  light = Span { start: -60, end: 61 }
  expect make(Survey { flashes: [flash, flash], cameras, ended: 0 }) == Plan {
    duties: [:used(Firing { trigger: -110, light, open: light }), :unused],
    roles: [
      :kept(Cue { flash: 0, trigger: -1_890 }),
      :kept(Cue { flash: 0, trigger: -1_390 }),
      :left_out(:short_window(120, 121), Advice { may_more_tests_keep: true, exposure: 451 }),
    ],
  }
}

test "a camera whose top closes before its bottom opens has no window" {
  expect role_alone(camera_timing(200), [flash_timing(bounds(0, 0), 5)])
    is :left_out(:short_window(0, 5), _)
}

test "a flash has to last longer than its delay is in doubt" {
  expect role_alone(camera_timing(9_000), [flash_timing(bounds(50, 70), 20)])
    is :left_out(:unsteady_flash, _)
  expect role_alone(camera_timing(9_000), [flash_timing(bounds(50, 70), 21)]) is :kept(_)
}

// Tries every delay of the flash against every delay of a row.
fn always_works(camera: CameraTiming, camera_at: Int, flash: FlashTiming, flash_at: Int) -> Bool {
  for lit in flash_at + flash.delay.least..=flash_at + flash.delay.most {
    if not lit <= 0 < lit + flash.duration { return false }
    for opens in camera_at + camera.top.least..=camera_at + camera.bottom.most {
      if opens > lit or opens + camera.exposure < lit + flash.duration { return false }
    }
  }

  true
}

type Small = Int where 0 <= it <= 4

test "agrees with a search of every pair of triggers" (sizes: [Small; 8]) {
  [flash_delay, flash_doubt, duration, delay, doubt, readout, exposure, more_exposure] = sizes
  flash = flash_timing(bounds(flash_delay, flash_delay + flash_doubt), duration + 1)
  camera = CameraTiming {
    flash: 0,
    top: bounds(delay, delay + doubt),
    bottom: bounds(delay + readout, delay + readout + doubt),
    jitter: 0,
    exposure: 3 * exposure + more_exposure,
  }

  plan = make(Survey { flashes: [flash], cameras: [camera], ended: 0 })
  if plan.roles[0] is :kept(cue) {
    expect plan.duties[0] is :used(firing)
      and always_works(camera, cue.trigger, flash, firing.trigger)
  } else {
    expect plan.duties[0] is :unused
    for camera_at in -30..=0 {
      for flash_at in -15..=0 { expect not always_works(camera, camera_at, flash, flash_at) }
    }
  }
}

// Whether the camera is kept for any of the real delays that the bounds allow, once they're known.
fn fits_for_some_delays(camera: CameraTiming, flash: FlashTiming) -> Bool {
  for lit in flash.delay.least..=flash.delay.most - flash.jitter {
    for top in camera.top.least..=camera.top.most - camera.jitter {
      for bottom in max(top, camera.bottom.least)..=camera.bottom.most - camera.jitter {
        known_camera = CameraTiming {
          ..camera,
          top: bounds(top, top + camera.jitter),
          bottom: bounds(bottom, bottom + camera.jitter),
        }

        known_flash = FlashTiming { ..flash, delay: bounds(lit, lit + flash.jitter) }
        if role_alone(known_camera, [known_flash]) is :kept(_) { return true }
      }
    }
  }

  false
}

test "more tests may keep a camera exactly if some delays that are still possible fit" (
  sizes: [Small; 9],
) {
  [flash_jitter, flash_doubt, duration, jitter, readout, top_early, top_late, early, late] = sizes
  flash = flash_timing(bounds(7, 7 + flash_jitter + flash_doubt), duration + 1, flash_jitter)
  top = bounds(10 - top_early, 10 + jitter + top_late)
  bottom = bounds(10 + 2 * readout - early, 10 + 2 * readout + jitter + late)
  for exposure in 1..=40 {
    camera = CameraTiming { flash: 0, top, bottom, jitter, exposure }
    if role_alone(camera, [flash]) is :left_out(_, advice) {
      expect advice.may_more_tests_keep == fits_for_some_delays(camera, flash)
    }
  }
}

test "an exposure is advised up to the longest that a booth file allows" {
  longest = hardware.max_device_time
  expect role_alone(camera_timing(1), [flash_timing(bounds(0, 0), longest - 330)])
    is :left_out(_, Advice { exposure: some(3_600_000_000), .. })
  expect role_alone(camera_timing(1), [flash_timing(bounds(0, 0), longest - 329)])
    is :left_out(_, Advice { exposure: none, .. })
}

fn open_of(plan: Plan, flash: Size) -> Span {
  :used(firing) = plan.duties[flash] else panic("the flash has a camera")
  firing.open
}

fn spare_timing(flash: Size, delay: Bounds, duration: Int) -> FlashTiming {
  FlashTiming { ..flash_timing(delay, duration), spare_for: flash }
}

// Tries every delay of the spare.
fn spare_always_works(spare: FlashTiming, trigger: Int, open: Span) -> Bool {
  for lit in trigger + spare.delay.least..=trigger + spare.delay.most {
    if not open.start <= lit <= 0 < lit + spare.duration <= open.end { return false }
  }

  true
}

test "a spare's trigger agrees with a search of every trigger" {
  flash = flash_timing(bounds(5, 5 + each(0..=1)), each(2..=3))
  cameras = [camera_timing(each(334..=340))]
  spare = spare_timing(0, bounds(3, 3 + each(0..=5)), each(1..=11))
  plan = make(Survey { flashes: [flash, spare], cameras, ended: 0 })
  open = open_of(plan, 0)

  working = List.filled_by(30, i => -i).filter(at => spare_always_works(spare, at, open))
  nearest = working.min_by(at => (at - flash_trigger(spare)).abs())
  if nearest is some(trigger) {
    light = Span { start: trigger + 3, end: trigger + spare.delay.most + spare.duration }
    expect plan.duties[1] == :used(Firing { trigger, light, open })
  } else {
    expect plan.duties[1] is :left_out(_)
  }
}

test "a spare that's left out names the first of its flash's tightest kept cameras" {
  flash = flash_timing(bounds(0, 0), 100)
  flashes = [
    flash,
    flash,
    spare_timing(1, bounds(10, 30), 151),
    spare_timing(1, bounds(10, 30), 20),
    flash,
    spare_timing(4, bounds(10, 30), 20),
  ]

  cameras = [(450, 0), (429, 1), (501, 1), (500, 1), (500, 1), (429, 4)].map(
    ((exposure, flash_index)) => camera_timing(exposure, flash_index)
  )
  plan = make(Survey { flashes, cameras, ended: 0 })
  expect plan.duties[..2].all(duty => duty is :used(_))
  expect plan.duties[2..]
    == [:left_out(:short_window(3, 170, 171)), :left_out(:unsteady_flash), :unused, :unused]
}

// The window is from -2 to 5, and this spare would need -3 to 4.
test "a spare that fills the window is left out if it would then miss the instant" {
  flashes = [flash_timing(bounds(0, 0), 2), spare_timing(0, bounds(0, 3), 4)]
  plan = make(Survey { flashes, cameras: [camera_timing(337)], ended: 0 })
  expect open_of(plan, 0) == Span { start: -2, end: 5 }
  expect plan.duties[1] == :left_out(:short_window(0, 7, 7))
}

fn with_fallback(camera: CameraTiming, fallback: Size) -> CameraTiming {
  CameraTiming { ..camera, fallback }
}

test "a camera moves only if it fits its fallback and not its own flash, to the microsecond" {
  flashes = [flash_timing(bounds(0, 0), 200), flash_timing(bounds(0, 0), 100)]
  cameras = [530, 529, 430, 429].map(exposure => with_fallback(camera_timing(exposure), 1))
  plan = make(Survey { flashes, cameras, ended: 0 })
  expect plan.roles[..3] == [
    :kept(Cue { flash: 0, trigger: -1_429 }),
    :kept(Cue { flash: 1, trigger: -1_428, moved_for: :short_window(199, 200) }),
    :kept(Cue { flash: 1, trigger: -1_379, moved_for: :short_window(100, 200) }),
  ]

  expect plan.roles[3] is :left_out(:short_window(99, 200), _)
  expect open_of(plan, 0) == Span { start: -99, end: 101 }
  expect open_of(plan, 1) == Span { start: -49, end: 51 }
}

test "the advice for a camera with a fallback is the better of what each flash needs" {
  short = flash_timing(bounds(0, 0), 100)
  long = flash_timing(bounds(0, 0), 200)
  shaky = flash_timing(bounds(0, 20), 20, jitter: 20)
  endless = flash_timing(bounds(0, 0), hardware.max_device_time)
  (first, second, advice, exposure_to_stay) = each<(FlashTiming, FlashTiming, Advice, DeviceTime?)>(
    (short, long, Advice { may_more_tests_keep: true, exposure: 430 }, 530),
    (short, short, Advice { may_more_tests_keep: true, exposure: 430 }, none),
    (long, shaky, Advice { may_more_tests_keep: false, exposure: 530 }, none),
    (long, endless, Advice { may_more_tests_keep: false, exposure: 530 }, none),
    (shaky, endless, Advice { may_more_tests_keep: false, exposure: none }, none),
  )

  camera = with_fallback(camera_timing(429), 1)
  expect role_alone(camera, [first, second]) is :left_out(_, found) and found == advice

  // The other way around, the better flash is the fallback.
  moves = first != second and advice.exposure is not none
  move = if moves { some(Move { flash: 1, exposure_to_stay }) } else { none }
  expect role_alone(camera, [second, first]) is :left_out(_, swapped)
    and swapped == Advice { ..advice, move }
}
