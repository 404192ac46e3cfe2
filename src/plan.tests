fn bounds(least: Int, most: Int) -> Bounds { Bounds { least, most } }

fn flash_of(delay: Bounds, duration: Int, jitter: Int = 0) -> FlashTiming {
  FlashTiming { delay, jitter, duration, recharge: 0, charged_at: 0 }
}

// Every row of this camera is surely open from 1,330 to 1,000 + exposure.
fn camera_of(exposure: Int, flash: Size = 0) -> CameraTiming {
  CameraTiming {
    flash,
    top: bounds(1_000, 1_030),
    bottom: bounds(1_300, 1_330),
    jitter: 10,
    exposure,
  }
}

test "a flash's window is the intersection of its cameras', and an unused flash doesn't fire" {
  flash = flash_of(bounds(50, 70), 101)
  cameras = [camera_of(1_451), camera_of(451, flash: 0), camera_of(450, flash: 1)]
  expect make(Survey { flashes: [flash, flash], cameras, ended: 0 }) == Plan {
    firings: [
      Firing {
        trigger: -110,
        light: Span { start: -60, end: 61 },
        open: Span { start: -60, end: 61 },
      },
      none,
    ],
    roles: [
      :triggered_at(-1_890),
      :triggered_at(-1_390),
      :left_out(:short_window(120, 121), Advice { may_more_tests_keep: true, exposure: 451 }),
    ],
  }
}

test "a camera whose top closes before its bottom opens has no window" {
  expect role_of(camera_of(200), flash_of(bounds(0, 0), 5)) is :left_out(:short_window(0, 5), _)
}

test "a flash has to last longer than its delay is in doubt" {
  expect role_of(camera_of(9_000), flash_of(bounds(50, 70), 20)) is :left_out(:unsteady_flash, _)
  expect role_of(camera_of(9_000), flash_of(bounds(50, 70), 21)) is :triggered_at(_)
}

// Tries every delay of the flash against every delay of a row.
fn always_works(camera: CameraTiming, camera_at: Int, flash: FlashTiming, flash_at: Int) -> Bool {
  for lit in flash_at + flash.delay.least..=flash_at + flash.delay.most {
    if not lit <= 0 < lit + flash.duration { return false }
    for opens in camera_at + camera.top.least..=camera_at + camera.bottom.most {
      if opens > lit or opens + camera.exposure < lit + flash.duration { return false }
    }
  }

  true
}

type Small = Int where 0 <= it <= 4

test "agrees with a search of every pair of triggers" (sizes: [Small; 8]) {
  [flash_delay, flash_doubt, duration, delay, doubt, readout, exposure, more_exposure] = sizes
  flash = flash_of(bounds(flash_delay, flash_delay + flash_doubt), duration + 1)
  camera = CameraTiming {
    flash: 0,
    top: bounds(delay, delay + doubt),
    bottom: bounds(delay + readout, delay + readout + doubt),
    jitter: 0,
    exposure: 3 * exposure + more_exposure,
  }

  plan = make(Survey { flashes: [flash], cameras: [camera], ended: 0 })
  if plan.roles[0] is :triggered_at(trigger) {
    expect plan.firings[0] is some(firing) and always_works(camera, trigger, flash, firing.trigger)
  } else {
    expect plan.firings[0] is none
    for camera_at in -30..=0 {
      for flash_at in -15..=0 { expect not always_works(camera, camera_at, flash, flash_at) }
    }
  }
}

// Whether the camera is kept for any of the real delays that the bounds allow, once they're known.
fn fits_for_some_delays(camera: CameraTiming, flash: FlashTiming) -> Bool {
  for lit in flash.delay.least..=flash.delay.most - flash.jitter {
    for top in camera.top.least..=camera.top.most - camera.jitter {
      for bottom in max(top, camera.bottom.least)..=camera.bottom.most - camera.jitter {
        known_camera = CameraTiming {
          ..camera,
          top: bounds(top, top + camera.jitter),
          bottom: bounds(bottom, bottom + camera.jitter),
        }

        known_flash = FlashTiming { ..flash, delay: bounds(lit, lit + flash.jitter) }
        if role_of(known_camera, known_flash) is :triggered_at(_) { return true }
      }
    }
  }

  false
}

test "more tests may keep a camera exactly if some delays that are still possible fit" (
  sizes: [Small; 9],
) {
  [flash_jitter, flash_doubt, duration, jitter, readout, top_early, top_late, early, late] = sizes
  flash = flash_of(bounds(7, 7 + flash_jitter + flash_doubt), duration + 1, flash_jitter)
  top = bounds(10 - top_early, 10 + jitter + top_late)
  bottom = bounds(10 + 2 * readout - early, 10 + 2 * readout + jitter + late)
  for exposure in 1..=40 {
    camera = CameraTiming { flash: 0, top, bottom, jitter, exposure }
    if role_of(camera, flash) is :left_out(_, advice) {
      expect advice.may_more_tests_keep == fits_for_some_delays(camera, flash)
    }
  }
}

test "an exposure is advised up to the longest that a booth file allows" {
  longest = hardware.max_device_time
  expect role_of(camera_of(1), flash_of(bounds(0, 0), longest - 330))
    is :left_out(_, Advice { exposure: some(3_600_000_000), .. })
  expect role_of(camera_of(1), flash_of(bounds(0, 0), longest - 329))
    is :left_out(_, Advice { exposure: none, .. })
}
