import ./measure { Bounds, CameraTiming, FlashTiming }

// The first flash has the only camera, and needs 121 + recharge from one trigger to the next. The
// camera needs 5,000. The second flash is far slower, but unused.
fn slots_for(recharge: Int, dues: [Int]) -> List<Slot> {
  flash = FlashTiming {
    delay: Bounds { least: 0, most: 20 },
    jitter: 20,
    duration: 101,
    recharge,
    charged_at: 1_000 + recharge,
  }

  camera = CameraTiming {
    flash: 0,
    top: Bounds { least: 900, most: 900 },
    bottom: Bounds { least: 1_000, most: 1_000 },
    jitter: 0,
    exposure: 4_000,
  }

  unused = FlashTiming { ..flash, recharge: 9_000_000, charged_at: 9_000_000 }
  survey = Survey { flashes: [flash, unused], cameras: [camera], ended: 1_000 }
  make(survey, plan.make(survey), dues)
}

test "a jump is on time if everything is ready, even at the last microsecond" {
  expect slots_for(10_000, [10_060, 20_181]) == [Slot { instant: 11_060 }, Slot { instant: 21_181 }]
}

test "jumps that are due together wait for the flash, which starts out drained by its tests" {
  expect slots_for(10_000, [0, 0, 0, 90_000]) == [
    Slot { instant: 11_060, held_by: :flash(0) },
    Slot { instant: 21_181, held_by: :flash(0) },
    Slot { instant: 31_302, held_by: :flash(0) },
    Slot { instant: 91_000 },
  ]
}

test "with a quick flash, jumps wait for the camera" {
  expect slots_for(0, [0, 0])
    == [Slot { instant: 3_949, held_by: :camera(0) }, Slot { instant: 8_949, held_by: :camera(0) }]
}

expect slots_for(0, []).is_empty()
