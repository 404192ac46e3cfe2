// Says what would keep a camera that's left out, and what else that would change.
part of plan

// A move to the fallback at position `flash`. `exposure_to_stay` is the shortest that fits the
// camera's own flash, or none if no exposure that a camera can have does.
pub data Move { flash: Size, exposure_to_stay: DeviceTime? }

// What would keep a camera that's left out, with its own flash or its fallback. `exposure` is the
// shortest that would with today's measurements, or none if no exposure that a camera can have
// would. There's a `move` if that exposure only fits the fallback. `lost_spare` is the first spare
// that has a firing today, and wouldn't with that exposure.
pub data Advice {
  may_more_tests_keep: Bool,
  exposure: DeviceTime?,
  move: Move? = none,
  lost_spare: Size? = none,
}

// Advises a camera that fits neither of its flashes. `lost_spares` is from `first_lost_spares`.
fn advise(camera: CameraTiming, flashes: [FlashTiming], lost_spares: [Size?]) -> Advice {
  fallback = camera.fallback else camera.flash
  may_keep = may_more_tests_keep(camera, flashes[camera.flash])
    or may_more_tests_keep(camera, flashes[fallback])

  exposure_to_stay = shortest_exposure(camera, flashes[camera.flash])
  if shortest_exposure(camera, flashes[fallback]) is some(exposure)
      and not (exposure_to_stay is some(own) and own <= exposure) {
    move = Move { flash: fallback, exposure_to_stay }
    return Advice {
      may_more_tests_keep: may_keep,
      exposure,
      move,
      lost_spare: lost_spares[fallback],
    }
  }

  exposure = exposure_to_stay else return Advice { may_more_tests_keep: may_keep, exposure: none }
  Advice { may_more_tests_keep: may_keep, exposure, lost_spare: lost_spares[camera.flash] }
}

// The exposure at which the camera would just fit the flash, if a camera can have it.
fn shortest_exposure(camera: CameraTiming, flash: FlashTiming) -> DeviceTime? {
  if is_too_unsteady(flash) { return none }
  DeviceTime.of(camera.exposure - slack(camera, flash))
}

// At best, tests leave only the jitter in doubt, and find the shortest readout that's possible.
fn may_more_tests_keep(camera: CameraTiming, flash: FlashTiming) -> Bool {
  shortest_readout = max(camera.bottom.least - camera.top.most + camera.jitter, 0)
  best_window = camera.exposure - shortest_readout - camera.jitter
  flash.jitter < flash.duration and best_window >= flash.duration + flash.jitter
}

// For each flash, the first spare that an advised exposure would cost it. That exposure has no
// margin, so it narrows the flash's `open` to just its own light, whichever camera it's for.
fn first_lost_spares(survey: Survey, duties: [Duty]) -> List<Size?> {
  claim result.size == survey.flashes.size
  claim every flash, found in result { is_first_lost_spare(found, flash, survey.flashes, duties) }

  var first: List<Size?> = List.filled(survey.flashes.size, none)
  for i, spare in survey.flashes {
    flash = spare.spare_for else continue
    :used(usual) = duties[flash] else continue
    if first[flash] is none and duties[i] is :used(_) and spare_firing(spare, usual.light) is none {
      first[flash] = i
    }
  }

  first
}

// The rest is for claims. It shares no code with the functions above, so that a slip in them shows.

// Whether the camera would fit the flash if only their jitter were left in doubt.
pub spec fn fits_at_best(camera: CameraTiming, flash: FlashTiming) -> Bool {
  readout = max(camera.bottom.least - camera.top.most + camera.jitter, 0)
  flash.jitter < flash.duration
    and camera.exposure >= readout + camera.jitter + flash.duration + flash.jitter
}

// Whether the camera would fit the flash with this exposure, and today's measurements.
pub spec fn fits_with(camera: CameraTiming, flash: FlashTiming, exposure: Int) -> Bool {
  is_steady(flash) and exposure >= row_doubt(camera) + needed_time(flash)
}

pub spec fn fits_either(
  camera: CameraTiming,
  own: FlashTiming,
  fallback: FlashTiming,
  exposure: Int,
) -> Bool {
  fits_with(camera, own, exposure) or fits_with(camera, fallback, exposure)
}

// The 3600 s that a booth file allows, and README.md promises. It's written out, and isn't the
// code's `max_device_time`, so that the claims don't take their limit from the code that they
// judge.
const longest_exposure = 3_600_000_000

// Whether `found` is the shortest exposure that fits the flash, or none if no camera could have it.
pub spec fn is_shortest_exposure(
  found: DeviceTime?,
  camera: CameraTiming,
  flash: FlashTiming,
) -> Bool {
  if found is some(exposure) {
    fits_with(camera, flash, exposure) and not fits_with(camera, flash, exposure - 1)
  } else {
    not fits_with(camera, flash, longest_exposure)
  }
}

// Whether the advice is the right one, by the measurements and the data sheets. For a camera with
// no fallback, `fallback` is its own flash again.
pub spec fn Advice.is_true_of(
  self,
  camera: CameraTiming,
  own: FlashTiming,
  fallback: FlashTiming,
) -> Bool {
  @may_more_tests_keep == (fits_at_best(camera, own) or fits_at_best(camera, fallback))
    and if @exposure is some(exposure) {
      exposure > camera.exposure
        and fits_either(camera, own, fallback, exposure)
        and not fits_either(camera, own, fallback, exposure - 1)
    } else {
      not fits_either(camera, own, fallback, longest_exposure)
    }
    and (@move is not none)
      == (@exposure is some(exposure) and not fits_with(camera, own, exposure))
    and if @move is some(move) {
      camera.fallback == move.flash and is_shortest_exposure(move.exposure_to_stay, camera, own)
    }
}

// Whether this spare of the flash has a trigger, but would lose it if the rows were only open for
// the flash's own light.
pub spec fn is_lost_spare(spare: Int, flash: Int, flashes: [FlashTiming], duties: [Duty]) -> Bool {
  flashes.get(spare) is some(timing)
    and timing.spare_for == flash
    and duties.get(spare) is some(:used(_))
    and duties.get(flash) is some(:used(usual))
    and every trigger: Int { not spare_fits(timing, trigger, usual.light) }
}

// Whether `found` is the first such spare of the flash, or none if it has none.
pub spec fn is_first_lost_spare(
  found: Size?,
  flash: Int,
  flashes: [FlashTiming],
  duties: [Duty],
) -> Bool {
  (if found is some(spare) { is_lost_spare(spare, flash, flashes, duties) })
    and every i in 0..(found else flashes.size) { not is_lost_spare(i, flash, flashes, duties) }
}
