// Fits each spare into the time for which all of its flash's rows are open.
part of plan

// Why a spare can't be used. The rows of `camera` are surely all open for `has`.
pub type SpareReason = unsteady_flash | short_window(camera: Size, has: Int, needs: Int)

// The nearest trigger to a flash's own at which the spare fits.
fn spare_firing(spare: FlashTiming, open: Span) -> Firing? {
  claim if result is some(firing) {
    is_nearest_fit(spare, firing.trigger, open)
      and firing.light.start == firing.trigger + spare.delay.least
      and firing.light.end == firing.trigger + spare.delay.most + spare.duration
      and firing.open == open
  } else {
    every trigger: Int { not spare_fits(spare, trigger, open) }
  }

  light = possible_light(spare, 0)
  earliest = max(open.start - light.start, 1 - spare.delay.least - spare.duration)
  latest = min(open.end - light.end, -spare.delay.most)
  if earliest > latest { return none }

  trigger = flash_trigger(spare).clamp(earliest, latest)
  Firing { trigger, light: possible_light(spare, trigger), open }
}

// For each flash, the first of its kept cameras whose window is the shortest.
fn tightest_cameras(survey: Survey, cues: [Cue?]) -> List<Size?> {
  claim result.size == survey.flashes.size
  claim every flash, found in result {
    if found is some(index) { is_tightest(survey.cameras, cues, flash, index) }
  }

  var tightest: List<Size?> = List.filled(survey.flashes.size, none)
  for i, camera in survey.cameras {
    invariant every j in 0..i {
      if cues.get(j) is some(some(done)) { tightest.get(done.flash) is some(some(_)) }
    }

    cue = cues[i] else continue
    if tightest[cue.flash] is some(other)
        and sure_window(survey.cameras[other], 0).length() <= sure_window(camera, 0).length() {
      continue
    }

    tightest[cue.flash] = i
  }

  tightest
}

fn spare_reason(spare: FlashTiming, cameras: [CameraTiming], tightest: Size) -> SpareReason {
  if is_too_unsteady(spare) { return :unsteady_flash }
  has = sure_window(cameras[tightest], 0).length()
  :short_window(tightest, has, possible_light(spare, 0).length())
}

// The rest is for claims. It shares no code with the functions above, so that a slip in them shows.

// Whether the spare is sure to be alight at the instant, with all of its light within `open`.
pub spec fn spare_fits(spare: FlashTiming, trigger: Int, open: Span) -> Bool {
  lights_the_instant(spare, trigger)
    and open.start <= trigger + spare.delay.least
    and trigger + spare.delay.most + spare.duration <= open.end
}

// Whether the spare fits at this trigger, and at none that's nearer to the one it would get as a
// flash.
pub spec fn is_nearest_fit(spare: FlashTiming, trigger: Int, open: Span) -> Bool {
  own = centered_trigger(spare)
  spare_fits(spare, trigger, open) and every other: Int {
    if spare_fits(spare, other, open) { (trigger - own).abs() <= (other - own).abs() }
  }
}

// Whether this is the first of the flash's kept cameras whose rows are all open for the least time.
pub spec fn is_tightest(cameras: [CameraTiming], cues: [Cue?], flash: Int, index: Int) -> Bool {
  cameras.get(index) is some(tightest)
    and cues.get(index) is some(some(cue))
    and cue.flash == flash
    and every i, camera in cameras {
      if cues.get(i) is some(some(other)) and other.flash == flash {
        open_time(tightest) < open_time(camera)
          or (open_time(tightest) == open_time(camera) and index <= i)
      }
    }
}

// Whether the reason is the right one, and its camera and figures are the measured ones.
pub spec fn SpareReason.is_true_of(
  self,
  spare: FlashTiming,
  cameras: [CameraTiming],
  cues: [Cue?],
) -> Bool {
  match self {
    :unsteady_flash => not is_steady(spare)
    :short_window(camera, has, needs) => is_steady(spare)
      and spare.spare_for is some(flash)
      and is_tightest(cameras, cues, flash, camera)
      and has == open_time(cameras[camera])
      and needs == needed_time(spare)
  }
}
