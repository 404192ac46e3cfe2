// Fits each camera to its own flash or its fallback, and finds when all of a flash's rows are open.
part of plan

pub type Reason =
  | unsteady_flash                      // Its flash might be dark at the instant.
  | short_window(has: Int, needs: Int)  // Its rows aren't all surely open for long enough.

// A kept camera's part in each jump: the flash that lights it, and its own trigger. If that flash
// is its fallback, `moved_for` is why it doesn't fit its own.
pub data Cue { flash: Size, trigger: Int, moved_for: Reason? = none }

// Centers the camera's window on the flash's light, or returns none if it doesn't fit.
fn camera_trigger(camera: CameraTiming, flash: FlashTiming) -> Int? {
  claim if result is some(trigger) {
    is_centered_on(camera, trigger, flash)
      and lights_the_instant(flash, centered_trigger(flash))
      and catches_the_light(camera, trigger, flash, centered_trigger(flash))
  } else {
    cannot_fit(camera, flash)
  }

  margin = slack(camera, flash)
  if is_too_unsteady(flash) or margin < 0 { return none }
  light = possible_light(flash, flash_trigger(flash))
  light.start - margin / 2 - sure_window(camera, 0).start
}

// Why the camera doesn't fit a flash for which it has no trigger.
fn camera_reason(camera: CameraTiming, flash: FlashTiming) -> Reason {
  if is_too_unsteady(flash) { return :unsteady_flash }
  :short_window(max(sure_window(camera, 0).length(), 0), possible_light(flash, 0).length())
}

// A camera stays with its own flash if it fits that, and otherwise tries its fallback. It has no
// cue if it fits neither.
fn cue_of(camera: CameraTiming, flashes: [FlashTiming]) -> Cue? {
  own = flashes[camera.flash]
  if camera_trigger(camera, own) is some(trigger) { return Cue { flash: camera.flash, trigger } }

  fallback = try camera.fallback
  trigger = try camera_trigger(camera, flashes[fallback])
  Cue { flash: fallback, trigger, moved_for: camera_reason(camera, own) }
}

// Gives a firing to each flash that has a kept camera.
fn flash_firings(survey: Survey, cues: [Cue?]) -> List<Firing?> {
  claim result.size == survey.flashes.size
  claim every i in 0..survey.cameras.size {
    if cues.get(i) is some(some(cue)) { result[cue.flash] is not none }
  }

  claim every flash, found in result {
    if found is some(firing) {
      firing.is_centered_for(survey.flashes[flash])
        and is_shared_window(firing.open, survey.cameras, cues, flash)
    }
  }

  var firings: List<Firing?> = List.filled(survey.flashes.size, none)
  for i, camera in survey.cameras {
    invariant every j in 0..i {
      if cues.get(j) is some(some(done)) { firings.get(done.flash) is some(some(_)) }
    }

    invariant every j, found in firings {
      if found is some(firing) {
        firing.is_centered_for(survey.flashes[j])
          and is_shared_window(firing.open, survey.cameras[..i], cues, j)
      }
    }

    cue = cues[i] else continue
    flash = survey.flashes[cue.flash]
    trigger = flash_trigger(flash)
    window = sure_window(camera, cue.trigger)
    open = if firings[cue.flash] is some(so_far) { so_far.open.intersect(window) } else { window }

    firings[cue.flash] = Firing { trigger, light: possible_light(flash, trigger), open }
  }

  firings
}

// The rest is for claims. It shares no code with the functions above, so that a slip in them shows.

// No pair of triggers would do.
pub spec fn cannot_fit(camera: CameraTiming, flash: FlashTiming) -> Bool {
  every camera_at: Int, flash_at: Int {
    not (lights_the_instant(flash, flash_at)
      and catches_the_light(camera, camera_at, flash, flash_at))
  }
}

// Whether the reason is the right one, and its figures are the measured ones.
pub spec fn Reason.is_true_of(self, camera: CameraTiming, flash: FlashTiming) -> Bool {
  match self {
    :unsteady_flash => not is_steady(flash)
    :short_window(has, needs) => is_steady(flash)
      and open_time(camera) < needs
      and has == max(open_time(camera), 0)
      and needs == needed_time(flash)
  }
}

// Whether the camera has as much time to spare after the flash's light as before it, or a
// microsecond more.
pub spec fn is_centered_on(camera: CameraTiming, trigger: Int, flash: FlashTiming) -> Bool {
  lead = centered_trigger(flash) + flash.delay.least - last_opening(camera, trigger)
  tail =
    first_closing(camera, trigger) - (centered_trigger(flash) + flash.delay.most + flash.duration)
  0 <= tail - lead <= 1
}

// Whether this is the flash's firing at its centered trigger.
pub spec fn Firing.is_centered_for(self, flash: FlashTiming) -> Bool {
  @trigger == centered_trigger(flash)
    and @light.start == @trigger + flash.delay.least
    and @light.end == @trigger + flash.delay.most + flash.duration
}

// Whether `open` is just the time for which all the rows of the flash's cameras are sure to be
// open.
pub spec fn is_shared_window(
  open: Span,
  cameras: [CameraTiming],
  cues: [Cue?],
  flash: Int,
) -> Bool {
  every i, camera in cameras {
    if cues.get(i) is some(some(cue)) and cue.flash == flash {
      last_opening(camera, cue.trigger) <= open.start
        and open.end <= first_closing(camera, cue.trigger)
    }
  }
    and any i, camera in cameras {
      cues.get(i) is some(some(cue))
        and cue.flash == flash
        and open.start == last_opening(camera, cue.trigger)
    }
    and any i, camera in cameras {
      cues.get(i) is some(some(cue))
        and cue.flash == flash
        and open.end == first_closing(camera, cue.trigger)
    }
}
