// Fits each camera to its own flash or its fallback, and finds when all of a flash's rows are open.
part of plan

pub type Reason =
  | unsteady_flash                      // Its flash might be dark at the instant.
  | short_window(has: Int, needs: Int)  // Its rows aren't all surely open for long enough.

// A kept camera's part in each jump: the flash that lights it, and its own trigger. If that flash
// is its fallback, `moved_for` is why it doesn't fit its own.
pub data Cue { flash: Size, trigger: Int, moved_for: Reason? = none }

// Centers the camera's window on the light of this flash, whose position is `index`.
fn role_with(camera: CameraTiming, flash: FlashTiming, index: Size) -> Role {
  claim if result is :kept(cue) {
    cue.flash == index
      and cue.moved_for is none
      and is_centered_on(camera, cue.trigger, flash)
      and lights_the_instant(flash, flash_trigger(flash))
      and catches_the_light(camera, cue.trigger, flash, flash_trigger(flash))
  }

  claim if result is :left_out(reason, advice) {
    cannot_fit(camera, flash)
      and reason.is_true_of(camera, flash)
      and advice.is_true_of(camera, flash, flash)
  }

  may_keep = may_more_tests_keep(camera, flash)
  if flash.delay.spread() >= flash.duration {
    return :left_out(:unsteady_flash, Advice { may_more_tests_keep: may_keep, exposure: none })
  }

  light = possible_light(flash, flash_trigger(flash))
  window = sure_window(camera, 0)
  slack = window.length() - light.length()
  if slack < 0 {
    reason = Reason.short_window(max(window.length(), 0), light.length())
    exposure = DeviceTime.of(camera.exposure - slack)
    return :left_out(reason, Advice { may_more_tests_keep: may_keep, exposure })
  }

  :kept(Cue { flash: index, trigger: light.start - slack / 2 - window.start })
}

// A camera stays with its own flash if it fits that, and otherwise tries its fallback.
fn role_of(camera: CameraTiming, flashes: [FlashTiming]) -> Role {
  own = role_with(camera, flashes[camera.flash], camera.flash)
  :left_out(reason, advice) = own else return own
  fallback = camera.fallback else return own
  match role_with(camera, flashes[fallback], fallback) {
    :kept(cue) => :kept(Cue { ..cue, moved_for: reason })
    :left_out(_, other) => :left_out(reason, advice.with_fallback(other, fallback))
  }
}

// Gives a firing to each flash that has a kept camera.
fn flash_firings(survey: Survey, roles: [Role]) -> List<Firing?> {
  var firings: List<Firing?> = List.filled(survey.flashes.size, none)
  for i, camera in survey.cameras {
    :kept(cue) = roles[i] else continue
    flash = survey.flashes[cue.flash]
    trigger = flash_trigger(flash)
    window = sure_window(camera, cue.trigger)
    open = if firings[cue.flash] is some(so_far) { so_far.open.intersect(window) } else { window }

    firings[cue.flash] = Firing { trigger, light: possible_light(flash, trigger), open }
  }

  firings
}

// The rest is for claims. It shares no code with the functions above, so that a slip in them shows.

// No pair of triggers would do.
pub spec fn cannot_fit(camera: CameraTiming, flash: FlashTiming) -> Bool {
  every camera_at: Int, flash_at: Int {
    not (lights_the_instant(flash, flash_at)
      and catches_the_light(camera, camera_at, flash, flash_at))
  }
}

// Whether the reason is the right one, and its figures are the measured ones.
pub spec fn Reason.is_true_of(self, camera: CameraTiming, flash: FlashTiming) -> Bool {
  match self {
    :unsteady_flash => not is_steady(flash)
    :short_window(has, needs) => is_steady(flash)
      and open_time(camera) < needs
      and has == max(open_time(camera), 0)
      and needs == needed_time(flash)
  }
}

// Whether the camera has as much time to spare after the flash's light as before it, or a
// microsecond more.
pub spec fn is_centered_on(camera: CameraTiming, trigger: Int, flash: FlashTiming) -> Bool {
  lead = centered_trigger(flash) + flash.delay.least - last_opening(camera, trigger)
  tail =
    first_closing(camera, trigger) - (centered_trigger(flash) + flash.delay.most + flash.duration)
  0 <= tail - lead <= 1
}
