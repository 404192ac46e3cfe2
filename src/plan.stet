// Decides when to trigger each device, from the measurements alone. Times here count from the
// instant that's to be caught, so one plan serves for every jump.
import ./hardware { Camera, DeviceTime, Flash, Span }
import ./measure { Bounds, CameraTiming, FlashTiming, Survey }

pub type Reason =
  | unsteady_flash                      // Its flash might be dark at the instant.
  | short_window(has: Int, needs: Int)  // Its rows aren't all surely open for long enough.

// A move to the fallback at position `flash`. `exposure_to_stay` is the shortest that fits the
// camera's own flash, or none if no exposure that a camera can have does.
pub data Move { flash: Size, exposure_to_stay: DeviceTime? }

// What would keep a camera that's left out, with its own flash or its fallback. `exposure` is the
// shortest that would with today's measurements, or none if no exposure that a camera can have
// would. There's a `move` if that exposure only fits the fallback. `lost_spare` is the first spare
// that has a firing today, and wouldn't with that exposure.
pub data Advice {
  may_more_tests_keep: Bool,
  exposure: DeviceTime?,
  move: Move? = none,
  lost_spare: Size? = none,
}

// Joins the advice for a camera's own flash to the advice for its fallback, at position `flash`.
fn Advice.with_fallback(self, other: Advice, flash: Size) -> Advice {
  may_keep = @may_more_tests_keep or other.may_more_tests_keep
  if other.exposure is some(exposure) and not (@exposure is some(own) and own <= exposure) {
    move = Move { flash, exposure_to_stay: @exposure }
    return Advice { may_more_tests_keep: may_keep, exposure, move }
  }

  Advice { may_more_tests_keep: may_keep, exposure: @exposure }
}

// A kept camera's part in each jump: the flash that lights it, and its own trigger. If that flash
// is its fallback, `moved_for` is why it doesn't fit its own.
pub data Cue { flash: Size, trigger: Int, moved_for: Reason? = none }

pub type Role = kept(Cue) | left_out(Reason, Advice)

// Whether the camera is kept, and counts as one of this flash's cameras.
pub spec fn Role.is_lit_by(self, flash: Int) -> Bool { self is :kept(cue) and cue.flash == flash }

// Why a spare can't be used. The rows of `camera` are surely all open for `has`.
pub type SpareReason = unsteady | short_window(camera: Size, has: Int, needs: Int)

// The flash's light is sure to fall within `light`, and every row of all its cameras is sure to be
// open throughout `open`. A spare's cameras are those of its flash.
pub data Firing { trigger: Int, light: Span, open: Span }

// The lists are in the survey's order. A flash with no camera to light has no firing, and nor do
// its spares. Any other spare has either a firing or a reason, at its position among the flashes.
pub data Plan { firings: List<Firing?>, roles: List<Role>, spare_reasons: List<SpareReason?> }

// Whether this flash or spare has a trigger.
pub spec fn Plan.can_use(self, i: Int) -> Bool { @firings.get(i) is some(some(_)) }

// The flash has begun by time 0 even if it's late, and isn't over even if it's early.
pub spec fn lights_the_instant(flash: FlashTiming, trigger: Int) -> Bool {
  trigger + flash.delay.most <= 0 and 0 < trigger + flash.delay.least + flash.duration
}

// Late rows open before an early flash begins, and early rows close after a late one ends.
pub spec fn catches_the_light(
  camera: CameraTiming,
  camera_trigger: Int,
  flash: FlashTiming,
  flash_trigger: Int,
) -> Bool {
  earliest_light = flash_trigger + flash.delay.least
  latest_dark = flash_trigger + flash.delay.most + flash.duration
  camera_trigger + camera.top.most <= earliest_light
    and camera_trigger + camera.bottom.most <= earliest_light
    and latest_dark <= camera_trigger + camera.top.least + camera.exposure
    and latest_dark <= camera_trigger + camera.bottom.least + camera.exposure
}

// When a row is open, however early or late it opens.
fn sure_row(opens: Bounds, exposure: Int, trigger: Int) -> Span {
  Span { start: trigger + opens.most, end: trigger + opens.least + exposure }
}

// When every row is open. The rows in between open after the top and close before the bottom.
fn sure_window(camera: CameraTiming, trigger: Int) -> Span {
  sure_row(camera.top, camera.exposure, trigger)
    .intersect(sure_row(camera.bottom, camera.exposure, trigger))
}

fn possible_light(flash: FlashTiming, trigger: Int) -> Span {
  Span { start: trigger + flash.delay.least, end: trigger + flash.delay.most + flash.duration }
}

// The trigger that centers the flash's light on the instant.
fn flash_trigger(flash: FlashTiming) -> Int {
  -flash.delay.most - (flash.duration - 1 - flash.delay.spread()) / 2
}

// At best, tests leave only the jitter in doubt, and find the shortest readout that's possible.
fn may_more_tests_keep(camera: CameraTiming, flash: FlashTiming) -> Bool {
  shortest_readout = max(camera.bottom.least - camera.top.most + camera.jitter, 0)
  best_window = camera.exposure - shortest_readout - camera.jitter
  flash.jitter < flash.duration and best_window >= flash.duration + flash.jitter
}

// Centers the camera's window on the light of this flash, whose position is `index`.
fn role_with(camera: CameraTiming, flash: FlashTiming, index: Size) -> Role {
  claim if result is :kept(cue) {
    cue.flash == index
      and cue.moved_for is none
      and is_centered_on(camera, cue.trigger, flash)
      and lights_the_instant(flash, flash_trigger(flash))
      and catches_the_light(camera, cue.trigger, flash, flash_trigger(flash))
  }

  claim if result is :left_out(reason, advice) {
    cannot_fit(camera, flash)
      and reason.is_true_of(camera, flash)
      and advice.is_true_of(camera, flash, flash)
  }

  may_keep = may_more_tests_keep(camera, flash)
  if flash.delay.spread() >= flash.duration {
    return :left_out(:unsteady_flash, Advice { may_more_tests_keep: may_keep, exposure: none })
  }

  light = possible_light(flash, flash_trigger(flash))
  window = sure_window(camera, 0)
  slack = window.length() - light.length()
  if slack < 0 {
    reason = Reason.short_window(max(window.length(), 0), light.length())
    exposure = DeviceTime.of(camera.exposure - slack)
    return :left_out(reason, Advice { may_more_tests_keep: may_keep, exposure })
  }

  :kept(Cue { flash: index, trigger: light.start - slack / 2 - window.start })
}

// A camera stays with its own flash if it fits that, and otherwise tries its fallback.
fn role_of(camera: CameraTiming, flashes: [FlashTiming]) -> Role {
  own = role_with(camera, flashes[camera.flash], camera.flash)
  :left_out(reason, advice) = own else return own
  fallback = camera.fallback else return own
  match role_with(camera, flashes[fallback], fallback) {
    :kept(cue) => :kept(Cue { ..cue, moved_for: reason })
    :left_out(_, other) => :left_out(reason, advice.with_fallback(other, fallback))
  }
}

// The nearest trigger to a flash's own at which the spare fits.
fn spare_firing(spare: FlashTiming, open: Span) -> Firing? {
  claim if result is some(firing) {
    is_nearest_fit(spare, firing.trigger, open)
      and firing.light.start == firing.trigger + spare.delay.least
      and firing.light.end == firing.trigger + spare.delay.most + spare.duration
      and firing.open == open
  } else {
    every trigger: Int { not spare_fits(spare, trigger, open) }
  }

  light = possible_light(spare, 0)
  earliest = max(open.start - light.start, 1 - spare.delay.least - spare.duration)
  latest = min(open.end - light.end, -spare.delay.most)
  if earliest > latest { return none }

  trigger = flash_trigger(spare).clamp(earliest, latest)
  Firing { trigger, light: possible_light(spare, trigger), open }
}

// For each flash, the first of its kept cameras whose window is the shortest.
fn tightest_cameras(survey: Survey, roles: [Role]) -> List<Size?> {
  claim result.size == survey.flashes.size
  claim every flash, found in result {
    if found is some(index) { is_tightest(survey.cameras, roles, flash, index) }
  }

  var tightest: List<Size?> = List.filled(survey.flashes.size, none)
  for i, camera in survey.cameras {
    invariant every flash, found in tightest {
      if found is some(index) { is_tightest(survey.cameras[..i], roles, flash, index) }
    }

    invariant every j in 0..i {
      if roles.get(j) is some(:kept(done)) { tightest.get(done.flash) is some(some(_)) }
    }

    :kept(cue) = roles[i] else continue
    if tightest[cue.flash] is some(other)
        and sure_window(survey.cameras[other], 0).length() <= sure_window(camera, 0).length() {
      continue
    }

    tightest[cue.flash] = i
  }

  tightest
}

fn spare_reason(spare: FlashTiming, cameras: [CameraTiming], tightest: Size) -> SpareReason {
  if spare.delay.spread() >= spare.duration { return :unsteady }
  has = sure_window(cameras[tightest], 0).length()
  :short_window(tightest, has, possible_light(spare, 0).length())
}

// No pair of triggers would do.
pub spec fn cannot_fit(camera: CameraTiming, flash: FlashTiming) -> Bool {
  every camera_at: Int, flash_at: Int {
    not (lights_the_instant(flash, flash_at)
      and catches_the_light(camera, camera_at, flash, flash_at))
  }
}

// Whether the reason is the right one, and its figures are the measured ones.
pub spec fn Reason.is_true_of(self, camera: CameraTiming, flash: FlashTiming) -> Bool {
  light_doubt = flash.delay.most - flash.delay.least
  row_doubt = max(camera.top.most, camera.bottom.most) - min(camera.top.least, camera.bottom.least)
  match self {
    :unsteady_flash => light_doubt >= flash.duration
    :short_window(has, needs) => light_doubt < flash.duration
      and camera.exposure - row_doubt < needs
      and has == max(camera.exposure - row_doubt, 0)
      and needs == flash.duration + light_doubt
  }
}

// Whether the camera would fit the flash if only their jitter were left in doubt.
pub spec fn fits_at_best(camera: CameraTiming, flash: FlashTiming) -> Bool {
  readout = max(camera.bottom.least - camera.top.most + camera.jitter, 0)
  flash.jitter < flash.duration
    and camera.exposure >= readout + camera.jitter + flash.duration + flash.jitter
}

// Whether the camera would fit the flash with this exposure, and today's measurements.
pub spec fn fits_with(camera: CameraTiming, flash: FlashTiming, exposure: Int) -> Bool {
  light_doubt = flash.delay.most - flash.delay.least
  row_doubt = last_opening(camera, 0) - min(camera.top.least, camera.bottom.least)
  light_doubt < flash.duration and exposure >= row_doubt + flash.duration + light_doubt
}

// Whether the advice is the right one for a camera whose own flash is `a` and whose fallback is
// `b`, by the measurements and the data sheets. With no fallback, both are its own.
pub spec fn Advice.is_true_of(self, camera: CameraTiming, a: FlashTiming, b: FlashTiming) -> Bool {
  @may_more_tests_keep == (fits_at_best(camera, a) or fits_at_best(camera, b))
    and if @exposure is some(exposure) {
      exposure > camera.exposure
        and (fits_with(camera, a, exposure) or fits_with(camera, b, exposure))
        and not (fits_with(camera, a, exposure - 1) or fits_with(camera, b, exposure - 1))
    } else {
      not (fits_with(camera, a, 3_600_000_000) or fits_with(camera, b, 3_600_000_000))
    }
    and (@move is not none) == (@exposure is some(exposure) and not fits_with(camera, a, exposure))
    and if @move is some(move) {
      camera.fallback == move.flash
        and if move.exposure_to_stay is some(longer) {
          fits_with(camera, a, longer) and not fits_with(camera, a, longer - 1)
        } else {
          not fits_with(camera, a, 3_600_000_000)
        }
    }
}

// When the last row may open, and when the first may close.
pub spec fn last_opening(camera: CameraTiming, trigger: Int) -> Int {
  trigger + max(camera.top.most, camera.bottom.most)
}

pub spec fn first_closing(camera: CameraTiming, trigger: Int) -> Int {
  trigger + min(camera.top.least, camera.bottom.least) + camera.exposure
}

// Whether the spare is sure to be alight at the instant, with all of its light within `open`.
pub spec fn spare_fits(spare: FlashTiming, trigger: Int, open: Span) -> Bool {
  lights_the_instant(spare, trigger)
    and open.start <= trigger + spare.delay.least
    and trigger + spare.delay.most + spare.duration <= open.end
}

// The trigger that a flash gets, whichever cameras it lights.
pub spec fn centered_trigger(flash: FlashTiming) -> Int {
  -flash.delay.most - (flash.duration - 1 - (flash.delay.most - flash.delay.least)) / 2
}

// Whether the camera has as much time to spare after the flash's light as before it, or a
// microsecond more.
pub spec fn is_centered_on(camera: CameraTiming, trigger: Int, flash: FlashTiming) -> Bool {
  lead = centered_trigger(flash) + flash.delay.least - last_opening(camera, trigger)
  tail =
    first_closing(camera, trigger) - (centered_trigger(flash) + flash.delay.most + flash.duration)
  0 <= tail - lead <= 1
}

// Whether the spare fits at this trigger, and at none that's nearer to the one it would get as a
// flash.
pub spec fn is_nearest_fit(spare: FlashTiming, trigger: Int, open: Span) -> Bool {
  own = centered_trigger(spare)
  spare_fits(spare, trigger, open) and every other: Int {
    if spare_fits(spare, other, open) { (trigger - own).abs() <= (other - own).abs() }
  }
}

pub spec fn open_time(camera: CameraTiming) -> Int {
  first_closing(camera, 0) - last_opening(camera, 0)
}

// Whether this is the first of the flash's kept cameras whose rows are all open for the least time.
pub spec fn is_tightest(cameras: [CameraTiming], roles: [Role], flash: Int, index: Int) -> Bool {
  cameras.get(index) is some(tightest)
    and roles.get(index) is some(role)
    and role.is_lit_by(flash)
    and every i, camera in cameras {
      if roles.get(i) is some(other) and other.is_lit_by(flash) {
        open_time(tightest) < open_time(camera)
          or (open_time(tightest) == open_time(camera) and index <= i)
      }
    }
}

// Whether the reason is the right one, and its camera and figures are the measured ones.
pub spec fn SpareReason.is_true_of(
  self,
  spare: FlashTiming,
  cameras: [CameraTiming],
  roles: [Role],
) -> Bool {
  light_doubt = spare.delay.most - spare.delay.least
  match self {
    :unsteady => light_doubt >= spare.duration
    :short_window(camera, has, needs) => light_doubt < spare.duration
      and spare.spare_for is some(flash)
      and is_tightest(cameras, roles, flash, camera)
      and has == open_time(cameras[camera])
      and needs == spare.duration + light_doubt
  }
}

// Each camera that's triggered has a flash that lights the instant, and catches all of its light.
// Each flash that fires has such a camera, and its firing's `light` and `open` can be relied on.
// Each spare that can be used is for such a flash, and fits within its `open`.
pub spec fn Plan.is_safe_for(self, survey: Survey) -> Bool {
  @roles.size == survey.cameras.size
    and @firings.size == survey.flashes.size
    and survey.names_only_flashes()
    and every i, camera in survey.cameras {
      if @roles[i] is :kept(cue) {
        (cue.flash == camera.flash or camera.fallback == cue.flash)
          and @firings[cue.flash] is some(firing)
          and lights_the_instant(survey.flashes[cue.flash], firing.trigger)
          and catches_the_light(camera, cue.trigger, survey.flashes[cue.flash], firing.trigger)
          and last_opening(camera, cue.trigger) <= firing.open.start
          and firing.open.end <= first_closing(camera, cue.trigger)
      }
    }
    and every i, flash in survey.flashes {
      if @firings[i] is some(firing) {
        firing.light.start == firing.trigger + flash.delay.least
          and firing.light.end == firing.trigger + flash.delay.most + flash.duration
          and any role in @roles { role.is_lit_by(survey.flash_of(i)) }
          and if flash.spare_for is some(other) {
            @firings[other] is some(usual)
              and firing.open == usual.open
              and spare_fits(flash, firing.trigger, usual.open)
          }
      }
    }
}

// Whether this spare of the flash has a trigger, but none would keep it within the flash's own
// light.
pub spec fn outlasts(spare: Int, flash: Int, flashes: [FlashTiming], firings: [Firing?]) -> Bool {
  flashes.get(spare) is some(timing)
    and timing.spare_for == flash
    and firings.get(spare) is some(some(_))
    and firings.get(flash) is some(some(usual))
    and every trigger: Int { not spare_fits(timing, trigger, usual.light) }
}

// Whether `found` is the first spare that outlasts the flash, or none if no spare does.
pub spec fn is_first_to_go(
  found: Size?,
  flash: Int,
  flashes: [FlashTiming],
  firings: [Firing?],
) -> Bool {
  (if found is some(spare) { outlasts(spare, flash, flashes, firings) })
    and every i in 0..(found else flashes.size) { not outlasts(i, flash, flashes, firings) }
}

// Gives a firing to each flash that has a kept camera.
fn flash_firings(survey: Survey, roles: [Role]) -> List<Firing?> {
  var firings: List<Firing?> = List.filled(survey.flashes.size, none)
  for i, camera in survey.cameras {
    :kept(cue) = roles[i] else continue
    flash = survey.flashes[cue.flash]
    trigger = flash_trigger(flash)
    window = sure_window(camera, cue.trigger)
    open = if firings[cue.flash] is some(so_far) { so_far.open.intersect(window) } else { window }

    firings[cue.flash] = Firing { trigger, light: possible_light(flash, trigger), open }
  }

  firings
}

// For each flash, the first of its spares that has a firing, but wouldn't have one if the rows were
// only open for the flash's own light.
fn first_spares_to_go(survey: Survey, firings: [Firing?]) -> List<Size?> {
  claim result.size == survey.flashes.size
  claim every flash, found in result { is_first_to_go(found, flash, survey.flashes, firings) }

  var first: List<Size?> = List.filled(survey.flashes.size, none)
  for i, spare in survey.flashes {
    flash = spare.spare_for else continue
    light = firings[flash]?.light else continue
    if first[flash] is none and firings[i] is not none and spare_firing(spare, light) is none {
      first[flash] = i
    }
  }

  first
}

// An advised exposure has no margin, so it narrows its flash's `open` to just that flash's light,
// whichever camera it's for.
fn note_lost_spares(edit roles: [Role], survey: Survey, firings: [Firing?]) {
  first_to_go = first_spares_to_go(survey, firings)
  for i, camera in survey.cameras {
    if edit roles[i] is :left_out(_, advice) and advice.exposure is not none {
      advice.lost_spare = first_to_go[advice.move?.flash else camera.flash]
    }
  }
}

pub fn make(survey: Survey) -> Plan {
  proved require survey.names_only_flashes()
  claim result.is_safe_for(survey)

  // A camera only moves if it can't fit its own flash, and is only left out if it fits neither.
  claim every i, camera in survey.cameras {
    own = survey.flashes[camera.flash]
    other = survey.flashes[camera.fallback else camera.flash]
    match result.roles[i] {
      :kept(cue) => if cue.moved_for is some(reason) {
        camera.fallback == cue.flash and cannot_fit(camera, own) and reason.is_true_of(camera, own)
      } else {
        cue.flash == camera.flash
      }
      :left_out(reason, advice) => cannot_fit(camera, own)
        and cannot_fit(camera, other)
        and reason.is_true_of(camera, own)
        and advice.is_true_of(camera, own, other)
    }
  }

  // No other camera affects a kept camera's trigger, or its flash's.
  claim every i, camera in survey.cameras {
    if result.roles[i] is :kept(cue) {
      result.firings[cue.flash] is some(firing)
        and firing.trigger == centered_trigger(survey.flashes[cue.flash])
        and is_centered_on(camera, cue.trigger, survey.flashes[cue.flash])
    }
  }

  // `open` is all of the time that's sure: one of the flash's cameras sets each of its ends.
  claim every flash, planned in result.firings {
    if planned is some(firing) {
      any i, camera in survey.cameras {
        result.roles[i] is :kept(cue)
          and cue.flash == survey.flash_of(flash)
          and firing.open.start == last_opening(camera, cue.trigger)
      }
        and any i, camera in survey.cameras {
          result.roles[i] is :kept(cue)
            and cue.flash == survey.flash_of(flash)
            and firing.open.end == first_closing(camera, cue.trigger)
        }
    }
  }

  // A spare of a flash that fires gets the nearest trigger that fits, or the reason why none does.
  claim result.spare_reasons.size == survey.flashes.size and every i, spare in survey.flashes {
    if spare.spare_for is some(flash) and result.firings[flash] is some(usual) {
      if result.firings[i] is some(firing) {
        is_nearest_fit(spare, firing.trigger, usual.open) and result.spare_reasons[i] is none
      } else {
        result.spare_reasons[i] is some(reason)
          and reason.is_true_of(spare, survey.cameras, result.roles)
          and every trigger: Int { not spare_fits(spare, trigger, usual.open) }
      }
    } else {
      result.spare_reasons[i] is none
    }
  }

  // The advice names the first spare that outlasts the flash that it would keep the camera with.
  claim every i, camera in survey.cameras {
    if result.roles[i] is :left_out(_, advice) {
      if advice.exposure is none {
        advice.lost_spare is none
      } else {
        flash = advice.move?.flash else camera.flash
        is_first_to_go(advice.lost_spare, flash, survey.flashes, result.firings)
      }
    }
  }

  var roles = survey.cameras.map(camera => role_of(camera, survey.flashes))
  var firings = flash_firings(survey, roles)
  tightest = tightest_cameras(survey, roles)
  var spare_reasons: List<SpareReason?> = List.filled(survey.flashes.size, none)
  for i, spare in survey.flashes {
    flash = spare.spare_for else continue
    open = firings[flash]?.open else continue
    firings[i] = spare_firing(spare, open)
    if firings[i] is none {
      camera = tightest[flash] else panic("a flash that fires has a camera")
      spare_reasons[i] = spare_reason(spare, survey.cameras, camera)
    }
  }

  note_lost_spares(edit roles, survey, firings)
  Plan { firings, roles, spare_reasons }
}

// Any number of tests, with any seed, gives a survey that's true of the same devices.
pub proof fn no_tests_keep_a_hopeless_camera(
  flashes: [Flash],
  cameras: [Camera],
  survey: Survey,
  other: Survey,
  index: Size,
) {
  require survey.is_true_of(flashes, cameras), other.is_true_of(flashes, cameras)
  require survey.names_only_flashes(), index < cameras.size
  claim if make(survey) returns plan and make(other) returns other_plan {
    if plan.roles[index] is :left_out(_, advice) and not advice.may_more_tests_keep {
      other_plan.roles[index] is :left_out(_, _)
    }
  }
}

// With the same measurements of a camera and its flashes, the exposures that keep it are just those
// from the advised one up. If none is advised, none keeps it.
pub proof fn the_advised_exposure_is_the_shortest(
  survey: Survey,
  again: Survey,
  index: Size,
  exposure: DeviceTime,
) {
  require index < survey.cameras.size, index < again.cameras.size
  require again.cameras[index] == CameraTiming { ..survey.cameras[index], exposure }
  require again.flashes == survey.flashes, survey.names_only_flashes(), again.names_only_flashes()
  claim if make(survey) returns plan and make(again) returns new_plan {
    if plan.roles[index] is :left_out(_, advice) {
      (new_plan.roles[index] is :kept(_))
        == (advice.exposure is some(shortest) and exposure >= shortest)
    }
  }
}

// Whether the camera is left out of both plans, or has the same flash and trigger in both.
spec fn Role.is_like(self, other: Role) -> Bool {
  match self {
    :kept(cue) => other is :kept(same) and same.flash == cue.flash and same.trigger == cue.trigger
    :left_out(_, _) => other is :left_out(_, _)
  }
}

// With the same measurements, the advised exposure moves the camera exactly if the advice says so.
// Then the exposures that let it stay are just those from `exposure_to_stay` up.
pub proof fn the_advice_foretells_a_move(
  survey: Survey,
  again: Survey,
  index: Size,
  exposure: DeviceTime,
) {
  require index < survey.cameras.size
  require again.cameras
    == survey.cameras.with_item_at(index, CameraTiming { ..survey.cameras[index], exposure })
  require again.flashes == survey.flashes, survey.names_only_flashes(), again.names_only_flashes()
  claim if make(survey) returns plan and make(again) returns new_plan {
    if plan.roles[index] is :left_out(_, advice) and advice.exposure == exposure {
      new_plan.roles[index] is :kept(cue)
        and cue.flash == (advice.move?.flash else survey.cameras[index].flash)
        and (cue.moved_for is none) == (advice.move is none)
    }
  }

  claim if make(survey) returns plan and make(again) returns new_plan {
    if plan.roles[index] is :left_out(_, advice) and advice.move is some(move) {
      (new_plan.roles[index] is :kept(cue) and cue.moved_for is none)
        == (move.exposure_to_stay is some(shortest) and exposure >= shortest)
    }
  }
}

// With the same measurements, the advised exposure costs a spare exactly if the advice names one,
// and that's the first to lose its trigger.
pub proof fn the_advice_foretells_a_lost_spare(
  survey: Survey,
  again: Survey,
  index: Size,
  exposure: DeviceTime,
) {
  require index < survey.cameras.size
  require again.cameras
    == survey.cameras.with_item_at(index, CameraTiming { ..survey.cameras[index], exposure })
  require again.flashes == survey.flashes, survey.names_only_flashes(), again.names_only_flashes()
  claim if make(survey) returns plan and make(again) returns new_plan {
    if plan.roles[index] is :left_out(_, advice) and advice.exposure == exposure {
      (if advice.lost_spare is some(spare) { plan.can_use(spare) and not new_plan.can_use(spare) })
        and every i in 0..(advice.lost_spare else survey.flashes.size) {
          if plan.can_use(i) { new_plan.can_use(i) }
        }
    }
  }

  if make(survey) returns plan
      and make(again) returns new_plan
      and plan.roles[index] is :left_out(_, advice)
      and advice.exposure == exposure {
    the_advice_foretells_a_move(survey, again, index, exposure)
    narrowed = advice.move?.flash else survey.cameras[index].flash
    prove every i, role in plan.roles { i == index or role.is_like(new_plan.roles[i]) }

    // The flash that gains the camera is left with no time to spare, and the others are as before.
    prove new_plan.firings[narrowed] is some(tight) and tight.open == tight.light
    prove every flash, planned in plan.firings {
      if planned is some(usual) and survey.flashes[flash].spare_for is none {
        new_plan.firings[flash] is some(firing)
          and firing.open == if flash == narrowed { usual.light } else { usual.open }
      }
    }
  }
}

// With the same measurements, a camera that's kept without any fallbacks is kept with them, with
// the same flash and trigger, and that flash has the same trigger too.
pub proof fn a_fallback_costs_no_camera(survey: Survey, plain: Survey, index: Size) {
  require index < survey.cameras.size, index < plain.cameras.size
  require plain.cameras[index] == CameraTiming { ..survey.cameras[index], fallback: none }
  require plain.flashes == survey.flashes, survey.names_only_flashes(), plain.names_only_flashes()
  claim if make(survey) returns plan and make(plain) returns plain_plan {
    if plain_plan.roles[index] is :kept(cue) {
      plan.roles[index] == :kept(cue)
        and plan.firings[cue.flash]?.trigger == plain_plan.firings[cue.flash]?.trigger
    }
  }

  // The triggers that work without a fallback show that the camera fits its own flash.
  if make(plain) returns plain_plan and plain_plan.roles[index] is :kept(cue) {
    flash = survey.flashes[cue.flash]
    prove lights_the_instant(flash, centered_trigger(flash))
      and catches_the_light(survey.cameras[index], cue.trigger, flash, centered_trigger(flash))
    prove not cannot_fit(survey.cameras[index], flash)
  }
}
