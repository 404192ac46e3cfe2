// Chooses when each jump is caught, and which spares fire. A jump waits until every camera in the
// plan is ready for its trigger, and so is every flash or one of its spares. Times here are on the
// rig's clock, which starts with the tests.
import ./measure { Survey }
import ./plan { Plan }

// A spare counts as a flash.
pub type Device = flash(Size) | camera(Size)

// If the jump has to wait, `held_by` is the device that's ready last, of those that it uses.
// `spares` are those that fire in place of their flashes, in the order of those flashes.
pub data Slot { instant: Int, held_by: Device? = none, spares: List<Size> = [] }

// Whether this flash or spare fires in the jump.
pub spec fn Slot.fires(self, survey: Survey, plan: Plan, i: Int) -> Bool {
  plan.can_use(i)
    and if survey.flash_of(i) == i {
      every spare in @spares { survey.flash_of(spare) != i }
    } else {
      any spare in @spares { spare == i }
    }
}

// Whether `spares` has only spares that can be used, and no two for one flash.
pub spec fn Slot.is_valid_for(self, survey: Survey, plan: Plan) -> Bool {
  every at, spare in @spares {
    plan.can_use(spare)
      and survey.flash_of(spare) != spare
      and every before in 0..at { survey.flash_of(@spares[before]) < survey.flash_of(spare) }
  }
}

// The instant of the last of these jumps.
pub spec fn last_jump(earlier: [Slot]) -> Int? { earlier.last()?.instant }

// The instant of the last of these jumps in which this flash or spare fired.
pub spec fn last_firing(survey: Survey, plan: Plan, earlier: [Slot], i: Int) -> Int? {
  last = earlier.last() else return none
  if last.fires(survey, plan, i) { return last.instant }
  last_firing(survey, plan, earlier[..earlier.size - 1], i)
}

// A device that the plan doesn't trigger is always ready.
pub spec fn is_flash_ready(
  survey: Survey,
  plan: Plan,
  previous: Int?,
  instant: Int,
  i: Int,
) -> Bool {
  if survey.flashes.get(i) is some(flash)
      and i < plan.firings.size
      and plan.firings[i] is some(firing) {
    instant + firing.trigger >= max(flash.charged_at, survey.ended)
      and if previous is some(before) {
        dark_at = before + firing.trigger + flash.delay.most + flash.duration
        instant + firing.trigger >= dark_at + flash.recharge
      }
  } else {
    true
  }
}

pub spec fn is_camera_ready(
  survey: Survey,
  plan: Plan,
  previous: Int?,
  instant: Int,
  i: Int,
) -> Bool {
  if survey.cameras.get(i) is some(camera) and plan.roles.get(i) is some(:triggered_at(trigger)) {
    instant + trigger >= survey.ended
      and if previous is some(before) {
        instant + trigger >= before + trigger + camera.bottom.most + camera.exposure
      }
  } else {
    true
  }
}

// Whether this flash or spare can be used, and has recharged from its own last firing.
pub spec fn can_fire(survey: Survey, plan: Plan, earlier: [Slot], instant: Int, i: Int) -> Bool {
  plan.can_use(i)
    and is_flash_ready(survey, plan, last_firing(survey, plan, earlier, i), instant, i)
}

// Whether this flash or one of its spares can fire.
pub spec fn has_light(
  survey: Survey,
  plan: Plan,
  earlier: [Slot],
  instant: Int,
  flash: Int,
) -> Bool {
  any i in 0..survey.flashes.size {
    survey.flash_of(i) == flash and can_fire(survey, plan, earlier, instant, i)
  }
}

// Whether the tests are over, every flash or one of its spares has recharged and every camera has
// finished by the time of its own trigger, even if it was as late as it can be in earlier jumps.
pub spec fn is_ready(survey: Survey, plan: Plan, earlier: [Slot], instant: Int) -> Bool {
  every i in 0..survey.flashes.size {
    if plan.can_use(i) {
      has_light(survey, plan, earlier, instant, survey.flash_of(i))
    }
  }
    and every i in 0..survey.cameras.size {
      is_camera_ready(survey, plan, last_jump(earlier), instant, i)
    }
}

// Whether this is the first moment, from when the jump is due, at which everything is ready.
pub spec fn is_soonest(
  survey: Survey,
  plan: Plan,
  earlier: [Slot],
  due: Int,
  instant: Int,
) -> Bool {
  instant >= due
    and is_ready(survey, plan, earlier, instant)
    and (instant == due or not is_ready(survey, plan, earlier, instant - 1))
}

// Whether the jump uses this device, and it wouldn't be ready a microsecond sooner. Nor would any
// that could fire in its place.
pub spec fn Slot.is_held_by(
  self,
  survey: Survey,
  plan: Plan,
  earlier: [Slot],
  device: Device,
) -> Bool {
  match device {
    :flash(i) => @fires(survey, plan, i)
      and not has_light(survey, plan, earlier, @instant - 1, survey.flash_of(i))
    :camera(i) => not is_camera_ready(survey, plan, last_jump(earlier), @instant - 1, i)
  }
}

// Whether just those fire that are the first to be able to, of a flash and its spares. A flash
// comes before its spares.
pub spec fn Slot.takes_turns(self, survey: Survey, plan: Plan, earlier: [Slot]) -> Bool {
  @is_valid_for(survey, plan) and every i in 0..survey.flashes.size {
    @fires(survey, plan, i)
      == (can_fire(survey, plan, earlier, @instant, i) and every other in 0..i {
        survey.flash_of(other) != survey.flash_of(i)
          or not can_fire(survey, plan, earlier, @instant, other)
      })
  }
}

// For each flash, those of it and its spares that can be used, in the survey's order.
fn teams_of(survey: Survey, plan: Plan) -> List<List<Size>> {
  var teams = List.filled(survey.flashes.size, List<Size>())
  for i, flash in survey.flashes {
    if plan.firings[i] is not none { teams[flash.spare_for else i].push(i) }
  }

  teams
}

// The first instant that a flash or spare can light. One that's unused never can.
fn ready_from(survey: Survey, plan: Plan, i: Size, last_fired: Int?) -> Int {
  firing = plan.firings[i] else return Int.max_value()
  flash = survey.flashes[i]
  after_tests = max(flash.charged_at, survey.ended) - firing.trigger
  before = last_fired else return after_tests
  max(after_tests, before + flash.delay.most + flash.duration + flash.recharge)
}

fn Slot.wait_for(edit self, device: Device, instant: Int) {
  if instant > @instant {
    @instant = instant
    @held_by = device
  }
}

// Times a jump, without choosing its spares.
fn next_slot(
  survey: Survey,
  plan: Plan,
  teams: [List<Size>],
  ready_at: [Int],
  previous: Int?,
  due: Int,
) -> Slot {
  var slot = Slot { instant: due }
  for team in teams {
    soonest = team.min_by(i => ready_at[i]) else continue
    slot.wait_for(:flash(soonest), ready_at[soonest])
  }

  for i, camera in survey.cameras {
    :triggered_at(trigger) = plan.roles[i] else continue
    slot.wait_for(:camera(i), survey.ended - trigger)
    if previous is some(before) {
      slot.wait_for(:camera(i), before + camera.bottom.most + camera.exposure)
    }
  }

  slot
}

// Chooses the first of each team that's ready, and starts it recharging. Returns the spares among
// them.
fn take_turns(
  survey: Survey,
  plan: Plan,
  teams: [List<Size>],
  edit ready_at: [Int],
  instant: Int,
) -> List<Size> {
  var spares = List<Size>()
  for flash, team in teams {
    fired = team.first_where(i => ready_at[i] <= instant) else continue
    ready_at[fired] = ready_from(survey, plan, fired, instant)
    if fired != flash { spares.push(fired) }
  }

  spares
}

// Returns a slot for each jump, in the same order. `dues` count from the end of the tests.
pub fn make(survey: Survey, plan: Plan, dues: [Int]) -> List<Slot> {
  claim result.size == dues.size
  claim every i, slot in result {
    is_soonest(survey, plan, result[..i], survey.ended + dues[i], slot.instant)
  }

  claim every i, slot in result { slot.takes_turns(survey, plan, result[..i]) }

  // A jump that's late names a device that it had to wait for, and one that's on time names none.
  claim every i, slot in result {
    (slot.held_by is none) == (slot.instant == survey.ended + dues[i])
      and if slot.held_by is some(device) { slot.is_held_by(survey, plan, result[..i], device) }
  }

  teams = teams_of(survey, plan)
  var slots = List<Slot>()
  var ready_at = List.filled_by(survey.flashes.size, i => ready_from(survey, plan, i, none))
  for due in dues {
    var slot = next_slot(survey, plan, teams, ready_at, slots.last()?.instant, survey.ended + due)
    slot.spares = take_turns(survey, plan, teams, edit ready_at, slot.instant)
    slots.push(slot)
  }

  slots
}
