// Chooses when each jump is caught, and which spares fire. A jump waits until every camera in the
// plan is ready for its trigger, and so is every flash or one of its spares. Times here are on the
// rig's clock, which starts with the tests.
import ./measure { Survey }
import ./plan { Plan }

// A spare counts as a flash.
pub type Device = flash(Size) | camera(Size)

// If the jump has to wait, `held_by` is the device that's ready last, of those that it uses.
// `spares` are those that fire in place of their flashes, in the order of those flashes.
pub data Slot { instant: Int, held_by: Device? = none, spares: List<Size> = [] }

// Whether this flash or spare fires in the jump.
pub spec fn Slot.fires(self, survey: Survey, plan: Plan, i: Int) -> Bool {
  plan.can_use(i)
    and if survey.flash_of(i) == i {
      every spare in @spares { survey.flash_of(spare) != i }
    } else {
      any spare in @spares { spare == i }
    }
}

// Whether `spares` has only spares that can be used, and no two for one flash.
pub spec fn Slot.is_valid_for(self, survey: Survey, plan: Plan) -> Bool {
  every at, spare in @spares {
    plan.can_use(spare)
      and survey.flash_of(spare) != spare
      and every before in 0..at { survey.flash_of(@spares[before]) < survey.flash_of(spare) }
  }
}

// The instant of the last of these jumps.
pub spec fn last_jump(earlier: [Slot]) -> Int? { earlier.last()?.instant }

// The instant of the last of these jumps in which this flash or spare fired.
pub spec fn last_firing(survey: Survey, plan: Plan, earlier: [Slot], i: Int) -> Int? {
  last = earlier.last() else return none
  if last.fires(survey, plan, i) { return last.instant }
  last_firing(survey, plan, earlier[..earlier.size - 1], i)
}

// A device that the plan doesn't trigger is always ready.
pub spec fn is_flash_ready(
  survey: Survey,
  plan: Plan,
  previous: Int?,
  instant: Int,
  i: Int,
) -> Bool {
  if survey.flashes.get(i) is some(flash)
      and i < plan.duties.size
      and plan.duties[i] is :used(firing) {
    instant + firing.trigger >= max(flash.charged_at, survey.ended)
      and if previous is some(before) {
        dark_at = before + firing.trigger + flash.delay.most + flash.duration
        instant + firing.trigger >= dark_at + flash.recharge
      }
  } else {
    true
  }
}

pub spec fn is_camera_ready(
  survey: Survey,
  plan: Plan,
  previous: Int?,
  instant: Int,
  i: Int,
) -> Bool {
  if survey.cameras.get(i) is some(camera) and plan.roles.get(i) is some(:kept(cue)) {
    instant + cue.trigger >= survey.ended
      and if previous is some(before) {
        instant + cue.trigger >= before + cue.trigger + camera.bottom.most + camera.exposure
      }
  } else {
    true
  }
}

// Whether this flash or spare can be used, and has recharged from its own last firing.
pub spec fn can_fire(survey: Survey, plan: Plan, earlier: [Slot], instant: Int, i: Int) -> Bool {
  plan.can_use(i)
    and is_flash_ready(survey, plan, last_firing(survey, plan, earlier, i), instant, i)
}

// Whether this flash or one of its spares can fire.
pub spec fn has_light(
  survey: Survey,
  plan: Plan,
  earlier: [Slot],
  instant: Int,
  flash: Int,
) -> Bool {
  any i in 0..survey.flashes.size {
    survey.flash_of(i) == flash and can_fire(survey, plan, earlier, instant, i)
  }
}

// Whether the tests are over, every flash or one of its spares has recharged and every camera has
// finished by the time of its own trigger, even if it was as late as it can be in earlier jumps.
pub spec fn is_ready(survey: Survey, plan: Plan, earlier: [Slot], instant: Int) -> Bool {
  every i in 0..survey.flashes.size {
    if plan.can_use(i) {
      has_light(survey, plan, earlier, instant, survey.flash_of(i))
    }
  }
    and every i in 0..survey.cameras.size {
      is_camera_ready(survey, plan, last_jump(earlier), instant, i)
    }
}

// Whether this is the first moment, from when the jump is due, at which everything is ready.
pub spec fn is_soonest(
  survey: Survey,
  plan: Plan,
  earlier: [Slot],
  due: Int,
  instant: Int,
) -> Bool {
  instant >= due
    and is_ready(survey, plan, earlier, instant)
    and (instant == due or not is_ready(survey, plan, earlier, instant - 1))
}

// Whether this flash or spare can fire, and no earlier one could in its place. A flash comes before
// its spares.
pub spec fn has_the_turn(
  survey: Survey,
  plan: Plan,
  earlier: [Slot],
  instant: Int,
  i: Int,
) -> Bool {
  can_fire(survey, plan, earlier, instant, i) and every other in 0..i {
    survey.flash_of(other) != survey.flash_of(i)
      or not can_fire(survey, plan, earlier, instant, other)
  }
}

// Whether a jump at this instant uses the device, and it wouldn't be ready a microsecond sooner.
// Nor would any that could fire in its place.
pub spec fn is_held_by(
  survey: Survey,
  plan: Plan,
  earlier: [Slot],
  instant: Int,
  device: Device,
) -> Bool {
  match device {
    :flash(i) => i < survey.flashes.size
      and has_the_turn(survey, plan, earlier, instant, i)
      and not has_light(survey, plan, earlier, instant - 1, survey.flash_of(i))
    :camera(i) => not is_camera_ready(survey, plan, last_jump(earlier), instant - 1, i)
  }
}

// Whether just those flashes and spares fire whose turn it is.
pub spec fn Slot.takes_turns(self, survey: Survey, plan: Plan, earlier: [Slot]) -> Bool {
  @is_valid_for(survey, plan) and every i in 0..survey.flashes.size {
    @fires(survey, plan, i) == has_the_turn(survey, plan, earlier, @instant, i)
  }
}

// Whether each team has just its flash and that flash's spares, of those that can be used, in
// order.
spec fn are_teams(survey: Survey, plan: Plan, teams: [List<Size>]) -> Bool {
  teams.size == survey.flashes.size
    and every flash, team in teams {
      every at, i in team {
        i < teams.size
          and plan.can_use(i)
          and survey.flash_of(i) == flash
          and every before in 0..at { team[before] < i }
      }
    }
    and every i in 0..teams.size {
      if plan.can_use(i) { teams.get(survey.flash_of(i)) is some(team) and team.has(i) }
    }
}

// Whether each flash or spare that can be used can fire at just the instants from its `ready_at`
// on.
spec fn are_ready_times(survey: Survey, plan: Plan, earlier: [Slot], ready_at: [Int]) -> Bool {
  ready_at.size == survey.flashes.size and every i, ready in ready_at {
    is_ready_time(survey, plan, i, last_firing(survey, plan, earlier, i), ready)
  }
}

spec fn is_ready_time(survey: Survey, plan: Plan, i: Int, last_fired: Int?, ready: Int) -> Bool {
  if plan.can_use(i) {
    is_flash_ready(survey, plan, last_fired, ready, i)
      and not is_flash_ready(survey, plan, last_fired, ready - 1, i)
  }
}

// For each flash, those of it and its spares that can be used, in the survey's order.
fn teams_of(survey: Survey, plan: Plan) -> List<List<Size>> {
  claim are_teams(survey, plan, result)

  var teams = List.filled(survey.flashes.size, List<Size>())
  for i, flash in survey.flashes {
    if plan.duties[i] is :used(_) { teams[flash.spare_for else i].push(i) }
  }

  teams
}

// The first instant that a flash or spare can light. One that's unused never can.
fn ready_from(survey: Survey, plan: Plan, i: Size, last_fired: Int?) -> Int {
  claim is_ready_time(survey, plan, i, last_fired, result)

  :used(firing) = plan.duties[i] else return Int.max_value()
  flash = survey.flashes[i]
  after_tests = max(flash.charged_at, survey.ended) - firing.trigger
  before = last_fired else return after_tests
  max(after_tests, before + flash.delay.most + flash.duration + flash.recharge)
}

fn Slot.wait_for(edit self, device: Device, instant: Int) {
  if instant > @instant {
    @instant = instant
    @held_by = device
  }
}

// Times a jump, without choosing its spares.
fn next_slot(
  survey: Survey,
  plan: Plan,
  teams: [List<Size>],
  ready_at: [Int],
  earlier: [Slot],
  due: Int,
) -> Slot {
  proved require are_teams(survey, plan, teams)
  proved require are_ready_times(survey, plan, earlier, ready_at)
  claim is_soonest(survey, plan, earlier, due, result.instant)
  claim (result.held_by is none) == (result.instant == due) and result.spares.size == 0
  claim if result.held_by is some(device) {
    is_held_by(survey, plan, earlier, result.instant, device)
  }

  var slot = Slot { instant: due }
  for flash, team in teams {
    invariant slot.instant >= due and (slot.held_by is none) == (slot.instant == due)
    invariant every done in 0..flash {
      teams[done].size == 0 or any i in teams[done] { ready_at[i] <= slot.instant }
    }

    invariant if slot.held_by is some(device) {
      is_held_by(survey, plan, earlier, slot.instant, device)
    }

    soonest = team.min_by(i => ready_at[i]) else continue
    slot.wait_for(:flash(soonest), ready_at[soonest])
  }

  previous = earlier.last()?.instant
  for i, camera in survey.cameras {
    // Waiting longer for one camera leaves the earlier ones ready.
    invariant every done in 0..i { is_camera_ready(survey, plan, previous, slot.instant, done) }

    :kept(cue) = plan.roles[i] else continue
    slot.wait_for(:camera(i), survey.ended - cue.trigger)
    if previous is some(before) {
      slot.wait_for(:camera(i), before + camera.bottom.most + camera.exposure)
    }
  }

  slot
}

// Whether this is the first of its team that's ready by the instant.
spec fn is_first_ready(survey: Survey, plan: Plan, ready_at: [Int], instant: Int, i: Int) -> Bool {
  plan.can_use(i) and ready_at.get(i) is some(ready) and ready <= instant and every other in 0..i {
    if plan.can_use(other) and survey.flash_of(other) == survey.flash_of(i) {
      ready_at[other] > instant
    }
  }
}

// Fires the first of each team that's ready, and starts it recharging.
fn Slot.take_turns(
  edit self,
  survey: Survey,
  plan: Plan,
  teams: [List<Size>],
  edit ready_at: [Int],
) {
  proved require are_teams(survey, plan, teams) and ready_at.size == teams.size
  proved require @spares.size == 0
  claim @instant == old @instant and @held_by == old @held_by and @is_valid_for(survey, plan)
  claim every i in 0..teams.size {
    is_chosen = is_first_ready(survey, plan, old ready_at, @instant, i)
    @spares.has(i) == (is_chosen and survey.flash_of(i) != i)
      and if is_chosen {
        is_ready_time(survey, plan, i, @instant, ready_at[i])
      } else {
        ready_at[i] == (old ready_at)[i]
      }
  }

  for flash, team in teams {
    invariant every i in 0..teams.size {
      is_chosen =
        survey.flash_of(i) < flash and is_first_ready(survey, plan, old ready_at, @instant, i)
      @spares.has(i) == (is_chosen and survey.flash_of(i) != i)
        and if is_chosen {
          is_ready_time(survey, plan, i, @instant, ready_at[i])
        } else {
          ready_at[i] == (old ready_at)[i]
        }
    }

    fired = team.first_where(i => ready_at[i] <= @instant) else continue
    ready_at[fired] = ready_from(survey, plan, fired, @instant)
    if fired != flash { @spares.push(fired) }
  }
}

// If the right spares fire, so do the right flashes.
proof fn the_rest_are_flashes(survey: Survey, plan: Plan, earlier: [Slot], slot: Slot) {
  require plan.is_safe_for(survey),
    slot.is_valid_for(survey, plan),
    is_ready(survey, plan, earlier, slot.instant)
  require every i in 0..survey.flashes.size {
    slot.spares.has(i)
      == (has_the_turn(survey, plan, earlier, slot.instant, i) and survey.flash_of(i) != i)
  }

  claim slot.takes_turns(survey, plan, earlier)
}

// Returns a slot for each jump, in the same order. `dues` count from the end of the tests.
pub fn make(survey: Survey, plan: Plan, dues: [Int]) -> List<Slot> {
  proved require plan.is_safe_for(survey)
  claim result.size == dues.size
  claim every i, slot in result {
    is_soonest(survey, plan, result[..i], survey.ended + dues[i], slot.instant)
  }

  claim every i, slot in result { slot.takes_turns(survey, plan, result[..i]) }

  // A jump that's late names a device that it had to wait for, and one that's on time names none.
  claim every i, slot in result {
    (slot.held_by is none) == (slot.instant == survey.ended + dues[i])
      and if slot.held_by is some(device) {
        is_held_by(survey, plan, result[..i], slot.instant, device)
      }
  }

  teams = teams_of(survey, plan)
  var slots = List<Slot>()
  var ready_at = List.filled_by(survey.flashes.size, i => ready_from(survey, plan, i, none))
  for number, due in dues {
    invariant slots.size == number and are_ready_times(survey, plan, slots, ready_at)

    var slot = next_slot(survey, plan, teams, ready_at, slots, survey.ended + due)

    // Going by `ready_at` picks just the flashes and spares whose turn it is.
    prove every i in 0..teams.size {
      is_first_ready(survey, plan, ready_at, slot.instant, i)
        == has_the_turn(survey, plan, slots, slot.instant, i)
    }

    slot.take_turns(survey, plan, teams, edit ready_at)
    proof the_rest_are_flashes(survey, plan, slots, slot)
    slots.push(slot)
  }

  slots
}

// In each jump, exactly one of a used flash and its spares fires.
pub proof fn exactly_one_fires(survey: Survey, plan: Plan, slot: Slot, flash: Size) {
  require plan.is_safe_for(survey), slot.is_valid_for(survey, plan)
  require plan.can_use(flash), survey.flash_of(flash) == flash
  claim any fired in 0..survey.flashes.size {
    every i in 0..survey.flashes.size {
      (survey.flash_of(i) == flash and slot.fires(survey, plan, i)) == (i == fired)
    }
  }
}

// Whether `plain` is this plan, with none of its spares in use.
pub spec fn is_without_spares(survey: Survey, plan: Plan, plain: Plan) -> Bool {
  plain.roles == plan.roles
    and plain.duties.size == plan.duties.size
    and every i, duty in plan.duties {
      plain.duties[i].firing() == if survey.flash_of(i) == i { duty.firing() } else { none }
    }
}

// Whether these slots are as `make` claims.
spec fn is_timetable(survey: Survey, plan: Plan, dues: [Int], slots: [Slot]) -> Bool {
  slots.size == dues.size and every i, slot in slots {
    is_soonest(survey, plan, slots[..i], survey.ended + dues[i], slot.instant)
      and slot.is_valid_for(survey, plan)
  }
}

// After the same tests, using spares makes no jump later.
pub proof fn spares_make_no_jump_later(survey: Survey, plan: Plan, plain: Plan, dues: [Int]) {
  require plan.is_safe_for(survey),
    plain.is_safe_for(survey),
    is_without_spares(survey, plan, plain)
  require every flash in survey.flashes { flash.delay.most >= 0 }
  claim if make(survey, plan, dues) returns slots
      and make(survey, plain, dues) returns plain_slots {
    every i, slot in slots { slot.instant <= plain_slots[i].instant }
  }

  if make(survey, plan, dues) returns slots and make(survey, plain, dues) returns plain_slots {
    keeps_ahead(survey, plan, plain, dues, slots, plain_slots, dues.size)
  }
}

// Without spares, a flash fires in every jump. With them it has had at least as long to recharge.
proof fn keeps_ahead(
  survey: Survey,
  plan: Plan,
  plain: Plan,
  dues: [Int],
  slots: [Slot],
  plain_slots: [Slot],
  count: Int,
) {
  require plan.is_safe_for(survey), is_without_spares(survey, plan, plain)
  require every flash in survey.flashes { flash.delay.most >= 0 }
  require is_timetable(survey, plan, dues, slots), is_timetable(survey, plain, dues, plain_slots)
  require 0 <= count <= dues.size
  claim every i in 0..count { slots[i].instant <= plain_slots[i].instant }
  claim every i in 0..survey.flashes.size {
    if plain.can_use(i) and last_firing(survey, plan, slots[..count], i) is some(before) {
      last_firing(survey, plain, plain_slots[..count], i) is some(plain_before)
        and before <= plain_before
    }
  }

  if count > 0 {
    last = count - 1
    keeps_ahead(survey, plan, plain, dues, slots, plain_slots, last)
    instant = plain_slots[last].instant
    prove every i in 0..survey.flashes.size {
      if plain.can_use(i) {
        can_fire(survey, plain, plain_slots[..last], instant, i)
          and can_fire(survey, plan, slots[..last], instant, i)
      }
    }
  }
}
