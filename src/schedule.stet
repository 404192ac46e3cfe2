// Chooses when each jump is caught. A jump waits until every device in the plan is ready for its
// trigger. Times here are on the rig's clock, which starts with the tests.
import ./measure { Survey }
import ./plan { Plan }

pub type Device = flash(Size) | camera(Size)

// If the jump has to wait, `held_by` is the device that's ready last.
pub data Slot { instant: Int, held_by: Device? = none }

// A device that the plan doesn't trigger is always ready.
pub spec fn is_flash_ready(
  survey: Survey,
  plan: Plan,
  previous: Int?,
  instant: Int,
  i: Int,
) -> Bool {
  if survey.flashes.get(i) is some(flash)
      and i < plan.firings.size
      and plan.firings[i] is some(firing) {
    instant + firing.trigger >= max(flash.charged_at, survey.ended)
      and if previous is some(before) {
        dark_at = before + firing.trigger + flash.delay.most + flash.duration
        instant + firing.trigger >= dark_at + flash.recharge
      }
  } else {
    true
  }
}

pub spec fn is_camera_ready(
  survey: Survey,
  plan: Plan,
  previous: Int?,
  instant: Int,
  i: Int,
) -> Bool {
  if survey.cameras.get(i) is some(camera) and plan.roles.get(i) is some(:triggered_at(trigger)) {
    instant + trigger >= survey.ended
      and if previous is some(before) {
        instant + trigger >= before + trigger + camera.bottom.most + camera.exposure
      }
  } else {
    true
  }
}

// Whether the tests are over, every flash has recharged and every camera has finished by the time
// of its own trigger, even if it was as late as it can be in the jump at `previous`.
pub spec fn is_ready(survey: Survey, plan: Plan, previous: Int?, instant: Int) -> Bool {
  every i in 0..survey.flashes.size { is_flash_ready(survey, plan, previous, instant, i) }
    and every i in 0..survey.cameras.size { is_camera_ready(survey, plan, previous, instant, i) }
}

// Whether this is the first moment, from when the jump is due, at which everything is ready.
pub spec fn is_soonest(survey: Survey, plan: Plan, previous: Int?, due: Int, instant: Int) -> Bool {
  instant >= due
    and is_ready(survey, plan, previous, instant)
    and (instant == due or not is_ready(survey, plan, previous, instant - 1))
}

// Whether the plan triggers this device, and it wouldn't be ready a microsecond sooner.
pub spec fn is_held_by(
  survey: Survey,
  plan: Plan,
  previous: Int?,
  instant: Int,
  device: Device,
) -> Bool {
  match device {
    :flash(i) => not is_flash_ready(survey, plan, previous, instant - 1, i)
    :camera(i) => not is_camera_ready(survey, plan, previous, instant - 1, i)
  }
}

fn Slot.wait_for(edit self, device: Device, instant: Int) {
  if instant > @instant { self = Slot { instant, held_by: device } }
}

fn next_slot(survey: Survey, plan: Plan, previous: Int?, due: Int) -> Slot {
  claim is_soonest(survey, plan, previous, due, result.instant)
  claim (result.held_by is none) == (result.instant == due)
  claim if result.held_by is some(device) {
    is_held_by(survey, plan, previous, result.instant, device)
  }

  var slot = Slot { instant: due }
  for i, flash in survey.flashes {
    if flash.spare_for is not none { continue }
    firing = plan.firings[i] else continue
    slot.wait_for(:flash(i), max(flash.charged_at, survey.ended) - firing.trigger)
    if previous is some(before) {
      slot.wait_for(:flash(i), before + flash.delay.most + flash.duration + flash.recharge)
    }
  }

  for i, camera in survey.cameras {
    :triggered_at(trigger) = plan.roles[i] else continue
    slot.wait_for(:camera(i), survey.ended - trigger)
    if previous is some(before) {
      slot.wait_for(:camera(i), before + camera.bottom.most + camera.exposure)
    }
  }

  slot
}

// Returns a slot for each jump, in the same order. `dues` count from the end of the tests.
pub fn make(survey: Survey, plan: Plan, dues: [Int]) -> List<Slot> {
  claim result.size == dues.size
  claim every i, slot in result {
    previous = if i == 0 { none } else { some(result[i - 1].instant) }
    is_soonest(survey, plan, previous, survey.ended + dues[i], slot.instant)
  }

  // A jump that's late names a device that it had to wait for, and one that's on time names none.
  claim every i, slot in result {
    previous = if i == 0 { none } else { some(result[i - 1].instant) }
    (slot.held_by is none) == (slot.instant == survey.ended + dues[i])
      and if slot.held_by is some(device) {
        is_held_by(survey, plan, previous, slot.instant, device)
      }
  }

  var slots = List<Slot>()
  for due in dues {
    slots.push(next_slot(survey, plan, slots.last()?.instant, survey.ended + due))
  }

  slots
}
