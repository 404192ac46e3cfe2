// Carries out the plan on the simulated rig, for one jump.
import ./hardware { Rig, Side, Span, Sweep }
import ./measure { Survey }
import ./plan { Plan }
import ./schedule { Slot }

// What really happened to one camera: when its rows were open, and when its flash was alight.
pub data Frame { camera: Size, sweep: Sweep, light: Span }

// Every row is open for the whole flash, whatever the height of the picture.
pub spec fn Frame.has_no_dark_band(self) -> Bool {
  every height: Side, row: Int {
    if 0 <= row < height {
      opens = @sweep.top_opens + @sweep.readout * row / (height - 1)
      opens <= @light.start and @light.end <= opens + @sweep.exposure
    }
  }
}

// Whether the frame came from its camera, and from whichever of its planned flash and that flash's
// spares fired, at their planned triggers, and was as that firing's `light` and `open` said.
pub spec fn Frame.keeps_promises(self, rig: Rig, survey: Survey, plan: Plan, slot: Slot) -> Bool {
  instant = slot.instant
  rig.cameras.get(@camera) is some(camera)
    and plan.roles.get(@camera) is some(:kept(cue))
    and camera.can_give(@sweep, instant + cue.trigger)
    and any i, flash in rig.flashes {
      survey.flash_of(i) == cue.flash
        and slot.fires(survey, plan, i)
        and plan.duties.get(i) is some(:used(firing))
        and flash.can_give(@light, instant + firing.trigger)
        and instant + firing.light.start <= @light.start
        and @light.end <= instant + firing.light.end
        and @sweep.top_opens + @sweep.readout <= instant + firing.open.start
        and instant + firing.open.end <= @sweep.top_opens + @sweep.exposure
    }
}

spec fn are_flashes_charged(rig: Rig, survey: Survey, plan: Plan, slot: Slot) -> Bool {
  plan.duties.size == rig.flashes.size and every i, duty in plan.duties {
    if duty is :used(firing) and slot.fires(survey, plan, i) {
      slot.instant + firing.trigger >= rig.true_charged_at()[i]
    }
  }
}

// Whether each device that the jump uses will really be ready for its trigger, whatever the
// measurements say.
pub spec fn is_rig_ready(rig: Rig, survey: Survey, plan: Plan, slot: Slot) -> Bool {
  are_flashes_charged(rig, survey, plan, slot)
    and plan.roles.size == rig.cameras.size
    and every i, role in plan.roles {
      if role is :kept(cue) { slot.instant + cue.trigger >= rig.true_idle_at()[i] }
    }
}

// Whether each flash and camera was left as the measurements say by the tests and the earlier
// jumps.
pub spec fn is_in_step(rig: Rig, survey: Survey, plan: Plan, earlier: [Slot]) -> Bool {
  survey.is_true_of(rig.flashes, rig.cameras)
    and plan.is_safe_for(survey)
    and every i, flash in survey.flashes {
      charged_at = rig.true_charged_at()[i]
      if schedule.last_firing(survey, plan, earlier, i) is some(before)
          and plan.duties[i] is :used(firing) {
        lit = charged_at - flash.recharge - flash.duration
        flash.delay.least <= lit - (before + firing.trigger) <= flash.delay.most
          and charged_at >= flash.charged_at
      } else {
        charged_at == flash.charged_at
      }
    }
    and every i, camera in survey.cameras {
      if schedule.last_jump(earlier) is some(before) and plan.roles[i] is :kept(cue) {
        bottom_opened = rig.true_idle_at()[i] - camera.exposure
        camera.bottom.least <= bottom_opened - (before + cue.trigger) <= camera.bottom.most
      } else {
        rig.true_idle_at()[i] <= survey.ended
      }
    }
}

// Whether every camera, and every flash or one of its spares, would be triggered after the tests
// are over, and at least `margin` after it's really ready.
pub spec fn could_shoot(rig: Rig, survey: Survey, plan: Plan, instant: Int, margin: Int) -> Bool {
  every used in 0..survey.flashes.size {
    if plan.can_use(used) {
      any i, charged_at in rig.true_charged_at() {
        survey.flash_of(i) == survey.flash_of(used)
          and plan.duties.get(i) is some(:used(firing))
          and instant + firing.trigger >= max(charged_at + margin, survey.ended)
      }
    }
  }
    and every i, idle_at in rig.true_idle_at() {
      if plan.roles.get(i) is some(:kept(cue)) {
        instant + cue.trigger >= max(idle_at + margin, survey.ended)
      }
    }
}

// Whether no device that the plan triggers has a delay that's in doubt by more than this.
spec fn is_exact_within(survey: Survey, plan: Plan, doubt: Int) -> Bool {
  every i, flash in survey.flashes {
    if plan.duties[i] is :used(_) { flash.delay.most - flash.delay.least <= doubt }
  }
    and every i, camera in survey.cameras {
      if plan.roles[i] is :kept(_) { camera.bottom.most - camera.bottom.least <= doubt }
    }
}

// The first jump waits for the rig to be ready and for the tests to be over, and for nothing else.
pub proof fn first_jump_waits_for_the_rig(rig: Rig, survey: Survey, plan: Plan, instant: Int) {
  require survey.is_true_of(rig.flashes, rig.cameras), survey.is_up_to_date_with(rig)
  require plan.is_safe_for(survey)
  claim schedule.is_ready(survey, plan, [], instant) == could_shoot(rig, survey, plan, instant, 0)
}

// The schedule can be trusted with the next jump.
pub proof fn the_rig_is_ready_in_time(
  rig: Rig,
  survey: Survey,
  plan: Plan,
  earlier: [Slot],
  slot: Slot,
) {
  require is_in_step(rig, survey, plan, earlier)
  require schedule.is_ready(survey, plan, earlier, slot.instant),
    slot.takes_turns(survey, plan, earlier)
  claim is_rig_ready(rig, survey, plan, slot)
}

// Nor is it too careful: once the rig is really ready, the next jump waits no longer than the
// largest doubt about a device that it could use.
pub proof fn a_jump_waits_only_for_doubt(
  rig: Rig,
  survey: Survey,
  plan: Plan,
  earlier: [Slot],
  instant: Int,
  doubt: Int,
) {
  require is_in_step(rig, survey, plan, earlier), is_exact_within(survey, plan, doubt)
  require could_shoot(rig, survey, plan, instant, doubt)
  claim schedule.is_ready(survey, plan, earlier, instant)
}

// Returns the light that each flash's cameras get, from the flash or from its spare.
fn fire_flashes(edit rig: Rig, survey: ProofOnly<Survey>, plan: Plan, slot: Slot) -> List<Span?> {
  proved require survey.is_true_of(rig.flashes, rig.cameras) and survey.names_only_flashes()
  proved require slot.is_valid_for(survey, plan) and are_flashes_charged(rig, survey, plan, slot)
  claim result.size == plan.duties.size
  claim every i, flash in rig.flashes {
    if slot.fires(survey, plan, i) {
      plan.duties[i] is :used(firing)
        and result[survey.flash_of(i)] is some(light)
        and flash.can_give(light, slot.instant + firing.trigger)
        and rig.true_charged_at()[i] == light.end + flash.recharge
    } else {
      rig.true_charged_at()[i] == (old rig).true_charged_at()[i]
    }
  }

  var lights: List<Span?> = List.filled(plan.duties.size, none)
  for at, spare in slot.spares {
    invariant lights.size == rig.flashes.size
    invariant every j in 0..at {
      done = slot.spares[j]
      plan.duties[done] is :used(planned)
        and lights[survey.flash_of(done)] is some(light)
        and rig.flashes[done].can_give(light, slot.instant + planned.trigger)
        and rig.true_charged_at()[done] == light.end + rig.flashes[done].recharge
    }

    invariant every i in 0..lights.size {
      (lights[i] is none or any j in 0..at { survey.flash_of(slot.spares[j]) == i })
        and (rig.true_charged_at()[i] == (old rig).true_charged_at()[i]
          or any j in 0..at { slot.spares[j] == i })
    }

    flash = rig.flashes[spare].spare_for else panic("only a spare stands in for a flash")
    :used(firing) = plan.duties[spare] else panic("a spare that fires has a trigger")
    lights[flash] = rig.fire(spare, slot.instant + firing.trigger)
  }

  for i, duty in plan.duties {
    invariant every j, flash in rig.flashes {
      if slot.fires(survey, plan, j) and (j < i or flash.spare_for is not none) {
        plan.duties[j] is :used(firing)
          and lights[survey.flash_of(j)] is some(light)
          and flash.can_give(light, slot.instant + firing.trigger)
          and rig.true_charged_at()[j] == light.end + flash.recharge
      } else {
        rig.true_charged_at()[j] == (old rig).true_charged_at()[j]
      }
    }

    if duty is :used(firing) and rig.flashes[i].spare_for is none and lights[i] is none {
      lights[i] = rig.fire(i, slot.instant + firing.trigger)
    }
  }

  lights
}

// Returns a frame from each camera that isn't left out, in order around the ring.
pub fn jump(edit rig: Rig, survey: ProofOnly<Survey>, plan: Plan, slot: Slot) -> List<Frame> {
  proved require survey.is_true_of(rig.flashes, rig.cameras) and plan.is_safe_for(survey)
  proved require slot.is_valid_for(survey, plan) and is_rig_ready(rig, survey, plan, slot)
  claim every frame in result { frame.has_no_dark_band() }
  claim every frame in result { frame.light.start <= slot.instant < frame.light.end }
  claim every frame in result { frame.keeps_promises(rig, survey, plan, slot) }
  claim every i in 1..result.size { result[i - 1].camera < result[i].camera }
  claim every i, role in plan.roles {
    (role is :kept(_)) == any frame in result { frame.camera == i }
  }

  // A flash or spare is only fired in its turn, and for a camera that gives a frame.
  claim before Rig.fire(_, flash, _) {
    slot.fires(survey, plan, flash)
      and any role in plan.roles { role.is_lit_by(survey.flash_of(flash)) }
  }

  claim every earlier: [Slot] {
    if is_in_step(old rig, survey, plan, earlier) {
      is_in_step(rig, survey, plan, earlier + [slot])
    }
  }

  instant = slot.instant
  lights = fire_flashes(edit rig, survey, plan, slot)
  var frames = List<Frame>()
  for camera, role in plan.roles {
    // The cameras that are still to come are free in time for their triggers.
    invariant every i in camera..plan.roles.size {
      if plan.roles[i] is :kept(next) { instant + next.trigger >= rig.true_idle_at()[i] }
    }

    invariant every i, other in plan.roles {
      if other is :left_out(_, _) { rig.true_idle_at()[i] == (old rig).true_idle_at()[i] }
    }

    // Those that are done will be free when the measurements say.
    invariant every i in 0..camera {
      if plan.roles[i] is :kept(done) {
        timing = survey.cameras[i]
        bottom_opened = rig.true_idle_at()[i] - timing.exposure
        timing.bottom.least <= bottom_opened - (instant + done.trigger) <= timing.bottom.most
      }
    }

    :kept(cue) = role else continue
    light = lights[cue.flash] else panic("a camera in the plan has a flash")
    sweep = rig.expose(camera, instant + cue.trigger)
    frames.push(Frame { camera, sweep, light })

    // The bottom row opens last, and the top row closes first.
    prove sweep.top_opens + sweep.readout <= light.start
      and light.end <= sweep.top_opens + sweep.exposure
  }

  frames
}

pub spec fn middle_of(frame: Frame) -> Int {
  frame.light.start + (frame.light.end - frame.light.start) / 2
}

// How far apart the middles of the first and last flashes were.
pub fn spread(frames: [Frame]) -> Int? {
  claim (result is none) == frames.is_empty()
  claim if result is some(most) {
    every a in frames {
      every b in frames { middle_of(a) - middle_of(b) <= most }
    }
      and any a in frames {
        any b in frames { middle_of(a) - middle_of(b) == most }
      }
  }

  middles = frames.map(frame => frame.light.middle())
  (try middles.max()) - (try middles.min())
}
