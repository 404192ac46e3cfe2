// Carries out the plan on the simulated rig, for one jump.
import ./hardware { Rig, Side, Span, Sweep }
import ./measure { Survey }
import ./plan { Plan }
import ./schedule

// What really happened to one camera: when its rows were open, and when its flash was alight.
pub data Frame { camera: Size, sweep: Sweep, light: Span }

// Every row is open for the whole flash, whatever the height of the picture.
pub spec fn Frame.has_no_dark_band(self) -> Bool {
  every height: Side, row: Int {
    if 0 <= row < height {
      opens = @sweep.top_opens + @sweep.readout * row / (height - 1)
      opens <= @light.start and @light.end <= opens + @sweep.exposure
    }
  }
}

// Whether the frame came from its camera and that camera's own flash, at their planned triggers,
// and was as the firing's `light` and `open` said.
pub spec fn Frame.keeps_promises(self, rig: Rig, plan: Plan, instant: Int) -> Bool {
  rig.cameras.get(@camera) is some(camera)
    and plan.roles.get(@camera) is some(:triggered_at(trigger))
    and camera.can_give(@sweep, instant + trigger)
    and rig.flashes.get(camera.flash) is some(flash)
    and plan.firings.get(camera.flash) is some(some(firing))
    and flash.can_give(@light, instant + firing.trigger)
    and instant + firing.light.start <= @light.start
    and @light.end <= instant + firing.light.end
    and @sweep.top_opens + @sweep.readout <= instant + firing.open.start
    and instant + firing.open.end <= @sweep.top_opens + @sweep.exposure
}

spec fn are_flashes_charged(rig: Rig, plan: Plan, instant: Int) -> Bool {
  plan.firings.size == rig.flashes.size and every i, planned in plan.firings {
    if planned is some(firing) { instant + firing.trigger >= rig.true_charged_at()[i] }
  }
}

// Whether each device will really be ready for its trigger, whatever the measurements say.
pub spec fn is_rig_ready(rig: Rig, plan: Plan, instant: Int) -> Bool {
  are_flashes_charged(rig, plan, instant)
    and plan.roles.size == rig.cameras.size
    and every i, role in plan.roles {
      if role is :triggered_at(trigger) { instant + trigger >= rig.true_idle_at()[i] }
    }
}

spec fn starts_after(time: Int, plan: Plan, instant: Int) -> Bool {
  every planned in plan.firings {
    if planned is some(firing) { instant + firing.trigger >= time }
  }
    and every role in plan.roles {
      if role is :triggered_at(trigger) { instant + trigger >= time }
    }
}

// Whether no device that the plan triggers has a delay that's in doubt by more than this.
spec fn is_exact_within(survey: Survey, plan: Plan, doubt: Int) -> Bool {
  every i, flash in survey.flashes {
    if plan.firings[i] is not none { flash.delay.most - flash.delay.least <= doubt }
  }
    and every i, camera in survey.cameras {
      if plan.roles[i] is :triggered_at(_) { camera.bottom.most - camera.bottom.least <= doubt }
    }
}

// The first jump waits for the rig to be ready and for the tests to be over, and for nothing else.
pub proof fn first_jump_waits_for_the_rig(rig: Rig, survey: Survey, plan: Plan, instant: Int) {
  require survey.is_true_of(rig.flashes, rig.cameras), survey.is_up_to_date_with(rig)
  require plan.is_safe_for(survey)
  claim schedule.is_ready(survey, plan, none, instant)
    == (is_rig_ready(rig, plan, instant) and starts_after(survey.ended, plan, instant))
}

fn fire_flashes(edit rig: Rig, plan: Plan, instant: Int) -> List<Span?> {
  proved require are_flashes_charged(rig, plan, instant)
  claim result.size == plan.firings.size
  claim every i, planned in plan.firings {
    if planned is some(firing) {
      result[i] is some(light)
        and rig.flashes[i].can_give(light, instant + firing.trigger)
        and rig.true_charged_at()[i] == light.end + rig.flashes[i].recharge
    }
  }

  var lights = List<Span?>()
  for i, planned in plan.firings {
    lights.push(
      if planned is some(firing) and rig.flashes[i].spare_for is none {
        rig.fire(i, instant + firing.trigger)
      } else {
        none
      }
    )
  }

  lights
}

// Returns a frame from each camera that isn't left out, in order around the ring.
pub fn jump(edit rig: Rig, survey: ProofOnly<Survey>, plan: Plan, instant: Int) -> List<Frame> {
  proved require survey.is_true_of(rig.flashes, rig.cameras) and plan.is_safe_for(survey)
  proved require is_rig_ready(rig, plan, instant)
  claim every frame in result { frame.has_no_dark_band() }
  claim every frame in result { frame.light.start <= instant < frame.light.end }
  claim every frame in result { frame.keeps_promises(rig, plan, instant) }
  claim every i in 1..result.size { result[i - 1].camera < result[i].camera }
  claim every i, role in plan.roles {
    (role is :triggered_at(_)) == any frame in result { frame.camera == i }
  }

  // A flash is only fired for a camera that gives a frame.
  claim before Rig.fire(_, flash, _) {
    any i, camera in (old rig).cameras {
      camera.flash == flash and plan.roles[i] is :triggered_at(_)
    }
  }

  // The schedule can be trusted with the next jump.
  claim every next: Int {
    if schedule.is_ready(survey, plan, instant, next) { is_rig_ready(rig, plan, next) }
  }

  // Nor is it too careful: once the rig is really ready, the next jump waits no longer than the
  // largest doubt about a device that it uses.
  claim every next: Int, doubt: Int {
    if is_exact_within(survey, plan, doubt)
        and schedule.is_ready(survey, plan, none, next)
        and is_rig_ready(rig, plan, next - doubt) {
      schedule.is_ready(survey, plan, instant, next)
    }
  }

  lights = fire_flashes(edit rig, plan, instant)
  var frames = List<Frame>()
  for camera, role in plan.roles {
    // The cameras that are still to come are free in time for their triggers.
    invariant every i in camera..plan.roles.size {
      if plan.roles[i] is :triggered_at(at) { instant + at >= rig.true_idle_at()[i] }
    }

    // Those that are done will be free when the measurements say.
    invariant every i in 0..camera {
      if plan.roles[i] is :triggered_at(at) {
        timing = survey.cameras[i]
        bottom_opened = rig.true_idle_at()[i] - timing.exposure
        timing.bottom.least <= bottom_opened - (instant + at) <= timing.bottom.most
      }
    }

    :triggered_at(trigger) = role else continue
    light = lights[rig.cameras[camera].flash] else panic("a camera in the plan has a flash")
    sweep = rig.expose(camera, instant + trigger)
    frames.push(Frame { camera, sweep, light })

    // The bottom row opens last, and the top row closes first.
    prove sweep.top_opens + sweep.readout <= light.start
      and light.end <= sweep.top_opens + sweep.exposure
  }

  frames
}

pub spec fn middle_of(frame: Frame) -> Int {
  frame.light.start + (frame.light.end - frame.light.start) / 2
}

// How far apart the middles of the first and last flashes were.
pub fn spread(frames: [Frame]) -> Int? {
  claim (result is none) == frames.is_empty()
  claim if result is some(most) {
    every a in frames {
      every b in frames { middle_of(a) - middle_of(b) <= most }
    }
      and any a in frames {
        any b in frames { middle_of(a) - middle_of(b) == most }
      }
  }

  middles = frames.map(frame => frame.light.middle())
  (try middles.max()) - (try middles.min())
}
