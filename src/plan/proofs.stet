// Proofs that compare two plans: that the advice comes true, and that a fallback costs nothing.
part of plan

// Any number of tests, with any seed, gives a survey that's true of the same devices.
pub proof fn no_tests_keep_a_hopeless_camera(
  flashes: [Flash],
  cameras: [Camera],
  survey: Survey,
  other: Survey,
  index: Size,
) {
  require survey.is_true_of(flashes, cameras), other.is_true_of(flashes, cameras)
  require survey.names_only_flashes(), index < cameras.size
  claim if make(survey) returns plan and make(other) returns other_plan {
    if plan.roles[index] is :left_out(_, advice) and not advice.may_more_tests_keep {
      other_plan.roles[index] is :left_out(_, _)
    }
  }
}

// With the same measurements of a camera and its flashes, the exposures that keep it are just those
// from the advised one up. If none is advised, none keeps it.
pub proof fn the_advised_exposure_is_the_shortest(
  survey: Survey,
  again: Survey,
  index: Size,
  exposure: DeviceTime,
) {
  require index < survey.cameras.size, index < again.cameras.size
  require again.cameras[index] == CameraTiming { ..survey.cameras[index], exposure }
  require again.flashes == survey.flashes, survey.names_only_flashes(), again.names_only_flashes()
  claim if make(survey) returns plan and make(again) returns new_plan {
    if plan.roles[index] is :left_out(_, advice) {
      (new_plan.roles[index] is :kept(_))
        == (advice.exposure is some(shortest) and exposure >= shortest)
    }
  }
}

// With the same measurements, the advised exposure moves the camera exactly if the advice says so.
// Then the exposures that let it stay are just those from `exposure_to_stay` up.
pub proof fn the_advice_foretells_a_move(
  survey: Survey,
  again: Survey,
  index: Size,
  exposure: DeviceTime,
) {
  require index < survey.cameras.size
  require again.cameras
    == survey.cameras.with_item_at(index, CameraTiming { ..survey.cameras[index], exposure })
  require again.flashes == survey.flashes, survey.names_only_flashes(), again.names_only_flashes()
  claim if make(survey) returns plan and make(again) returns new_plan {
    if plan.roles[index] is :left_out(_, advice) and advice.exposure == exposure {
      new_plan.roles[index] is :kept(cue)
        and cue.flash == (advice.move?.flash else survey.cameras[index].flash)
        and (cue.moved_for is none) == (advice.move is none)
    }
  }

  claim if make(survey) returns plan and make(again) returns new_plan {
    if plan.roles[index] is :left_out(_, advice) and advice.move is some(move) {
      (new_plan.roles[index] is :kept(cue) and cue.moved_for is none)
        == (move.exposure_to_stay is some(shortest) and exposure >= shortest)
    }
  }
}

// Whether the camera is left out of both plans, or has the same flash and trigger in both.
spec fn Role.is_like(self, other: Role) -> Bool {
  match self {
    :kept(cue) => other is :kept(same) and same.flash == cue.flash and same.trigger == cue.trigger
    :left_out(_, _) => other is :left_out(_, _)
  }
}

// With the same measurements, the advised exposure costs a spare exactly if the advice names one,
// and that's the first to lose its trigger.
pub proof fn the_advice_foretells_a_lost_spare(
  survey: Survey,
  again: Survey,
  index: Size,
  exposure: DeviceTime,
) {
  require index < survey.cameras.size
  require again.cameras
    == survey.cameras.with_item_at(index, CameraTiming { ..survey.cameras[index], exposure })
  require again.flashes == survey.flashes, survey.names_only_flashes(), again.names_only_flashes()
  claim if make(survey) returns plan and make(again) returns new_plan {
    if plan.roles[index] is :left_out(_, advice) and advice.exposure == exposure {
      (if advice.lost_spare is some(spare) { plan.can_use(spare) and not new_plan.can_use(spare) })
        and every i in 0..(advice.lost_spare else survey.flashes.size) {
          if plan.can_use(i) { new_plan.can_use(i) }
        }
    }
  }

  if make(survey) returns plan
      and make(again) returns new_plan
      and plan.roles[index] is :left_out(_, advice)
      and advice.exposure == exposure {
    the_advice_foretells_a_move(survey, again, index, exposure)
    narrowed = advice.move?.flash else survey.cameras[index].flash
    prove every i, role in plan.roles { i == index or role.is_like(new_plan.roles[i]) }

    // The flash that gains the camera is left with no time to spare, and the others are as before.
    prove new_plan.duties[narrowed] is :used(tight) and tight.open == tight.light
    prove every flash, duty in plan.duties {
      if duty is :used(usual) and survey.flashes[flash].spare_for is none {
        new_plan.duties[flash] is :used(firing)
          and firing.open == if flash == narrowed { usual.light } else { usual.open }
      }
    }
  }
}

// With the same measurements, a camera that's kept without any fallbacks is kept with them, with
// the same flash and trigger, and that flash has the same trigger too.
pub proof fn a_fallback_costs_no_camera(survey: Survey, plain: Survey, index: Size) {
  require index < survey.cameras.size, index < plain.cameras.size
  require plain.cameras[index] == CameraTiming { ..survey.cameras[index], fallback: none }
  require plain.flashes == survey.flashes, survey.names_only_flashes(), plain.names_only_flashes()
  claim if make(survey) returns plan and make(plain) returns plain_plan {
    if plain_plan.roles[index] is :kept(cue) {
      plan.roles[index] == :kept(cue)
        and plan.duties[cue.flash].firing()?.trigger
          == plain_plan.duties[cue.flash].firing()?.trigger
    }
  }

  // The triggers that work without a fallback show that the camera fits its own flash.
  if make(plain) returns plain_plan and plain_plan.roles[index] is :kept(cue) {
    flash = survey.flashes[cue.flash]
    prove lights_the_instant(flash, centered_trigger(flash))
      and catches_the_light(survey.cameras[index], cue.trigger, flash, centered_trigger(flash))
    prove not cannot_fit(survey.cameras[index], flash)
  }
}
