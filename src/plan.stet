// Decides when to trigger each device, from the measurements alone. Times here count from the
// instant that's to be caught, so one plan serves for every jump.
import ./hardware { Camera, DeviceTime, Flash, Span }
import ./measure { Bounds, CameraTiming, FlashTiming, Survey }

part plan/timing, plan/cameras, plan/spares, plan/advice, plan/proofs

pub type Role = kept(Cue) | left_out(Reason, Advice)

// Whether the camera is kept, and counts as one of this flash's cameras.
pub spec fn Role.is_lit_by(self, flash: Int) -> Bool { self is :kept(cue) and cue.flash == flash }

// The flash's light is sure to fall within `light`, and every row of all its cameras is sure to be
// open throughout `open`. A spare's cameras are those of its flash.
pub data Firing { trigger: Int, light: Span, open: Span }

// What becomes of a flash or spare.
pub type Duty =
  | used(Firing)
  | left_out(SpareReason)  // It's a spare of a used flash, and doesn't fit that flash's cameras.
  | unused                 // It's a flash with no camera to light, or a spare of one.

pub spec fn Duty.firing(self) -> Firing? {
  if self is :used(firing) { some(firing) } else { none }
}

// A duty for each flash or spare and a role for each camera, in the survey's order.
pub data Plan { duties: List<Duty>, roles: List<Role> }

// Each camera's cue, or none if it's left out.
pub spec fn Plan.cues(self) -> [Cue?] {
  @roles.map(role => if role is :kept(cue) { some(cue) } else { none })
}

// Whether this flash or spare has a trigger.
pub spec fn Plan.can_use(self, i: Int) -> Bool { @duties.get(i) is some(:used(_)) }

// Each camera that's triggered has a flash that lights the instant, and catches all of its light.
// Each flash that fires has such a camera, and its firing's `light` and `open` can be relied on.
// Each spare that can be used is for such a flash, and fits within its `open`.
pub spec fn Plan.is_safe_for(self, survey: Survey) -> Bool {
  @roles.size == survey.cameras.size
    and @duties.size == survey.flashes.size
    and survey.names_only_flashes()
    and every i, camera in survey.cameras {
      if @roles[i] is :kept(cue) {
        (cue.flash == camera.flash or camera.fallback == cue.flash)
          and @duties[cue.flash] is :used(firing)
          and lights_the_instant(survey.flashes[cue.flash], firing.trigger)
          and catches_the_light(camera, cue.trigger, survey.flashes[cue.flash], firing.trigger)
          and last_opening(camera, cue.trigger) <= firing.open.start
          and firing.open.end <= first_closing(camera, cue.trigger)
      }
    }
    and every i, flash in survey.flashes {
      if @duties[i] is :used(firing) {
        firing.light.start == firing.trigger + flash.delay.least
          and firing.light.end == firing.trigger + flash.delay.most + flash.duration
          and any role in @roles { role.is_lit_by(survey.flash_of(i)) }
          and if flash.spare_for is some(other) {
            @duties[other] is :used(usual)
              and firing.open == usual.open
              and spare_fits(flash, firing.trigger, usual.open)
          }
      }
    }
}

// A flash is used if it has a kept camera, and then each of its spares is tried in its place.
fn duties_of(survey: Survey, cues: [Cue?]) -> List<Duty> {
  firings = flash_firings(survey, cues)
  tightest = tightest_cameras(survey, cues)
  List.filled_by(survey.flashes.size, i => {
    timing = survey.flashes[i]
    flash = timing.spare_for else i
    usual = firings[flash] else return :unused
    if flash == i { return :used(usual) }
    if spare_firing(timing, usual.open) is some(firing) { return :used(firing) }

    camera = tightest[flash] else panic("a flash that fires has a camera")
    :left_out(spare_reason(timing, survey.cameras, camera))
  })
}

fn role_of(camera: CameraTiming, cue: Cue?, flashes: [FlashTiming], lost_spares: [Size?]) -> Role {
  if cue is some(kept) { return :kept(kept) }
  :left_out(camera_reason(camera, flashes[camera.flash]), advise(camera, flashes, lost_spares))
}

// The advice comes last, since it depends on which spares the kept cameras leave room for.
pub fn make(survey: Survey) -> Plan {
  proved require survey.names_only_flashes()
  claim result.is_safe_for(survey)

  // A camera only moves if it can't fit its own flash, and is only left out if it fits neither.
  claim every i, camera in survey.cameras {
    own = survey.flashes[camera.flash]
    other = survey.flashes[camera.fallback else camera.flash]
    match result.roles[i] {
      :kept(cue) => if cue.moved_for is some(reason) {
        camera.fallback == cue.flash and cannot_fit(camera, own) and reason.is_true_of(camera, own)
      } else {
        cue.flash == camera.flash
      }
      :left_out(reason, advice) => cannot_fit(camera, own)
        and cannot_fit(camera, other)
        and reason.is_true_of(camera, own)
        and advice.is_true_of(camera, own, other)
    }
  }

  // No other camera affects a kept camera's trigger, or its flash's.
  claim every i, camera in survey.cameras {
    if result.roles[i] is :kept(cue) {
      result.duties[cue.flash] is :used(firing)
        and firing.trigger == centered_trigger(survey.flashes[cue.flash])
        and is_centered_on(camera, cue.trigger, survey.flashes[cue.flash])
    }
  }

  // `open` is all of the time that's sure: one of the flash's cameras sets each of its ends.
  claim every flash, duty in result.duties {
    if duty is :used(firing) {
      any i, camera in survey.cameras {
        result.roles[i] is :kept(cue)
          and cue.flash == survey.flash_of(flash)
          and firing.open.start == last_opening(camera, cue.trigger)
      }
        and any i, camera in survey.cameras {
          result.roles[i] is :kept(cue)
            and cue.flash == survey.flash_of(flash)
            and firing.open.end == first_closing(camera, cue.trigger)
        }
    }
  }

  // A spare of a flash that fires gets the nearest trigger that fits, or the reason why none does.
  claim every i, spare in survey.flashes {
    if spare.spare_for is some(flash) and result.duties[flash] is :used(usual) {
      match result.duties[i] {
        :used(firing) => is_nearest_fit(spare, firing.trigger, usual.open)
        :left_out(reason) => reason.is_true_of(spare, survey.cameras, result.cues())
          and every trigger: Int { not spare_fits(spare, trigger, usual.open) }
        :unused => false
      }
    } else {
      result.duties[i] is not :left_out(_)
    }
  }

  // The advice names the first lost spare of the flash that it would keep the camera with.
  claim every i, camera in survey.cameras {
    if result.roles[i] is :left_out(_, advice) {
      if advice.exposure is none {
        advice.lost_spare is none
      } else {
        flash = advice.move?.flash else camera.flash
        is_first_lost_spare(advice.lost_spare, flash, survey.flashes, result.duties)
      }
    }
  }

  cues = survey.cameras.map(camera => cue_of(camera, survey.flashes))
  duties = duties_of(survey, cues)
  lost_spares = first_lost_spares(survey, duties)
  roles =
    List.filled_by(cues.size, i => role_of(survey.cameras[i], cues[i], survey.flashes, lost_spares))
  Plan { duties, roles }
}
