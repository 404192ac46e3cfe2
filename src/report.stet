// The text that the command prints, a section at a time. The caller puts the blank lines between
// the sections.
import unicode
import ./booth { Jump }
import ./hardware { Rig }
import ./measure { Bounds, Survey }
import ./plan { Advice, Duty, Firing, Move, Plan, Reason, Role, SpareReason }
import ./schedule { Slot }
import ./shoot { Frame }
import ./units { degrees, milliseconds, seconds }

fn range(from: Int, to: Int) -> Text { "{milliseconds(from)} to {milliseconds(to)}" }

fn limits(bounds: Bounds) -> Text { range(bounds.least, bounds.most) }

pub fn measurements(rig: Rig, survey: Survey, tests: Int) -> Text {
  var flashes: List<List<Text>> = [["flash", "lights after"]]
  for i, flash in rig.flashes { flashes.push([flash.name, limits(survey.flashes[i].delay)]) }

  var cameras: List<List<Text>> = [["camera", "angle", "top row opens", "bottom row opens"]]
  for i, camera in rig.cameras {
    timing = survey.cameras[i]
    cameras.push([camera.name, degrees(camera.angle), limits(timing.top), limits(timing.bottom)])
  }

  "Delays in ms, from {tests.with_noun("test", "tests")} of each flash in {seconds(survey.ended)} s\n\n"
    + unicode.format_table(flashes, [:left, :right])
    + "\n"
    + unicode.format_table(cameras, [:left, :right, :right, :right])
}

pub fn triggers(rig: Rig, plan: Plan) -> Text {
  notes = camera_notes(rig, plan.roles) + spare_notes(rig, plan.duties)
  "Triggers in ms, counted from the instant\n\n"
    + flash_table(rig, plan.duties)
    + "\n"
    + frame_table(rig, plan.roles)
    + if notes.is_empty() { "" } else { "\n{notes}" }
}

fn flash_table(rig: Rig, duties: [Duty]) -> Text {
  var rows: List<List<Text>> = [["flash", "trigger", "light falls in", "all rows open"]]
  for i, flash in rig.flashes {
    match duties[i] {
      :used(Firing { trigger, light, open }) => rows.push([
        flash.name,
        milliseconds(trigger),
        range(light.start, light.end),
        range(open.start, open.end),
      ])
      :left_out(_) | :unused => rows.push([flash.name, "unused"])
    }
  }

  unicode.format_table(rows, [:left, :right, :right, :right])
}

fn frame_table(rig: Rig, roles: [Role]) -> Text {
  var rows: List<List<Text>> = [["frame", "camera", "flash", "trigger"]]
  for i, camera in rig.cameras {
    :kept(cue) = roles[i] else continue
    rows.push(["{rows.size}", camera.name, rig.flashes[cue.flash].name, milliseconds(cue.trigger)])
  }

  unicode.format_table(rows, [:right, :left, :left, :right])
}

// Names each camera that's moved or left out, in order around the ring.
fn camera_notes(rig: Rig, roles: [Role]) -> Text {
  var notes = ""
  for i, camera in rig.cameras {
    own_flash = rig.flashes[camera.flash].name
    match roles[i] {
      :kept(cue) => if cue.moved_for is some(reason) {
        fallback = rig.flashes[cue.flash].name
        notes.add("Moved {camera.name} to flash {fallback}: {explanation(reason, own_flash)}\n")
      }
      :left_out(reason, advice) => {
        notes.add("Left out {camera.name}: {explanation(reason, own_flash)}\n")
        add_advice(edit notes, advice, rig, own_flash)
      }
    }
  }

  notes
}

fn explanation(reason: Reason, flash_name: Str) -> Text {
  match reason {
    :unsteady_flash => "flash {flash_name} is too unsteady to be sure of the instant"
    :short_window(has, needs) => "its rows are surely all open for {milliseconds(has)} ms, "
      + "and flash {flash_name} needs {milliseconds(needs)} ms"
  }
}

fn add_advice(edit notes: Text, advice: Advice, rig: Rig, own_flash: Str) {
  notes.add("  {suggestion(advice)}\n")
  if advice.move is some(move) { notes.add("  {move_warning(move, rig, own_flash)}\n") }
  if advice.lost_spare is some(spare) { notes.add("  {lost_spare_warning(spare, rig)}\n") }
}

fn suggestion(advice: Advice) -> Text {
  verdict = if advice.may_more_tests_keep {
    "More tests may keep it."
  } else {
    "More tests can't keep it."
  }

  exposure = advice.exposure else return verdict
  "{verdict} It would fit with exposure={milliseconds(exposure)}ms"
}

fn move_warning(move: Move, rig: Rig, own_flash: Str) -> Text {
  warning = "That would move it to flash {rig.flashes[move.flash].name}"
  exposure = move.exposure_to_stay else return warning
  "{warning}. It would stay with flash {own_flash} at exposure={milliseconds(exposure)}ms"
}

fn lost_spare_warning(spare: Size, rig: Rig) -> Text {
  "That would leave out spare {rig.flashes[spare].name}"
}

// Names each spare that's left out, in the file's order.
fn spare_notes(rig: Rig, duties: [Duty]) -> Text {
  var notes = ""
  for i, spare in rig.flashes {
    :left_out(reason) = duties[i] else continue
    notes.add("Left out spare {spare.name}: {spare_explanation(reason, rig)}\n")
  }

  notes
}

fn spare_explanation(reason: SpareReason, rig: Rig) -> Text {
  match reason {
    :unsteady_flash => "it's too unsteady to be sure of the instant"
    :short_window(camera, has, needs) => "it needs {milliseconds(needs)} ms, and the rows of "
      + "camera {rig.cameras[camera].name} are surely all open for {milliseconds(has)} ms"
  }
}

fn spare_names(rig: Rig, spares: [Size]) -> Text {
  if spares.is_empty() { "-" } else { spares.sorted().map(i => rig.flashes[i].name).join(",") }
}

pub fn timetable(rig: Rig, survey: Survey, jumps: [Jump], slots: [Slot]) -> Text {
  if jumps.is_empty() { return "" }

  has_spares = rig.flashes.any(flash => flash.spare_for is not none)
  var heading: List<Text> = ["jump", "name", "due", "caught"]
  if has_spares { heading.push("spares") }
  heading.push("waits for")

  var rows: List<List<Text>> = [heading]
  for i, jump in jumps {
    caught = slots[i].instant - survey.ended
    var row: List<Text> = ["{i + 1}", jump.name, seconds(jump.due), seconds(caught)]
    if has_spares { row.push(spare_names(rig, slots[i].spares)) }
    match slots[i].held_by {
      some(:flash(index)) => {
        flash = rig.flashes[index]
        kind = if flash.spare_for is none { "flash" } else { "spare" }
        row.push("{kind} {flash.name}")
      }
      some(:camera(index)) => row.push("camera {rig.cameras[index].name}")
      none => {}
    }

    rows.push(row)
  }

  "Jumps in s, counted from the end of the tests\n\n"
    + unicode.format_table(rows, [:right, :left, :right, :right])
}

pub fn shot(jump: Jump, frames: [Frame]) -> Text {
  spread = shoot.spread(frames) else panic("nothing is shot unless a camera fits")
  "Shot {jump.name}: {frames.size.with_noun("frame", "frames")}, {milliseconds(spread)} ms apart at most\n"
}

pub fn not_from_this_run(names: [Text]) -> Text {
  names.map(name => "Not from this run: {name}\n").join("")
}
