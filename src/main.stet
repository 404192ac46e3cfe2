// frozen-moment BOOTH [--out FOLDER]
//
// Measures the booth, plans its triggers, schedules its jumps and shoots them, and reports on each
// stage. This is the only module that reads or writes anything.
import cli
import io
import system
import ./album { Picture, Take }
import ./booth
import ./hardware { Camera, Rig, Side }
import ./measure
import ./plan
import ./render { Format }
import ./report
import ./schedule
import ./shoot

// The claims of these two cover every trigger.
claim never uses Rig.fire except [measure.survey, shoot.jump]
claim never uses Rig.expose except [measure.survey, shoot.jump]

// Times a ring of simulated cameras and flashes, so that every camera catches the same instant.
data Options {
  booth: cli.File,
  out: cli.File?,                 // save each jump's pictures in this folder
  width: Side = 160,              // of a frame, in pixels
  height: Side = 200,             // of a frame, in pixels
  tests: measure.TestCount = 64,  // how many times to test each flash
  seed: Int = 1,                  // chooses the simulated jitter
}

Options is cli.Cli { booth as "BOOTH", out as "-o --out FOLDER" }

// The ways that a run can fail.
type Failure = no_camera_fits | bad_input(Text) | write_failed(Text)

fn read_booth(file: cli.File) -> booth.Booth {
  text = io.read_text(file.path()) catch e { fail Failure.bad_input("{e}") }
  booth.parse(text) catch mistake {
    fail Failure.bad_input("{file.text()}:{mistake.line_number}: {mistake.message}")
  }
}

fn print(text: Str) {
  io.with_stdout(add => add(text)) catch e { fail Failure.write_failed("output was lost: {e}") }
}

// Begins another section of the report with this text, unless there's nothing to say.
fn print_section(text: Str) {
  if text.is_empty() { return }
  print("\n")
  print(text)
}

// Returns the files' names. Each file appears whole or not at all.
fn save_pictures(
  folder: Path,
  jump_name: Str,
  shot: Take,
  cameras: [Camera],
  format: Format,
) -> List<Text> {
  layout = album.sheet_layout(shot.frames.size, format)
    else fail Failure.bad_input("a sheet of these frames would be over 65,535 pixels on a side")
  orbit = Picture.orbit.file_name(shot.guest, jump_name)
  sheet = Picture.sheet.file_name(shot.guest, jump_name)
  {
    io.make_folders(folder)
    io.save_with("{folder}/{orbit}", add => album.write_orbit(shot, cameras, format, add))
    io.save_with("{folder}/{sheet}", add => album.write_sheet(shot, cameras, format, layout, add))
  } catch e {
    fail Failure.write_failed("{e}")
  }

  [orbit, sheet]
}

// Returns the names in byte order, or none of them if the folder can't be listed.
fn list_old_pictures(folder: Path, saved: Set<Text>) -> List<Text> {
  names = io.list_names(folder) catch _ { return [] }
  names.filter(name => album.is_picture_name(name) and not saved.has(name))
}

fn run(options: Options) {
  setup = read_booth(options.booth)
  var rig = Rig(setup.flashes, setup.cameras, options.seed)
  survey = measure.survey(edit rig, options.tests)
  print(report.measurements(rig, survey, options.tests))

  triggers = plan.make(survey)
  print_section(report.triggers(rig, triggers))
  if triggers.roles.all(role => role is :left_out(_, _)) { fail Failure.no_camera_fits }

  slots = schedule.make(survey, triggers, setup.jumps.map(jump => jump.due))
  print_section(report.timetable(rig, survey, setup.jumps, slots))

  format = Format { width: options.width, height: options.height }
  var saved = Set<Text>()
  for guest, jump in setup.jumps {
    invariant shoot.is_in_step(rig, survey, triggers, slots[..guest])

    slot = slots[guest]
    frames = shoot.jump(edit rig, proof_only(survey), triggers, slot)
    if options.out is some(folder) {
      shot = Take { guest, instant: slot.instant, frames }
      saved.extend(save_pictures(folder.path(), jump.name, shot, rig.cameras, format))
    }

    // The shots are one section, which gets each line once that jump's pictures are saved.
    line = report.shot(jump, frames)
    if guest == 0 { print_section(line) } else { print(line) }
  }

  if options.out is some(folder) and not saved.is_empty() {
    print_section(report.not_from_this_run(list_old_pictures(folder.path(), saved)))
  }
}

// Prints the message on standard error, with any control characters escaped, and returns the code.
fn report_error(exit_code: u8, message: Str) -> u8 {
  io.report(exit_code, "frozen-moment: {system.unquoted_line(message)}")
}

fn main() -> u8 {
  options = cli.read<Options>("frozen-moment") catch e { return cli.report(e) }
  run(options) catch failure {
    return match failure {
      :no_camera_fits => report_error(1, "no camera fits, so there's nothing to shoot")
      :bad_input(message) => report_error(2, message)
      :write_failed(message) => report_error(3, message)
    }
  }

  0
}
