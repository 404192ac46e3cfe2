// frozen-moment BOOTH
import cli
import io
import system
import ./booth
import ./hardware { Rig }
import ./measure
import ./plan
import ./report
import ./schedule
import ./shoot

// Times a ring of simulated cameras and flashes, so that every camera catches the same instant.
data Options {
  booth: cli.File,
  tests: measure.TestCount = 64,  // how many times to test each flash
  seed: Int = 1,                  // chooses the simulated jitter
}

Options is cli.Cli { booth as "BOOTH" }

// The ways that a run can fail.
type Failure = no_camera_fits | bad_input(Text) | write_failed(Text)

fn read_booth(file: cli.File) -> booth.Booth {
  text = io.read_text(file.path()) catch e { fail Failure.bad_input("{e}") }
  booth.parse(text) catch mistake {
    fail Failure.bad_input("{file.text()}:{mistake.line_number}: {mistake.message}")
  }
}

fn print_section(text: Str) {
  io.with_stdout(add => add(text)) catch e { fail Failure.write_failed("output was lost: {e}") }
}

fn run(options: Options) {
  setup = read_booth(options.booth)
  var rig = Rig(setup.flashes, setup.cameras, options.seed)
  survey = measure.survey(edit rig, options.tests)
  print_section(report.measurements(rig, survey, options.tests))

  triggers = plan.make(survey)
  print_section(report.triggers(rig, triggers))
  if triggers.roles.all(role => role is :left_out(_)) { fail Failure.no_camera_fits }

  slots = schedule.make(survey, triggers, setup.jumps.map(jump => jump.due))
  print_section(report.timetable(rig, survey, setup.jumps, slots))

  for i, jump in setup.jumps {
    frames = shoot.jump(edit rig, proof_only(survey), triggers, slots[i].instant)
    print_section(report.shot(i + 1, jump, frames))
  }
}

// Prints the message on standard error, with any control characters escaped, and returns the code.
fn report_error(exit_code: u8, message: Str) -> u8 {
  io.report(exit_code, "frozen-moment: {system.unquoted_line(message)}")
}

fn main() -> u8 {
  options = cli.read<Options>("frozen-moment") catch e { return cli.report(e) }
  run(options) catch failure {
    return match failure {
      :no_camera_fits => report_error(1, "no camera fits, so there's nothing to shoot")
      :bad_input(message) => report_error(2, message)
      :write_failed(message) => report_error(3, message)
    }
  }

  0
}
