// frozen-moment BOOTH
import cli
import io
import system
import ./booth

// Times a ring of simulated cameras and flashes, so that every camera catches the same instant.
data Options { booth: cli.File }

Options is cli.Cli { booth as "BOOTH" }

// The ways that a run can fail. Each one holds the message for the user.
type Failure = bad_input(Text)

fn read_booth(file: cli.File) -> booth.Booth {
  text = io.read_text(file.path()) catch e { fail Failure.bad_input("{e}") }
  booth.parse(text) catch mistake {
    fail Failure.bad_input("{file.text()}:{mistake.line_number}: {mistake.message}")
  }
}

fn run(options: Options) {
  setup = read_booth(options.booth)
  Console.print("Ring: {setup.cameras.map(camera => camera.name).join(" ")}")
}

// Prints the message on standard error, with any control characters escaped, and returns the code.
fn report_error(exit_code: u8, message: Str) -> u8 {
  io.report(exit_code, "frozen-moment: {system.unquoted_line(message)}")
}

fn main() -> u8 {
  options = cli.read<Options>("frozen-moment") catch e { return cli.report(e) }
  run(options) catch failure {
    return match failure {
      :bad_input(message) => report_error(2, message)
    }
  }

  0
}
