// What the command does with a mistake in the booth file or the options. src/booth.tests has every
// message.
import server/scenarios { CommandResult, run_command }
import ./helpers { front_line, key_line, steady_booth, with_booth }

fn refused(message: Str) -> CommandResult {
  CommandResult { exit_code: 2, stderr: "frozen-moment: {message}\n" }
}

// The booth is refused for this mistake, and no report is printed.
fn check_mistake(text: Str, line_number: Int, message: Str) {
  with_booth(text, () => {
    expect run_command("booth") == refused("booth:{line_number}: {message}")
  })
}

test "bad input exits with 2, and says where the mistake is" with scenarios {
  check_mistake("\njump ann", 2, "at is missing")
}

test "a booth file that's missing exits with 2" with scenarios {
  with_booth("", () => {
    expect run_command("x") == refused("\"x\": no such file or folder")
  })
}

test "a bad option exits with 2, before anything is measured" with scenarios {
  with_booth(steady_booth, () => {
    for option in ["--tests 0", "--tests 1000001", "--width 1", "--height 65536", "--seed x"] {
      result = run_command("booth {option}")
      expect result.exit_code == 2 and result.stdout == ""
      expect result.stderr.contains(option.cut(' ').0)
    }
  })
}

test "only the first mistake is reported, even if a later line has a stray CR" with scenarios {
  text = "{key_line}\nflash key delay=soon\njump bride at=5s # first\rjump lost at=6s\n"
  check_mistake(text, 2, "two flashes are named key")
}

test "a CR that would hide a line in a comment exits with 2, and gives the line" with scenarios {
  (text, line_number) = each(
    ("{key_line}\n{front_line}\njump bride at=5s # first\rjump lost at=6s\n", 3),
    ("# My booth\r{key_line}\r{front_line}\rjump bride at=5s\r", 1),
  )

  message = "a CR can only be at the end of a line, and lines have to end with LF"
  check_mistake(text, line_number, message)
}

test "CRs at the end of a line or of the file are harmless" with scenarios {
  text = "# My booth\r\n{key_line}\r\r\n{front_line} # in front\r\r\n\r\njump bride at=5s\r"
  printed = """
    Delays in ms, from 64 tests of each flash in 63.127001 s

    flash    lights after
    key    0.000 to 0.000

    camera  angle     top row opens  bottom row opens
    front       0  50.000 to 50.000  54.000 to 54.000

    Triggers in ms, counted from the instant

    flash  trigger   light falls in    all rows open
    key     -0.499  -0.499 to 0.501  -1.999 to 2.001

    frame  camera  flash  trigger
        1  front   key    -55.999

    Jumps in s, counted from the end of the tests

    jump  name        due    caught  waits for
       1  bride  5.000000  5.000000

    Shot bride: 1 frame, 0.000 ms apart at most

    """

  with_booth(text, () => {
    expect run_command("booth") == CommandResult { stdout: printed }
  })
}

test "naming a spare as a flash, or sharing its name, exits with 2 and gives the line"
    with scenarios {
  (line, message) = each(
    (
      "camera front angle=0 flash=key-2 delay=50ms jitter=0us readout=4ms exposure=8ms",
      "key-2 is a spare, not a flash",
    ),
    (
      "spare key-3 for=key-2 delay=300us jitter=0us duration=600us recharge=3s",
      "key-2 is a spare, not a flash",
    ),
    (
      "flash key-2 delay=100us jitter=0us duration=1ms recharge=4s",
      "two flashes or spares are named key-2",
    ),
  )

  text = """
    flash key delay=100us jitter=0us duration=1ms recharge=4s
    spare key-2 for=key delay=300us jitter=0us duration=600us recharge=3s
    {line}
    camera front angle=0 flash=key delay=50ms jitter=0us readout=4ms exposure=8ms
    """

  check_mistake(text, 3, message)
}

test "falling back on the camera's own flash exits with 2 and gives the line" with scenarios {
  text = """
    flash key delay=100us jitter=0us duration=2ms recharge=2s
    flash fill delay=60us jitter=0us duration=600us recharge=3s
    camera front angle=0 flash=key fallback=fill delay=50ms jitter=0us readout=4ms exposure=8ms
    camera side angle=90 flash=key fallback=key delay=50ms jitter=0us readout=4ms exposure=8ms
    """

  check_mistake(text, 4, "fallback can't be the camera's own flash")
}

test "falling back on a spare exits with 2 and gives the line" with scenarios {
  text = """
    flash key delay=100us jitter=0us duration=2ms recharge=2s
    flash fill delay=60us jitter=0us duration=600us recharge=3s
    spare fill-2 for=fill delay=300us jitter=0us duration=800us recharge=3s
    camera front angle=0 flash=key fallback=fill delay=50ms jitter=0us readout=4ms exposure=8ms
    camera side angle=90 flash=key fallback=fill-2 delay=50ms jitter=0us readout=4ms exposure=8ms
    """

  check_mistake(text, 5, "fill-2 is a spare, not a flash")
}
