// The report's "Not from this run" lines. src/main.tests has a folder that can't be listed.
import server/scenarios { CommandResult, read_file_bytes, run_command }
import ./helpers { Few, front_line, key_line, report_on, steady_booth, steady_report, with_booth }

test "pictures that this run didn't save are named in byte order, and kept" with scenarios {
  text = "{key_line}\n{front_line}\njump bride at=5s\njump aunt at=2s\n"
  names = [
    "1-bride-orbit.gif",
    "1-bride-sheet.gif",
    "2-bride-orbit.gif",
    "10-best-man-sheet.gif",
    "9-groom-orbit.gif",
    "bride-orbit.gif",
    "3-my guest-orbit.gif",
    "3-groom.gif",
    "notes.txt",
    "kept/4-groom-orbit.gif",
  ]

  printed = """
    Delays in ms, from 64 tests of each flash in 63.127001 s

    flash    lights after
    key    0.000 to 0.000

    camera  angle     top row opens  bottom row opens
    front       0  50.000 to 50.000  54.000 to 54.000

    Triggers in ms, counted from the instant

    flash  trigger   light falls in    all rows open
    key     -0.499  -0.499 to 0.501  -1.999 to 2.001

    frame  camera  flash  trigger
        1  front   key    -55.999

    Jumps in s, counted from the end of the tests

    jump  name        due    caught  waits for
       1  aunt   2.000000  2.000000
       2  bride  5.000000  5.000000

    Shot aunt: 1 frame, 0.000 ms apart at most
    Shot bride: 1 frame, 0.000 ms apart at most

    Not from this run: 1-bride-orbit.gif
    Not from this run: 1-bride-sheet.gif
    Not from this run: 10-best-man-sheet.gif
    Not from this run: 9-groom-orbit.gif

    """

  with_booth(text, () => {
    for name in names { scenarios.write_file("pics/{name}", "old\n") }
    expect run_command("booth --out pics --width 16 --height 20")
      == CommandResult { stdout: printed }
    for name in names {
      expect (read_file_bytes("pics/{name}") == "old\n".bytes) == (name != "2-bride-orbit.gif")
    }
  })
}

const guest_names: List<Text> = ["ann", "Ann", "bo", "-", "2", "a-orbit", "b_1-sheet"]

test "after any runs into one folder, each picture there is either new or named as old" (
  runs: [List<Few>; 3],
) with scenarios {
  var pictures = Set<Text>()
  with_booth("", () => {
    for guests in runs {
      for name in pictures { scenarios.write_file("pics/{name}", "old") }
      var text = "{key_line}\n{front_line}\n"
      for i, guest in guests.first_items(12) {
        text.add("jump {guest_names[guest]} at={i}s\n")
        for kind in ["orbit", "sheet"] { pictures.add("{i + 1}-{guest_names[guest]}-{kind}.gif") }
      }

      var expected = report_on(text, "")
      printed = report_on(text, "--out pics --width 2 --height 2")
      stale = pictures.keys().filter(name => read_file_bytes("pics/{name}") == "old".bytes)
      if not guests.is_empty() and not stale.is_empty() {
        expected.add("\n")
        for name in stale.sorted() { expected.add("Not from this run: {name}\n") }
      }

      expect printed == expected
      expect pictures.all(name => read_file_bytes("pics/{name}") is not none)
    }
  })
}

test "a run that saves no picture names no old one" with scenarios {
  printed = """
    Delays in ms, from 64 tests of each flash in 63.127001 s

    flash    lights after
    key    0.000 to 0.000

    camera  angle     top row opens  bottom row opens
    front       0  50.000 to 50.000  54.000 to 54.000

    Triggers in ms, counted from the instant

    flash  trigger   light falls in    all rows open
    key     -0.499  -0.499 to 0.501  -1.999 to 2.001

    frame  camera  flash  trigger
        1  front   key    -55.999

    """

  with_booth("{key_line}\n{front_line}\n", () => {
    scenarios.write_file("pics/1-bride-orbit.gif", "old\n")
    expect run_command("booth --out pics") == CommandResult { stdout: printed }
  })
}

test "a run that fails after saving some pictures names no old one" with scenarios {
  with_booth(steady_booth, () => {
    scenarios.write_file("a/2-bo-orbit.gif/in-the-way", "")
    scenarios.write_file("a/3-cy-orbit.gif", "old")
    result = run_command("booth --out a --width 8 --height 10")
    expect result.exit_code == 3 and result.stdout == steady_report.cut_text("Shot bo").0
  })
}
