// The pictures that --out saves.
import server/scenarios { CommandResult, read_file_bytes, run_command }
import /src/album
import /src/colors
import /src/gif_reader
import /src/render { Format }
import ./helpers { session, steady_booth, steady_report, wedding, with_booth }

fn saved(path: Str) -> gif_reader.Pictures {
  gif_reader.decode(read_file_bytes(path) else panic("{path} wasn't saved"))
}

test "--out saves both pictures of each jump, and a left-out camera changes no other frame"
    with scenarios {
  with_booth(steady_booth, () => {
    expect run_command("booth --out a/b --width 8 --height 10")
      == CommandResult { stdout: steady_report }
    sheet = saved("a/b/1-ann-sheet.gif")
    expect (sheet.width, sheet.height) == (16, 10)
    two = saved("a/b/2-bo-orbit.gif").pixels

    scenarios.write_file("mended", steady_booth.replace("exposure=10ms", "exposure=30ms"))
    expect run_command("mended --out c --width 8 --height 10").exit_code == 0
    three = saved("c/2-bo-orbit.gif").pixels
    expect Set.of(three).size == 3 and two == [three[0], three[2]]
  })
}

test "a frame that's lit by a spare has no dark band, and shows the same instant" with scenarios {
  spare = "\nspare two for=key delay=9ms jitter=0us duration=3ms recharge=1s"
  with_booth(steady_booth + spare, () => {
    expect run_command("booth --out a --width 8 --height 10").stdout.contains("6.000000  two\n")
    scenarios.write_file("plain", steady_booth)
    expect run_command("plain --out b --width 8 --height 10").exit_code == 0

    // Both lights have the same middle.
    frames = saved("a/2-bo-orbit.gif").pixels
    expect frames == saved("b/2-bo-orbit.gif").pixels
    expect frames.all(frame => not frame.has(colors.black))
  })
}

test "a moved camera's frame is in its place, just as if its line had named that flash"
    with scenarios {
  // The moved camera would have a dark band under its own flash.
  text = "flash long delay=9ms jitter=0us duration=20ms recharge=1s\n"
    + steady_booth.replace("exposure=10ms", "exposure=21ms")

  with_booth(text.replace("90  flash=key", "90 flash=long fallback=key"), () => {
    expect run_command("booth --out a --width 8 --height 10").stdout.contains("Moved slow to")
    scenarios.write_file("plain", text)
    expect run_command("plain --out b --width 8 --height 10").exit_code == 0

    for name in ["1-ann-orbit", "1-ann-sheet", "2-bo-orbit", "2-bo-sheet"] {
      expect saved("a/{name}.gif").pixels == saved("b/{name}.gif").pixels
    }

    frames = saved("a/2-bo-orbit.gif").pixels
    expect Set.of(frames).size == 3 and frames.all(frame => not frame.has(colors.black))
  })
}

test "each jump's files have that jump's own frames" with scenarios {
  format = Format { width: 8, height: 10 }
  expected = session(wedding(), tests: 64, seed: 5)
  with_booth(wedding(), () => {
    expect run_command("booth --out a --width 8 --height 10 --seed 5").exit_code == 0
    for guest, stem in ["1-bride", "2-bridesmaid", "3-aunt-rosa"] {
      shot = expected.takes[guest]
      layout = album.sheet_layout(shot.frames.size, format) else panic("small frames fit")
      var orbit = List<u8>(), sheet = List<u8>()
      album.write_orbit(shot, expected.cameras, format, bytes => orbit.extend(bytes))
      album.write_sheet(shot, expected.cameras, format, layout, bytes => sheet.extend(bytes))
      expect read_file_bytes("a/{stem}-orbit.gif") == orbit
      expect read_file_bytes("a/{stem}-sheet.gif") == sheet
    }
  })
}

test "a picture replaces its own file and no other, and is 160 by 200 unless told" with scenarios {
  files = [("a/1-ann-orbit.gif", "old"), ("a/3-cy-orbit.gif", "kept")]
  with_booth(steady_booth.cut_text("jump bo").0, () => {
    for (path, text) in files { scenarios.write_file(path, text) }
    expect run_command("booth -o a").exit_code == 0
    orbit = saved("a/1-ann-orbit.gif")
    expect (orbit.width, orbit.height) == (160, 200)
    expect scenarios.read_file("a/3-cy-orbit.gif") == "kept"
  })
}

test "pictures that can't be saved are reported" with scenarios {
  with_booth(steady_booth, () => {
    too_wide = run_command("booth --out a --width 40000")
    expect too_wide.exit_code == 2 and read_file_bytes("a/1-ann-orbit.gif") is none
    expect too_wide.stderr
      == "frozen-moment: a sheet of these frames would be over 65,535 pixels on a side\n"

    scenarios.write_file("taken", "")
    blocked = run_command("booth --out taken")
    expect blocked.exit_code == 3 and not blocked.stdout.contains("Shot ann")
  })
}

const two_camera_booth = """
  flash key delay=0us jitter=0us duration=1ms recharge=1s
  camera front angle=0 flash=key delay=50ms jitter=0us readout=4ms exposure=8ms
  camera back angle=180 flash=key delay=50ms jitter=0us readout=4ms exposure=8ms
  jump bride at=5s
  """

const report_before_the_shots = """
  Delays in ms, from 64 tests of each flash in 63.127001 s

  flash    lights after
  key    0.000 to 0.000

  camera  angle     top row opens  bottom row opens
  front       0  50.000 to 50.000  54.000 to 54.000
  back      180  50.000 to 50.000  54.000 to 54.000

  Triggers in ms, counted from the instant

  flash  trigger   light falls in    all rows open
  key     -0.499  -0.499 to 0.501  -1.999 to 2.001

  frame  camera  flash  trigger
      1  front   key    -55.999
      2  back    key    -55.999

  Jumps in s, counted from the end of the tests

  jump  name        due    caught  waits for
     1  bride  5.000000  5.000000

  """

test "a sheet that's a pixel too wide ends the report at the timetable, and changes no file"
    with scenarios {
  with_booth(two_camera_booth, () => {
    scenarios.write_file("pics/2-groom-orbit.gif", "old\n")
    expect run_command("booth --out pics --width 32768 --height 2") == CommandResult {
      exit_code: 2,
      stdout: report_before_the_shots,
      stderr: "frozen-moment: a sheet of these frames would be over 65,535 pixels on a side\n",
    }

    expect scenarios.read_file("pics/2-groom-orbit.gif") == "old\n"
    for name in ["1-bride-orbit.gif", "1-bride-sheet.gif"] {
      expect read_file_bytes("pics/{name}") is none
    }
  })
}

test "a folder that's really a file ends the report at the timetable, and is left as it was"
    with scenarios {
  with_booth(two_camera_booth, () => {
    scenarios.write_file("taken", "not a folder\n")
    result = run_command("booth --out taken --width 16 --height 20")
    expect result.exit_code == 3 and result.stdout == report_before_the_shots
    expect result.stderr.contains("taken") and scenarios.read_file("taken") == "not a folder\n"
  })
}
