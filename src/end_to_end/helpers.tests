// The tests in this folder run the real main on a simulated machine. This file has the booths and
// helpers that several of them share.
import server/scenarios { CommandResult, run_command }
import /src/album { Take }
import /src/booth
import /src/hardware { Camera, Rig }
import /src/main
import /src/measure
import /src/plan
import /src/report
import /src/schedule
import /src/shoot

// Runs the scene on a machine whose only file, "booth", has this text.
pub fn with_booth(text: Str, scene: fn()) {
  scenarios.run(main.main, autostart: false, files: [("booth", text)], scene)
}

// The result of a run that prints this report, and keeps no camera.
pub fn nothing_fits(stdout: Str) -> CommandResult {
  CommandResult {
    exit_code: 1,
    stdout,
    stderr: "frozen-moment: no camera fits, so there's nothing to shoot\n",
  }
}

pub const key_line = "flash key delay=0us jitter=0us duration=1ms recharge=1s"

pub const front_line =
  "camera front angle=0 flash=key delay=50ms jitter=0us readout=4ms exposure=8ms"

// Nothing here has jitter, so every number in the report can be worked out by hand.
pub const steady_booth = """
  flash key delay=100us jitter=0us duration=1ms recharge=2s
  camera back  angle=180 flash=key delay=30ms jitter=0us readout=5ms exposure=8ms
  camera slow  angle=90  flash=key delay=70ms jitter=0us readout=20ms exposure=10ms
  camera front angle=0   flash=key delay=50ms jitter=0us readout=2ms exposure=7ms
  jump ann at=5s
  jump bo at=6s
  """

pub const steady_report = """
  Delays in ms, from 64 tests of each flash in 126.133401 s

  flash    lights after
  key    0.100 to 0.100

  camera  angle     top row opens  bottom row opens
  front       0  50.000 to 50.000  52.000 to 52.000
  slow       90  70.000 to 70.000  90.000 to 90.000
  back      180  30.000 to 30.000  35.000 to 35.000

  Triggers in ms, counted from the instant

  flash  trigger   light falls in    all rows open
  key     -0.599  -0.499 to 0.501  -1.499 to 1.501

  frame  camera  flash  trigger
      1  front   key    -54.499
      2  back    key    -36.499

  Left out slow: its rows are surely all open for 0.000 ms, and flash key needs 1.000 ms
    More tests can't keep it. It would fit with exposure=21.000ms

  Jumps in s, counted from the end of the tests

  jump  name       due    caught  waits for
     1  ann   5.000000  5.000000
     2  bo    6.000000  7.001100  flash key

  Shot ann: 2 frames, 0.000 ms apart at most
  Shot bo: 2 frames, 0.000 ms apart at most

  """

const wedding_file: [u8] = embed "../../examples/wedding.booth"

pub fn wedding() -> Str { wedding_file.utf8() else panic("the sample is text") }

pub data Session { report: Text, cameras: List<Camera>, takes: List<Take> }

// What the stages give when they're called in turn. Each has its own claims and tests.
pub fn session(text: Str, tests: measure.TestCount, seed: Int) -> Session {
  setup = booth.parse(text)
  var rig = Rig(setup.flashes, setup.cameras, seed)
  survey = measure.survey(edit rig, tests)
  triggers = plan.make(survey)
  slots = schedule.make(survey, triggers, setup.jumps.map(jump => jump.due))
  var shots = "", takes = List<Take>()
  for guest, slot in slots {
    frames = shoot.jump(edit rig, proof_only(survey), triggers, slot)
    shots.add(report.shot(setup.jumps[guest], frames))
    takes.push(Take { guest, instant: slot.instant, frames })
  }

  sections = [
    report.measurements(rig, survey, tests),
    report.triggers(rig, triggers),
    report.timetable(rig, survey, setup.jumps, slots),
    shots,
  ]

  Session { report: sections.join("\n"), cameras: setup.cameras, takes }
}

// The name, flash and trigger of each camera that gives a frame.
pub fn frame_rows(printed: Str) -> List<Text> {
  rows = printed.cut_text("\nframe  camera").1 else panic("every report has this table")
  rows.cut_text("\n\n").0.lines()[1..].map(row => row.words().list()[1..].join(" "))
}

// Writes the booth file, and returns the report on it.
pub fn report_on(text: Str, options: Str) -> Text {
  scenarios.write_file("booth", text)
  result = run_command("booth {options}")
  expect result.exit_code == if frame_rows(result.stdout).is_empty() { 1 } else { 0 }
  result.stdout
}

// A drawn number. With so few, ties and near misses are common.
pub type Few = Int where 0 <= it <= 6
