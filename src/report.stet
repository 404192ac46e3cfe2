// The text that the command prints, a section at a time.
import unicode
import ./hardware { Rig }
import ./measure { Bounds, Survey }
import ./units { degrees, milliseconds, seconds }

fn range(from: Int, to: Int) -> Text { "{milliseconds(from)} to {milliseconds(to)}" }

fn limits(bounds: Bounds) -> Text { range(bounds.least, bounds.most) }

pub fn measurements(rig: Rig, survey: Survey, tests: Int) -> Text {
  var flashes: List<List<Text>> = [["flash", "lights after"]]
  for i, flash in rig.flashes { flashes.push([flash.name, limits(survey.flashes[i].delay)]) }

  var cameras: List<List<Text>> = [["camera", "angle", "top row opens", "bottom row opens"]]
  for i, camera in rig.cameras {
    timing = survey.cameras[i]
    cameras.push([camera.name, degrees(camera.angle), limits(timing.top), limits(timing.bottom)])
  }

  "Delays in ms, from {tests.with_noun("test", "tests")} of each flash in {seconds(survey.ended)} s\n\n"
    + unicode.format_table(flashes, [:left, :right])
    + "\n"
    + unicode.format_table(cameras, [:left, :right, :right, :right])
}
