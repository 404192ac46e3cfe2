// When a flash is alight and a camera's rows are open, as far as the measurements can say.
part of plan

// When a row is open, however early or late it opens.
fn sure_row(opens: Bounds, exposure: Int, trigger: Int) -> Span {
  Span { start: trigger + opens.most, end: trigger + opens.least + exposure }
}

// When every row is open. The rows in between open after the top and close before the bottom.
fn sure_window(camera: CameraTiming, trigger: Int) -> Span {
  sure_row(camera.top, camera.exposure, trigger)
    .intersect(sure_row(camera.bottom, camera.exposure, trigger))
}

fn possible_light(flash: FlashTiming, trigger: Int) -> Span {
  Span { start: trigger + flash.delay.least, end: trigger + flash.delay.most + flash.duration }
}

// Whether the flash might be dark at the instant, whatever its trigger.
fn is_too_unsteady(flash: FlashTiming) -> Bool { flash.delay.spread() >= flash.duration }

// How much longer the camera's rows are all open than the flash needs. It's negative for a miss.
fn slack(camera: CameraTiming, flash: FlashTiming) -> Int {
  sure_window(camera, 0).length() - possible_light(flash, 0).length()
}

// The trigger that centers the flash's light on the instant.
fn flash_trigger(flash: FlashTiming) -> Int {
  -flash.delay.most - (flash.duration - 1 - flash.delay.spread()) / 2
}

// The rest is for claims. It shares no code with the functions above, so that a slip in them shows.

// The flash has begun by time 0 even if it's late, and isn't over even if it's early.
pub spec fn lights_the_instant(flash: FlashTiming, trigger: Int) -> Bool {
  trigger + flash.delay.most <= 0 and 0 < trigger + flash.delay.least + flash.duration
}

// Late rows open before an early flash begins, and early rows close after a late one ends.
pub spec fn catches_the_light(
  camera: CameraTiming,
  camera_trigger: Int,
  flash: FlashTiming,
  flash_trigger: Int,
) -> Bool {
  earliest_light = flash_trigger + flash.delay.least
  latest_dark = flash_trigger + flash.delay.most + flash.duration
  camera_trigger + camera.top.most <= earliest_light
    and camera_trigger + camera.bottom.most <= earliest_light
    and latest_dark <= camera_trigger + camera.top.least + camera.exposure
    and latest_dark <= camera_trigger + camera.bottom.least + camera.exposure
}

// When the last row may open, and when the first may close.
pub spec fn last_opening(camera: CameraTiming, trigger: Int) -> Int {
  trigger + max(camera.top.most, camera.bottom.most)
}

pub spec fn first_closing(camera: CameraTiming, trigger: Int) -> Int {
  trigger + min(camera.top.least, camera.bottom.least) + camera.exposure
}

// How far apart the first and last moments are at which the flash may light.
pub spec fn light_doubt(flash: FlashTiming) -> Int { flash.delay.most - flash.delay.least }

// How far apart the first and last moments are at which some row may open.
pub spec fn row_doubt(camera: CameraTiming) -> Int {
  max(camera.top.most, camera.bottom.most) - min(camera.top.least, camera.bottom.least)
}

// Whether some trigger makes sure that the flash is alight at the instant.
pub spec fn is_steady(flash: FlashTiming) -> Bool { light_doubt(flash) < flash.duration }

// How long the rows have to be open to be sure of all of the flash's light.
pub spec fn needed_time(flash: FlashTiming) -> Int { flash.duration + light_doubt(flash) }

// How long every row is sure to be open. It's negative if one may close before another opens.
pub spec fn open_time(camera: CameraTiming) -> Int { camera.exposure - row_doubt(camera) }

// The trigger that a flash gets, whichever cameras it lights.
pub spec fn centered_trigger(flash: FlashTiming) -> Int {
  -flash.delay.most - (flash.duration - 1 - light_doubt(flash)) / 2
}
