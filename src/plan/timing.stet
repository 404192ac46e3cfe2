// When a flash is alight and a camera's rows are open, as far as the measurements can say.
part of plan

// When a row is open, however early or late it opens.
fn sure_row(opens: Bounds, exposure: Int, trigger: Int) -> Span {
  Span { start: trigger + opens.most, end: trigger + opens.least + exposure }
}

// When every row is open. The rows in between open after the top and close before the bottom.
fn sure_window(camera: CameraTiming, trigger: Int) -> Span {
  sure_row(camera.top, camera.exposure, trigger)
    .intersect(sure_row(camera.bottom, camera.exposure, trigger))
}

fn possible_light(flash: FlashTiming, trigger: Int) -> Span {
  Span { start: trigger + flash.delay.least, end: trigger + flash.delay.most + flash.duration }
}

// The trigger that centers the flash's light on the instant.
fn flash_trigger(flash: FlashTiming) -> Int {
  -flash.delay.most - (flash.duration - 1 - flash.delay.spread()) / 2
}

// The rest is for claims. It shares no code with the functions above, so that a slip in them shows.

// The flash has begun by time 0 even if it's late, and isn't over even if it's early.
pub spec fn lights_the_instant(flash: FlashTiming, trigger: Int) -> Bool {
  trigger + flash.delay.most <= 0 and 0 < trigger + flash.delay.least + flash.duration
}

// Late rows open before an early flash begins, and early rows close after a late one ends.
pub spec fn catches_the_light(
  camera: CameraTiming,
  camera_trigger: Int,
  flash: FlashTiming,
  flash_trigger: Int,
) -> Bool {
  earliest_light = flash_trigger + flash.delay.least
  latest_dark = flash_trigger + flash.delay.most + flash.duration
  camera_trigger + camera.top.most <= earliest_light
    and camera_trigger + camera.bottom.most <= earliest_light
    and latest_dark <= camera_trigger + camera.top.least + camera.exposure
    and latest_dark <= camera_trigger + camera.bottom.least + camera.exposure
}

// When the last row may open, and when the first may close.
pub spec fn last_opening(camera: CameraTiming, trigger: Int) -> Int {
  trigger + max(camera.top.most, camera.bottom.most)
}

pub spec fn first_closing(camera: CameraTiming, trigger: Int) -> Int {
  trigger + min(camera.top.least, camera.bottom.least) + camera.exposure
}

pub spec fn open_time(camera: CameraTiming) -> Int {
  first_closing(camera, 0) - last_opening(camera, 0)
}

// The trigger that a flash gets, whichever cameras it lights.
pub spec fn centered_trigger(flash: FlashTiming) -> Int {
  -flash.delay.most - (flash.duration - 1 - (flash.delay.most - flash.delay.least)) / 2
}
