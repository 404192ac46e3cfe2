// Measures each device's delays from test flashes.
//
// In each round every flash fires once, and the light sensor times it. Each camera is triggered so
// that the light goes out a chosen time later, and its photo shows whether the top and bottom rows
// had opened by then. That makes a binary search, in which jitter may make an answer late.
import ./hardware { Camera, DeviceTime, Flash, Rig, Span, max_device_time }

// With at most hours to a round, a million rounds keep the clock well inside an Int.
pub type TestCount = Int where 1 <= it <= 1_000_000

// The limits of a delay, including both.
pub data Bounds { least: Int, most: Int }

pub fn Bounds.spread(self) -> Int { @most - @least }

// Whether the bounds allow for a delay, with any amount of jitter up to its limit.
pub spec fn Bounds.allow_for(self, delay: Int, jitter: Int) -> Bool {
  @least <= delay and delay + jitter <= @most
}

// What's known of a flash. `charged_at` is when it recovers from its last test.
pub data FlashTiming {
  delay: Bounds,
  jitter: DeviceTime,
  duration: DeviceTime,
  recharge: DeviceTime,
  charged_at: Int,
  spare_for: Size? = none,
}

// What's known of a camera: how long after a trigger its top and bottom rows open.
pub data CameraTiming {
  flash: Size,
  top: Bounds,
  bottom: Bounds,
  jitter: DeviceTime,
  exposure: DeviceTime,
  fallback: Size? = none,
}

// The lists are in the rig's order. By `ended`, the last test is over.
pub data Survey { flashes: List<FlashTiming>, cameras: List<CameraTiming>, ended: Int }

// The flash whose cameras this one lights, which is itself unless it's a spare.
pub spec fn Survey.flash_of(self, i: Int) -> Int {
  if @flashes.get(i) is some(flash) and flash.spare_for is some(other) { other } else { i }
}

// Whether each spare is for an earlier flash, and neither a spare nor a camera names a spare.
pub spec fn Survey.names_only_flashes(self) -> Bool {
  every i, spare in @flashes {
    if spare.spare_for is some(flash) { flash < i and @flashes[flash].spare_for is none }
  }
    and every camera in @cameras {
      camera.flash < @flashes.size
        and @flashes[camera.flash].spare_for is none
        and if camera.fallback is some(other) {
          other < @flashes.size and @flashes[other].spare_for is none
        }
    }
}

// Closes in on a delay, which is from `least` to `most` before any jitter is added.
type Gauge { least: Int = 0, most: Int = 2 * max_device_time, jitter: DeviceTime }

spec fn Gauge.holds(self, delay: Int, jitter: Int) -> Bool {
  @least <= delay <= @most and @jitter == jitter
}

// Records whether the device had responded within `elapsed` of its trigger, on one occasion.
fn Gauge.record(edit self, elapsed: Int, had_responded: Bool) {
  if had_responded {
    @most = min(@most, elapsed - 1)
  } else {
    @least = max(@least, elapsed - @jitter)
  }
}

fn Gauge.bounds(self) -> Bounds { Bounds { least: @least, most: @most + @jitter } }

// Until a row has been seen lit, the search doubles its way up from a typical camera's delay.
// Starting from the middle of the range would make each round take an hour.
const first_probe = 64_000

// How long after the trigger the next test should look at this row.
//
// While the range is wide, either answer narrows it. Once it's nearly as narrow as the jitter, only
// a lucky response can, so turns try for an early one just below `most`, and for a late one just
// above `least`.
fn Gauge.probe(self, turn: Size) -> Int {
  doubt = @most - @least
  aim = if doubt > 2 * @jitter {
    (@least + @most + @jitter) / 2
  } else if turn % 2 == 0 {
    @most - 1 - doubt / 4
  } else {
    @least + @jitter + doubt / 4
  }

  min(aim, 2 * @least + @jitter + first_probe) + 1
}

// Whether this turn's probe leaves less in doubt, if the device responds after this long.
spec fn Gauge.learns_from(self, turn: Int, response: Int) -> Bool {
  var after = self
  after.record(@probe(turn), had_responded: response < @probe(turn))
  after.most - after.least < @most - @least
}

// Until a delay is known exactly, one of any two turns can narrow it, if the jitter falls right.
claim every gauge: Gauge, delay: Int, turn: TestCount {
  if 0 <= gauge.least <= delay <= gauge.most <= 2 * max_device_time and gauge.least < gauge.most {
    any either in [turn - 1, turn] {
      gauge.learns_from(either, delay) or gauge.learns_from(either, delay + gauge.jitter)
    }
  }
}

type CameraGauges { top: Gauge, bottom: Gauge }

// The tests so far. Every flash has recharged by `charged_at`, and every camera is idle by `now`.
type Bench {
  flashes: List<Gauge>,
  cameras: List<CameraGauges>,
  lights: List<Span> = [],
  charged_at: Int = 0,
  now: Int = 0,
}

spec fn Bench.is_true_of(self, flashes: [Flash], cameras: [Camera]) -> Bool {
  @flashes.size == flashes.size
    and @cameras.size == cameras.size
    and every i, flash in flashes { @flashes[i].holds(flash.true_delay(), flash.jitter) }
    and every i, camera in cameras {
      @cameras[i].top.holds(camera.true_top_delay(), camera.jitter)
        and @cameras[i].bottom.holds(camera.true_bottom_delay(), camera.jitter)
    }
}

// Whether the bench's clocks are right: no device is ready later than they say, and the last thing
// to happen did so at `now`.
spec fn Bench.keeps_time_with(self, rig: Rig) -> Bool {
  every charged_at in rig.true_charged_at() { charged_at <= @charged_at }
    and rig.is_quiet_by(@now)
    and (@now == 0 or not rig.is_quiet_by(@now - 1))
}

// Whether `lights` has each flash's latest light.
spec fn Bench.has_last_lights(self, rig: Rig) -> Bool {
  @lights.size == rig.flashes.size and every i, flash in rig.flashes {
    rig.true_charged_at()[i] == @lights[i].end + flash.recharge
  }
}

// How long before the flashes to trigger each camera. Rounds aim at the top and bottom rows in
// turn.
fn Bench.head_starts(self, rig: Rig, round: Size) -> List<Int> {
  List.filled_by(@cameras.size, i => {
    flash = rig.cameras[i].flash
    light_ends = @flashes[flash].least + @flashes[flash].jitter / 2 + rig.flashes[flash].duration
    gauge = if round % 2 == 0 { @cameras[i].top } else { @cameras[i].bottom }
    gauge.probe(round / 2) - light_ends
  })
}

fn Bench.fire_flashes(edit self, edit rig: Rig, trigger: Int) {
  proved require @is_true_of(rig.flashes, rig.cameras) and @keeps_time_with(rig)
  proved require trigger >= @charged_at
  claim @is_true_of(rig.flashes, rig.cameras) and @keeps_time_with(rig) and @has_last_lights(rig)

  @lights.clear()
  for i in 0..@flashes.size {
    light = rig.fire(i, trigger)

    // The sensor gives the exact moment, which answers the question on both sides of it.
    @flashes[i].record(light.start - trigger, had_responded: false)
    @flashes[i].record(light.start - trigger + 1, had_responded: true)
    @lights.push(light)
    @charged_at = max(@charged_at, light.end + rig.flashes[i].recharge)
    @now = max(@now, light.end)
  }
}

fn Bench.run_round(edit self, edit rig: Rig, round: Size) {
  proved require @is_true_of(rig.flashes, rig.cameras) and @keeps_time_with(rig)
  claim @is_true_of(rig.flashes, rig.cameras) and @keeps_time_with(rig) and @has_last_lights(rig)

  head_starts = @head_starts(rig, round)
  var flash_trigger = @charged_at
  for head_start in head_starts { flash_trigger = max(flash_trigger, @now + head_start) }
  @fire_flashes(edit rig, flash_trigger)

  for i, head_start in head_starts {
    // The cameras that are still to come are free in time for their triggers.
    invariant every j in i..head_starts.size {
      rig.true_idle_at()[j] <= flash_trigger - head_starts[j]
    }

    trigger = flash_trigger - head_start
    light = @lights[rig.cameras[i].flash]
    photo = rig.take_test_photo(i, trigger, light)
    @cameras[i].top.record(light.end - trigger, photo.is_top_lit)
    @cameras[i].bottom.record(light.end - trigger, photo.is_bottom_lit)
    @now = max(@now, trigger)
  }
}

// Whether each device's real delays, with any jitter, are within what was measured.
pub spec fn Survey.is_true_of(self, flashes: [Flash], cameras: [Camera]) -> Bool {
  @flashes.size == flashes.size
    and @cameras.size == cameras.size
    and every i, flash in flashes {
      @flashes[i].delay.allow_for(flash.true_delay(), flash.jitter)
        and @flashes[i].jitter == flash.jitter
        and @flashes[i].duration == flash.duration
        and @flashes[i].recharge == flash.recharge
        and @flashes[i].spare_for == flash.spare_for
    }
    and every i, camera in cameras {
      @cameras[i].top.allow_for(camera.true_top_delay(), camera.jitter)
        and @cameras[i].bottom.allow_for(camera.true_bottom_delay(), camera.jitter)
        and @cameras[i].jitter == camera.jitter
        and @cameras[i].exposure == camera.exposure
        and @cameras[i].flash == camera.flash
        and @cameras[i].fallback == camera.fallback
    }
}

// Whether `charged_at` and `ended` are the rig's own times, to the microsecond. Unlike the delays,
// they're only right until the first jump.
pub spec fn Survey.is_up_to_date_with(self, rig: Rig) -> Bool {
  @flashes.size == rig.flashes.size
    and every i, flash in @flashes { flash.charged_at == rig.true_charged_at()[i] }
    and rig.is_quiet_by(@ended)
    and (@ended == 0 or not rig.is_quiet_by(@ended - 1))
}

pub fn survey(edit rig: Rig, tests: TestCount) -> Survey {
  proved require rig.is_unused()
  claim result.is_true_of(rig.flashes, rig.cameras)
  claim result.is_up_to_date_with(rig)

  var bench = Bench {
    flashes: rig.flashes.map(flash => Gauge { jitter: flash.jitter }),
    cameras: rig.cameras.map(camera => CameraGauges {
      top: Gauge { jitter: camera.jitter },
      bottom: Gauge { jitter: camera.jitter },
    }),
  }

  for round in 0..tests { bench.run_round(edit rig, round) }

  Survey {
    flashes: List.filled_by(rig.flashes.size, i => FlashTiming {
      delay: bench.flashes[i].bounds(),
      jitter: rig.flashes[i].jitter,
      duration: rig.flashes[i].duration,
      recharge: rig.flashes[i].recharge,
      charged_at: bench.lights[i].end + rig.flashes[i].recharge,
      spare_for: rig.flashes[i].spare_for,
    }),
    cameras: List.filled_by(rig.cameras.size, i => CameraTiming {
      flash: rig.cameras[i].flash,
      top: bench.cameras[i].top.bounds(),
      bottom: bench.cameras[i].bottom.bounds(),
      jitter: rig.cameras[i].jitter,
      exposure: rig.cameras[i].exposure,
      fallback: rig.cameras[i].fallback,
    }),
    ended: bench.now,
  }
}
