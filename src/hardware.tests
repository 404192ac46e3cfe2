import sim
import tasks

fn small_rig(jitter: DeviceTime) -> Rig {
  flash = Flash("key", delay: 100, jitter: jitter, duration: 500, recharge: 9_000)
  camera = Camera("a", 0, 0, delay: 1_000, jitter: jitter, readout: 300, exposure: 2_000)
  Rig([flash], [camera], seed: 1)
}

test "rows open one after another, from the top" {
  var rig = small_rig(0)
  sweep = rig.expose(0, 50)
  expect sweep.row_span(0, 4) == Span { start: 1_050, end: 3_050 }
  expect sweep.row_span(1, 4) == Span { start: 1_150, end: 3_150 }
  expect sweep.row_span(3, 4) == Span { start: 1_350, end: 3_350 }
}

test "jitter takes every value up to its limit, and no other" {
  var rig = small_rig(2), flash_delays = Set<Int>(), camera_delays = Set<Int>()
  for trigger in 0..1_000_000 by 10_000 {
    _ = flash_delays.add(rig.fire(0, trigger).start - trigger)
    _ = camera_delays.add(rig.expose(0, trigger).top_opens - trigger)
  }

  expect flash_delays == Set.of([100, 101, 102])
  expect camera_delays == Set.of([1_000, 1_001, 1_002])
}

test "a spare has jitter of its own" {
  flashes = [Flash("key", 100, 2, 500, 0), Flash("key-2", 100, 2, 500, 0, spare_for: 0)]
  var rig = Rig(flashes, [], seed: 1), pairs = Set<(Int, Int)>()
  for trigger in 0..1_000_000 by 10_000 {
    _ = pairs.add((rig.fire(0, trigger).start - trigger, rig.fire(1, trigger).start - trigger))
  }

  expect pairs.size == 9 and pairs.all(pair => 100 <= pair.1 <= 102)
}

test "a test photo shows which rows opened before the light went out" {
  end = each(1_000, 1_001, 1_300, 1_301)
  var rig = small_rig(0)
  expect rig.take_test_photo(0, 0, Span { start: end - 500, end })
    == TestPhoto { is_top_lit: end >= 1_001, is_bottom_lit: end == 1_301 }
}

fn fire_twice(gap: Int) -> Span {
  var rig = small_rig(0)
  _ = rig.fire(0, 0)
  rig.fire(0, gap)
}

fn expose_twice(gap: Int) -> Sweep {
  var rig = small_rig(0)
  _ = rig.expose(0, 0)
  rig.expose(0, gap)
}

test "a device can't be triggered a microsecond too soon" {
  sim.allow_panics(2)
  expect fire_twice(9_600) == Span { start: 9_700, end: 10_200 }
  expect tasks.isolated(() => fire_twice(9_599)) fails tasks.StopReport { .. }
  expect expose_twice(3_300).top_opens == 4_300
  expect tasks.isolated(() => expose_twice(3_299)) fails tasks.StopReport { .. }
}
