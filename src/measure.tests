fn measured(flash: Flash, camera: Camera, tests: TestCount, seed: Int = 1) -> Survey {
  var rig = Rig([flash], [camera], seed)
  survey(edit rig, tests)
}

fn exactly(delay: Int) -> Bounds { Bounds { least: delay, most: delay } }

test "without jitter, any delay is found to the microsecond" (
  flash_delay: DeviceTime,
  delay: DeviceTime,
  readout: DeviceTime,
  recharge: DeviceTime,
) {
  flash = Flash("key", flash_delay, 0, 500, recharge)
  found = measured(flash, Camera("a", 0, 0, delay, 0, readout, 9_000), tests: 120)
  expect found.flashes[0].delay == exactly(flash_delay)
  expect found.cameras[0].top == exactly(delay)
    and found.cameras[0].bottom == exactly(delay + readout)
}

test "the truth is within the bounds, however few the tests" (
  flash_delay: DeviceTime,
  flash_jitter: DeviceTime,
  delay: DeviceTime,
  jitter: DeviceTime,
  readout: DeviceTime,
  tests: u8,
  seed: Int,
) {
  flash = Flash("key", flash_delay, flash_jitter, 500, 0)
  found = measured(flash, Camera("a", 0, 0, delay, jitter, readout, 9_000), Int(tests) + 1, seed)
  light = found.flashes[0].delay
  CameraTiming { top, bottom, .. } = found.cameras[0]
  expect light.least <= flash_delay and flash_delay + flash_jitter <= light.most
  expect top.least <= delay and delay + jitter <= top.most
  expect bottom.least <= delay + readout and delay + readout + jitter <= bottom.most
}

test "64 tests leave less than three times the jitter in doubt, and 1,000 little more than it" {
  jitter = each(100, 2_000, 9_000)
  seed = each(1..=20)
  flash = Flash("key", 200, 20, 500, 2_000_000)
  camera = Camera("a", 0, 0, 140_000, jitter, 18_000, 33_000)

  quick = measured(flash, camera, 64, seed).cameras[0]
  expect quick.top.spread() < 3 * jitter and quick.bottom.spread() < 3 * jitter

  careful = measured(flash, camera, 1_000, seed).cameras[0]
  expect careful.top.spread() < jitter * 3 / 2 and careful.bottom.spread() < jitter * 3 / 2
}

// No number of tests can take the jitter itself out of the bounds. A flash's jitter blurs the
// probes, so it slows the cameras' search too.
test "with enough tests, any device's bounds close in on its real delay and jitter" (
  flash_delay: DeviceTime,
  flash_jitter: DeviceTime,
  delay: DeviceTime,
  jitter: DeviceTime,
  readout: DeviceTime,
  seed: Int,
) {
  set_time_limit(120s)
  flash = Flash("key", flash_delay, flash_jitter, 500, 0)
  found = measured(flash, Camera("a", 0, 0, delay, jitter, readout, 9_000), 10_000, seed)
  expect found.flashes[0].delay.spread() - flash_jitter <= flash_jitter / 100
  for row in [found.cameras[0].top, found.cameras[0].bottom] {
    expect row.spread() - jitter <= jitter / 50 + flash_jitter / 2
  }
}

// The exposure that the plan advises relies on this.
test "exposures make no difference to the measurements" (
  flash_times: [DeviceTime; 4],
  camera_times: [[DeviceTime; 5]; 2],
  tests: u8,
  seed: Int,
) {
  flash = Flash("key", flash_times[0], flash_times[1], flash_times[2], flash_times[3])
  var rig = Rig([flash], camera_times.map(n => Camera("a", 0, 0, n[0], n[1], n[2], n[3])), seed)
  var other = Rig([flash], camera_times.map(n => Camera("a", 0, 0, n[0], n[1], n[2], n[4])), seed)
  var expected = survey(edit rig, Int(tests) + 1)
  for i, n in camera_times { expected.cameras[i].exposure = n[4] }
  expect survey(edit other, Int(tests) + 1) == expected
}

test "a spare changes no other device's measurements, and leaves no flash longer to recharge" (
  flash_times: [[DeviceTime; 4]; 3],
  camera_times: [DeviceTime; 4],
  tests: u8,
  seed: Int,
) {
  [a, b, c] = flash_times
  key = Flash("key", a[0], a[1], a[2], a[3])
  spare = Flash("key-2", b[0], b[1], b[2], b[3], spare_for: 0)
  fill = Flash("fill", c[0], c[1], c[2], c[3])
  [delay, jitter, readout, exposure] = camera_times
  var plain = Rig([key, fill], [Camera("a", 0, 1, delay, jitter, readout, exposure)], seed)
  var rig = Rig([key, spare, fill], [Camera("a", 0, 2, delay, jitter, readout, exposure)], seed)

  without = survey(edit plain, Int(tests) + 1)
  found = survey(edit rig, Int(tests) + 1)
  expect found.cameras == [CameraTiming { ..without.cameras[0], flash: 2 }]
  for i, flash in [found.flashes[0], found.flashes[2]] {
    expect flash.delay == without.flashes[i].delay
    expect flash.charged_at - found.ended <= without.flashes[i].charged_at - without.ended
  }

  expect found.flashes[1].delay.least <= b[0] and b[0] + b[1] <= found.flashes[1].delay.most
}

test "the tests wait for the flash to recharge, and no longer" {
  found = measured(Flash("key", 0, 0, 1_000, 2_000_000), Camera("a", 0, 0, 50_000, 0, 0, 9_000), 3)

  // The first light goes out one probe after the start, and two more follow it.
  expect found.ended == first_probe + 1 + 2 * 2_001_000
  expect found.flashes[0].charged_at == found.ended + 2_000_000
}

test "a flash with no cameras is tested too, and the rounds wait for it" {
  flashes = [Flash("key", 0, 0, 1_000, 5_000), Flash("fill", 300, 0, 2_000, 3_000_000)]
  var rig = Rig(flashes, [Camera("a", 0, 0, 50_000, 0, 0, 9_000)], seed: 1)
  found = survey(edit rig, tests: 2)
  expect found.flashes[1].delay == exactly(300)

  // The fill's light goes out 1,300 after the key's.
  expect found.ended == first_probe + 1 + 1_300 + 3_002_300
  expect found.flashes.map(flash => flash.charged_at - found.ended) == [5_000 - 1_300, 3_000_000]
}
