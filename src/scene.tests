fn lowest_point(guest: Size, time: F64) -> F64 {
  var lowest = F64.infinity()
  for shape in figure(guest, time) {
    for end in [shape.from, shape.to] { lowest = min(lowest, end.center.y - end.radius) }
  }

  lowest
}

test "the guest stands, is in the air at the instant, and lands" {
  guest = each(0..3)
  expect lowest_point(guest, each(-0.4, 0.4)).abs() < 0.03
  expect lowest_point(guest, 0.0) > 0.45
}

test "the scene depends only on the guest and the time" {
  expect at(0, 0.0) == at(0, 0.0)
  expect at(0, 0.0) != at(0, 0.001) and at(0, 0.0) != at(1, 0.0)
}
