// Times and angles, as people write them.
import ./hardware { Angle }

type Whole = Decimal(0)
type Thousandths = Decimal(3)
type Millionths = Decimal(6)

// Reads a time such as 80us, 1.25ms or 3s, in microseconds. It's never rounded.
pub fn parse_time(text: Str) -> Int? {
  if text.strip_suffix("us") is some(number) { return Whole.read(number)?.units }
  if text.strip_suffix("ms") is some(number) { return Thousandths.read(number)?.units }
  Millionths.read(try text.strip_suffix("s"))?.units
}

pub fn parse_degrees(text: Str) -> Angle? { Angle.of(try Thousandths.read(text)?.units) }

pub fn milliseconds(time: Int) -> Text { Thousandths.units(time).text() }

pub fn seconds(time: Int) -> Text { Millionths.units(time).text() }

pub fn degrees(angle: Angle) -> Text { Thousandths.units(angle).text().without_trailing_zeros() }

expect parse_time("80us") == 80 and parse_time("1.25ms") == 1_250 and parse_time("3s") == 3_000_000
expect parse_time(each("80.0us", "0.0800ms", "0.0000800s")) == 80
expect parse_time(each("5", "ms", "0.5us", "0.0001ms", "1m", "99999999999999999s")) is none
expect parse_degrees("22.5") == 22_500 and degrees(22_500) == "22.5" and degrees(90_000) == "90"
expect parse_degrees(each("360", "-1", "north")) is none

test "a printed time reads back the same" (time: Int) {
  expect parse_time("{milliseconds(time)}ms") == time and parse_time("{seconds(time)}s") == time
}
