import random
import ./gif_reader { Pictures, decode, expand }

fn encode(width: Side, height: Side, pictures: [List<u8>]) -> List<u8> {
  var file = List<u8>()
  layout = Layout { width, height, pictures: pictures.size, hold: 7 }
  write(
    layout,
    [0; 768],
    bytes => file.extend(bytes),
    (picture, y, edit row) => { row.copy_from(pictures[picture][y * width..(y + 1) * width]) },
  )

  file
}

fn check_round_trip(width: Side, height: Side, colors: Int, count: Int, seed: Int) {
  var rng = random.new(seed)
  pixels = List.filled_by(count, _ => List.filled_by(width * height, _ => u8(rng.below(colors))))
  expect decode(encode(width, height, pixels)) == Pictures {
    width,
    height,
    palette: List.filled(768, u8(0)),
    pixels,
    holds: List.filled(count, 7),
    loops_forever: count > 1,
  }
}

test "a flat picture, worked by hand" {
  // The codes are 256 (clear), 1, 258 (1 1), 1 and 257 (end), of nine bits each.
  expect encode(2, 2, [[1, 1, 1, 1]]).ends_with([8, 6, 0x00, 0x03, 0x08, 0x0c, 0x10, 0x10, 0, 0x3b])
}

test "pictures read back the same" (width: u8, height: u8, colors: u8, seed: Int) {
  check_round_trip(Int(width) % 40 + 2, Int(height) % 40 + 2, Int(colors) + 1, 2, seed)
}

test "a picture can end just as the codes get wider or run out" {
  size = each(512, 1_024, 2_048, 4_095) - end_code + each(-2..=2)

  // Each lap of 256 pixels takes a different stride, so no pair repeats, and each pixel uses a
  // code.
  pixels = List.filled_by(size, i => u8(i * (i / 256 * 2 + 1) % 256))
  var compressor = Compressor {}
  compressor.put(clear_code)
  compressor.add_row(pixels)
  expect compressor.newest_code == end_code + (size - 1) % (last_code - end_code)
  compressor.finish()
  expect expand(compressor.packed) == pixels
}

test "long pictures fill the table many times" { check_round_trip(300, 200, each(1, 3, 256), 1, 1) }

test "output is passed on as the rows are drawn, and isn't held back" {
  var rng = random.new(1), written = List<u8>()
  var compressor = Compressor {}
  for _ in 0..200 {
    compressor.add_row(rng.bytes(100))
    compressor.drain(least: max_block_size, bytes => written.extend(bytes))
    expect compressor.packed.size < max_block_size
  }

  expect written.size > 20_000
}
