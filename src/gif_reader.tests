// A slow and plain GIF reader, written from the format's description, for tests.

// `holds` has how long each picture is shown, in hundredths of a second.
pub data Pictures {
  width: Int,
  height: Int,
  palette: List<u8>,
  pixels: List<List<u8>> = [],
  holds: List<Int> = [],
  loops_forever: Bool = false,
}

pub fn expand(packed: [u8]) -> List<u8> {
  var runs = List<List<u8>>(), previous = List<u8>(), pixels = List<u8>()
  var at = 0, width = 9
  loop {
    var code = 0
    for bit in 0..width {
      code += Int((packed[(at + bit) / 8] >> ((at + bit) % 8)) & 1) << bit
    }

    at += width

    if code == 257 { break }
    if code == 256 {
      runs = List.filled_by(258, i => if i < 256 { [u8(i)] } else { List<u8>() })
      previous.clear()
      width = 9
      continue
    }

    expect code <= runs.size
    run = if code < runs.size { copy runs[code] } else { previous + [previous[0]] }
    if not previous.is_empty() { runs.push(previous + [run[0]]) }
    if runs.size == 1 << width and width < 12 { width += 1 }
    pixels.extend(run)
    previous = run
  }

  expect (at + 7) / 8 == packed.size
  pixels
}

fn read_blocks(file: [u8], edit at: Int) -> List<u8> {
  var bytes = List<u8>()
  loop {
    size = Int(file[at])
    bytes.extend(file[at + 1..at + 1 + size])
    at += 1 + size
    if size == 0 { return bytes }
  }
}

pub fn decode(file: [u8]) -> Pictures {
  expect file.starts_with("GIF89a")
  var found = Pictures {
    width: file.load_le16(6),
    height: file.load_le16(8),
    palette: file[13..13 + 768],
  }

  expect (file[10] & 0x87) == 0x87  // There's a palette, of 256 colors.
  var at = 13 + 768
  while file[at] != 0x3b {
    if file[at] == 0x21 {
      label = file[at + 1]
      at += 2
      extension = read_blocks(file, edit at)
      if label == 0xf9 { found.holds.push(extension.load_le16(1)) }
      if label == 0xff and extension == concat(["NETSCAPE2.0", [1, 0, 0]]) {
        found.loops_forever = true
      }
    } else {
      expect file[at] == 0x2c and file[at + 5..at + 9] == file[6..10] and file[at + 10] == 8
      at += 11
      pixels = expand(read_blocks(file, edit at))
      expect pixels.size == found.width * found.height
      found.pixels.push(pixels)
    }
  }

  expect at == file.size - 1
  found
}
