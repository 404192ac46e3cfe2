// Writes a GIF a row at a time, so that no picture is ever held in memory.
import cursor/low_bits
import ./hardware { Side }

// Red, green and blue for each of a pixel's 256 values.
pub type Palette = [u8; 768]

const clear_code = 256
const end_code = 257
const last_code = 4095
const max_block_size = 255

// Twice as many as there are codes, so the table is never more than half full.
const slot_bits = 13
const slot_count = 1 << slot_bits

type Code = Int where 0 <= it <= last_code

// An LZW compressor. A code stands for a run of pixels, which is a shorter run and one pixel more.
type Compressor {
  // A hash table of runs. A slot has the shorter run's code in its top 12 bits, then 8 for the
  // pixel and 12 for the run's own code. That's never 0, so 0 marks an empty slot.
  slots: [u32; slot_count] = [0; slot_count],
  newest_code: Code = end_code,
  // The run that's been matched so far, which carries on from one row to the next.
  run: Code? = none,
  packed: List<u8> = [],
  spare_bits: u64 = 0,
  spare_count: Int = 0,
} where 0 <= spare_count < 32

// A code has as many bits as the newest one needs.
fn Compressor.put(edit self, code: Code) {
  width = u64(@newest_code).bit_width()
  low_bits.append(edit @packed, edit @spare_bits, edit @spare_count, u64(code), width)
}

// Writes a run's code, and uses up the next one. If that's the last, the table starts again, and
// this returns false.
fn Compressor.end_run(edit self, run: Code) -> Bool {
  @put(run)
  @newest_code += 1
  if @newest_code < last_code { return true }

  @put(clear_code)
  @slots.fill(0)
  @newest_code = end_code
  false
}

// Returns the slot that has this key, or the empty one where it belongs.
fn Compressor.find(self, key: u32) -> Int {
  var at = Int((key *% 0x9e37_79b1) >> (32 - slot_bits))
  while @slots[at] != 0 and @slots[at] >> 12 != key { at = (at + 1) & (slot_count - 1) }
  at
}

fn Compressor.add_row(edit self, row: [u8]) {
  require not row.is_empty()

  var run: Code = @run else Int(row[0])
  for pixel in row[Int(@run is none)..] {
    key = (u32(run) << 8) | u32(pixel)
    at = @find(key)
    if @slots[at] != 0 {
      run = Int(@slots[at] & last_code)
    } else {
      if @end_run(run) { @slots[at] = (key << 12) | u32(@newest_code) }
      run = Int(pixel)
    }
  }

  @run = run
}

fn Compressor.finish(edit self) {
  if @run is some(run) { _ = @end_run(run) }
  @put(end_code)
  low_bits.pad(edit @packed, edit @spare_bits, edit @spare_count)
}

// Passes on the packed bytes in blocks that begin with their size, while there are at least
// `least`.
fn Compressor.drain<E>(edit self, least: Int, add: fn([u8]) fails E) fails E {
  var at = 0
  while @packed.size - at >= least {
    size = min(@packed.size - at, max_block_size)
    add([u8(size)])
    add(@packed[at..at + size])
    at += size
  }

  @packed.remove_range(0, at)
}

// `hold` is how long each picture is shown, in hundredths of a second.
pub data Layout { width: Side, height: Side, pictures: Size, hold: u16 = 0 }

fn file_header(layout: Layout, palette: Palette) -> List<u8> {
  var bytes = copy "GIF89a".bytes
  bytes.put_le16(u16(layout.width))
  bytes.put_le16(u16(layout.height))
  bytes.extend([0xf7, 0, 0])  // There's one palette of 256 colors, and the pixels are square.
  bytes.extend(palette)
  if layout.pictures > 1 {
    bytes.extend(concat([[0x21, 0xff, 11], "NETSCAPE2.0", [3, 1, 0, 0, 0]]))  // It loops forever.
  }

  bytes
}

fn picture_header(layout: Layout) -> List<u8> {
  var bytes: List<u8> = [0x21, 0xf9, 4, 0]  // This block says how long to show the picture.
  bytes.put_le16(layout.hold)
  bytes.extend([0, 0])

  bytes.extend([0x2c, 0, 0, 0, 0])  // The picture starts at the top left.
  bytes.put_le16(u16(layout.width))
  bytes.put_le16(u16(layout.height))
  bytes.extend([0, 8])  // Its rows are in order, and its pixels have 8 bits.
  bytes
}

// Calls `draw` with each picture's position and each row's, in order, and the one row that there is
// to fill. Passes the file to `add`, piece by piece.
pub fn write<E>(
  layout: Layout,
  palette: Palette,
  add: fn([u8]) fails E,
  draw: fn(Int, Int, edit [u8]),
) fails E {
  add(file_header(layout, palette))
  var row = List.filled(layout.width, u8(0))
  for picture in 0..layout.pictures {
    add(picture_header(layout))
    var compressor = Compressor {}
    compressor.put(clear_code)
    for y in 0..layout.height {
      draw(picture, y, edit row)
      compressor.add_row(row)
      compressor.drain(least: max_block_size, add)
    }

    compressor.finish()
    compressor.drain(least: 1, add)
    add([0])  // An empty block ends the picture.
  }

  add([0x3b])
}
