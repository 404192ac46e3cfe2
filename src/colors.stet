// A pixel is one byte: a material in its high four bits, and how brightly it's lit in its low four.
import ./gif { Palette }

pub table Material | red: Int | green: Int | blue: Int {
  curtain          | 92       | 52         | 132
  pale_tile        | 226      | 208        | 190
  dark_tile        | 112      | 78         | 116
  fair_skin        | 255      | 204        | 170
  brown_skin       | 190      | 128        | 88
  dark_hair        | 74       | 46         | 40
  red_hair         | 196      | 92         | 44
  ivory            | 255      | 250        | 242
  rose             | 255      | 96         | 146
  teal             | 56       | 216        | 204
  gold             | 255      | 208        | 84
  leaf             | 88       | 178        | 92
  ink              | 36       | 24         | 36
}

const shades = 16

pub const black: u8 = 0

// `brightness` runs from 0, which is black, to 1.
pub fn pixel(material: Material, brightness: F64) -> u8 {
  u8(Int(material) * shades + (brightness * F64(shades - 1) + 0.5).to_int_clamped(0, shades - 1))
}

pub const palette: Palette = make_palette()

fn make_palette() -> Palette {
  var bytes: Palette = [0; 768]
  for material in Material.all {
    for shade in 0..shades {
      for i, full in [material.red, material.green, material.blue] {
        bytes[3 * (Int(material) * shades + shade) + i] = u8(full * shade / (shades - 1))
      }
    }
  }

  bytes
}

test "each material runs from black to its own color" {
  material = each(Material.all)
  dark = 3 * Int(pixel(material, 0.0))
  lit = 3 * Int(pixel(material, 1.0))
  expect palette[dark..dark + 3] == [0, 0, 0]
  expect palette[lit..lit + 3] == [u8(material.red), u8(material.green), u8(material.blue)]
}
