// Writes a picture as a 32-bit BMP file.

import fallen { Window }

// Each part goes from 0 to 255.
pub data Color { red: F64, green: F64, blue: F64 }

pub fn Color.of(hex: u32) -> Color {
  Color { red: F64(hex >> 16), green: F64((hex >> 8) & 0xff), blue: F64(hex & 0xff) }
}

pub fn Color.times(self, light: F64) -> Color {
  Color { red: @red * light, green: @green * light, blue: @blue * light }
}

const header_size = 54

pub fn encode(window: Window, color_at: fn(Int, Int) -> Color) -> List<u8> {
  var file = copy "BM".bytes
  file_size = header_size + 4 * window.area()
  for field in [file_size, 0, header_size, 40, window.width, window.height] {
    file.put_le32(u32(field))
  }

  file.put_le16(1)   // planes
  file.put_le16(32)  // bits for each pixel
  file.grow_to(header_size, 0)

  for y in reverse 0..window.height {
    for x in 0..window.width {
      color = color_at(x, y)
      for part in [color.blue, color.green, color.red, 255.0] {
        file.push(u8(part.to_int_clamped(0, 255)))
      }
    }
  }

  file
}
