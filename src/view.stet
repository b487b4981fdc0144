// Reads single pixels anywhere, for code that follows a shape and not the rows.

import ./picture { Layout, Rgb }

// A picture with its mask and its skin map.
pub data View { pixels: [u8], layout: Layout, protection: [u8], weights: [u8] }
  where layout.fits(pixels.size)
    and protection.size == layout.width * layout.height
    and weights.size == protection.size

pub data Pixel { rgb: Rgb, weight: u8 }

// Returns none for a pixel that's protected or outside the picture.
pub inline fn View.at(self, x: Int, y: Int) -> Pixel? {
  if not @layout.has(x, y) or @protection[y * @layout.width + x] != 0 { return none }
  rgb = @layout.format.read(@layout.row(@pixels, y), x)
  Pixel { rgb, weight: @weights[y * @layout.width + x] }
}

pub inline fn View.is_skin(self, x: Int, y: Int) -> Bool {
  @at(x, y) is some(pixel) and pixel.weight != 0
}
