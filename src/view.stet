// Bundles a picture with what's known of its pixels, so that their sizes are only checked once.

import ./picture { Layout, Patch, Rgb }

// A picture with its mask, before anything is known of its skin.
pub data Photo { pixels: [u8], layout: Layout, protection: [u8] }
  where layout.fits(pixels.size) and protection.size == layout.width * layout.height

pub inline fn Photo.is_protected(self, x: Int, y: Int) -> Bool {
  require @layout.has(x, y)

  @protection[y * @layout.width + x] != 0
}

// A pixel's levels, whether or not it's protected.
pub inline fn Photo.rgb_at(self, x: Int, y: Int) -> Rgb {
  require @layout.has(x, y)

  @layout.format.read(@layout.row(@pixels, y), x)
}

// Returns rows that are spread evenly over those of an area that aren't wholly protected.
pub fn Photo.rows_to_measure(self, area: Patch) -> List<Int> {
  require @layout.contains(area)
  claim every y in result { area.y <= y < area.y + area.height }

  @layout.rows_to_measure(area, @protection, byte => byte == 0)
}

// A picture with its mask and its skin map.
pub data View { pixels: [u8], layout: Layout, protection: [u8], weights: [u8] }
  where layout.fits(pixels.size)
    and protection.size == layout.width * layout.height
    and weights.size == protection.size

pub fn View.photo(self) -> Photo {
  Photo { pixels: @pixels, layout: @layout, protection: @protection }
}

// Returns rows that are spread evenly over those that have any skin.
pub fn View.rows_to_measure(self) -> List<Int> {
  claim every y in result { 0 <= y < @layout.height }

  @layout.rows_to_measure(@layout.area(), @weights, weight => weight != 0)
}

pub data Pixel { rgb: Rgb, weight: u8 }

// Returns none for a pixel that's protected or outside the picture.
pub inline fn View.at(self, x: Int, y: Int) -> Pixel? {
  if not @layout.has(x, y) or @protection[y * @layout.width + x] != 0 { return none }
  rgb = @layout.format.read(@layout.row(@pixels, y), x)
  Pixel { rgb, weight: @weights[y * @layout.width + x] }
}

pub inline fn View.is_protected(self, x: Int, y: Int) -> Bool {
  @layout.has(x, y) and @protection[y * @layout.width + x] != 0
}

pub inline fn View.is_skin(self, x: Int, y: Int) -> Bool {
  @at(x, y) is some(pixel) and pixel.weight != 0
}
