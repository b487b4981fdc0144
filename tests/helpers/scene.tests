// A small picture that a test can paint on, measure and pass to the library.

import random
import ../../gentleskin { Settings }
import ../../src/picture { Layout, Patch, Rgb }
import ../../src/view { Photo }
import ./colors { black, blend, rgb }
import ./settings { full }

pub fn box(x: Int, y: Int, width: Int, height: Int) -> Patch { Patch { x, y, width, height } }

// A picture in plain RGB, with all that the photographer has marked on it.
pub data Scene { layout: Layout, pixels: List<u8>, protection: List<u8>, patches: List<Patch> }

// A picture of one color, which is sampled in its top left corner.
pub fn Scene.new(width: Int, height: Int, color: Rgb) -> Scene {
  Scene {
    layout: Layout { width, height, stride: 3 * width, format: :rgb },
    pixels: List.filled_by(3 * width * height, i => [color.red, color.green, color.blue][i % 3]),
    protection: List.filled(width * height, u8(0)),
    patches: [box(0, 0, min(width, 4), min(height, 4))],
  }
}

pub fn Scene.at(self, x: Int, y: Int) -> Rgb {
  start = y * @layout.stride + 3 * x
  rgb(@pixels[start], @pixels[start + 1], @pixels[start + 2])
}

pub fn Scene.total_green(self) -> Int {
  List.filled_by(@pixels.size / 3, i => Int(@pixels[3 * i + 1])).sum()
}

// The mean of red, green or blue, which are channels 0 to 2.
pub fn Scene.mean(self, area: Patch, channel: Int) -> F64 {
  var total = 0
  for y in area.y..area.y + area.height {
    for x in area.x..area.x + area.width { total += @pixels[y * @layout.stride + 3 * x + channel] }
  }

  F64(total) / F64(area.width * area.height)
}

// The standard deviation of a channel.
pub fn Scene.deviation(self, area: Patch, channel: Int) -> F64 {
  mean = @mean(area, channel)
  var total = 0.0
  for y in area.y..area.y + area.height {
    for x in area.x..area.x + area.width {
      total += (@mean(box(x, y, 1, 1), channel) - mean).powi(2)
    }
  }

  (total / F64(area.width * area.height)).sqrt()
}

pub fn Scene.paint(edit self, area: Patch, color: Rgb) {
  for y in area.y..area.y + area.height {
    for x in area.x..area.x + area.width {
      start = y * @layout.stride + 3 * x
      @pixels[start..start + 3].copy_from([color.red, color.green, color.blue])
    }
  }
}

// Paints a disc that's solid out to `inner`, and blends evenly into what's there at `outer`.
pub fn Scene.paint_round(
  edit self,
  center_x: Int,
  center_y: Int,
  inner: Int,
  outer: Int,
  color: Rgb,
) {
  for y in 0..@layout.height {
    for x in 0..@layout.width {
      inside = F64(outer) - F64(x - center_x).hypot(F64(y - center_y))
      if inside <= 0.0 { continue }
      @paint(box(x, y, 1, 1), blend(@at(x, y), color, min(inside / F64(outer - inner), 1.0)))
    }
  }
}

// Throws `gain` times the light on a disc out to `inner`, which fades away at `outer`. A channel
// stops at 255, as it does in a camera.
pub fn Scene.light_round(
  edit self,
  center_x: Int,
  center_y: Int,
  inner: Int,
  outer: Int,
  gain: F64,
) {
  for i, edit level in @pixels {
    (x, y) = (i / 3 % @layout.width, i / 3 / @layout.width)
    inside = F64(outer) - F64(x - center_x).hypot(F64(y - center_y))
    share = (inside / F64(outer - inner)).clamp(0.0, 1.0)
    level = u8((F64(level) * (1.0 + (gain - 1.0) * share)).round().to_int_clamped(0, 255))
  }
}

// The reds of a patch's unprotected pixels.
fn Scene.reds_of(self, patch: Patch) -> List<u8> {
  var reds = List<u8>()
  for y in patch.y..patch.y + patch.height {
    for x in patch.x..patch.x + patch.width {
      if @protection[y * @layout.width + x] == 0 { reds.push(@at(x, y).red) }
    }
  }

  reds
}

pub fn Scene.is_blown(self, patch: Patch) -> Bool {
  reds = @reds_of(patch)
  reds.count(red => red >= 250) > reds.count(red => red < 250)
}

// If a call would be refused because its patches are blown, this brings their reds down to 249.
// The rest of the picture stays as bright as it is.
pub fn Scene.keep_a_sample(edit self) {
  if @patches.any(patch => not @reds_of(patch).is_empty() and not @is_blown(patch)) { return }
  for patch in copy @patches {
    for y in patch.y..patch.y + patch.height {
      for x in patch.x..patch.x + patch.width {
        edit red = @pixels[y * @layout.stride + 3 * x]
        red = min(red, 249)
      }
    }
  }
}

// Adds a random number from -levels to levels to each channel of each pixel. It never leaves all of
// the patches blown.
pub fn Scene.add_grain(edit self, edit rng: random.Rng, levels: Int) {
  for edit level in @pixels {
    level = u8((level + rng.below(2 * levels + 1) - levels).clamp(0, 255))
  }

  @keep_a_sample()
}

// The same, with one number for each square of `size` pixels. A camera's grain comes in clumps,
// since each pixel is worked out from its neighbors too.
pub fn Scene.add_clumps(edit self, edit rng: random.Rng, levels: Int, size: Int) {
  columns = @layout.width.ceil_div(size)
  count = 3 * columns * @layout.height.ceil_div(size)
  shifts = List.filled_by(count, _ => rng.below(2 * levels + 1) - levels)
  for i, edit level in @pixels {
    (x, y) = (i / 3 % @layout.width, i / 3 / @layout.width)
    level = u8((level + shifts[3 * (y / size * columns + x / size) + i % 3]).clamp(0, 255))
  }

  @keep_a_sample()
}

pub fn Scene.protect(edit self, area: Patch, level: u8 = 255) {
  for y in area.y..area.y + area.height {
    @protection.chunk(y, @layout.width)[area.x..area.x + area.width].fill(level)
  }
}

// The same picture with its rows as its columns.
pub fn Scene.transposed(self) -> Scene {
  Layout { width, height, .. } = @layout
  var turned = Scene(height, width, black)
  turned.patches = @patches.map(patch => box(patch.y, patch.x, patch.height, patch.width))
  for y in 0..height {
    for x in 0..width {
      turned.paint(box(y, x, 1, 1), @at(x, y))
      turned.protection[x * height + y] = @protection[y * width + x]
    }
  }

  turned
}

pub fn Scene.photo(self) -> Photo {
  Photo { pixels: @pixels, layout: @layout, protection: @protection }
}

pub fn Scene.skin(self) -> List<u8> {
  gentleskin.find_skin(@pixels, @layout, @patches, @protection)
}

pub fn Scene.skin_at(self, x: Int, y: Int) -> u8 { @skin()[y * @layout.width + x] }

pub fn Scene.skin_with_spots(self, size: Int = 12) -> List<u8> {
  gentleskin.find_skin_with_spots(@pixels, @layout, @patches, @protection, size)
}

pub fn Scene.spots(self, size: Int = 12) -> List<Patch> {
  gentleskin.find_spots(@pixels, @layout, @patches, @protection, size)
}

pub fn Scene.retouch(edit self, settings: Settings) {
  gentleskin.retouch(edit @pixels, @layout, @patches, @protection, settings)
}

pub fn Scene.retouched(self, settings: Settings = full) -> Scene {
  var scene = self
  scene.retouch(settings)
  scene
}

// The picture as it comes out with these settings, but at a spot size of 0.
pub fn Scene.only_faded(self, settings: Settings) -> Scene {
  @retouched(Settings { ..settings, spot_size: 0 })
}

pub fn largest_change(before: Scene, after: Scene) -> Int {
  List.filled_by(before.pixels.size, i => (Int(after.pixels[i]) - before.pixels[i]).abs()).max()
    else panic("a picture has pixels")
}
