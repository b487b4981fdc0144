// Retouching never turns smooth skin into speckle.

import random
import ../../gentleskin { Settings }
import ../../src/picture { Rgb }
import ../helpers/blotches { squared }
import ../helpers/checks { blotch_grain }
import ../helpers/colors { any_skin, blend, dark, pale, reddened, rgb }
import ../helpers/scene { Scene, box }
import ../helpers/settings { usual }

// The square has its first color where x + y is even.
fn checkered(skin: Rgb, even: Rgb, odd: Rgb) -> Scene {
  var scene = squared(skin, odd)
  for y in 60..100 {
    for x in 60 + y % 2..100 by 2 { scene.paint(box(x, y, 1, 1), even) }
  }

  scene
}

// Whether the greens of all side-by-side pixels in the square's middle differ by this much.
fn neighbors_differ_by(scene: Scene, least: Int, most: Int) -> Bool {
  every y in 70..90 {
    every x in 70..89 {
      least <= (Int(scene.at(x, y).green) - scene.at(x + 1, y).green).abs() <= most
        and least <= (Int(scene.at(y, x).green) - scene.at(y, x + 1).green).abs() <= most
    }
  }
}

test "a deep blotch on pale skin keeps its texture" {
  scene = checkered(pale.calm, rgb(232, 154, 152), rgb(232, 150, 152))
  expect neighbors_differ_by(scene.retouched(usual), 2, 8)
}

test "a deep blotch on dark skin keeps its texture" {
  scene = checkered(dark.calm, rgb(102, 51, 42), rgb(102, 48, 42))
  expect neighbors_differ_by(scene.retouched(usual), 2, 6)
}

test "a deep blotch that's sampled fades, and keeps its texture" {
  var scene = checkered(pale.calm, rgb(232, 154, 152), rgb(232, 150, 152))
  scene.patches.push(box(75, 75, 10, 10))
  after = scene.retouched(Settings { ..usual, limit: 60 })
  expect after.at(80, 80).green >= 192 and after.at(81, 80).green >= 192
  expect neighbors_differ_by(after, 2, 8)
}

test "a sampled blotch that has lost most of its green fades, and keeps its texture" {
  var scene = checkered(pale.calm, rgb(232, 52, 72), rgb(232, 49, 72))
  scene.patches.push(box(75, 75, 10, 10))
  after = scene.retouched(Settings { ..usual, limit: 255 })
  expect after.at(80, 80).green >= 180
  expect neighbors_differ_by(after, 2, 6)
}

test "a camera's grain comes through a blotch of any depth" {
  depth = each(0..=26)
  var rng = random.new(depth)
  var scene = squared(pale.calm, blend(pale.flushed, rgb(228, 126, 132), F64(depth) / 26.0))
  scene.add_grain(edit rng, 3)
  expect 0.8 <= blotch_grain(scene.retouched(usual)) / blotch_grain(scene) <= 2.0
}

type Radius = Int where 1 <= it <= 100
type Grain = Int where 2 <= it <= 4

// How strong one channel's grain is from 20 to 43, in two takes of one picture. It's the root mean
// square step between neighbors in their difference. That leaves out what both takes have, such as
// the slope at the rim of a blotch that's wider than the radius.
fn roughness(takes: [Scene], channel: Int) -> F64 {
  differences = List.filled_by(64 * 64, i => {
    Int(takes[0].pixels[3 * i + channel]) - takes[1].pixels[3 * i + channel]
  })

  var total = 0
  for y in 20..44 {
    for at in 64 * y + 20..64 * y + 44 {
      for next in [at + 1, at + 64] { total += (differences[next] - differences[at]).pow(2) }
    }
  }

  (F64(total) / (2.0 * 24.0 * 24.0)).sqrt()
}

// A blotch can stop passing for skin by being too red, too yellow, too blue or too dark.
fn any_blotch(edit rng: random.Rng, clear: Rgb, deepest: Int) -> Rgb {
  Rgb { red, green, blue } = reddened(clear, 1 + rng.below(deepest))
  tinted = rgb(red, green, u8(min(Int(blue) * (85 + rng.below(31)) / 100, 250)))
  blend(tinted, rgb(4, 4, 4), if rng.below(4) == 0 { 0.7 * rng.float() } else { 0.0 })
}

fn any_even_blotch(edit rng: random.Rng, is_sampled: Bool) -> Scene {
  clear = any_skin(edit rng)
  var scene = Scene { ..Scene(64, 64, clear), patches: [box(0, 0, 12, 12)] }
  if is_sampled { scene.patches.push(box(26, 26, 12, 12)) }
  scene.paint(box(14, 14, 36, 36), any_blotch(edit rng, clear, if is_sampled { 80 } else { 35 }))
  scene
}

// The test below would pass if nothing faded, and it's the doubtful blotches that speckle.
test "many of the generated blotches fade, and some are doubtful" {
  is_sampled = each(false, true)
  var faded = 0, doubtful = 0
  for seed in 0..40 {
    var rng = random.new(seed)
    var before = any_even_blotch(edit rng, is_sampled)
    before.add_grain(edit rng, 3)
    middle = box(20, 20, 24, 24)
    if before.retouched(usual).mean(middle, 1) >= before.mean(middle, 1) + 3.0 { faded += 1 }
    if 0 < before.skin_at(32, 32) < 255 { doubtful += 1 }
  }

  expect faded >= 16 and (is_sampled or doubtful >= 4)
}

test "any even blotch keeps about the grain that it had" (
  seed: Int,
  radius: Radius,
  limit: u8,
  grain: Grain,
) {
  var rng = random.new(seed)
  smooth = any_even_blotch(edit rng, each(false, true))
  var before = List.filled(2, smooth)
  for edit scene in before { scene.add_grain(edit rng, grain) }

  settings = Settings { strength: 100, limit: each(255, Int(limit)), radius }
  after = before.map(scene => scene.retouched(settings))
  for channel in 1..3 {
    expect 0.8 <= roughness(after, channel) / roughness(before, channel) <= 2.0
  }
}

fn keeps_heavy_grain(seed: Int, radius: Int, grain: Int, is_sampled: Bool) -> Bool {
  var rng = random.new(seed)
  var before = List.filled(2, any_even_blotch(edit rng, is_sampled))
  for edit scene in before { scene.add_grain(edit rng, grain) }
  after = before.map(scene => scene.retouched(Settings { strength: 100, limit: 255, radius }))
  [1, 2].all(channel => 0.8 <= roughness(after, channel) / roughness(before, channel) <= 2.0)
}

type HeavyGrain = Int where 5 <= it <= 64

test "any even blotch keeps about the heavy grain that it had" (
  seed: Int,
  radius: Radius,
  grain: HeavyGrain,
) {
  expect keeps_heavy_grain(seed, radius, grain, each(false, true))
}

test "a blotch that barely passes for skin doesn't speckle in heavy grain" {
  (depth, grain) = (each(24..=36), each(12, 16, 24))
  var rng = random.new(depth)
  var scene = squared(pale.calm, reddened(pale.calm, depth))
  scene.add_grain(edit rng, grain)
  after = scene.retouched(Settings { ..usual, limit: 255 })
  expect 0.8 <= blotch_grain(after) / blotch_grain(scene) <= 2.0
}

test "grain that's the same in every channel comes through a blotch" {
  (depth, grain) = (each(10, 20, 24, 26, 28, 30), each(3, 8, 16))
  var rng = random.new(depth)
  var scene = squared(pale.calm, reddened(pale.calm, depth))
  for i in 0..160 * 160 {
    shift = rng.below(2 * grain + 1) - grain
    for edit level in scene.pixels.chunk(i, 3) { level = u8((level + shift).clamp(0, 255)) }
  }

  expect 0.8 <= blotch_grain(scene.retouched(usual)) / blotch_grain(scene) <= 2.0
}
