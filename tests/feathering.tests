// The retouching eases in around what's protected. What's right comes from the picture with no
// feather, and from measuring to every protected pixel.

import random
import ../gentleskin { Settings }
import ../src/picture { Patch }
import ./helpers/blotches { mottled, squared }
import ./helpers/colors { blue_cloth, distance, pale, reddened, rgb }
import ./helpers/scene { Scene, box, largest_change }
import ./helpers/settings { fading, healing }
import ./helpers/spots { any_cheek, any_spot, dot, dot_on_a_blotch, pale_skin }

fn feathered(feather: Int) -> Settings { Settings { ..fading, feather } }

fn blotch_under(areas: [Patch], level: u8 = 255) -> Scene {
  var scene = squared(pale.calm, pale.flushed)
  for area in areas { scene.protect(area, level) }
  scene
}

fn half_masked() -> Scene { blotch_under([box(40, 40, 40, 80)]) }

test "the retouching eases in from a mask that cuts through a blotch" {
  (full, after) = (half_masked().retouched(fading), half_masked().retouched(feathered(10)))
  for x in 80..=89 { expect full.at(x, 80) == rgb(236, 202, 187) }
  expect distance(after.at(80, 80), rgb(236, 180, 174)) <= 1
  expect distance(after.at(84, 80), rgb(236, 190, 180)) <= 1
  expect distance(after.at(88, 80), rgb(236, 200, 186)) <= 1
  for y in 0..160 {
    for x in 89..160 { expect after.at(x, y) == full.at(x, y) }
  }
}

test "a dab gets a round feather" {
  after = blotch_under([box(80, 80, 1, 1)], 1).retouched(feathered(10))
  expect distance(after.at(85, 80), rgb(236, 190, 180)) <= 1
  expect distance(after.at(83, 84), rgb(236, 190, 180)) <= 1
  expect after.at(86, 88) == rgb(236, 201, 187)
}

test "only the nearer of two protected lines counts for the feather" {
  after = blotch_under([box(74, 40, 1, 80), box(86, 40, 1, 80)]).retouched(feathered(12))
  expect distance(after.at(80, 80), rgb(236, 190, 180)) <= 1
  expect distance(after.at(77, 80), rgb(236, 184, 176)) <= 1
}

test "the feather's share is of what the limit and the strength leave" {
  limited = half_masked().retouched(Settings { ..feathered(10), limit: 10 })
  expect limited.at(89, 80) == rgb(236, 188, 178)
  expect distance(limited.at(84, 80), rgb(236, 183, 175)) <= 1

  weaker = half_masked().retouched(Settings { ..feathered(10), strength: 50 })
  expect weaker.at(89, 80) == rgb(236, 189, 179)
  expect distance(weaker.at(84, 80), rgb(236, 184, 176)) <= 1
}

test "a feather of 1 holds nothing back, and the widest holds nearly all back beside the mask" {
  expect half_masked().retouched(feathered(each(0, 1))) == half_masked().retouched(fading)
  expect distance(half_masked().retouched(feathered(200)).at(80, 80), pale.flushed) <= 1
}

test "the feather reaches across cloth that isn't skin" {
  var before = blotch_under([box(109, 0, 51, 160)])
  before.paint(box(100, 0, 60, 160), blue_cloth)
  after = before.retouched(feathered(40))
  expect after.at(99, 80) == rgb(236, 184, 176) and after.at(89, 80) == rgb(236, 190, 180)
  expect after.at(79, 80) == rgb(236, 195, 183)
}

test "the picture's edges aren't feathered" {
  var before = pale_skin()
  before.paint(box(120, 60, 40, 40), pale.flushed)
  after = before.retouched(feathered(200))
  expect after == before.retouched(fading) and after.at(159, 80) == rgb(236, 201, 187)
}

// Expects each pixel to get its share of the change that it gets with no feather, unless it's
// inside the feather and may be a spot's own.
fn expect_shares(before: Scene, settings: Settings) {
  (after, full) =
    (before.retouched(settings), before.retouched(Settings { ..settings, feather: 0 }))
  (width, boxes) = (before.layout.width, before.spots(settings.spot_size))
  protected = List.filled_by(before.protection.size, i => i).filter(i => before.protection[i] != 0)
  for i in 0..before.protection.size {
    (x, y) = (i % width, i / width)
    squared = protected.map(at => (at % width - x).pow(2) + (at / width - y).pow(2)).min()
    if squared is some(nearest) and nearest < settings.feather.pow(2) {
      if boxes.any(area => area.has(x, y)) { continue }
      share = F64(nearest).sqrt() / F64(settings.feather)
      for at in 3 * i..3 * i + 3 {
        (from, to) = (F64(before.pixels[at]), F64(full.pixels[at]))
        expect F64(after.pixels[at]).is_near(from + share * (to - from), 0.6)
      }
    } else {
      expect after.at(x, y) == full.at(x, y)
    }
  }
}

test "the skin around a spot gets its share, and the feather doesn't tint a spot that's beyond it" {
  var before = dot_on_a_blotch()
  before.protect(box(70, 80, 1, 1))
  expect before.spots().size == 1
  expect_shares(before, Settings { ..healing, feather: each(6, 12, 40) })
}

type Feather = Int where 0 <= it <= 200

test "with any mask and settings, each pixel gets its share of the change" (
  seed: Int,
  feather: Feather,
) {
  var rng = random.new(seed), before = mottled(seed, 40, 30)
  for _ in 0..4 {
    before = any_spot(edit rng, rng.below(40), rng.below(30), 9).on(before)
  }

  (strength, limit) = (1 + rng.below(100), rng.below(256))
  narrow = [feather, feather % 24][rng.below(2)]
  expect_shares(before, Settings { strength, limit, radius: 20, spot_size: 12, feather: narrow })
}

const near_lips = Settings { ..healing, feather: 30 }

fn beside_lips(clear: Scene) -> Scene {
  var scene = clear
  scene.protect(box(88, 40, 40, 80))
  scene
}

test "a spot inside the feather heals in full, within the strength and the limit" {
  var before = beside_lips(pale_skin())
  dot(edit before, 80, 80)
  expect before.spots().size == 1
  expect largest_change(pale_skin(), before.retouched(near_lips)) <= 3

  weaker = before.retouched(Settings { ..near_lips, strength: 50 })
  limited = before.retouched(Settings { ..near_lips, limit: 10 })
  expect distance(weaker.at(80, 80), rgb(231, 178, 166)) <= 1
  expect distance(limited.at(80, 80), rgb(225, 160, 151)) <= 1
}

test "a spot on a blotch ends as the feather leaves that blotch" {
  expected = beside_lips(squared(pale.calm, pale.flushed)).retouched(near_lips)
  expect expected.at(76, 80) == rgb(236, 187, 178) and expected.at(80, 80) == rgb(236, 184, 176)
  expect expected.at(84, 80) == rgb(236, 181, 174)

  // The lower limit is enough for that, and not for a blotch that has all of its fading.
  settings = Settings { ..near_lips, limit: each(120, 62) }
  expect largest_change(expected, beside_lips(dot_on_a_blotch()).retouched(settings)) <= 3
}

test "any listed spot ends as the skin would without it, at any feather" (
  seed: Int,
  feather: Feather,
) {
  var rng = random.new(seed), clear = any_cheek(edit rng)
  clear.paint(box(0, 12, 72, 60), reddened(clear.at(0, 0), rng.below(12)))
  spot = any_spot(edit rng, 36, 40, 20)
  for _ in 0..=rng.below(4) {
    (x, y) = (14 + rng.below(44), 18 + rng.below(44))
    if F64(x - 36).hypot(F64(y - 40)) > spot.length + 3.0 { clear.protect(box(x, y, 1, 1)) }
  }

  // At this radius, the spot hardly sways how the blotch around it fades.
  narrow = [feather, feather % 24][rng.below(2)]
  settings = Settings { strength: 100, limit: 255, radius: 72, spot_size: 24, feather: narrow }
  before = spot.on(clear)
  expect before.spots(24).size == 1
  expect largest_change(clear.retouched(settings), before.retouched(settings)) <= 3
}
