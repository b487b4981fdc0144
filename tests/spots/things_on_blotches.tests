// What healing leaves alone on clear skin, it leaves alone on a blotch or across one.

import math { pi }
import random
import ../../src/picture { Rgb }
import ../helpers/checks { expect_unhealed }
import ../helpers/colors { bead, blend, deep_pink, flushed_fold, fold, pale, rgb, white_head }
import ../helpers/scene { Scene, box, largest_change }
import ../helpers/settings { healing_up_to, unlimited }
import ../helpers/spots { Blemish, any_cheek, any_spot, dot, pale_skin }
import ../helpers/things { Thing }

const wide = healing_up_to(60)

fn round_blotch() -> Scene {
  var scene = pale_skin()
  dot(edit scene, 80, 80, pale.flushed, 20)
  scene
}

// Fills rows 80 and 81 from `left` to `right`, with one color on clear skin and one on the blotch.
fn lined(left: Int, right: Int, on_skin: Rgb, on_blotch: Rgb) -> Scene {
  var scene = round_blotch()
  for y in 80..=81 {
    for x in left..=right {
      scene.paint(box(x, y, 1, 1), if scene.at(x, y) == pale.calm { on_skin } else { on_blotch })
    }
  }

  scene
}

const pale_lash = rgb(190, 160, 130)

test "a crease that crosses a blotch only fades with it" {
  after = lined(40, 119, fold, flushed_fold).retouched(wide)
  expect after.at(80, 80) == rgb(197, 153, 142) and after.at(41, 80) == fold
}

test "a long or a short crease or a pale lash on a blotch comes out as at a spot size of 0" {
  (left, right, on_blotch) =
    each((40, 119, flushed_fold), (68, 91, flushed_fold), (68, 91, pale_lash))
  before = lined(left, right, fold, on_blotch)
  expect_unhealed(
    before,
    healing_up_to(each(60, 200)),
    (x, y) => left <= x <= right and y is 80 | 81,
  )
}

test "a dot heals on a blotch that a crease keeps from being listed" {
  without_dot = lined(40, 119, fold, flushed_fold)
  var before = copy without_dot
  dot(edit before, 80, 70, deep_pink)
  expect before.spots(60) == [box(75, 65, 11, 11)]
  expect_unhealed(before, wide, (x, y) => 40 <= x <= 119 and y is 80 | 81)

  expected = without_dot.retouched(wide)
  expect expected.at(80, 70) == rgb(236, 201, 186)
  expect largest_change(expected, before.retouched(wide)) <= 3
}

test "a mole or a bead on a blotch is no skin, and stays" {
  (color, radius) = each((rgb(185, 155, 110), 4), (bead, 6))
  var before = round_blotch()
  dot(edit before, 80, 80, color, radius)
  (after, skin) = (before.retouched(wide), before.skin_with_spots(wide.spot_size))
  for i, weight in skin {
    (x, y) = (i % 160, i / 160)
    if before.at(x, y) == color { expect after.at(x, y) == color and weight == 0 }
  }
}

test "a blotch still heals, bare or with a spot, a white head or a pore on it" {
  (color, radius) =
    each((pale.flushed, 0), (deep_pink, 4), (white_head, 3), (rgb(208, 152, 147), 1))

  var before = round_blotch()
  dot(edit before, 80, 80, color, radius)
  expect largest_change(pale_skin(), before.retouched(wide)) <= 3
}

// A blotch that fits the spot size, in the middle of a cheek.
fn any_blotch(edit rng: random.Rng, shortest: F64) -> Blemish {
  (length, depth) = (shortest + (44.0 - shortest) * rng.float(), 0.11 + 0.09 * rng.float())
  Blemish {
    x: 36.0 + rng.float(),
    y: 37.0 + rng.float(),
    length,
    width: length / (1.0 + 0.3 * rng.float()),
    angle: pi * rng.float(),
    softness: [0.0, 0.3 * rng.float()][rng.below(2)],
    factors: [1.0 - depth / 8.0, 1.0 - depth, 1.0 - 0.75 * depth],
  }
}

// What healing leaves on clear skin.
const lines: List<Thing> = [:crease, :lash, :scratch, :vein, :fair_hair]
const discs: List<Thing> = [:freckle, :mole, :bead]

type Detail = Thing where lines.has(it) or discs.has(it)

// Returns the pixels of a line or a disc, whose middle is anywhere on a blotch.
fn any_pixels(edit rng: random.Rng, thing: Thing, blotch: Blemish) -> List<(Int, Int)> {
  (far, way) = (0.45 * blotch.width * rng.float().sqrt(), 2.0 * pi * rng.float())
  (x, y) = (blotch.x + far * way.cos(), blotch.y + far * way.sin())
  angle = pi * [F64(rng.below(4)) / 4.0, rng.float()][rng.below(2)]
  (radius, half_width) = (3.0 + 3.0 * rng.float(), 0.5 + 1.5 * rng.float())
  half_length = 4.0 * half_width + 3.0 + 30.0 * rng.float().powi(2)
  List.filled_by(72 * 68, i => (i % 72, 4 + i / 72)).filter(pixel => {
    (right, down) = (F64(pixel.0) - x, F64(pixel.1) - y)
    if discs.has(thing) { return right.hypot(down) <= radius }
    (right * angle.cos() + down * angle.sin()).abs() <= half_length
      and (down * angle.cos() - right * angle.sin()).abs() <= half_width
  })
}

fn expect_to_stay(seed: Int, thing: Thing) {
  var rng = random.new(seed), clear = any_cheek(edit rng)
  (skin, blotch) = (clear.at(0, 0), any_blotch(edit rng, 16.0))
  (pixels, light) = (any_pixels(edit rng, thing, blotch), 0.75 + 0.13 * rng.float())
  var before = blotch.on(clear)
  for (x, y) in pixels {
    clear.paint(box(x, y, 1, 1), thing.on(skin, light))
    before.paint(box(x, y, 1, 1), thing.over(before.at(x, y), skin, light))
  }

  expect clear.spots(wide.spot_size) == []
  if skin.red >= 150 { before.add_grain(edit rng, rng.below(3)) }
  expect_unhealed(before, wide, (x, y) => pixels.has((x, y)))
}

test "whatever healing leaves on clear skin, it leaves on any blotch" (seed: Int, thing: Detail) {
  expect_to_stay(seed, thing)
}

test "healing leaves a freckle that covers half of a small blotch" {
  expect_to_stay(each(-12, -116), :freckle)
}

// The tests above would pass if no blotch were healed.
test "any blotch heals whole, with a pore, a white head or a spot on it" (seed: Int) {
  var rng = random.new(seed)
  (clear, blotch) = (any_cheek(edit rng), any_blotch(edit rng, 36.0))
  (x, y) = (31 + rng.below(11), 32 + rng.below(11))
  var before = blotch.on(clear)
  match each(0..3) {
    0 => Thing.crease.draw(
      edit before,
      box(x, y, 1 + rng.below(3), 1 + rng.below(3)),
      0.85 + 0.1 * rng.float(),
    )
    1 => dot(edit before, x, y, blend(clear.at(0, 0), rgb(250, 240, 220), 0.6), rng.below(5))
    else => before = any_spot(edit rng, x, y, 10).on(before)
  }

  expect largest_change(clear, before.retouched(unlimited(60))) <= 3
}
