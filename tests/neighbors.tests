// Whatever lies beside any spot, and however near, healing leaves no smudge. What's right comes
// from the same picture, drawn without the spot.

import math { pi }
import random
import ../gentleskin { Settings }
import ./helpers/checks { expect_unhealed_outside_boxes }
import ./helpers/colors { any_skin, blend, distance, shaded }
import ./helpers/scene { Scene, box }
import ./helpers/settings { unlimited }
import ./helpers/spots { Blemish, any_spot }
import ./helpers/things { Thing }

const side = 72

// What may lie beside a spot.
const neighbors: List<Thing> = [
  :red_crease,
  :shadow,
  :lit_skin,
  :brown_hair,
  :lash_line,
  :lips,
  :white_cloth,
  :slate_cloth,
  :mask,
]

type Neighbor = Thing where neighbors.has(it)

// On each side that it lies on, it's a line of any thickness, or all that's there.
type Place = one_side | both_sides | corner

data Drawing {
  spot: Blemish,
  without_spot: Scene,
  with_spot: Scene,
  // Whether each pixel has any of the thing.
  is_covered: List<Bool>,
}

// Returns a spot of any kind with `room` pixels of skin between it and the thing, which is hard or
// soft, and at any angle.
fn any_drawing(edit rng: random.Rng, thing: Thing, room: Int, least: F64 = 0.1) -> Drawing {
  (lit, light) = (any_skin(edit rng), 0.5 + 0.4 * rng.float())
  skin = if thing is :lit_skin { shaded(lit, max(light, 50.0 / F64(lit.red))) } else { lit }

  spot = any_spot(edit rng, 36, 40, 20, least)
  covers = any_covers(edit rng, spot, room)
  color = thing.over(skin, lit, light)
  var scene = Scene { ..Scene(side, side, skin), patches: [box(0, 0, side, 4)] }
  for i, cover in covers {
    pixel = box(i % side, i / side, 1, 1)
    if cover > 0.0 and thing is :mask { scene.protect(pixel) }
    scene.paint(pixel, if pixel.y < 4 { lit } else { blend(skin, color, cover) })
  }

  is_covered = covers.map(cover => cover > 0.0)
  Drawing { spot, with_spot: spot.on(scene), without_spot: scene, is_covered }
}

// How much of each pixel the thing covers. It keeps off the patch.
fn any_covers(edit rng: random.Rng, spot: Blemish, room: Int) -> List<F64> {
  angle = [pi / 4.0 * F64(rng.below(8)), 2.0 * pi * rng.float()][rng.below(2)]
  turns = match Place.all[rng.below(3)] {
    :one_side => [0.0, 0.0]
    :both_sides => [0.0, pi]
    :corner => [0.0, pi / 2.0]
  }

  // A soft edge that starts right at a spot can't be told from light that bends across it.
  softness = if room == 0 { 0.0 } else { F64([0, rng.below(4), rng.below(12)][rng.below(3)]) }
  thickness = F64([1 + rng.below(20), side][rng.below(2)]) + 2.0 * softness
  spotted = List.filled_by(side * side, i => i).filter(i => spot.cover(i % side, i / side) > 0.0)
  var covers = List.filled(side * side, 0.0)
  for turn in turns {
    (right, down) = ((angle + turn).cos(), (angle + turn).sin())
    along = List.filled_by(side * side, i => F64(i % side) * right + F64(i / side) * down)
    start = (spotted.map(i => along[i]).max() else panic("a spot has pixels")) + F64(room) + 0.999
    for i in 4 * side..side * side {
      inside = along[i] - start
      if inside < 0.0 or inside >= thickness { continue }
      covers[i] = max(covers[i], min(min(inside + 1.0, thickness - inside) / (softness + 1.0), 1.0))
    }
  }

  covers
}

// Expects the spot to go the strength's part of the way to the retouched skin that it lies on, that
// skin to stay clear, and the thing to come out as with a spot size of 0.
fn expect_clean(drawing: Drawing, strength: Int) {
  Drawing { spot, without_spot, with_spot, is_covered } = drawing
  settings = Settings { ..unlimited(24), strength }
  healed = with_spot.retouched(settings)
  faded = with_spot.only_faded(settings)
  ideal = without_spot.only_faded(unlimited(24))
  for i, is_thing in is_covered {
    (x, y) = (i % side, i / side)
    if is_thing {
      expect healed.at(x, y) == faded.at(x, y)
    } else if spot.cover(x, y) > 0.0 or healed.at(x, y) != faded.at(x, y) {
      wanted = blend(with_spot.at(x, y), ideal.at(x, y), F64(strength) / 100.0)
      expect distance(healed.at(x, y), wanted) <= 3
    }
  }
}

test "with three pixels of room, any spot is listed and heals cleanly" (
  seed: Int,
  thing: Neighbor,
) {
  var rng = random.new(seed)
  room = [3, 3 + rng.below(5)][rng.below(2)]
  drawing = any_drawing(edit rng, thing, room)
  expect drawing.with_spot.spots(24).size == 1
  expect_clean(drawing, [100, 1 + rng.below(100)][rng.below(2)])
}

test "with under three pixels of room, any spot heals cleanly or is left whole" (
  seed: Int,
  thing: Neighbor,
) {
  var rng = random.new(seed)
  room = rng.below(3)
  drawing = any_drawing(edit rng, thing, room)
  before = drawing.with_spot
  if before.spots(24).is_empty() {
    expect_unhealed_outside_boxes(before, unlimited(24))
  } else {
    expect_clean(drawing, 100)
  }
}

type LightGrain = Int where 1 <= it <= 4

test "in grain, any spot with three pixels of room ends with the skin's average and grain" (
  seed: Int,
  thing: Neighbor,
  levels: LightGrain,
) {
  var rng = random.new(seed)
  room = 3 + rng.below(5)
  Drawing { spot, without_spot, with_spot, is_covered } = any_drawing(edit rng, thing, room, 0.25)
  var before = with_spot
  before.add_grain(edit rng, levels)
  expect before.spots(30).size == 1

  healed = before.retouched(unlimited(30))
  ideal = without_spot.only_faded(unlimited(30))
  for y in 20..54 by 2 {
    for x in 16..50 by 2 {
      area = box(x, y, 8, 8)
      if any i in 0..64 { is_covered[(y + i / 8) * side + x + i % 8] } { continue }
      for c in 0..3 {
        expect healed.mean(area, c).is_near(ideal.mean(area, c), 3.0)
      }
    }
  }

  grain = (F64(levels * (levels + 1)) / 3.0).sqrt()
  if spot.width >= 8.0 {
    expect 0.5 <= healed.deviation(box(33, 37, 7, 7), 1) / grain <= 2.0
  }
}
