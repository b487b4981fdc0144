// What lies beside a spot doesn't tint it, or the clear skin around it. What's right comes from the
// same picture, drawn without the spot. Drawings by hand come first, and then generated ones.

import math { pi }
import random
import ../../gentleskin { Settings }
import ../../src/picture { Rgb }
import ../helpers/blotches { squared }
import ../helpers/checks { expect_unhealed, expect_unhealed_outside_boxes, holds }
import ../helpers/colors {
  any_skin, blend, dark, distance, fold, lash, lips, maroon, pale, pink, rgb, shaded, shadow, tan,
  white_cloth,
}
import ../helpers/scene { Scene, box, largest_change }
import ../helpers/settings { healing, healing_up_to, unlimited }
import ../helpers/spots { Blemish, any_cheek, any_spot, dot, pale_skin, round_spot }
import ../helpers/things { Thing }

// Expects one box, all that's `skin` in the drawing to end within 3 levels of that, and the rest to
// be left alone. `drawing` is the picture without its spot.
fn expect_to_heal_cleanly(before: Scene, drawing: Scene, skin: Rgb, settings: Settings = healing) {
  expect before.spots(settings.spot_size).size == 1
  expect_unhealed(before, settings, (x, y) => drawing.at(x, y) != skin)

  after = before.retouched(settings)
  for y in 0..160 {
    for x in 0..160 {
      expect drawing.at(x, y) != skin or distance(after.at(x, y), skin) <= 3
    }
  }
}

fn dotted(drawing: Scene, radius: Int = 4) -> Scene {
  var scene = drawing
  dot(edit scene, 80, 80, pink, radius)
  scene
}

// Pale skin with a crease of 8 rows from each of these.
fn with_folds(tops: [Int]) -> Scene {
  var scene = pale_skin()
  for top in tops { scene.paint(box(40, top, 80, 8), fold) }
  scene
}

test "a dot heals cleanly beside a thick crease, or between two" {
  drawing = each(with_folds([88]), with_folds([65, 88]))
  expect_to_heal_cleanly(dotted(drawing), drawing, pale.calm)
}

test "at half the strength, the clear skin between a dot and a crease stays clear" {
  before = dotted(with_folds([88]))
  after = before.retouched(Settings { ..healing, strength: 50 })
  for y in 0..160 {
    for x in 0..160 {
      expect before.at(x, y) != pale.calm or distance(after.at(x, y), pale.calm) <= 3
    }
  }
}

test "a dot heals cleanly beside a slanted crease" {
  var drawing = pale_skin()
  for y in 0..160 {
    for x in max(173 - y, 0)..=min(184 - y, 159) { drawing.paint(box(x, y, 1, 1), fold) }
  }

  expect_to_heal_cleanly(dotted(drawing), drawing, pale.calm)
}

test "a dot heals cleanly beside a shadow" {
  var drawing = pale_skin()
  drawing.paint(box(0, 88, 160, 72), shadow)
  expect_to_heal_cleanly(dotted(drawing), drawing, pale.calm)
}

test "a dot in a shadow heals cleanly beside lit skin" {
  var drawing = pale_skin()
  drawing.paint(box(0, 73, 160, 87), shadow)
  var before = copy drawing
  dot(edit before, 80, 80, rgb(155, 105, 99))
  expect_to_heal_cleanly(before, drawing, shadow)
}

test "a dot heals cleanly above a lash line" {
  var drawing = pale_skin()
  drawing.paint(box(40, 88, 80, 6), rgb(160, 135, 124))
  drawing.paint(box(40, 89, 80, 4), rgb(72, 59, 54))
  expect_to_heal_cleanly(dotted(drawing), drawing, pale.calm)
}

test "a large dot heals cleanly beside a wide crease" {
  var drawing = pale_skin()
  drawing.paint(box(20, 111, 120, 20), fold)
  settings = healing_up_to(60)
  expect_to_heal_cleanly(dotted(drawing, 24), drawing, pale.calm, settings)
}

test "a soft spot heals cleanly beside a shadow" {
  var drawing = squared(tan.calm, tan.calm)
  drawing.paint(box(0, 94, 160, 66), shaded(tan.calm, 0.7))
  spot = round_spot(80.0, 80.0, 16.0, 0.25)
  expect_to_heal_cleanly(spot.on(drawing), drawing, tan.calm, healing_up_to(24))
}

test "in grain, a spot beside a shadow heals to the skin's color and grain" {
  var before = squared(dark.calm, dark.calm), rng = random.new(each(0..8))
  before.paint(box(0, 92, 160, 68), rgb(74, 48, 36))
  dot(edit before, 80, 80, maroon, 8)
  before.add_grain(edit rng, 3)
  expect before.spots(24).size == 1

  after = before.retouched(healing_up_to(24))
  for channel, level in [105.0, 68.0, 52.0] {
    for y in 68..=87 {
      for x in 68..=88 {
        expect after.mean(box(x, y, 5, 5), channel).is_near(level, 3.0)
      }
    }
  }

  expect 1.0 <= after.deviation(box(75, 75, 11, 11), 1) <= 4.0
}

fn soft_cloth() -> Scene {
  var scene = pale_skin()
  scene.paint(box(0, 86, 160, 1), rgb(242, 218, 208))
  scene.paint(box(0, 87, 160, 1), rgb(243, 232, 225))
  scene.paint(box(0, 88, 160, 72), white_cloth)
  scene
}

test "with one pixel of room, a dot heals cleanly or is left whole" {
  drawing = each(with_folds([86]), soft_cloth())
  before = dotted(drawing)
  if before.spots().is_empty() {
    expect_unhealed_outside_boxes(before, healing)
  } else {
    expect_to_heal_cleanly(before, drawing, pale.calm)
  }
}

test "three pixels of skin are enough to heal a dot, whatever is all around them" {
  (radius, around) = (each(1, 4, 24), each(fold, shadow, lips, lash, white_cloth))
  var drawing = pale_skin()
  drawing.paint(box(0, 24, 160, 136), around)
  dot(edit drawing, 80, 80, pale.calm, radius + 4)
  settings = healing_up_to(60)
  expect_to_heal_cleanly(dotted(drawing, radius), drawing, pale.calm, settings)
}

test "a dot on the flank of a blotch is healed beside lips" {
  var drawing = pale_skin()
  drawing.paint_round(120, 80, 10, 46, pale.flushed)
  drawing.paint(box(0, 92, 160, 68), lips)
  spot = round_spot(80.0, 80.0, 12.0, 0.4)
  settings = healing_up_to(16)
  expect spot.on(drawing).spots(16).size == 1
  expect largest_change(spot.on(drawing).retouched(settings), drawing.retouched(settings)) <= 3
}

test "a large, long and soft spot heals to its far ends" {
  var drawing = Scene(310, 310, rgb(234, 175, 154))
  drawing.paint(box(0, 222, 310, 88), rgb(124, 78, 59))
  factors = [0.81, 0.51, 0.52]
  angle = F64(each(0..4)) / 20.0
  spot = Blemish { x: 155.0, y: 140.0, length: 131.0, width: 96.0, angle, softness: 0.6, factors }
  settings = healing_up_to(200)
  expect largest_change(spot.on(drawing).retouched(settings), drawing) <= 3
}

test "a dot that a shadow's edge runs through is left, on either side of it" {
  var before = dotted(pale_skin())
  for i in 3 * 160 * each(77, 79, 82, 84)..before.pixels.size {
    before.pixels[i] = u8(Int(before.pixels[i]) * 7 / 10)
  }

  expect before.spots() == []
}

test "where a shadow sets in from a spot's middle, it's left or ends within 20 levels" {
  (depth, length) = (each(0.05, 0.1, 0.2, 0.3), each(8.0, 24.0))
  var drawing = pale_skin()
  for y in 80..160 {
    light = 1.0 - depth * min(F64(y - 80) / length, 1.0)
    drawing.paint(box(0, y, 160, 1), shaded(pale.calm, light))
  }

  across = each(9.0, 20.0)
  spot = round_spot(80.0, 80.0, across, 0.2)
  before = spot.on(drawing)
  after = before.retouched(healing_up_to(24))
  expect before.spots(24) == [] or largest_change(drawing, after) <= 20
}

test "the strands of a lock of hair aren't taken for a spot's grain" {
  var before = dotted(pale_skin()), rng = random.new(each(0..4))
  for x in 0..160 {
    strand = blend(rgb(100, 72, 57), rgb(160, 115, 91), rng.float())
    for top in [24, 88] { before.paint(box(x, top, 1, 49), strand) }
  }

  before.add_grain(edit rng, 2)
  expect before.spots().size == 1
  after = before.retouched(healing)
  expect 0.7 <= after.deviation(box(77, 77, 7, 7), 1) <= 2.8
  expect after.mean(box(77, 77, 7, 7), 1).is_near(205.0, 3.0)
}

test "a lash or a crease beside a spot stays, and doesn't tint it" (seed: Int) {
  var rng = random.new(seed), lined = any_cheek(edit rng)
  spot = any_spot(edit rng, 30, 36, 16)
  right = (List.filled_by(72 * 72, i => i).filter(i => spot.cover(i % 72, i / 72) > 0.0))
      .map(i => i % 72)
      .max()
    else panic("a spot has pixels")
  line = box(right + 1 + rng.below(5), 8, 1 + rng.below(3), 60)
  Thing.crease.draw(edit lined, line, 0.1 + 0.8 * rng.float())
  before = spot.on(lined)
  expect_unhealed(before, unlimited(30), (x, y) => holds(line, box(x, y, 1, 1)))
  if before.spots(30).is_empty() {
    expect line.x <= right + 2
    return
  }

  after = before.retouched(unlimited(30))
  for y in 8..68 {
    for x in 8..line.x { expect distance(after.at(x, y), lined.at(x, y)) <= 3 }
  }
}

const side = 72

// What may lie beside a spot.
const neighbors: List<Thing> = [
  :red_crease,
  :shadow,
  :lit_skin,
  :brown_hair,
  :lash_line,
  :lips,
  :white_cloth,
  :slate_cloth,
  :mask,
]

type Neighbor = Thing where neighbors.has(it)

// On each side that it lies on, it's a line of any thickness, or all that's there.
type Place = one_side | both_sides | corner

data Drawing {
  spot: Blemish,
  without_spot: Scene,
  with_spot: Scene,
  // Whether each pixel has any of the thing.
  is_covered: List<Bool>,
}

// Returns a spot of any kind with `room` pixels of skin between it and the thing, which is hard or
// soft, and at any angle.
fn any_drawing(edit rng: random.Rng, thing: Thing, room: Int, least: F64 = 0.1) -> Drawing {
  (lit, light) = (any_skin(edit rng), 0.5 + 0.4 * rng.float())
  skin = if thing is :lit_skin { shaded(lit, max(light, 50.0 / F64(lit.red))) } else { lit }

  spot = any_spot(edit rng, 36, 40, 20, least)
  covers = any_covers(edit rng, spot, room)
  color = thing.over(skin, lit, light)
  var scene = Scene { ..Scene(side, side, skin), patches: [box(0, 0, side, 4)] }
  for i, cover in covers {
    pixel = box(i % side, i / side, 1, 1)
    if cover > 0.0 and thing is :mask { scene.protect(pixel) }
    scene.paint(pixel, if pixel.y < 4 { lit } else { blend(skin, color, cover) })
  }

  is_covered = covers.map(cover => cover > 0.0)
  Drawing { spot, with_spot: spot.on(scene), without_spot: scene, is_covered }
}

// How much of each pixel the thing covers. It keeps off the patch.
fn any_covers(edit rng: random.Rng, spot: Blemish, room: Int) -> List<F64> {
  angle = [pi / 4.0 * F64(rng.below(8)), 2.0 * pi * rng.float()][rng.below(2)]
  turns = match Place.all[rng.below(3)] {
    :one_side => [0.0, 0.0]
    :both_sides => [0.0, pi]
    :corner => [0.0, pi / 2.0]
  }

  // A soft edge that starts right at a spot can't be told from light that bends across it.
  softness = if room == 0 { 0.0 } else { F64([0, rng.below(4), rng.below(12)][rng.below(3)]) }
  thickness = F64([1 + rng.below(20), side][rng.below(2)]) + 2.0 * softness
  spotted = List.filled_by(side * side, i => i).filter(i => spot.cover(i % side, i / side) > 0.0)
  var covers = List.filled(side * side, 0.0)
  for turn in turns {
    (right, down) = ((angle + turn).cos(), (angle + turn).sin())
    along = List.filled_by(side * side, i => F64(i % side) * right + F64(i / side) * down)
    start = (spotted.map(i => along[i]).max() else panic("a spot has pixels")) + F64(room) + 0.999
    for i in 4 * side..side * side {
      inside = along[i] - start
      if inside < 0.0 or inside >= thickness { continue }
      covers[i] = max(covers[i], min(min(inside + 1.0, thickness - inside) / (softness + 1.0), 1.0))
    }
  }

  covers
}

// Expects the spot to go the strength's part of the way to the retouched skin that it lies on, that
// skin to stay clear, and the thing to come out as with a spot size of 0.
fn expect_clean(drawing: Drawing, strength: Int) {
  Drawing { spot, without_spot, with_spot, is_covered } = drawing
  settings = Settings { ..unlimited(24), strength }
  healed = with_spot.retouched(settings)
  faded = with_spot.only_faded(settings)
  ideal = without_spot.only_faded(unlimited(24))
  for i, is_thing in is_covered {
    (x, y) = (i % side, i / side)
    if is_thing {
      expect healed.at(x, y) == faded.at(x, y)
    } else if spot.cover(x, y) > 0.0 or healed.at(x, y) != faded.at(x, y) {
      wanted = blend(with_spot.at(x, y), ideal.at(x, y), F64(strength) / 100.0)
      expect distance(healed.at(x, y), wanted) <= 3
    }
  }
}

test "with three pixels of room, any spot is listed and heals cleanly" (
  seed: Int,
  thing: Neighbor,
) {
  var rng = random.new(seed)
  room = [3, 3 + rng.below(5)][rng.below(2)]
  drawing = any_drawing(edit rng, thing, room)
  expect drawing.with_spot.spots(24).size == 1
  expect_clean(drawing, [100, 1 + rng.below(100)][rng.below(2)])
}

test "with under three pixels of room, any spot heals cleanly or is left whole" (
  seed: Int,
  thing: Neighbor,
) {
  var rng = random.new(seed)
  room = rng.below(3)
  drawing = any_drawing(edit rng, thing, room)
  before = drawing.with_spot
  if before.spots(24).is_empty() {
    expect_unhealed_outside_boxes(before, unlimited(24))
  } else {
    expect_clean(drawing, 100)
  }
}

type LightGrain = Int where 1 <= it <= 4

test "in grain, any spot with three pixels of room ends with the skin's average and grain" (
  seed: Int,
  thing: Neighbor,
  levels: LightGrain,
) {
  var rng = random.new(seed)
  room = 3 + rng.below(5)
  Drawing { spot, without_spot, with_spot, is_covered } = any_drawing(edit rng, thing, room, 0.25)
  var before = with_spot
  before.add_grain(edit rng, levels)
  expect before.spots(30).size == 1

  healed = before.retouched(unlimited(30))
  ideal = without_spot.only_faded(unlimited(30))
  for y in 20..54 by 2 {
    for x in 16..50 by 2 {
      area = box(x, y, 8, 8)
      if any i in 0..64 { is_covered[(y + i / 8) * side + x + i % 8] } { continue }
      for c in 0..3 {
        expect healed.mean(area, c).is_near(ideal.mean(area, c), 3.0)
      }
    }
  }

  grain = (F64(levels * (levels + 1)) / 3.0).sqrt()
  if spot.width >= 8.0 {
    expect 0.5 <= healed.deviation(box(33, 37, 7, 7), 1) / grain <= 2.0
  }
}
