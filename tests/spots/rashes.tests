// A tight rash clears, with the skin between its spots. What's right comes from the drawing.

import random
import ../../gentleskin { Settings }
import ../helpers/checks { are_around, expect_unhealed }
import ../helpers/colors { blend, distance, fold, lips, pale, shaded, shadow, white_cloth }
import ../helpers/rashes { Rash, any_rash, rash_healing, sixteen }
import ../helpers/scene { Scene, box, largest_change }
import ../helpers/settings { healing, healing_up_to }
import ../helpers/spots { dot, dot_at, pale_skin, round_spot }

const nine = Rash { columns: 3, rows: 3, pitch: 9, outer: 6.0 }

fn expect_to_clear(rash: Rash, clear: Scene) {
  expect is_listed(rash, clear)
  expect largest_change(clear, rash.on(clear).retouched(rash_healing)) <= 3
}

test "each spot of a rash is listed" {
  var scene = pale_skin()
  pitch = each(11, 14, 23)
  for i in 0..25 { dot(edit scene, 40 + i % 5 * pitch, 40 + i / 5 * pitch) }
  dots = List.filled_by(25, i => dot_at(40 + i % 5 * pitch, 40 + i / 5 * pitch))
  expect are_around(scene.spots(each(12, 100)), dots)
}

test "the spots of a rash don't tint each other, even where their edges meet" {
  var before = pale_skin()
  (pitch, softness) = each((11, 0.0), (13, 0.5), (15, 1.0))
  for i in 0..16 {
    (x, y) = (F64(50 + i % 4 * pitch), F64(50 + i / 4 * pitch))
    before = round_spot(x, y, 9.0, softness).on(before)
  }

  expect largest_change(pale_skin(), before.retouched(healing)) <= 3
}

test "a tight rash of sixteen or nine spots clears" {
  expect_to_clear(each(sixteen, nine), pale_skin())
}

test "a rash of twenty-five clears, also where it fills one of the squares that grain is measured in" {
  (x, y) = each((70, 64), (50, 50), (39, 33), (70, 33), (39, 64))
  expect_to_clear(Rash { ..sixteen, x, y, columns: 5, rows: 5 }, pale_skin())
}

test "a rash clears whether its spots are flat on top or cones, close or wide apart" {
  rash = each(
    Rash { columns: 5, rows: 5, pitch: 12, inner: 2.0, outer: 7.0 },
    Rash { columns: 5, rows: 5, pitch: 18, inner: 0.0, outer: 10.0 },
    Rash { columns: 3, rows: 4, pitch: 8, inner: 0.0, outer: 5.0 },
  )

  expect_to_clear(rash, pale_skin())
}

fn is_listed(rash: Rash, clear: Scene) -> Bool {
  rash.on(clear).spots(24).size == rash.columns * rash.rows
}

// The test below would pass if no rash were listed.
test "nearly every generated rash is listed whole" {
  expect List.filled_by(20, any_rash).count(((rash, clear)) => is_listed(rash, clear)) >= 19
}

test "any rash that's listed whole clears, on any complexion" (seed: Int) {
  (rash, clear) = any_rash(seed)
  if is_listed(rash, clear) {
    expect largest_change(clear, rash.on(clear).retouched(rash_healing)) <= 3
  }
}

// Half of them lie wholly in a square of 64, where they fill the most of it.
test "any rash that's under 64 pixels clears wherever it lies" (seed: Int) {
  set_time_limit(120s)
  var rng = random.new(seed)
  (small, cheek) = any_rash(seed)
  outer = small.outer.to_int_clamped(5, 8)
  count = (63 - 2 * outer) / small.pitch + 1
  spare = 64 - (count - 1) * small.pitch - 2 * outer
  (x, y) = if rng.below(2) == 0 {
    (64 + rng.below(spare), 64 + rng.below(spare))
  } else {
    (5 + rng.below(80), 5 + rng.below(80))
  }

  rash = Rash { ..small, x: x + outer, y: y + outer, columns: count, rows: count }
  expect_to_clear(rash, Scene(150, 150, cheek.at(0, 0)))
}

// Grain can join two of its spots at half their depth, by chance and in any place, and they're then
// left. So this counts the spots of many pictures.
fn listed_in_grain(x: Int, y: Int, levels: Int) -> Int {
  smooth = Rash { ..sixteen, x, y, columns: 5, rows: 5 }.on(pale_skin())
  List
    .filled_by(12, seed => {
      var before = copy smooth, rng = random.new(seed)
      before.add_grain(edit rng, levels)
      before.spots(24).size
    })
    .sum()
}

test "in grain, as much of a rash is listed in one place as in another" {
  (x, y) = each((70, 64), (76, 76), (81, 50), (12, 108))
  levels = each(1, 2)
  (here, across) = (listed_in_grain(x, y, levels), listed_in_grain(44, 44, levels))
  expect here >= across - 12 and across >= 12 * 22
}

test "a rash of large spots leaves no more than the far ends of their edges" {
  clear = Scene(220, 220, pale.calm)
  before = Rash { columns: 4, rows: 4, pitch: 40, inner: 4.0, outer: 28.0 }.on(clear)
  after = before.retouched(healing_up_to(96))
  expect largest_change(clear, after) <= 5
  for y in 50..170 {
    for x in 50..170 { expect distance(after.at(x, y), pale.calm) <= 3 }
  }
}

test "the light's slope carries across a rash" {
  var clear = pale_skin()
  for x in 0..160 {
    clear.paint(box(x, 0, 1, 160), shaded(pale.calm, 0.85 + 0.15 * F64(x) / 159.0))
  }

  expect_to_clear(each(sixteen, nine), clear)
}

test "half the strength takes a rash half the way" {
  before = sixteen.on(pale_skin())
  after = before.retouched(Settings { ..rash_healing, strength: 50 })
  for y in 40..90 {
    for x in 40..90 {
      expect distance(after.at(x, y), blend(before.at(x, y), pale.calm, 0.5)) <= 3
    }
  }
}

test "a rash inside the feather clears in full" {
  var before = sixteen.on(pale_skin())
  before.protect(box(91, 40, 37, 80))
  expect before.spots(24).size == 16
  expect largest_change(pale_skin(), before.retouched(Settings { ..rash_healing, feather: 30 }))
    <= 3
}

test "in grain, a rash ends with the skin's average and grain" {
  var before = nine.on(pale_skin()), rng = random.new(each(0..4))
  before.add_grain(edit rng, 2)
  after = before.retouched(rash_healing)
  for channel, level in [240.0, 205.0, 190.0] {
    for y in 40..75 {
      for x in 40..75 {
        expect after.mean(box(x, y, 5, 5), channel).is_near(level, 3.0)
      }
    }
  }

  expect 0.7 <= after.deviation(box(50, 50, 19, 19), 1) <= 2.8
}

test "a crease, a shadow, lips or cloth beside a rash doesn't smudge it, and only fades" {
  all_around = box(0, 24, 160, 136)
  color = each(fold, shadow, lips, white_cloth)
  area = each(box(0, 90, 160, 2), box(0, 90, 160, 70), all_around)

  // Three pixels of skin are left below the rash, or on every side of it.
  var drawing = pale_skin()
  drawing.paint(area, color)
  drawing.paint(box(41, 41, 49, 49), pale.calm)
  before = sixteen.on(drawing)
  expect before.spots(24).size == 16
  expect_unhealed(before, rash_healing, (x, y) => drawing.at(x, y) == color)

  after = before.retouched(rash_healing)
  for y in 0..160 {
    for x in 0..160 {
      expect drawing.at(x, y) == color or distance(after.at(x, y), pale.calm) <= 3
    }
  }
}

test "a rash that the light bends across isn't flattened to the skin around it" {
  var clear = Scene(180, 180, pale.calm)
  for i in 0..180 * 180 {
    (x, y) = (i % 180, i / 180)
    light = 1.0 - 0.2 * min(F64((x - 88).pow(2) + (y - 88).pow(2)) / 6400.0, 1.5)
    clear.paint(box(x, y, 1, 1), shaded(pale.calm, light))
  }

  before = Rash { columns: 5, rows: 5, pitch: 19, inner: 2.5, outer: 10.0 }.on(clear)
  expect before.spots(24).size == 25
  expect distance(before.retouched(rash_healing).at(88, 88), clear.at(88, 88)) <= 3
}
