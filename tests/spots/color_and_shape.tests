// Which marks are spots, by their color and their shape.

import random
import ../helpers/blotches { squared }
import ../helpers/checks { are_around, holds }
import ../helpers/colors { crimson, deep_pink, lash, pale, pink, white_head }
import ../helpers/scene { Scene, box }
import ../helpers/spots {
  Blemish, any_cheek, any_spot, dot, dot_at, dot_on_a_blotch, five_marks, pale_skin, sloping_light,
  three_dots, very_red_dot,
}

test "spots are listed by their tops, each in a box that holds it" {
  expect are_around(three_dots().spots(), [dot_at(120, 40), dot_at(40, 70), dot_at(80, 120)])
}

test "spots with the same top are listed from the left" {
  var scene = pale_skin()
  dot(edit scene, 100, 48, pink, 12)
  dot(edit scene, 40, 40)
  expect are_around(scene.spots(30), [dot_at(40, 40), box(88, 36, 25, 25)])
}

test "a dot that's 9 across needs a spot size of 9" {
  expect three_dots().spots(each(0, 1, 6, 8)) == []
  expect three_dots().spots(each(9, 200)).size == 3
}

test "a spot may be too red to be skin, on a blotch, or soft in a sloping light" {
  expect are_around(very_red_dot().spots(), [dot_at(80, 80)])
  expect are_around(dot_on_a_blotch().spots(), [dot_at(80, 80)])
  expect are_around(sloping_light(true).spots(50), [box(61, 61, 39, 39)])
}

test "a soft edge is measured at half its depth" {
  expect sloping_light(true).spots(33).size == 1 and sloping_light(true).spots(30) == []
}

test "lines, a speck, a mole and a large block aren't spots" {
  expect five_marks().spots() == []
  expect are_around(five_marks().spots(30), [box(100, 100, 20, 20)])
}

test "a block is a spot from 3 pixels to the spot size, if it's at most twice as long as wide" {
  (width, height) = (each(1..=13), each(1..=13))
  var scene = Scene(48, 48, pale.calm)
  area = box(17 + height % 2, 17 + width % 2, width, height)
  scene.paint(area, pink)
  is_spot = 3 <= min(width, height) and max(width, height) <= min(2 * min(width, height), 12)
  expect are_around(scene.spots(), if is_spot { [area] } else { [] })
}

test "a bent or a crossed line is no spot" {
  var scene = pale_skin()
  dot(edit scene, 40, 80, pink, 6)
  dot(edit scene, 40, 80, pale.calm, 4)
  scene.paint(box(30, each(70, 76), 21, each(0, 10)), pale.calm)
  scene.paint(box(100, 79, 12, 2), pink)
  scene.paint(box(105, 74, 2, 12), pink)
  expect scene.spots(each(12, 30)) == []
}

test "a tenth less green for its red is enough for a spot, and a twentieth isn't" (seed: Int) {
  var rng = random.new(seed)
  clear = any_cheek(edit rng)
  spot = Blemish { ..any_spot(edit rng, 36, 36, 20), factors: [0.95, 0.95 * 0.9, 0.9] }
  expect spot.on(clear).spots(24).size == 1
  expect Blemish { ..spot, factors: [0.95, 0.95 * 0.96, 0.9] }.on(clear).spots(24) == []
}

test "three quarters of the skin's red is enough for a spot, and seven tenths isn't" (seed: Int) {
  var rng = random.new(seed)
  clear = any_cheek(edit rng)
  spot = Blemish { ..any_spot(edit rng, 36, 36, 20), factors: [0.75, 0.6, 0.6] }
  expect spot.on(clear).spots(24).size == 1
  expect Blemish { ..spot, factors: [0.7, 0.55, 0.55] }.on(clear).spots(24) == []
}

test "a dark spot's soft edge isn't taken for a crease" {
  spot = Blemish {
    x: 80.0,
    y: 80.0,
    length: 20.0,
    width: 12.0,
    angle: 0.5,
    softness: each(0.05, 0.3, 0.7),
    factors: [0.75, 0.6, 0.6],
  }

  expect spot.on(pale_skin()).spots(24).size == 1
}

test "any spot is listed once, and its box holds all that it tints" (seed: Int) {
  var rng = random.new(seed)
  spot = any_spot(edit rng, 36, 36, 24)
  size = spot.length.to_int_clamped(0, 24) + 3 + each(0, rng.below(174))
  boxes = spot.on(any_cheek(edit rng)).spots(size)
  expect boxes.size == 1 and max(boxes[0].width, boxes[0].height) <= 2 * size
  for y in 0..72 {
    for x in 0..72 {
      expect spot.cover(x, y) < 0.1 or holds(boxes[0], box(x, y, 1, 1))
    }
  }
}

test "no mark is listed that's too large or too long, at any angle" (seed: Int) {
  var rng = random.new(seed)
  (clear, spot) = (any_cheek(edit rng), any_spot(edit rng, 36, 36, 24))
  expect spot.on(clear).spots((0.8 * spot.length - 1.0).to_int_clamped(0, 24)) == []
  length = 12.0 + 20.0 * rng.float()
  expect Blemish { ..spot, length, width: length / 2.7 }.on(clear).spots(60) == []
}

test "a spot on the edge of a blotch is listed, and the blotch's corners aren't" {
  var scene = squared(pale.calm, pale.flushed)
  expect scene.spots(30) == []
  x = each(54..=66)
  dot(edit scene, x, 80, deep_pink)
  expect are_around(scene.spots(), [dot_at(x, 80)])
}

test "a spot with a redder or a paler middle is one spot" {
  var scene = pale_skin()
  dot(edit scene, 80, 80, pink, 6)
  dot(edit scene, 80, 80, each(crimson, white_head), each(0, 1, 2))
  expect are_around(scene.spots(16), [box(74, 74, 13, 13)])
}

test "a spot is sure skin, however red, but only in the map for a spot size" {
  scene = very_red_dot()
  expect scene.skin_at(80, 80) == 0 and scene.skin_with_spots(0) == scene.skin()
  expect scene.skin_with_spots().all(weight => weight == 255)
}

test "a lash and a dab in a spot's box are still no skin" {
  var scene = very_red_dot()
  scene.paint(box(75, 75, 1, 2), lash)
  scene.protect(box(85, 85, 1, 1))
  expect holds(scene.spots()[0], box(75, 75, 11, 11))
  expect scene.skin_with_spots().count(weight => weight == 0) == 3
}
