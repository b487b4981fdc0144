// A mark is only a spot if it's nearly as bright as the skin, and that skin surrounds it.

import random
import ./helpers/blotches { squared }
import ./helpers/checks { are_around }
import ./helpers/colors { ashen_cloth, blown, lit_fold, pale, pink, slate_cloth }
import ./helpers/scene { Scene, box }
import ./helpers/spots {
  Blemish, any_cheek, any_spot, dot, dot_at, five_marks, four_dots, pale_skin, sloping_light,
}
import ./helpers/things { Thing }

test "lines, a speck, a mole and a large block aren't spots" {
  expect five_marks().spots() == []
  expect are_around(five_marks().spots(30), [box(100, 100, 20, 20)])
}

test "a dot that's dabbed, crossed by a lash or cut by the picture's edge is no spot" {
  expect are_around(four_dots().spots(), [dot_at(80, 120)])
}

test "three quarters of the skin's red is enough for a spot, and seven tenths isn't" (seed: Int) {
  var rng = random.new(seed)
  clear = any_cheek(edit rng)
  spot = Blemish { ..any_spot(edit rng, 36, 36, 20), factors: [0.75, 0.6, 0.6] }
  expect spot.on(clear).spots(24).size == 1
  expect Blemish { ..spot, factors: [0.7, 0.55, 0.55] }.on(clear).spots(24) == []
}

test "a dark spot's soft edge isn't taken for a crease" {
  spot = Blemish {
    x: 80.0,
    y: 80.0,
    length: 20.0,
    width: 12.0,
    angle: 0.5,
    softness: each(0.05, 0.3, 0.7),
    factors: [0.75, 0.6, 0.6],
  }

  expect spot.on(pale_skin()).spots(24).size == 1
}

test "one dab anywhere on a spot keeps it from being listed" (seed: Int) {
  var rng = random.new(seed)
  spot = any_spot(edit rng, 36, 36, 24)
  var scene = spot.on(any_cheek(edit rng))
  places = List.filled_by(72 * 72, i => i).filter(i => spot.cover(i % 72, i / 72) >= 0.3)
  scene.protection[places[rng.below(places.size)]] = 1
  expect scene.spots(each(27, 60)) == []
}

// Puts a line or the rest of the picture to the right of a dot at 30, 30, with a gap between them.
fn dot_beside(thing: Thing, light: F64, gap: Int) -> Scene {
  var scene = Scene(60, 60, pale.calm)
  dot(edit scene, 30, 30)
  (line, rest) = (box(35 + gap, 10, 2, 40), box(35 + gap, 0, 25 - gap, 60))
  thing.draw(edit scene, if thing is :black_lash | :crease { line } else { rest }, light)
  scene
}

test "a dot is no spot if it touches anything but skin, and is one if a pixel lies between" {
  thing: Thing = each(:mask, :black_lash, :ashen_cloth, :slate_cloth, :pink_cloth, :crease)
  light = if thing is :crease { each(0.6, 0.9) } else { 1.0 }
  expect dot_beside(thing, light, each(-4, -1, 0)).spots() == []
  expect are_around(dot_beside(thing, light, each(1, 2, 5)).spots(), [dot_at(30, 30)])
}

test "a dot is no spot if it touches an edge of the picture, and is one if a pixel lies between" {
  (gap, side) = (each(0, 1, 3), each(0..4))
  (x, y) = [(4 + gap, 30), (30, 4 + gap), (55 - gap, 30), (30, 55 - gap)][side]
  var scene = Scene(60, 60, pale.calm)
  dot(edit scene, x, y)
  expect are_around(scene.spots(), if gap == 0 { [] } else { [dot_at(x, y)] })
}

test "a fleck of cloth on a spot's soft edge keeps it from being listed" {
  var scene = sloping_light(true)
  scene.paint(box(97, 80, 2, 2), each(ashen_cloth, slate_cloth))
  expect scene.spots(50) == []
}

test "a pore beside a spot doesn't keep it from being listed" {
  var scene = pale_skin()
  dot(edit scene, 80, 80)
  Thing.crease.draw(edit scene, box(85, 80, 2, 2), 0.88)
  expect are_around(scene.spots(), [dot_at(80, 80)])
}

test "a red dot on cloth is no spot, and nor is a crease or a gap in a highlight" {
  var scene = squared(pale.calm, each(ashen_cloth, blown))
  dot(edit scene, 70, 70, each(pink, pale.calm))
  scene.paint(box(60, 79, 40, 2), lit_fold)
  expect scene.spots() == []
}
