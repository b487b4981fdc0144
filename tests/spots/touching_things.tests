// A mark is only listed as a spot if it touches nothing but skin.

import ../helpers/blotches { squared }
import ../helpers/checks { are_around }
import ../helpers/colors { ashen_cloth, blown, lit_fold, pale, pink, slate_cloth }
import ../helpers/rashes { Rash, sixteen }
import ../helpers/scene { Scene, box }
import ../helpers/spots { dot, dot_at, four_dots, pale_skin, sloping_light }
import ../helpers/things { Thing }

test "a dot that's dabbed, crossed by a lash or cut by the picture's edge is no spot" {
  expect are_around(four_dots().spots(), [dot_at(80, 120)])
}

// Puts a line or the rest of the picture to the right of a dot at 30, 30, with a gap between them.
fn dot_beside(thing: Thing, light: F64, gap: Int) -> Scene {
  var scene = Scene(60, 60, pale.calm)
  dot(edit scene, 30, 30)
  (line, rest) = (box(35 + gap, 10, 2, 40), box(35 + gap, 0, 25 - gap, 60))
  thing.draw(edit scene, if thing is :black_lash | :crease { line } else { rest }, light)
  scene
}

test "a dot is no spot if it touches anything but skin, and is one if a pixel lies between" {
  thing: Thing = each(:mask, :black_lash, :ashen_cloth, :slate_cloth, :pink_cloth, :crease)
  light = if thing is :crease { each(0.6, 0.9) } else { 1.0 }
  expect dot_beside(thing, light, each(-4, -1, 0)).spots() == []
  expect are_around(dot_beside(thing, light, each(1, 2, 5)).spots(), [dot_at(30, 30)])
}

test "a dot is no spot if it touches an edge of the picture, and is one if a pixel lies between" {
  (gap, side) = (each(0, 1, 3), each(0..4))
  (x, y) = [(4 + gap, 30), (30, 4 + gap), (55 - gap, 30), (30, 55 - gap)][side]
  var scene = Scene(60, 60, pale.calm)
  dot(edit scene, x, y)
  expect are_around(scene.spots(), if gap == 0 { [] } else { [dot_at(x, y)] })
}

test "a spot is listed though it runs into one that the picture's edge cuts in half" {
  pair = Rash { ..sixteen, x: 149, y: 80, columns: 2, rows: 1, pitch: 11 }
  expect are_around(pair.on(pale_skin()).spots(24), [dot_at(149, 80)])
}

test "a fleck of cloth on a spot's soft edge keeps it from being listed" {
  var scene = sloping_light(true)
  scene.paint(box(97, 80, 2, 2), each(ashen_cloth, slate_cloth))
  expect scene.spots(50) == []
}

test "a pore beside a spot doesn't keep it from being listed" {
  var scene = pale_skin()
  dot(edit scene, 80, 80)
  Thing.crease.draw(edit scene, box(85, 80, 2, 2), 0.88)
  expect are_around(scene.spots(), [dot_at(80, 80)])
}

test "a red dot on cloth is no spot, and nor is a crease or a gap in a highlight" {
  var scene = squared(pale.calm, each(ashen_cloth, blown))
  dot(edit scene, 70, 70, each(pink, pale.calm))
  scene.paint(box(60, 79, 40, 2), lit_fold)
  expect scene.spots() == []
}
