// What the photographer sees: blotches fade, and the rest stays.

import ../gentleskin { Settings }
import ./helpers/blotches { squared }
import ./helpers/colors { Complexion, dark, distance, lash, pale, rgb, tan }
import ./helpers/scene { Scene, box }
import ./helpers/settings { full, usual }

// A picture with a square blotch, whose middle is at 32, 24.
fn blotchy(skin: Complexion) -> Scene {
  var scene = Scene(64, 48, skin.calm)
  scene.paint(box(22, 14, 20, 20), skin.flushed)
  scene
}

test "a blotch takes the nearby color, on every complexion" {
  skin = each(pale, tan, dark)
  after = blotchy(skin).retouched()
  expect distance(after.at(32, 24), skin.calm) <= 4
  expect after.at(10, 24) == skin.calm
}

test "a blotch on a highlight takes the nearby hue, and keeps its light" {
  after = blotchy(Complexion { ..tan, flushed: rgb(225, 152, 123) }).retouched()
  expect distance(after.at(32, 24), rgb(225, 170, 137)) <= 2  // The calm color, a tenth brighter.
}

test "a blotch that's brighter in red is a highlight, and may pass the clear skin's green and blue" {
  after = squared(pale.calm, rgb(250, 180, 172)).retouched(usual)
  expect distance(after.at(80, 80), rgb(250, 213, 198)) <= 2
}

test "a ruddy baby isn't bleached beside a paler parent who's protected" {
  baby = rgb(225, 160, 145)
  var before = squared(baby, rgb(222, 140, 132))
  parent = box(100, 0, 60, 160)
  before.paint(parent, rgb(228, 195, 172))
  before.protect(parent)
  before.patches.push(box(140, 0, 20, 20))
  after = before.retouched(usual)
  expect after.at(80, 80).green >= 154
  for y in 0..160 {
    for x in 0..100 {
      expect before.at(x, y) != baby or distance(after.at(x, y), baby) <= 3
    }
  }
}

test "half the strength fades a blotch about half the way" {
  green = blotchy(tan).retouched(Settings { ..full, strength: 50 }).at(32, 24).green
  expect 143 <= green <= 145  // From 134 toward 155.
}

test "the limit shortens a change without tinting it" {
  // With no limit, green gains about 21 and blue about 12.
  expect blotchy(tan).retouched(Settings { ..full, limit: 7 }).at(32, 24) == rgb(202, 141, 117)
}

test "even skin is left alone, however red it is" {
  scene = Scene(40, 30, each(pale.calm, pale.flushed, dark.calm, rgb(230, 110, 100)))
  expect scene.retouched() == scene
}

test "a paler spot isn't reddened, and doesn't bleach the skin around it" {
  var scene = Scene(64, 48, tan.calm)
  scene.paint(box(28, 20, 8, 8), rgb(205, 161, 130))
  expect scene.skin_at(30, 22) == 255
  expect scene.retouched() == scene
}

test "the edge of a shadow gets no halo" {
  var scene = Scene(64, 48, tan.calm)
  scene.paint(box(32, 0, 32, 48), rgb(125, 88, 69))  // Skin is redder in the shade.
  expect scene.skin_at(40, 24) == 255
  after = scene.retouched()
  for x in 0..64 { expect distance(after.at(x, 24), scene.at(x, 24)) <= 1 }
}

test "a lash across a blotch is untouched" {
  var scene = blotchy(tan)
  scene.paint(box(10, 24, 44, 1), lash)
  after = scene.retouched()
  for x in 10..54 { expect after.at(x, 24) == lash }
  expect distance(after.at(32, 23), tan.calm) <= 4
}

test "a reddish crease keeps its depth and its color" {
  var scene = Scene(64, 48, tan.calm)
  scene.paint(box(0, 24, 64, each(1, 2, 4)), rgb(165, 110, 90))
  expect scene.skin_at(32, 24) == 255
  after = scene.retouched()
  for y in 0..48 { expect distance(after.at(32, y), scene.at(32, y)) <= 2 }
}

test "the grain of the skin survives inside a blotch" {
  var scene = blotchy(tan)
  for y in 14..34 {
    for x in 22 + y % 2..42 by 2 { scene.paint(box(x, y, 1, 1), rgb(192, 126, 107)) }
  }

  after = scene.retouched()
  expect after.at(33, 24).green >= 150
  expect after.at(33, 24).red - after.at(32, 24).red == 10
  expect 8 <= after.at(33, 24).green - after.at(32, 24).green <= 10
}

test "a protected birthmark stays, while a blotch of the same color fades" {
  var scene = blotchy(tan)
  scene.paint(box(48, 20, 10, 10), tan.flushed)
  scene.protect(box(48, 20, 10, 10), u8(each(1, 255)))
  after = scene.retouched()
  for y in 20..30 {
    for x in 48..58 { expect after.at(x, y) == tan.flushed }
  }

  expect distance(after.at(32, 24), tan.calm) <= 4
}

test "zero strength or a zero limit changes nothing" {
  scene = blotchy(tan)
  expect scene.retouched(each(Settings { ..full, strength: 0 }, Settings { ..full, limit: 0 }))
    == scene
}

test "a setting that's out of range is refused" {
  scene = Scene(4, 4, tan.calm)
  expect scene.retouched(Settings { ..full, strength: each(-1, 101) }) fails :bad_strength
  expect scene.retouched(Settings { ..full, limit: each(-1, 256) }) fails :bad_limit
  expect scene.retouched(Settings { ..full, radius: each(0, Int.min_value()) }) fails :bad_radius
}

test "the smallest pictures and the most extreme radiuses work" {
  scene = Scene(each(1, 2, 35), each(1, 2, 35), tan.calm)
  expect scene.retouched(Settings { ..full, radius: each(1, Int.max_value()) }) == scene
}

test "the limit is for one call, so a second call moves a blotch as far again" {
  settings = Settings { ..usual, limit: 10 }
  once = squared(pale.calm, pale.flushed).retouched(settings)
  expect once.at(80, 80) == rgb(236, 188, 178)
  expect once.retouched(settings).at(80, 80) == rgb(236, 198, 184)
}
