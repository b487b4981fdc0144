// What the photographer sees: blotches fade, and the rest stays.

import ../../gentleskin { Settings }
import ../helpers/blotches { squared }
import ../helpers/colors { Complexion, dark, distance, pale, rgb, tan }
import ../helpers/scene { Scene, box }
import ../helpers/settings { full, usual }

// A picture with a square blotch, whose middle is at 32, 24.
fn blotchy(skin: Complexion) -> Scene {
  var scene = Scene(64, 48, skin.calm)
  scene.paint(box(22, 14, 20, 20), skin.flushed)
  scene
}

test "a blotch takes the nearby color, on every complexion" {
  skin = each(pale, tan, dark)
  after = blotchy(skin).retouched()
  expect distance(after.at(32, 24), skin.calm) <= 4
  expect after.at(10, 24) == skin.calm
}

test "a blotch on a highlight takes the nearby hue, and keeps its light" {
  after = blotchy(Complexion { ..tan, flushed: rgb(225, 152, 123) }).retouched()
  expect distance(after.at(32, 24), rgb(225, 170, 137)) <= 2  // The calm color, a tenth brighter.
}

test "a blotch that's brighter in red is a highlight, and may pass the clear skin's green and blue" {
  after = squared(pale.calm, rgb(250, 180, 172)).retouched(usual)
  expect distance(after.at(80, 80), rgb(250, 213, 198)) <= 2
}

test "a ruddy baby isn't bleached beside a paler parent who's protected" {
  baby = rgb(225, 160, 145)
  var before = squared(baby, rgb(222, 140, 132))
  parent = box(100, 0, 60, 160)
  before.paint(parent, rgb(228, 195, 172))
  before.protect(parent)
  before.patches.push(box(140, 0, 20, 20))
  after = before.retouched(usual)
  expect after.at(80, 80).green >= 154
  for y in 0..160 {
    for x in 0..100 {
      expect before.at(x, y) != baby or distance(after.at(x, y), baby) <= 3
    }
  }
}

test "half the strength fades a blotch about half the way" {
  green = blotchy(tan).retouched(Settings { ..full, strength: 50 }).at(32, 24).green
  expect 143 <= green <= 145  // From 134 toward 155.
}

test "the limit shortens a change without tinting it" {
  // With no limit, green gains about 21 and blue about 12.
  expect blotchy(tan).retouched(Settings { ..full, limit: 7 }).at(32, 24) == rgb(202, 141, 117)
}

test "even skin is left alone, however red it is" {
  scene = Scene(40, 30, each(pale.calm, pale.flushed, dark.calm, rgb(230, 110, 100)))
  expect scene.retouched() == scene
}

test "a paler spot isn't reddened, and doesn't bleach the skin around it" {
  var scene = Scene(64, 48, tan.calm)
  scene.paint(box(28, 20, 8, 8), rgb(205, 161, 130))
  expect scene.skin_at(30, 22) == 255
  expect scene.retouched() == scene
}

test "the grain of the skin survives inside a blotch" {
  var scene = blotchy(tan)
  for y in 14..34 {
    for x in 22 + y % 2..42 by 2 { scene.paint(box(x, y, 1, 1), rgb(192, 126, 107)) }
  }

  after = scene.retouched()
  expect after.at(33, 24).green >= 150
  expect after.at(33, 24).red - after.at(32, 24).red == 10
  expect 8 <= after.at(33, 24).green - after.at(32, 24).green <= 10
}

test "a protected birthmark stays, while a blotch of the same color fades" {
  var scene = blotchy(tan)
  scene.paint(box(48, 20, 10, 10), tan.flushed)
  scene.protect(box(48, 20, 10, 10), u8(each(1, 255)))
  after = scene.retouched()
  for y in 20..30 {
    for x in 48..58 { expect after.at(x, y) == tan.flushed }
  }

  expect distance(after.at(32, 24), tan.calm) <= 4
}

test "zero strength or a zero limit changes nothing" {
  scene = blotchy(tan)
  expect scene.retouched(each(Settings { ..full, strength: 0 }, Settings { ..full, limit: 0 }))
    == scene
}

test "the smallest pictures and the most extreme radiuses work" {
  scene = Scene(each(1, 2, 35), each(1, 2, 35), tan.calm)
  expect scene.retouched(Settings { ..full, radius: each(1, Int.max_value()) }) == scene
}

test "the limit is for one call, so a second call moves a blotch as far again" {
  settings = Settings { ..usual, limit: 10 }
  once = squared(pale.calm, pale.flushed).retouched(settings)
  expect once.at(80, 80) == rgb(236, 188, 178)
  expect once.retouched(settings).at(80, 80) == rgb(236, 198, 184)
}

test "a blotch fades where the mask leaves only a few rows of a tall picture" {
  var scene = Scene { ..Scene(40, 3000, pale.calm), patches: [box(0, 1001, 4, 4)] }
  scene.paint(box(14, 1005, 12, 12), pale.flushed)
  scene.protect(box(0, 0, 40, 1001))
  scene.protect(box(0, 1021, 40, 1979))
  expect scene.retouched().at(20, 1011).green >= 197
}
