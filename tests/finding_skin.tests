import random
import ../src/picture { Rgb }
import ./helpers/colors { azure_cloth, birthmark, dark, pale, reddened, rgb, tan }
import ./helpers/scene { Scene, box }

// How surely `other` is skin, in a picture whose sample is `sampled`.
fn certainty(sampled: Rgb, other: Rgb) -> u8 {
  var scene = Scene(8, 4, sampled)
  scene.paint(box(6, 2, 1, 1), other)
  scene.skin_at(6, 2)
}

test "whatever color is sampled is skin, unless it's blown" (color: Rgb) {
  if color.red < 250 {
    expect certainty(color, color) == 255
  } else {
    expect certainty(color, color) fails :blown_samples
  }
}

test "ordinary skin isn't skin if the samples are green or blue" {
  expect certainty(each(rgb(90, 180, 100), rgb(80, 110, 200)), each(pale, tan, dark).calm) == 0
}

test "blotches and shade are skin, on every complexion" {
  skin = each(pale, tan, dark)
  expect certainty(skin.calm, skin.flushed) == 255
  expect certainty(skin.calm, rgb(skin.calm.red / 2, skin.calm.green / 2, skin.calm.blue / 2))
    == 255
}

test "lashes, blankets and a deep red birthmark aren't skin" {
  black_lash = rgb(22, 16, 14)
  blanket = each(rgb(245, 245, 245), rgb(245, 180, 205), azure_cloth, rgb(240, 220, 120))
  expect certainty(each(pale, tan, dark).calm, each(black_lash, blanket, birthmark)) == 0
}

test "a birthmark keeps its exact outline in a blotch, on grainy skin too" {
  skin = each(pale, tan, dark)
  var scene = Scene(30, 70, skin.calm), rng = random.new(1)
  scene.paint(box(8, 20, 22, 50), skin.flushed)
  scene.paint(box(14, 31, 9, 34), reddened(skin.calm, 50))
  scene.add_grain(edit rng, each(0, 3))
  for i, weight in scene.skin() {
    expect (weight == 0) == (14 <= i % 30 < 23 and 31 <= i / 30 < 65)
  }
}

test "each patch adds its own color, and not the colors between them" {
  var scene = Scene(12, 4, rgb(200, 180, 100))
  scene.paint(box(4, 0, 4, 4), rgb(200, 180, 160))
  scene.paint(box(8, 0, 4, 4), rgb(200, 180, 250))
  expect scene.skin()[..12] == [255, 255, 255, 255, 0, 0, 0, 0, 0, 0, 0, 0]
  scene.patches.push(box(8, 0, 4, 4))
  expect scene.skin()[..12] == [255, 255, 255, 255, 0, 0, 0, 0, 255, 255, 255, 255]
}

test "a stray thread in a sample doesn't become skin" {
  var scene = Scene(8, 4, tan.calm)
  scene.paint(box(1, 0, 1, 3), azure_cloth)
  expect scene.skin()[..3] == [255, 0, 255]
}

test "a sample that varies takes more colors for skin" {
  var scene = Scene(8, 4, rgb(205, 155, 125))
  scene.paint(box(6, 2, 1, 1), rgb(205, 170, 137))
  expect scene.skin_at(6, 2) == 0
  scene.paint(box(0, 0, 4, 2), rgb(205, 148, 119))
  scene.paint(box(0, 2, 4, 1), rgb(205, 155, 125))
  scene.paint(box(0, 3, 4, 1), rgb(205, 162, 131))
  expect scene.skin_at(6, 2) > 0
}

test "a protected pixel isn't offered as skin, however faint the mask" {
  var scene = Scene(8, 4, tan.calm)
  scene.protect(box(6, 0, 1, 1), u8(each(1, 128, 255)))
  expect scene.skin()[5..8] == [255, 0, 255]
}

test "protected pixels aren't sampled" {
  var scene = Scene(8, 4, tan.calm)
  scene.paint(box(0, 0, 8, 3), birthmark)
  scene.protect(box(0, 0, 4, 3))
  expect scene.skin_at(6, 0) == 0 and scene.skin_at(6, 3) == 255
}

test "a patch that's wholly protected is skipped, and one has to remain" {
  var scene = Scene(8, 4, tan.calm)
  scene.protect(scene.patches[0])
  expect scene.skin() fails :no_samples
  scene.patches.push(box(4, 0, 2, 2))
  expect scene.skin_at(7, 3) == 255
}

test "a bad request says what's wrong with it" {
  scene = Scene(8, 4, tan.calm)
  expect Scene { ..scene, pixels: scene.pixels[1..] }.skin() fails :bad_layout
  expect Scene { ..scene, protection: [] }.skin() fails :bad_mask
  expect Scene { ..scene, protection: scene.protection + [0] }.skin() fails :bad_mask
  expect Scene { ..scene, patches: [box(0, 0, 2, 2), box(7, 0, 2, 2)] }.skin() fails :bad_patch
  expect Scene { ..scene, patches: [] }.skin() fails :no_samples
}
