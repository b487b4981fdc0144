// Which colors count as skin. That goes by the samples, and no skin color is built in.

import random
import ../../src/picture { Rgb }
import ../helpers/colors {
  any_color, any_skin, azure_cloth, birthmark, dark, dimmed, pale, reddened, rgb, shaded, tan,
}
import ../helpers/scene { Scene, box }

// How surely `other` is skin, in a picture whose sample is `sampled`.
fn certainty(sampled: Rgb, other: Rgb) -> u8 {
  var scene = Scene(8, 4, sampled)
  scene.paint(box(6, 2, 1, 1), other)
  scene.skin_at(6, 2)
}

test "whatever color is sampled is skin, unless it's blown" (color: Rgb) {
  if color.red < 250 {
    expect certainty(color, color) == 255
  } else {
    expect certainty(color, color) fails :blown_samples
  }
}

test "ordinary skin isn't skin if the samples are green or blue" {
  expect certainty(each(rgb(90, 180, 100), rgb(80, 110, 200)), each(pale, tan, dark).calm) == 0
}

test "blotches and shade are skin, on every complexion" {
  skin = each(pale, tan, dark)
  expect certainty(skin.calm, skin.flushed) == 255
  expect certainty(skin.calm, rgb(skin.calm.red / 2, skin.calm.green / 2, skin.calm.blue / 2))
    == 255
}

test "lashes, blankets and a deep red birthmark aren't skin" {
  black_lash = rgb(22, 16, 14)
  blanket = each(rgb(245, 245, 245), rgb(245, 180, 205), azure_cloth, rgb(240, 220, 120))
  expect certainty(each(pale, tan, dark).calm, each(black_lash, blanket, birthmark)) == 0
}

test "a birthmark keeps its exact outline in a blotch, on grainy skin too" {
  skin = each(pale, tan, dark)
  var scene = Scene(30, 70, skin.calm), rng = random.new(1)
  scene.paint(box(8, 20, 22, 50), skin.flushed)
  scene.paint(box(14, 31, 9, 34), reddened(skin.calm, 50))
  scene.add_grain(edit rng, each(0, 3))
  for i, weight in scene.skin() {
    expect (weight == 0) == (14 <= i % 30 < 23 and 31 <= i / 30 < 65)
  }
}

test "a protected pixel isn't offered as skin, however faint the mask" {
  var scene = Scene(8, 4, tan.calm)
  scene.protect(box(6, 0, 1, 1), u8(each(1, 128, 255)))
  expect scene.skin()[5..8] == [255, 0, 255]
}

type Grain = Int where 0 <= it <= 3

test "on any color, shade and a blotch are skin, and other things aren't" (
  seed: Int,
  grain: Grain,
) {
  var rng = random.new(seed)
  clear = each(any_skin(edit rng), any_color(edit rng))
  things = [
    (clear, true),
    (shaded(clear, 0.7), true),
    (reddened(clear, 12), true),
    (shaded(clear, 0.1), false),
    (dimmed(clear, [0.7, 1.0, 1.0]), false),
    (dimmed(clear, [1.0, 0.5, 0.5]), false),
    (dimmed(clear, [1.0, 1.0, 0.6]), false),
    (dimmed(clear, [0.6, 0.6, 1.0]), false),
  ]

  var scene = Scene { ..Scene(20 * things.size, 20, clear), patches: [box(0, 0, 12, 12)] }
  for i, (color, _) in things { scene.paint(box(20 * i, 0, 20, 20), color) }
  scene.add_grain(edit rng, grain)
  skin = scene.skin()
  for i, (_, is_skin) in things {
    weight = skin[10 * scene.layout.width + 20 * i + 10]

    // The shade of a green of 41 rounds up by enough to make a vivid color slightly doubtful.
    is_rounded = i == 1 and clear.green == 41
    expect weight == (if is_skin { 255 } else { 0 }) or (is_rounded and weight >= 230)
  }
}

test "shade is still skin where rounding makes a vivid color paler" {
  var scene = Scene(40, 20, rgb(242, 41, 229))
  scene.paint(box(20, 0, 20, 20), shaded(scene.at(0, 0), 0.7))
  expect scene.skin_at(30, 10) >= 230
}
