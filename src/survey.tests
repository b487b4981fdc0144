import random
import ../tests/helpers/colors { tan }
import ../tests/helpers/scene { Scene, box }
import ./sampling

test "the skin as a whole says how grainy it is, as far as some patch agrees" {
  var scene = Scene(80, 40, tan.calm), rng = random.new(1)
  scene.add_grain(edit rng, 6)
  (smooth, rough, hidden) = (box(0, 0, 16, 16), box(20, 0, 16, 16), box(60, 20, 2, 2))
  scene.paint(smooth, tan.calm)
  var hair = Scene(16, 16, tan.calm)
  hair.add_grain(edit rng, 30)
  for i in 0..16 * 16 {
    scene.paint(box(20 + i % 16, i / 16, 1, 1), hair.at(i % 16, i / 16))
  }

  scene.protect(hidden)

  (patches, least, most) =
    each(([smooth, rough], 6, 8), ([smooth, hidden], 0, 0), ([rough, hidden], 30, 36))
  weights = List.filled(80 * 40, u8(255))
  view = View { pixels: scene.pixels, layout: scene.layout, protection: scene.protection, weights }
  samples = skin.samples_of(scene.photo(), sampling.usable(scene.photo(), patches))
  expect least <= gap(view, samples) <= most
}
