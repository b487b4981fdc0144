// Each of the photographer's patches counts, in any order.

import random
import ../gentleskin { Settings }
import ../src/picture { Rgb }
import ./helpers/blotches { mottled }
import ./helpers/colors { black, reddened, rgb }
import ./helpers/scene { Scene, box }
import ./helpers/settings { full }

// Twelve colors, none of which passes for another.
const swatch_colors: List<Rgb> = List.filled_by(12, i => {
  green = [200, 110, 60][i / 4]
  rgb(210, u8(green), u8(green * [120, 85, 60, 40][i % 4] / 100))
})

// A column of swatches on black, each with its own color, patch and blotch.
fn swatches() -> Scene {
  var scene = Scene { ..Scene(32, 64 * swatch_colors.size, black), patches: [] }
  for i, color in swatch_colors {
    scene.paint(box(0, 64 * i, 32, 32), color)
    scene.paint(box(10, 64 * i + 10, 12, 12), reddened(color, 12))
    scene.patches.push(box(0, 64 * i, 4, 4))
  }

  scene
}

test "a swatch is skin, and its blotch fades, just if its own patch is among those given" {
  count = each(1..=swatch_colors.size)
  var scene = swatches(), rng = random.new(count)
  all = scene.patches
  rng.shuffle(edit scene.patches)
  scene.patches.truncate(count)

  skin = scene.skin()
  after = scene.retouched(Settings { ..full, radius: 14 })
  for i, color in swatch_colors {
    (x, y) = (16, 64 * i + 16)
    if scene.patches.has(all[i]) {
      expect skin[32 * y + x] == 255
      expect color.green - after.at(x, y).green <= (color.green - scene.at(x, y).green) / 3
    } else {
      expect skin[32 * y + x] == 0 and after.at(x, y) == scene.at(x, y)
    }
  }
}

test "reordering or repeating the patches gives the same picture" (seed: Int) {
  var scene = mottled(seed, 19, 14), rng = random.new(seed)
  for _ in 0..rng.below(6) { scene.patches.push(box(rng.below(18), rng.below(13), 2, 2)) }
  var other = copy scene
  other.patches.push(scene.patches[rng.below(scene.patches.size)])
  rng.shuffle(edit other.patches)
  expect other.retouched().pixels == scene.retouched().pixels
}
