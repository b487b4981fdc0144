// What each of the photographer's patches vouches for. Each counts, in any order.

import random
import ../../gentleskin { Settings }
import ../../src/picture { Rgb }
import ../helpers/blotches { mottled }
import ../helpers/colors { azure_cloth, birthmark, black, reddened, rgb, tan }
import ../helpers/scene { Scene, box }
import ../helpers/settings { full }

// Twelve colors, none of which passes for another.
const swatch_colors: List<Rgb> = List.filled_by(12, i => {
  green = [200, 110, 60][i / 4]
  rgb(210, u8(green), u8(green * [120, 85, 60, 40][i % 4] / 100))
})

// A column of swatches on black, each with its own color, patch and blotch.
fn swatches() -> Scene {
  var scene = Scene { ..Scene(32, 64 * swatch_colors.size, black), patches: [] }
  for i, color in swatch_colors {
    scene.paint(box(0, 64 * i, 32, 32), color)
    scene.paint(box(10, 64 * i + 10, 12, 12), reddened(color, 12))
    scene.patches.push(box(0, 64 * i, 4, 4))
  }

  scene
}

test "a swatch is skin, and its blotch fades, just if its own patch is among those given" {
  count = each(1..=swatch_colors.size)
  var scene = swatches(), rng = random.new(count)
  all = scene.patches
  rng.shuffle(edit scene.patches)
  scene.patches.truncate(count)

  skin = scene.skin()
  after = scene.retouched(Settings { ..full, radius: 14 })
  for i, color in swatch_colors {
    (x, y) = (16, 64 * i + 16)
    if scene.patches.has(all[i]) {
      expect skin[32 * y + x] == 255
      expect color.green - after.at(x, y).green <= (color.green - scene.at(x, y).green) / 3
    } else {
      expect skin[32 * y + x] == 0 and after.at(x, y) == scene.at(x, y)
    }
  }
}

test "reordering or repeating the patches gives the same picture" (seed: Int) {
  var scene = mottled(seed, 19, 14), rng = random.new(seed)
  for _ in 0..rng.below(6) { scene.patches.push(box(rng.below(18), rng.below(13), 2, 2)) }
  var other = copy scene
  other.patches.push(scene.patches[rng.below(scene.patches.size)])
  rng.shuffle(edit other.patches)
  expect other.retouched().pixels == scene.retouched().pixels
}

test "each patch adds its own color, and not the colors between them" {
  var scene = Scene(12, 4, rgb(200, 180, 100))
  scene.paint(box(4, 0, 4, 4), rgb(200, 180, 160))
  scene.paint(box(8, 0, 4, 4), rgb(200, 180, 250))
  expect scene.skin()[..12] == [255, 255, 255, 255, 0, 0, 0, 0, 0, 0, 0, 0]
  scene.patches.push(box(8, 0, 4, 4))
  expect scene.skin()[..12] == [255, 255, 255, 255, 0, 0, 0, 0, 255, 255, 255, 255]
}

test "a stray thread in a sample doesn't become skin" {
  var scene = Scene(8, 4, tan.calm)
  scene.paint(box(1, 0, 1, 3), azure_cloth)
  expect scene.skin()[..3] == [255, 0, 255]
}

test "a sample that varies takes more colors for skin" {
  var scene = Scene(8, 4, rgb(205, 155, 125))
  scene.paint(box(6, 2, 1, 1), rgb(205, 170, 137))
  expect scene.skin_at(6, 2) == 0
  scene.paint(box(0, 0, 4, 2), rgb(205, 148, 119))
  scene.paint(box(0, 2, 4, 1), rgb(205, 155, 125))
  scene.paint(box(0, 3, 4, 1), rgb(205, 162, 131))
  expect scene.skin_at(6, 2) > 0
}

test "protected pixels aren't sampled" {
  var scene = Scene(8, 4, tan.calm)
  scene.paint(box(0, 0, 8, 3), birthmark)
  scene.protect(box(0, 0, 4, 3))
  expect scene.skin_at(6, 0) == 0 and scene.skin_at(6, 3) == 255
}

test "a patch that's wholly protected is skipped, and one has to remain" {
  var scene = Scene(8, 4, tan.calm)
  scene.protect(scene.patches[0])
  expect scene.skin() fails :no_samples
  scene.patches.push(box(4, 0, 2, 2))
  expect scene.skin_at(7, 3) == 255
}
