// Where blotches of different hues meet, neither gets more blue than the clear skin has.

import ../gentleskin { Settings }
import ./scene { Scene, blend, box, pale, rgb, squared, usual }

fn highest_blue(scene: Scene) -> u8 {
  List.filled_by(scene.pixels.size / 3, i => scene.pixels[3 * i + 2]).max()
    else panic("a picture has pixels")
}

test "a hard seam between two reds fades, and doesn't turn lilac" {
  var before = squared(pale.calm, rgb(236, 178, 178))
  before.paint(box(80, 60, 20, 40), rgb(236, 178, 150))
  after = before.retouched(usual)
  for x in 70..90 { expect after.at(x, 80).green >= 197 }
  expect highest_blue(after) <= 193
}

test "so does a soft seam" {
  var before = squared(pale.calm, pale.calm)
  for x in 60..100 {
    share = (F64(x - 76) / 8.0).clamp(0.0, 1.0)
    before.paint(box(x, 60, 1, 40), blend(rgb(236, 186, 188), rgb(236, 176, 150), share))
  }

  after = before.retouched(Settings { ..usual, radius: 120 })
  for x in 70..90 { expect after.at(x, 80).green >= 191 }
  expect highest_blue(after) <= 193
}
