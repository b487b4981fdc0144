// What healing leaves alone on clear skin, it leaves alone on a blotch or across one.

import ../gentleskin { Settings }
import ../src/picture { Rgb }
import ./scene { Scene, box, largest_change, pale, rgb }
import ./spotty { dot, healing, pale_skin }

const wide = Settings { ..healing, spot_size: 60 }

fn round_blotch() -> Scene {
  var scene = pale_skin()
  dot(edit scene, 80, 80, pale.flushed, 20)
  scene
}

// Fills rows 80 and 81 from `left` to `right`, with one color on clear skin and one on the blotch.
fn lined(left: Int, right: Int, on_skin: Rgb, on_blotch: Rgb) -> Scene {
  var scene = round_blotch()
  for y in 80..=81 {
    for x in left..=right {
      scene.paint(box(x, y, 1, 1), if scene.at(x, y) == pale.calm { on_skin } else { on_blotch })
    }
  }

  scene
}

const fold = rgb(200, 155, 142)
const flushed_fold = rgb(197, 135, 129)
const pale_lash = rgb(190, 160, 130)

test "a crease that crosses a blotch only fades with it" {
  after = lined(40, 119, fold, flushed_fold).retouched(wide)
  expect after.at(80, 80) == rgb(197, 153, 142) and after.at(41, 80) == fold
}

test "a long or a short crease, or a pale lash, comes out as at a spot size of 0" {
  (left, right, on_blotch) =
    each((40, 119, flushed_fold), (68, 91, flushed_fold), (68, 91, pale_lash))
  before = lined(left, right, fold, on_blotch)
  after = before.retouched(Settings { ..wide, spot_size: each(60, 200) })
  faded = before.retouched(Settings { ..wide, spot_size: 0 })
  for y in 80..=81 {
    for x in left..=right { expect after.at(x, y) == faded.at(x, y) }
  }
}

test "a mole or a bead on a blotch is no skin, and stays" {
  (color, radius) = each((rgb(185, 155, 110), 4), (rgb(180, 200, 235), 6))
  var before = round_blotch()
  dot(edit before, 80, 80, color, radius)
  (after, skin) = (before.retouched(wide), before.skin_with_spots(wide.spot_size))
  for i, weight in skin {
    (x, y) = (i % 160, i / 160)
    if before.at(x, y) == color { expect after.at(x, y) == color and weight == 0 }
  }
}

test "a blotch still heals, bare or with a spot, a white head or a pore on it" {
  (color, radius) = each(
    (pale.flushed, 0),
    (rgb(215, 125, 122), 4),
    (rgb(245, 225, 200), 3),
    (rgb(208, 152, 147), 1),
  )

  var before = round_blotch()
  dot(edit before, 80, 80, color, radius)
  expect largest_change(pale_skin(), before.retouched(wide)) <= 3
}
