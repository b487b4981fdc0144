// A spot that's dabbed comes out as at a spot size of 0, whatever is healed beside it.

import ../gentleskin { Settings }
import ./rashes { Rash, sixteen }
import ./scene { Scene, box, distance, pale, rgb }
import ./spotty { healing, pale_skin }

const settings = Settings { ..healing, spot_size: 24 }
const fading = Settings { ..healing, spot_size: 0 }

// Dabs a pixel, and expects all within a radius of it to be left. Returns the dabbed picture.
fn expect_to_be_left(take scene: Scene, x: Int, y: Int, radius: Int) -> Scene {
  var before = scene
  before.protect(box(x, y, 1, 1))
  (after, faded) = (before.retouched(settings), before.retouched(fading))
  for down in -radius..=radius {
    for right in -radius..=radius {
      if right * right + down * down > radius * radius { continue }
      expect after.at(x + right, y + down) == faded.at(x + right, y + down)
    }
  }

  before
}

test "a dabbed spot isn't partly healed with its neighbor" {
  pair = Rash { ..sixteen, x: 70, y: 80, columns: 2, rows: 1, pitch: 12 }
  before = expect_to_be_left(pair.on(pale_skin()), 70, 80, 4)
  expect before.retouched(settings).at(74, 80) == rgb(230, 190, 177)
}

test "nor with its rash, and the rest of that still heals" {
  before = expect_to_be_left(sixteen.on(pale_skin()), 50, 50, 3)
  (after, boxes) = (before.retouched(settings), before.spots(24))
  expect after.at(52, 48) == rgb(227, 180, 169)
  for k in 0..16 {
    (x, y) = (50 + k % 4 * 10, 50 + k / 4 * 10)
    if max(x, y) < 70 { continue }
    expect boxes.any(area => (area.x + area.width / 2, area.y + area.height / 2) == (x, y))
    expect distance(after.at(x, y), pale.calm) <= 3
  }
}
