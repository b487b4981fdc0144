// Fading a blotch doesn't bleach the clear skin around it.

import ../gentleskin { Settings }
import ../src/picture { Rgb }
import ./scene { Scene, box, distance, pale, rgb, squared, tan, usual }

// Clear skin moves by at most 3 levels, and nothing ends more than 3 levels past its green.
fn has_no_halo(before: Scene, after: Scene, clear: Rgb) -> Bool {
  every y in 0..before.layout.height {
    every x in 0..before.layout.width {
      Int(after.at(x, y).green) - clear.green <= 3
        and (before.at(x, y) != clear or distance(after.at(x, y), clear) <= 3)
    }
  }
}

test "a hard-edged blotch fades with no halo" {
  before = squared(pale.calm, pale.flushed)
  after = before.retouched(Settings { ..usual, radius: each(40, 60, 120) })
  expect has_no_halo(before, after, pale.calm)
  expect after.at(80, 80).green >= 197
}

test "a blotch on tan skin fades with no halo" {
  before = squared(tan.calm, tan.flushed)
  after = before.retouched(usual)
  expect has_no_halo(before, after, tan.calm)
  expect after.at(80, 80).green >= 151
}

test "a soft-edged blotch fades with no halo" {
  var before = squared(pale.calm, pale.calm)
  before.paint_round(80, 80, 16, 24, rgb(234, 166, 163))
  after = before.retouched(usual)
  expect has_no_halo(before, after, pale.calm)
  expect after.at(80, 80).green >= 197
}

test "a blotch still fades right up to a lash" {
  var before = squared(pale.calm, pale.flushed)
  lash = rgb(30, 20, 18)
  before.paint(box(40, 80, 80, 1), lash)
  skin = before.skin()
  after = before.retouched(usual)
  for x in 40..120 { expect skin[80 * 160 + x] == 0 and after.at(x, 80) == lash }
  expect after.at(80, 79).green >= 197
}
