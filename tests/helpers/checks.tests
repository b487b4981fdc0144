// What several test files ask of an answer.

import ../../gentleskin { Settings }
import ../../src/picture { Patch, Rgb }
import ./colors { distance }
import ./scene { Scene, box }

// Clear skin moves by at most 3 levels, and nothing ends more than 3 levels past its green.
pub fn has_no_halo(before: Scene, after: Scene, clear: Rgb) -> Bool {
  every y in 0..before.layout.height {
    every x in 0..before.layout.width {
      Int(after.at(x, y).green) - clear.green <= 3
        and (before.at(x, y) != clear or distance(after.at(x, y), clear) <= 3)
    }
  }
}

// The mean of one channel over the 5 by 5 pixels from x and y.
pub fn local_mean(scene: Scene, x: Int, y: Int, channel: Int) -> F64 {
  scene.mean(box(x, y, 5, 5), channel)
}

// Heavy grain moves an average of 25 pixels by a few levels itself, so that's allowed for, and so
// is a highlight that was drawn.
pub fn has_no_grainy_halo(smooth: Scene, before: Scene, after: Scene, clear: Rgb) -> Bool {
  var ceiling = copy smooth
  for i in 1..ceiling.pixels.size by 3 { ceiling.pixels[i] = max(ceiling.pixels[i], clear.green) }

  for y in 0..=smooth.layout.height - 5 by 2 {
    for x in 0..=smooth.layout.width - 5 by 2 {
      from_grain = max(local_mean(before, x, y, 1) - local_mean(smooth, x, y, 1), 0.0)
      highest = local_mean(ceiling, x, y, 1)
      if local_mean(after, x, y, 1) > highest + from_grain + 3.0 { return false }
      if local_mean(smooth, x, y, 1) != highest { continue }
      for channel in 1..3 {
        if not local_mean(after, x, y, channel).is_near(local_mean(before, x, y, channel), 3.0) {
          return false
        }
      }
    }
  }

  true
}

// The standard deviation of green in the middle of the blotch that `squared` draws.
pub fn blotch_grain(scene: Scene) -> F64 { scene.deviation(box(70, 70, 20, 20), 1) }

pub fn holds(outer: Patch, inner: Patch) -> Bool {
  outer.x <= inner.x
    and outer.y <= inner.y
    and inner.x + inner.width <= outer.x + outer.width
    and inner.y + inner.height <= outer.y + outer.height
}

// Whether there's one box for each area, in order, and each holds its area.
pub fn are_around(boxes: [Patch], areas: [Patch]) -> Bool {
  boxes.size == areas.size and every i in 0..boxes.size { holds(boxes[i], areas[i]) }
}

// Expects healing to leave the chosen pixels alone, so that they come out as at a spot size of 0.
pub fn expect_unhealed(before: Scene, settings: Settings, is_chosen: fn(Int, Int) -> Bool) {
  (after, faded) = (before.retouched(settings), before.only_faded(settings))
  for y in 0..before.layout.height {
    for x in 0..before.layout.width {
      expect after.at(x, y) == faded.at(x, y) or not is_chosen(x, y)
    }
  }
}

pub fn expect_unhealed_outside_boxes(before: Scene, settings: Settings) {
  boxes = before.spots(settings.spot_size)
  expect_unhealed(before, settings, (x, y) => not boxes.any(area => holds(area, box(x, y, 1, 1))))
}
