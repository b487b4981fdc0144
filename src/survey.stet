// Measures the skin as a whole, for what a single pixel or patch can't be trusted to show.

import ./color { Color }
import ./grain { Gap }
import ./histogram { Histogram }
import ./skin { Sample }
import ./view { Photo, View }

// Returns the median redness of the skin whose red isn't blown, or none if it finds no such skin.
pub fn usual_redness(view: View) -> F32? {
  View { pixels, layout, weights, .. } = view
  var redness = Histogram {}
  for y in view.rows_to_measure() {
    row = layout.row(pixels, y)
    for x, weight in weights.chunk(y, layout.width) {
      rgb = layout.format.read(row, x)
      if rgb.red < 255 { redness.add(Color.of(rgb).redness, F64(weight)) }
    }
  }

  if redness.total > 0.0 { redness.quantile(0.5) } else { none }
}

// The color of skin that's known to be no blotch.
pub data Clear { redness: F32, blueness: F32 }

// A few pixels' color is partly grain, so it's measured on at least this many each way.
const min_measured_side = 8

// Returns the median color of the least red patch, since the others may be on blotches.
pub fn clear(photo: Photo, samples: [Sample]) -> Clear {
  proved require not samples.is_empty(), skin.are_inside(photo.layout, samples)

  colors = samples.map(sample => {
    most = sample.majority.widened(photo, min_measured_side)
    area = most.patch
    var redness = Histogram {}, blueness = Histogram {}
    for y in photo.rows_to_measure(area) {
      for x in area.x..area.x + area.width {
        if photo.is_protected(x, y) or most.role_at(photo, x, y) is not :alike { continue }
        pixel = Color.of(photo.rgb_at(x, y))
        redness.add(pixel.redness)
        blueness.add(pixel.blueness())
      }
    }

    Clear { redness: redness.quantile(0.5), blueness: blueness.quantile(0.5) }
  })

  colors.min_by(it => (it.redness, it.blueness)) else panic("there's a patch")
}

// Returns how grainy the skin is. One patch may be full of hair, and another smoothed by a brush,
// so the skin as a whole decides between them. It can't go beyond them, since it may be mostly a
// knitted blanket of the same color.
pub fn gap(view: View, samples: [Sample]) -> Gap {
  gaps = samples.filter_map(sample => sample.majority.gap)
  overall = grain.gap_of_skin(view) else 0
  min(max(overall, gaps.min() else overall), gaps.max() else overall)
}
