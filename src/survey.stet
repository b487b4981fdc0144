// Measures the skin as a whole, for what a single pixel or patch can't be trusted to show.

import ./color { Color }
import ./histogram { Histogram }
import ./picture { Layout }

// This many rows are plenty for a median.
const max_measured_rows = 64

// Returns rows that are spread evenly over those that have skin, which a mask may leave few of.
fn rows_to_measure(layout: Layout, skin: [u8]) -> List<Int> {
  require layout.width >= 1, layout.height >= 1, skin.size == layout.width * layout.height
  claim every y in result { 0 <= y < layout.height }

  var rows = List<Int>()
  for y in 0..layout.height {
    if skin.chunk(y, layout.width).any(weight => weight != 0) { rows.push(y) }
  }

  if rows.size <= max_measured_rows { return rows }
  List.filled_by(max_measured_rows, i => rows[i * rows.size / max_measured_rows])
}

// Returns the median redness of the skin whose red isn't blown, or none if it finds no such skin.
pub fn usual_redness(pixels: [u8], layout: Layout, skin: [u8]) -> F32? {
  require layout.fits(pixels.size), skin.size == layout.width * layout.height

  var redness = Histogram {}
  for y in rows_to_measure(layout, skin) {
    row = layout.row(pixels, y)
    for x, weight in skin.chunk(y, layout.width) {
      rgb = layout.format.read(row, x)
      if rgb.red < 255 { redness.add(Color.of(rgb).redness, F64(weight)) }
    }
  }

  if redness.total > 0.0 { redness.quantile(0.5) } else { none }
}
