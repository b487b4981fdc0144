fn color(lightness: F32, redness: F32) -> Color {
  Color { lightness, redness, yellowness: -redness }
}

// Filters a line of pixels with one in each cell, laid out as a row or as a column.
fn filtered(colors: [Color], weights: [F32], reach: Size, as_column: Bool) -> List<Color?> {
  cells = List.filled_by(colors.size, i => sums_of(colors[i], weights[i]))
  (columns, rows) = if as_column { (1, cells.size) } else { (cells.size, 1) }
  fits = filter(Grid { columns, rows, cells }, reach)
  List.filled_by(colors.size, i => predict(fits.cells[i], colors[i].lightness))
}

fn is_near(found: Color?, wanted: Color, tolerance: F32) -> Bool {
  found is some(it)
    and (it.lightness - wanted.lightness).abs() <= tolerance
    and (it.redness - wanted.redness).abs() <= tolerance
    and (it.yellowness - wanted.yellowness).abs() <= tolerance
}

const even_weights: [F32; 20] = [1.0; 20]

test "one color stays that color, up to the borders" {
  flat = color(-0.5, 0.3)
  result = filtered([flat; 20], even_weights, each(0, 3, 100), each(false, true))
  expect result.all(found => is_near(found, flat, 0.0001))
}

test "fine texture is smoothed away" {
  grain = List.filled_by(20, i => if i % 2 == 0 { color(-0.51, 0.32) } else { color(-0.49, 0.28) })
  result = filtered(grain, even_weights, 3, each(false, true))
  expect result.all(found => is_near(found, color(-0.5, 0.3), 0.002))
}

test "a strong edge in lightness is kept, along with its change of color" {
  edge = List.filled_by(20, i => if i < 10 { color(-0.2, 0.2) } else { color(-1.2, 0.4) })
  result = filtered(edge, even_weights, 3, each(false, true))
  for i, found in result { expect is_near(found, edge[i], 0.03) }
}

test "a change of color that the lightness doesn't show is smoothed" {
  spot = List.filled_by(20, i => color(-0.5, if i == 10 { 0.7 } else { 0.0 }))
  result = filtered(spot, even_weights, 3, each(false, true))
  expect is_near(result[10], color(-0.5, 0.1), 0.0001)

  // The windows around this pixel hold 43 pixels in all, and one of those is the spot.
  expect is_near(result[16], color(-0.5, 0.7 / 43.0), 0.0001)
  expect is_near(result[17], color(-0.5, 0.0), 0.0001)
}

test "a pixel with no weight doesn't color its neighbors" {
  colors = List.filled_by(20, i => if i < 5 { color(-0.5, 0.3) } else { color(-2.0, 2.0) })
  weights = List.filled_by(20, i => if i < 5 { F32(1) } else { 0.0 })
  result = filtered(colors, weights, 2, each(false, true))
  expect result[..5].all(found => is_near(found, color(-0.5, 0.3), 0.0001))
  expect result[9..].all(found => found is none)
}
