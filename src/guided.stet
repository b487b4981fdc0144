// The guided filter of He, Sun and Tang, with a weight for each pixel and lightness as its guide.
//
// Around each place, it fits a line that predicts the color from the lightness. Across a strong
// edge the lightness varies, and so the line keeps the edge. Elsewhere the line is level, and gives
// the mean. Lines change slowly, so they're fitted on a grid of cells, as in the fast guided
// filter.

import parallel
import ./color { Color }

// Changes in lightness that are well under the square root of this are smoothed, and larger ones
// are kept as edges.
const edge_variance: F32 = 0.01

// Both Sums and Fit are eight numbers, so that adding two of them is one vector instruction.
pub type Cell = [F32; 8]

// Weighted sums over some pixels: of 1, of each part of the color, of each part times the
// lightness, and of one more value, the rider. That's only averaged, and so keeps no edges.
pub type Sums = Cell

// A slope and an offset for each part of the color, and the mean rider, all multiplied by a
// weight that's kept with them. So fits can be averaged just by adding them, and an empty place
// counts for nothing.
pub type Fit = Cell

pub const empty: Cell = [0.0; 8]

// The rider starts as the lightness.
pub inline fn sums_of(color: Color, weight: F32) -> Sums {
  Color { lightness, redness, yellowness } = color
  guide = weight * lightness

  // An array literal would be put together in memory, which makes each pixel five times as slow.
  var sums = empty
  for k in 0..8 {
    part = match k {
      0 | 7 => 1.0
      1 | 4 => lightness
      2 | 5 => redness
      else => yellowness
    }

    sums[k] = part * if k < 4 { weight } else { guide }
  }

  sums
}

// Returns the sums as if each of their pixels had this rider.
pub inline fn with_rider(sums: Sums, rider: F32) -> Sums {
  var changed = sums
  changed[7] = sums[0] * rider
  changed
}

// Returns none if no pixel has any weight.
pub inline fn mean_color(sums: Sums) -> Color? {
  weight = sums[0]
  if weight <= 0.0 { return none }
  Color { lightness: sums[1] / weight, redness: sums[2] / weight, yellowness: sums[3] / weight }
}

inline fn fit(sums: Sums) -> Fit {
  mean = mean_color(sums) else return empty
  weight = sums[0]
  variance = sums[4] / weight - mean.lightness * mean.lightness
  damped = variance + edge_variance
  lightness = variance / damped
  redness = (sums[5] / weight - mean.lightness * mean.redness) / damped
  yellowness = (sums[6] / weight - mean.lightness * mean.yellowness) / damped
  line: Fit = [
    1.0,
    mean.lightness - lightness * mean.lightness,
    mean.redness - redness * mean.lightness,
    mean.yellowness - yellowness * mean.lightness,
    lightness,
    redness,
    yellowness,
    sums[7] / weight,
  ]
  scale(line, weight)
}

// Returns the filtered color of a pixel that has this lightness, or none if the fit is empty.
pub inline fn predict(line: Fit, lightness: F32) -> Color? {
  if line[0] <= 0.0 { return none }
  share = 1.0 / line[0]
  Color {
    lightness: (line[1] + line[4] * lightness) * share,
    redness: (line[2] + line[5] * lightness) * share,
    yellowness: (line[3] + line[6] * lightness) * share,
  }
}

// Returns the mean rider around a fit, which can't be empty.
pub inline fn mean_rider(line: Fit) -> F32 { line[7] / line[0] }

pub inline fn add(a: Cell, b: Cell) -> Cell {
  var total = a
  for k in 0..8 { total[k] += b[k] }
  total
}

pub inline fn scale(cell: Cell, factor: F32) -> Cell {
  var scaled = cell
  for k in 0..8 { scaled[k] *= factor }
  scaled
}

pub type Extent = Int where 1 <= it <= 1 << 56

// Cells, row by row.
pub data Grid { columns: Extent, rows: Extent, cells: List<Cell> }
  where cells.size == rows * columns

// Makes a grid by calling `fill` on each of its rows, in parallel. They start empty.
pub inline fn Grid.build(columns: Extent, rows: Extent, fill: pure fn(Int, edit [Cell])) -> Grid {
  require rows * columns <= 1 << 56

  var cells = List.filled(rows * columns, empty)
  parallel.each_index(rows, y => {
    edit row = cells.chunk(y, columns)
    fill(y, edit row)
  })

  Grid { columns, rows, cells }
}

pub fn Grid.has_shape_of(self, other: Grid) -> Bool {
  @columns == other.columns and @rows == other.rows
}

pub fn Grid.row(self, y: Int) -> [Cell] {
  require 0 <= y < @rows
  claim result.size == @columns

  @cells.chunk(y, @columns)
}

// Turns each cell's Sums into its Fit. A window goes `reach` cells each way from its center.
pub fn filter(sums: Grid, reach: Size) -> Grid {
  claim result.has_shape_of(sums)

  fits = Grid.build(sums.columns, sums.rows, (y, edit row) => {
    sum_windows(sums, y, reach, edit row)
    for edit cell in row { cell = fit(cell) }
  })

  Grid.build(fits.columns, fits.rows, (y, edit row) => sum_windows(fits, y, reach, edit row))
}

// Adds up the window around each cell of row y, as far as the grid goes. Windows are small, so each
// is summed afresh. A running sum would leave rounding errors where the weight has to be exactly 0.
simd fn sum_windows(grid: Grid, y: Int, reach: Size, edit totals: [Cell]) {
  require 0 <= y < grid.rows, totals.size == grid.columns

  var columns = List.filled(totals.size, empty)
  for other in max(y - reach, 0)..min(y + reach + 1, grid.rows) {
    row = grid.row(other)
    for x in 0..totals.size { columns[x] = add(columns[x], row[x]) }
  }

  for x in 0..totals.size {
    var total = empty
    for other in max(x - reach, 0)..min(x + reach + 1, totals.size) {
      total = add(total, columns[other])
    }

    totals[x] = total
  }
}
