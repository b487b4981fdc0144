// Works out how much of its retouching each pixel gets, from its distance to the nearest protected
// one. That's measured along each column first. Then a pixel takes the best of the columns near it.

import parallel
import ./limits { Share, whole_share }
import ./picture { Layout }

// How far the retouching takes to ease in, in pixels.
pub type Feather = u8 where it <= 200

// The share of each pixel, row by row. With no feather, there are no rows.
pub data Shares { rows: List<List<Share>> }

pub spec fn Shares.fits(self, layout: Layout) -> Bool {
  (@rows.is_empty() or @rows.size == layout.height)
    and every row in @rows { row.size == layout.width }
}

pub fn Shares.of(layout: Layout, protection: [u8], feather: Feather) -> Shares {
  require layout.width >= 1, layout.height >= 1
  require protection.size == i128(layout.width) * layout.height
  claim result.fits(layout), result.rows.is_empty() == (feather == 0)
  claim every y in 0..result.rows.size {
    every x in 0..layout.width {
      result.rows[y][x] == whole_share or is_near_mask(layout, protection, x, y, feather)
    }
  }

  if feather == 0 { return Shares { rows: [] } }
  gaps = column_gaps(layout, protection, feather)
  rows = parallel.filled_by(layout.height, y => shares(gaps.chunk(y, layout.width), feather))
  prove every y in 0..layout.height {
    every x in 0..layout.width {
      rows[y][x] == whole_share or is_near_mask(layout, protection, x, y, feather)
    }
  } by {
    within_is_near(layout, protection, feather, gaps, x, y)
  }

  Shares { rows }
}

pub inline fn Shares.at(self, x: Size, y: Size) -> Share {
  require @rows.is_empty() or (y < @rows.size and x < @rows[y].size)

  if @rows.is_empty() { whole_share } else { @rows[y][x] }
}

// The share of byte i of the picture. Alpha and padding aren't held back.
pub spec fn Shares.of_byte(self, layout: Layout, i: Int) -> Share {
  if layout.pixel_at(i) is none or layout.channel_at(i) == 3 { return whole_share }
  @at(layout.column_at(i), layout.row_at(i))
}

// Returns how far each pixel is from a protected one in its own column, up to the feather.
simd fn column_gaps(layout: Layout, protection: [u8], feather: Feather) -> List<Feather> {
  require layout.width >= 1, protection.size == i128(layout.width) * layout.height
  claim result.size == protection.size
  claim are_real(layout, protection, feather, result)

  width = layout.width
  var gaps = protection.map(byte => if byte == 0 { feather } else { Feather(0) })
  for y in 1..layout.height {
    start = y * width
    carry(edit gaps[start..start + width], gaps[start - width..start])
  }

  for y in reverse 1..layout.height {
    start = y * width
    carry(edit gaps[start - width..start], gaps[start..start + width])
  }

  gaps
}

// Whether each gap that's under the feather has a protected pixel within it.
spec fn are_real(layout: Layout, protection: [u8], feather: Int, gaps: [Feather]) -> Bool {
  gaps.size == protection.size and every i in 0..gaps.size {
    gaps[i] >= feather or any rows in -Int(gaps[i])..=gaps[i] {
      0 <= i + rows * layout.width < protection.size and protection[i + rows * layout.width] != 0
    }
  }
}

inline fn carry(edit row: [Feather], next_row: [Feather]) {
  require row.size == next_row.size
  claim every x in 0..row.size { row[x] == min(old row[x], next_row[x] + 1) }

  for x, edit gap in row { gap = min(gap, next_row[x] + 1) }
}

// Returns the share of each pixel in a row, from its column gaps.
simd fn shares(gaps: [Feather], feather: Feather) -> List<Share> {
  claim result.size == gaps.size
  claim every x in 0..gaps.size { result[x] == whole_share or is_within(gaps, x, feather) }

  squared_distances(gaps, feather).map(squared => share_at(squared, feather))
}

// Whether a column's gap and the step across to it come to less than the feather.
spec fn is_within(gaps: [Feather], x: Int, feather: Int) -> Bool {
  any column in 0..gaps.size {
    (column - x) * (column - x) + gaps[column] * gaps[column] < feather * feather
  }
}

// This many pixels are worked on side by side.
const block = 64

// No distance is taken to be more than the feather.
inline fn squared_distances(gaps: [Feather], feather: Feather) -> List<u16> {
  claim result.size == gaps.size
  claim every x in 0..gaps.size {
    result[x] >= feather * feather or is_within(gaps, x, feather)
  }

  // The row is padded with columns in which nothing is protected.
  window = block + 2 * Int(feather)
  var squares = List.filled(gaps.size + window, u16(feather) * feather)
  for x, gap in gaps { squares[feather + x] = u16(gap) * gap }

  var distances = List<u16>()
  for start in 0..gaps.size by block {
    invariant distances.size == start
    invariant every x in 0..min(start, gaps.size) {
      distances[x] >= feather * feather or is_within(gaps, x, feather)
    }

    distances.extend(nearest(squares[start..start + window], feather))
  }

  distances.truncate(gaps.size)
  distances
}

// Returns the squared distances of the block in the middle of some squared gaps. It tries every
// column that could be the best, since that vectorizes, and takes no longer for a ragged mask.
inline fn nearest(squares: [u16], feather: Feather) -> [u16; block] {
  require squares.size == block + 2 * Int(feather)
  claim every x in 0..block { is_some_column(squares, feather + x, result[x]) }

  var best = [u16(0); block], most: u16 = 0, least = u16.max_value()
  for x in 0..block { best[x] = squares[feather + x] }
  for x in 0..block { most = max(most, best[x]) }
  for square in squares { least = min(least, square) }
  for step in 1..Int(feather) {
    across = u16(step * step)
    if Int(least) + across >= most { break }
    for x in 0..block {
      either = min(squares[feather + x - step], squares[feather + x + step])

      // A sum that saturates is past any feather.
      best[x] = min(best[x], either.saturating_add(across))
    }
  }

  best
}

spec fn is_some_column(squares: [u16], x: Int, squared: Int) -> Bool {
  any column in 0..squares.size { (column - x) * (column - x) + squares[column] <= squared }
}

inline fn share_at(squared: u16, feather: Feather) -> Share {
  if squared >= u16(feather) * feather { return whole_share }
  Share((F32(squared).sqrt() / F32(feather) * F32(whole_share)).to_int_clamped(0, whole_share))
}

// Whether a protected pixel's center is less than this far from that of the pixel at x and y.
pub spec fn is_near_mask(layout: Layout, protection: [u8], x: Int, y: Int, distance: Int) -> Bool {
  any other_y in 0..layout.height {
    any other_x in 0..layout.width {
      protection.get(other_y * layout.width + other_x) is some(byte)
        and byte != 0
        and (other_x - x) * (other_x - x) + (other_y - y) * (other_y - y) < distance * distance
    }
  }
}

// Column gaps and steps across add up to the straight line.
proof fn within_is_near(
  layout: Layout,
  protection: [u8],
  feather: Feather,
  all_gaps: [Feather],
  x: Size,
  y: Size,
) {
  require x < layout.width, y < layout.height, protection.size == layout.width * layout.height
  require are_real(layout, protection, feather, all_gaps)

  spec gaps = all_gaps.chunk(y, layout.width)
  claim if is_within(gaps, x, feather) { is_near_mask(layout, protection, x, y, feather) }

  prove every column in 0..layout.width {
    gaps[column] >= feather or any row in 0..layout.height {
      protection[row * layout.width + column] != 0
        and (row - y) * (row - y) <= gaps[column] * gaps[column]
    }
  }
}
