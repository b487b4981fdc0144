// Works out how much of its retouching each pixel gets, from its distance to the nearest protected
// one. That's measured along each column first. Then a pixel takes the best of the columns near it.

import ./limits { Share, whole_share }
import ./picture { Layout }

// How far the retouching takes to ease in, in pixels.
pub type Feather = u8 where it <= 200

// Returns how far each pixel is from a protected one in its own column, up to the feather.
pub simd fn column_gaps(layout: Layout, protection: [u8], feather: Feather) -> List<Feather> {
  require layout.width >= 1, protection.size == i128(layout.width) * layout.height
  claim result.size == protection.size

  width = layout.width
  var gaps = protection.map(byte => if byte == 0 { feather } else { Feather(0) })
  for y in 1..layout.height {
    start = y * width
    carry(edit gaps[start..start + width], gaps[start - width..start])
  }

  for y in reverse 1..layout.height {
    start = y * width
    carry(edit gaps[start - width..start], gaps[start..start + width])
  }

  gaps
}

inline fn carry(edit row: [Feather], next_row: [Feather]) {
  require row.size == next_row.size

  for x, edit gap in row { gap = min(gap, next_row[x] + 1) }
}

// Returns the share of each pixel in a row, from its column gaps.
pub simd fn shares(gaps: [Feather], feather: Feather) -> List<Share> {
  claim result.size == gaps.size

  squared_distances(gaps, feather).map(squared => share_at(squared, feather))
}

// This many pixels are worked on side by side.
const block = 64

// No distance is taken to be more than the feather.
inline fn squared_distances(gaps: [Feather], feather: Feather) -> List<u16> {
  // The row is padded with columns in which nothing is protected.
  window = block + 2 * Int(feather)
  var squares = List.filled(gaps.size + window, u16(feather) * feather)
  for x, gap in gaps { squares[feather + x] = u16(gap) * gap }

  var distances = List<u16>()
  for start in 0..gaps.size by block {
    distances.extend(nearest(squares[start..start + window], feather))
  }

  distances.truncate(gaps.size)
  distances
}

// Returns the squared distances of the block in the middle of some squared gaps. It tries every
// column that could be the best, since that vectorizes, and takes no longer for a ragged mask.
inline fn nearest(squares: [u16], feather: Feather) -> [u16; block] {
  require squares.size == block + 2 * Int(feather)

  var best = [u16(0); block], most: u16 = 0, least = u16.max_value()
  for x in 0..block { best[x] = squares[feather + x] }
  for x in 0..block { most = max(most, best[x]) }
  for square in squares { least = min(least, square) }
  for step in 1..Int(feather) {
    across = u16(step * step)
    if Int(least) + across >= most { break }
    for x in 0..block {
      either = min(squares[feather + x - step], squares[feather + x + step])

      // A sum that saturates is past any feather.
      best[x] = min(best[x], either.saturating_add(across))
    }
  }

  best
}

inline fn share_at(squared: u16, feather: Feather) -> Share {
  if squared >= u16(feather) * feather { return whole_share }
  Share((F32(squared).sqrt() / F32(feather) * F32(whole_share)).to_int_clamped(0, whole_share))
}
