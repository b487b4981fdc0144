import random

// Expects the shares that come from measuring to each of the protected pixels.
fn expect_shares(width: Int, height: Int, protected: [(Int, Int)], feather: Feather) {
  var protection = List.filled(width * height, u8(0))
  for (x, y) in protected { protection[y * width + x] = 1 }
  gaps = column_gaps(Layout { width, height, stride: 3 * width, format: :rgb }, protection, feather)
  for y in 0..height {
    for x, share in shares(gaps.chunk(y, width), feather) {
      squared = protected.map(((at_x, at_y)) => (at_x - x).pow(2) + (at_y - y).pow(2)).min()
      if squared is some(least) and least < Int(feather).pow(2) {
        expect F64(share).is_near(4096.0 * F64(least).sqrt() / F64(feather), 1.01)
      } else {
        expect share == 4096
      }
    }
  }
}

test "the widest feather is round" { expect_shares(410, 410, [(205, 205)], 200) }

test "a share goes by the nearest protected pixel, in a picture of any shape" (
  seed: Int,
  feather: Feather,
) {
  var rng = random.new(seed)
  (long, short) = (1 + rng.below(300), 1 + rng.below(12))
  (width, height) = [(long, short), (short, long), (4 * short, 4 * short)][rng.below(3)]
  count = [rng.below(4), rng.below(60)][rng.below(2)]
  protected = List.filled_by(count, _ => (rng.below(width), rng.below(height)))
  expect_shares(width, height, protected, feather)
}
