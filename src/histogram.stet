// Counts the values of one part of a Color, to find their median and their quartiles.

// The bins cover -5 to 5, and no part of a Color is beyond 4.2 either way.
const bins_per_unit = 256
const zero_bin = 5 * bins_per_unit
const bin_count = 2 * zero_bin

pub data Histogram { counts: [F64; bin_count] = [0.0; bin_count], total: F64 = 0.0 }

pub fn Histogram.add(edit self, value: F32, weight: F64 = 1.0) {
  bin = (value * F32(bins_per_unit) + F32(zero_bin)).round().to_int_clamped(0, bin_count - 1)
  @counts[bin] += weight
  @total += weight
}

// Returns the least value that has this share of the values at or below it.
pub fn Histogram.quantile(self, share: F64) -> F32 {
  var bin = 0, seen = @counts[0]
  while bin < bin_count - 1 and seen < share * @total {
    bin += 1
    seen += @counts[bin]
  }

  F32(bin - zero_bin) / F32(bins_per_unit)
}
