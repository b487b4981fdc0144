// Medians and the like, of short lists.

import sorted

// Returns the value that has this share of the others below it, or none if there are no values.
pub fn quantile(take values: List<F32>, share: F32) -> F32? {
  if values.is_empty() { return none }
  rank = (share * F32(values.size)).to_int_clamped(0, values.size - 1)
  sorted.select_nth(edit values, rank, (a, b) => a < b)
  values[rank]
}

pub fn median(take values: List<F32>) -> F32? { quantile(values, 0.5) }

pub fn mean(values: [F32]) -> F32? {
  if values.is_empty() { none } else { values.sum() / F32(values.size) }
}

// This ignores stray values as a median does, and is steadier in grain.
pub fn mean_near_median(values: [F32], reach: F32) -> F32? {
  middle = try median(copy values)
  mean(values.filter(value => (value - middle).abs() <= reach))
}

// This many are plenty for a median.
const enough = 96

// Returns items that are spread evenly over a list.
pub fn some_of<T: Plain>(items: [T]) -> List<T> {
  if items.size <= enough { return copy items }
  List.filled_by(enough, i => items[i * items.size / enough])
}
