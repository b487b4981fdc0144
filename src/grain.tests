// The narrow average of a row that differs only in its greens, in levels.
fn averaged(greens: [u8], skin: [u8]) -> List<F64> {
  strip = narrow_average(greens.flat_map(green => [200, green, 100]), :rgb, skin)
  List.filled_by(greens.size, x => F64(strip.at(x).green) / F64(steps_per_level))
}

test "grain is averaged, as far as the row goes" {
  expect averaged([153, 147, 150, 153, 147], [255; 5]) == [150.0, 150.75, 150.0, 149.25, 150.0]
}

test "an edge and a thin line stay sharp" {
  expect averaged([150, 150, 136, 150, 164, 164], [255; 6])
    == [150.0, 150.0, 136.0, 150.0, 164.0, 164.0]
}

test "a neighbor that's between grain and an edge counts in part" {
  expect averaged([150, 160], [255; 2]) == [153.375, 156.625]
}

test "what isn't skin is left out, however alike it is" {
  expect averaged([150, 147, 152], [1, 0, 255]) == [151.0, 0.0, 151.0]
}
