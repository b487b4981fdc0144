import random
import ../tests/helpers/colors { lash, tan, white }
import ../tests/helpers/scene { Scene, box }

// The narrow average of a row that differs only in its greens, in levels.
fn averaged(greens: [u8], skin: [u8], gap: Gap = 0) -> List<F64> {
  strip = narrow_average(greens.flat_map(green => [200, green, 100]), :rgb, skin, gap)
  List.filled_by(greens.size, x => F64(strip.at(x).green) / F64(steps_per_level))
}

test "grain is averaged, as far as the row goes" {
  expect averaged([153, 147, 150, 153, 147], [255; 5]) == [150.0, 150.75, 150.0, 149.25, 150.0]
}

test "an edge and a thin line stay sharp" {
  expect averaged([150, 150, 136, 150, 164, 164], [255; 6])
    == [150.0, 150.0, 136.0, 150.0, 164.0, 164.0]
}

test "a neighbor that's between grain and an edge counts in part" {
  expect averaged([150, 160], [255; 2]) == [153.375, 156.625]
}

test "what isn't skin is left out, however alike it is" {
  expect averaged([150, 147, 152], [1, 0, 255]) == [151.0, 0.0, 151.0]
}

test "in heavy grain, a larger step counts as grain" {
  expect averaged([150, 164], [255; 2], 4) == [150.0, 164.0]
  expect averaged([150, 164], [255; 2], 8) == [157.0, 157.0]
  expect averaged([150, 172], [255; 2], 8) == [150.0, 172.0]
  expect averaged([50, 144, 50], [255; 3], 255) == [81.375, 81.375, 81.375]
}

test "a patch's gap follows its grain" {
  levels = each(0, 3, 6, 12, 24)
  var scene = Scene(30, 30, tan.calm), rng = random.new(1)
  scene.add_grain(edit rng, levels)
  expect gap_around(scene.photo(), box(0, 0, 30, 30)) is some(gap)
    and levels <= gap <= levels + 1 + levels / 10
}

test "a tall patch is measured from top to bottom" {
  var scene = Scene(8, 1000, tan.calm), rng = random.new(1)
  scene.add_grain(edit rng, 12)
  scene.paint(box(0, each(0, 900), 8, 100), tan.calm)
  expect gap_around(scene.photo(), box(0, 0, 8, 1000)) is some(gap) and 12 <= gap <= 14
}

test "a lash or an edge isn't grain" {
  var scene = Scene(6, 6, tan.calm)
  scene.paint(each(box(2, 0, 1, 6), box(0, 2, 6, 1), box(3, 0, 3, 6)), lash)
  expect gap_around(scene.photo(), each(box(0, 0, 6, 6), box(1, 1, 3, 3), box(2, 2, 2, 2))) == 0
}

test "a small patch is measured with the pixels around it, even in a corner" {
  var scene = Scene(30, 30, tan.calm), rng = random.new(1)
  scene.add_grain(edit rng, 12)
  expect gap_around(scene.photo(), box(each(0, 15, 29), each(0, 15, 29), 1, 1)) is some(gap)
    and 12 <= gap <= 14
}

test "what's white or protected shows no grain" {
  var scene = Scene(30, 30, tan.calm)
  if each(false, true) {
    scene.paint(scene.layout.area(), white)
  } else {
    scene.protect(scene.layout.area())
  }

  expect gap_around(scene.photo(), box(5, 5, 20, 20)) is none
}
