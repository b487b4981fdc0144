import ../tests/helpers/colors { azure_cloth, tan }
import ../tests/helpers/scene { Scene, box }

// The tone and the nearby tone at a pixel, with a radius of 32.
fn tones_at(scene: Scene, x: Int, y: Int) -> Reading? {
  calm = Color.of(tan.calm)
  clear = Clear { redness: calm.redness, blueness: calm.blueness() }
  tones = Tones.of(scene.pixels, scene.layout, scene.skin(), calm.redness, clear, 32)
  tones.row(y).at(x, scene.at(x, y))
}

test "a blotch is in the tone, and not in the nearby tone" {
  var scene = Scene(61, 47, tan.calm)
  scene.paint(box(20, 14, 20, 20), tan.flushed)
  Reading { tone, nearby, .. } = tones_at(scene, 30, 24) else panic("this is skin")
  expect tone.redness.is_near(Color.of(tan.flushed).redness, 0.001)
  expect nearby.redness.is_near(Color.of(tan.calm).redness, 0.005)
}

test "a speck is texture, and is in neither" {
  var scene = Scene(61, 47, tan.calm)
  scene.paint(box(30, 24, 1, 1), tan.flushed)
  Reading { tone, nearby, .. } = tones_at(scene, 30, 24) else panic("this is skin")
  expect tone.redness.is_near(Color.of(tan.calm).redness, 0.005)
  expect nearby.redness.is_near(Color.of(tan.calm).redness, 0.001)
}

test "a blanket doesn't tint the skin beside it, and has no tone of its own" {
  var scene = Scene(61, 47, tan.calm)
  scene.paint(box(31, 0, 30, 47), azure_cloth)
  Reading { tone, nearby, .. } = tones_at(scene, 30, 46) else panic("this is skin")
  expect tone.redness.is_near(Color.of(tan.calm).redness, 0.001)
  expect nearby.redness.is_near(Color.of(tan.calm).redness, 0.001)
  expect tones_at(scene, 60, 46) is none
}

test "a pixel lies between the centers of two cells, or stays with the last" {
  expect locate(0, 4, 3) == Between { before: 0, after: 1, share: 0.0 }
  expect locate(3, 4, 3) == Between { before: 0, after: 1, share: 0.375 }
  expect locate(6, 4, 3) == Between { before: 1, after: 2, share: 0.125 }
  expect locate(11, 4, 3) is Between { before: 2, after: 2, .. }
}
