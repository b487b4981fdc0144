// A highlight whose red is blown looks paler than the skin is. It's no reason to change that skin.

import ./scene { Scene, box, distance, pale, rgb, squared, usual }

fn largest_change(before: Scene, after: Scene) -> Int {
  List.filled_by(before.pixels.size, i => (Int(after.pixels[i]) - before.pixels[i]).abs()).max()
    else panic("a picture has pixels")
}

test "a clear cheek with a blown highlight stays as it was" {
  var before = squared(pale.calm, pale.calm)
  before.light_round(80, 80, 30, 70, 1.2)
  expect before.at(80, 80) == rgb(255, 246, 228)
  before.patches.extend(each([], [box(70, 70, 20, 20)]))
  expect largest_change(before, before.retouched(usual)) <= 3
}

test "a blotch beside a blown highlight takes the skin's color, and not the highlight's" {
  var before = Scene { ..Scene(160, 160, pale.calm), patches: [box(0, 0, 20, 20)] }
  before.light_round(80, 120, 50, 60, 1.2)
  before.patches.push(box(70, 110, 20, 20))
  before.paint(box(65, 25, 30, 30), pale.flushed)
  expect distance(before.retouched(usual).at(80, 40), rgb(236, 202, 187)) <= 3
}
