// A spot ends as the retouched skin around it does. What's right comes from the drawing.

import random
import ../../gentleskin { Settings }
import ../helpers/checks { expect_unhealed_outside_boxes }
import ../helpers/colors { blend, distance, pale, reddened, rgb }
import ../helpers/scene { Scene, box, largest_change }
import ../helpers/settings { healing, healing_up_to, unlimited }
import ../helpers/spots {
  any_cheek, any_spot, dot, dot_on_a_blotch, five_marks, four_dots, pale_skin, sloping_light,
  three_dots, very_red_dot,
}

test "dots heal to the skin's color, even one that's too red to be skin" {
  expect largest_change(pale_skin(), each(three_dots(), very_red_dot()).retouched(healing)) <= 3
}

test "two dots whose boxes share a column both heal, unless the limit is 0" {
  var before = pale_skin()
  for x in [70, 80] { dot(edit before, x, 80) }
  expect before.spots() == [box(65, 75, 11, 11), box(75, 75, 11, 11)]
  expect before.retouched(healing) == pale_skin()
  expect before.retouched(Settings { ..healing, limit: 0 }) == before
}

test "half the strength heals a dot half the way" {
  after = three_dots().retouched(Settings { ..healing, strength: 50 })
  (x, y) = each((120, 40), (40, 70), (80, 120))
  expect distance(after.at(x, y), rgb(231, 178, 166)) <= 4
}

test "no red changes if the dots are wider than the spot size" {
  before = three_dots()
  after = before.retouched(healing_up_to(each(0, 6)))
  for i in 0..after.pixels.size by 3 { expect after.pixels[i] == before.pixels[i] }
}

test "where the limit cuts healing short, the channels shrink together" {
  after = very_red_dot().retouched(Settings { ..healing, limit: 20 })
  expect largest_change(very_red_dot(), after) <= 20
  expect distance(after.at(80, 80), rgb(208, 125, 122)) <= 3
}

test "a dot on a blotch ends as the faded blotch does, within one limit" {
  before = dot_on_a_blotch()
  after = before.retouched(healing)
  expect distance(after.at(80, 90), rgb(236, 201, 187)) <= 3
  for x in 70..=90 { expect distance(after.at(x, 80), after.at(80, 90)) <= 3 }
  expect_unhealed_outside_boxes(before, healing)
  expect largest_change(before, before.retouched(Settings { ..healing, limit: 30 })) <= 30
}

test "less strength heals a dot on a blotch that part of the way" {
  before = dot_on_a_blotch()
  (was, full) = (before.at(80, 80), before.retouched(healing).at(80, 80))
  strength = each(10, 50, 80)
  part = before.retouched(Settings { ..healing, strength }).at(80, 80)
  expect distance(part, blend(was, full, F64(strength) / 100.0)) <= 1
}

test "marks that aren't spots only fade, and a block heals once it's small enough" {
  expect five_marks().spots() == []
  expect_unhealed_outside_boxes(five_marks(), healing)
  after = five_marks().retouched(healing_up_to(30))
  for y in 95..125 {
    for x in 95..125 { expect distance(after.at(x, y), pale.calm) <= 3 }
  }
}

test "of four dots, only the one in the clear heals" {
  var expected = four_dots().only_faded(healing)
  dot(edit expected, 80, 120, pale.calm)
  expect four_dots().retouched(healing) == expected
}

test "the light's slope carries across a soft spot" {
  after = sloping_light(true).retouched(healing_up_to(50))
  expect largest_change(sloping_light(false), after) <= 3
}

// Makes the light rise or fall by up to a tenth, in any direction.
fn tilt(edit scene: Scene, edit rng: random.Rng) {
  (across, down) = (rng.float() - 0.5, rng.float() - 0.5)
  for i, edit level in scene.pixels {
    light = 0.9 + 0.2 * (across * F64(i / 3 % 72 - 36) + down * F64(i / 3 / 72 - 36)) / 72.0
    level = u8((F64(level) * light).round().to_int_clamped(0, 255))
  }
}

test "any spot heals with no ring or stain, on any complexion and in any light" (seed: Int) {
  var rng = random.new(seed), clear = any_cheek(edit rng)
  tilt(edit clear, edit rng)
  before = any_spot(edit rng, 36, 36, 24).on(clear)
  expect largest_change(clear, before.retouched(unlimited(30))) <= 3
}

test "any spot on a blotch ends as the blotch around it does" (seed: Int) {
  var rng = random.new(seed), flushed = any_cheek(edit rng)
  flushed.paint(box(12, 12, 48, 48), reddened(flushed.at(0, 0), 4 + rng.below(10)))
  before = any_spot(edit rng, 36, 36, 14).on(flushed)
  after = before.retouched(unlimited(30))
  [area] = before.spots(30) else panic("there's one spot")
  for x in area.x..area.x + area.width {
    expect distance(after.at(x, 36), after.at(area.x - 1, 36)) <= 3
  }
}
