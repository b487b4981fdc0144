// Grain that comes in clumps brings no halo either.

import random
import ./scene { Scene, box, pale, squared, usual }

// How far green has risen in the three pixels of clear skin all around the square.
fn rise_of_ring(before: Scene, after: Scene) -> F64 {
  sides = [box(57, 60, 3, 40), box(100, 60, 3, 40), box(60, 57, 40, 3), box(60, 100, 40, 3)]
  sides.sum(side => after.mean(side, 1) - before.mean(side, 1)) / 4.0
}

test "a blotch in clumpy grain gets no pale ring" {
  var before = squared(pale.calm, pale.flushed), rng = random.new(1)
  before.add_clumps(edit rng, each(12, 20), each(2, 3))
  expect rise_of_ring(before, before.retouched(usual)) <= 3.0
}
