// Pictures with blotches.

import random
import ../../src/picture { Patch, Rgb }
import ./colors { dark, pale, reddened, rgb, tan }
import ./scene { Scene, box }

// A picture that's 160 pixels each way, with a square blotch from 60 to 99.
pub fn squared(skin: Rgb, blotch: Rgb) -> Scene {
  var scene = Scene { ..Scene(160, 160, skin), patches: [box(0, 0, 20, 20)] }
  scene.paint(box(60, 60, 40, 40), blotch)
  scene
}

// Evenly lit skin, 72 pixels each way, with blotches of any depth, whose edges are hard or soft.
// They may overlap, or leave narrow gaps, and one may have a thin line of clear skin through it.
pub fn any_blotches(edit rng: random.Rng, clear: Rgb) -> Scene {
  side = 72
  var scene = Scene { ..Scene(side, side, clear), patches: [box(0, 0, side, 4)] }
  for _ in 0..=rng.below(4) {
    color = reddened(clear, 1 + rng.below(30))
    (x, y) = (rng.below(side - 24), 24 + rng.below(side - 48))
    if rng.below(2) == 0 {
      scene.paint(box(x, y, 1 + rng.below(24), 1 + rng.below(24)), color)
    } else {
      inner = rng.below(11)
      scene.paint_round(x + 12, y, inner, inner + 1 + rng.below(10), color)
    }
  }

  if rng.below(2) == 0 {
    scene.paint(box(rng.below(side - 24), 0, 1 + rng.below(2), side), clear)
  }

  scene
}

// A blotch of any depth, from yellowish to so purple that it has more blue than the clear skin.
fn any_red(edit rng: random.Rng, clear: Rgb) -> Rgb {
  blotch = reddened(clear, 2 + rng.below(24))
  Rgb { ..blotch, blue: u8(min(Int(blotch.blue) * (85 + rng.below(36)) / 100, 255)) }
}

// Evenly lit skin that's sampled at its left end. Its blotches touch and overlap, with hard or soft
// edges, and may cover most of it. One of them may be sampled too.
pub fn any_reds(edit rng: random.Rng, clear: Rgb, width: Int, height: Int) -> Scene {
  var scene = Scene { ..Scene(width, height, clear), patches: [box(0, 0, 8, height)] }
  for _ in 0..2 + rng.below(4) {
    (x, y) = (8 + rng.below(width - 16), rng.below(height))
    if rng.below(2) == 0 {
      area = box(x, y / 2, 8 + rng.below(width - x - 7), height - y)
      scene.paint(area, any_red(edit rng, clear))
      if rng.below(4) == 0 { scene.patches.push(area) }
    } else {
      inner = rng.below(width / 4)
      scene.paint_round(x, y, inner, inner + 1 + rng.below(width / 8), any_red(edit rng, clear))
    }
  }

  scene.paint(scene.patches[0], clear)
  scene
}

// Grainy skin of some complexion, with blotches, creases, other things and protected areas.
pub fn mottled(seed: Int, width: Int, height: Int) -> Scene {
  var rng = random.new(seed)
  skin = [pale, tan, dark][rng.below(3)]
  Rgb { red, green, blue } = skin.calm
  crease = rgb(red - red / 5, green - green / 4, blue - blue / 4)
  thing = rng.bytes(3)

  var scene = Scene(width, height, skin.calm)
  for color in [crease, rgb(thing[0], thing[1], thing[2]), skin.flushed, skin.flushed] {
    scene.paint(small_area(edit rng, width, height), color)
  }

  scene.add_grain(edit rng, 2)

  // The first pixel stays unprotected, so that there's always something to sample.
  scene.protect(small_area(edit rng, width, height), u8(1 + rng.below(255)))
  scene.protection[0] = 0
  scene.patches.push(small_area(edit rng, width, height))
  scene.keep_a_sample()
  scene
}

fn small_area(edit rng: random.Rng, width: Int, height: Int) -> Patch {
  (across, down) = (width.ceil_div(3), height.ceil_div(3))
  box(rng.below(width - across + 1), rng.below(height - down + 1), across, down)
}
