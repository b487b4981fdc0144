// Pictures with rashes.

import random
import ./colors { any_skin }
import ./scene { Scene }
import ./settings { healing_up_to }
import ./spots { spot_factors }

// Rows of spots from x and y. Each is whole out to `inner` from its center, and gone at `outer`.
pub data Rash {
  x: Int = 50,
  y: Int = 50,
  columns: Int,
  rows: Int,
  pitch: Int,
  inner: F64 = 1.0,
  outer: F64,
}

// Where spots overlap, their factors multiply. Levels are rounded last.
pub fn Rash.on(self, clear: Scene) -> Scene {
  var scene = clear
  for i in 0..scene.protection.size {
    (x, y) = (i % scene.layout.width - @x, i / scene.layout.width - @y)
    var light = [1.0; 3]
    for k in 0..@columns * @rows {
      (right, down) = (F64(x - k % @columns * @pitch), F64(y - k / @columns * @pitch))
      if max(right.abs(), down.abs()) >= @outer { continue }
      far = right.hypot(down)
      if far >= @outer { continue }
      cover = min((@outer - far) / (@outer - @inner), 1.0)
      for c, factor in spot_factors { light[c] *= 1.0 - cover * (1.0 - factor) }
    }

    for c, share in light {
      edit level = scene.pixels[3 * i + c]
      level = u8((F64(level) * share).round().to_int_clamped(0, 255))
    }
  }

  scene
}

// The spots of these rashes need a larger size than a dot does.
pub const rash_healing = healing_up_to(24)

pub const sixteen = Rash { columns: 4, rows: 4, pitch: 10, outer: 7.0 }

// Returns a rash whose edges may run together, and skin of any complexion for it.
pub fn any_rash(seed: Int) -> (Rash, Scene) {
  var rng = random.new(seed)
  outer = 5 + rng.below(4)
  rash = Rash {
    columns: 2 + rng.below(3),
    rows: 2 + rng.below(3),
    pitch: (3 * outer).ceil_div(2) + rng.below(outer / 2 + 1),
    inner: rng.float(),
    outer: F64(outer),
  }

  (rash, Scene(110, 110, any_skin(edit rng)))
}
