// How long something small may be, in pixels, and still pass for a pore. That's a pixel more on a
// mark than beside one.

import ./noise { Noise }
import ./shape { Shape }

// What's longer is a thing of its own, which healing mustn't take.
pub const longest_on_a_mark = 4

// What's longer is a line that runs into the mark.
const longest_beside_a_mark = 3

// What may be a clump of grain can be that long for each pixel of the grain's width.
pub fn longest_clump_on_a_mark(noise: Noise) -> Int {
  (F32(longest_on_a_mark) * noise.clump).to_int_clamped(0, 255)
}

// So can anything beside a mark, or else it can be a quarter as long as the mark's core is wide.
pub fn longest_beside(core: Shape, noise: Noise) -> Int {
  max((F32(longest_beside_a_mark) * noise.clump).to_int_clamped(), core.bounds().width / 4)
}
