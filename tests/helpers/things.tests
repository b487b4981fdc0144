// What a test may draw on skin, or beside it. Each test file lists those that suit it.

import ../../src/picture { Patch, Rgb }
import ./colors {
  ashen_cloth, bead, blend, blue_cloth, creased, dimmed, gray_cloth, lash, pink_cloth, reddened,
  rgb, rose_cloth, shaded, slate_cloth, white_cloth,
}
import ./scene { Scene, box }

pub type Thing =
  // Nothing is drawn, and the test protects the pixels.
  | mask
  // These hide the skin.
  | white_cloth
  | ashen_cloth
  | gray_cloth
  | blue_cloth
  | slate_cloth
  | rose_cloth
  | pink_cloth
  | bead
  | black_lash
  // These take their color from the complexion.
  | lit_skin
  | highlight
  | fair_hair
  | mole
  // These tint whatever is under them.
  | shadow
  | crease
  | red_crease
  | lash
  | lash_line
  | brown_hair
  | black_hair
  | lips
  | bright_lips
  | blotch
  | scratch
  | vein
  | freckle

// The color of a thing that lies on `under`, where the clear and lit skin is `skin`. Those that
// vary in depth leave `light` of the red, or a part of that.
pub fn Thing.over(self, under: Rgb, skin: Rgb, light: F64 = 1.0) -> Rgb {
  match self {
    :mask => under
    :white_cloth => white_cloth
    :ashen_cloth => ashen_cloth
    :gray_cloth => gray_cloth
    :blue_cloth => blue_cloth
    :slate_cloth => slate_cloth
    :rose_cloth => rose_cloth
    :pink_cloth => pink_cloth
    :bead => bead
    :black_lash => lash
    :lit_skin => skin
    :highlight => blend(skin, rgb(255, 255, 250), 0.7)
    :fair_hair => blend(skin, rgb(255, 250, 235), 0.6)
    :mole => dimmed(skin, [light, 0.98 * light, 0.75 * light])
    :shadow | :lash => shaded(under, light)
    :crease => creased(under, light)
    :red_crease => creased(under, light, 1.5)
    :lash_line => dimmed(under, [0.3, 0.29, 0.28])
    :brown_hair => dimmed(under, [0.7 * light, 0.6 * light, 0.5 * light])
    :black_hair => shaded(under, 0.15)
    :lips => dimmed(under, [0.9, 0.58, 0.66])
    :bright_lips => reddened(under, 40)
    :blotch => reddened(under, 12)
    :scratch => dimmed(under, [0.95, 0.8, 0.82])
    :vein => dimmed(under, [light, 0.97, 1.0])
    :freckle => dimmed(under, [light, 0.98 * light, 0.92 * light])
  }
}

// The same, on clear and lit skin.
pub fn Thing.on(self, skin: Rgb, light: F64 = 1.0) -> Rgb { @over(skin, skin, light) }

// Fills an area of a picture whose top left corner is clear skin.
pub fn Thing.draw(self, edit scene: Scene, area: Patch, light: F64 = 1.0) {
  if self is :mask { scene.protect(area) }
  skin = scene.at(0, 0)
  for y in area.y..area.y + area.height {
    for x in area.x..area.x + area.width {
      scene.paint(box(x, y, 1, 1), @over(scene.at(x, y), skin, light))
    }
  }
}
