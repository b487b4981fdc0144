// Checks that unprotected skin surrounds a mark, and tells its own pixels from what's beside it.

import ../picture { Patch }
import ../view { View }
import ./dabs
import ./details
import ./edge { Edge, is_on_another }
import ./flush { Gauge }
import ./levels { levels_at }
import ./outline { Mark }
import ./palette { Palette, odd_deviations }
import ./pores
import ./shape { Point, Shape }

// A spot's red is at least three quarters of the skin's. These allow for rounding.
const min_red: F32 = 0.735
const min_red_of_a_pixel: F32 = 0.72

// A spot's own pixels, which all lie in its body.
pub data Extent { body: Shape, own: List<Point>, palette: Palette }

// Returns none unless the mark is bright enough for a spot, has nothing on it that has to stay, and
// touches nothing but skin, or spots of up to this size.
pub fn extent_of(gauge: Gauge, mark: Mark, size: u8) -> Extent? {
  view = gauge.view
  Edge { palette, seen, body } = try Edge.of(gauge, mark)
  if touches_border(view, body.bounds()) or 1.0 + palette.tint[0] < min_red { return none }

  // In a rash, the body reaches onto the next spot, and a dab on that says nothing of this one.
  soft = dabs.without_next_marks(view, mark, palette, body.without(mark.core))
  rim = dabs.without_next_marks(view, mark, palette, body.grown(view).without(body))
  if 2 * rim.count(point => may_surround(view, palette, point)) < rim.size { return none }

  var own = mark.core.points()
  if (own + soft + rim).any(point => is_barred(view, palette, point)) { return none }

  // The edge may be too red to be skin, and the core may have a white head.
  if soft.any(point => is_cloth(gauge, mark, palette, point)) { return none }

  if touches_anything(gauge, mark, palette, body, rim, size) { return none }
  own.append(seen.without(mark.core).filter(point => not is_on_another(gauge, mark, point)))
  own.append(body.without(seen).filter(point => may_be_edge(view, palette, point)))
  if details.would_be_lost(gauge, mark, palette, body, own) { return none }
  Extent { body, own, palette }
}

// If what's right around a mark is paler than its palette's skin, that was read from something
// else.
inline fn may_surround(view: View, palette: Palette, point: Point) -> Bool {
  view.is_skin(point.x, point.y)
    and palette.depth(view, point) is some(depth)
    and depth >= -palette.tolerance
}

// Whether a pixel could be skin with the last of the spot's edge on it. Only grain can hide that
// altogether.
inline fn may_be_edge(view: View, palette: Palette, point: Point) -> Bool {
  depth = palette.depth(view, point) else return false
  if palette.is_clear(view, point) { return depth > 0.5 or not palette.is_smooth() }
  depth <= 2.0 * palette.tolerance and palette.is_tinted(view, point)
}

// Whether a spot touches more than skin, a pore or another spot. Where its edge runs into that of a
// shadow or of lips, no pixel can be told to be its own.
fn touches_anything(
  gauge: Gauge,
  mark: Mark,
  palette: Palette,
  spot: Shape,
  rim: [Point],
  size: u8,
) -> Bool {
  view = gauge.view
  near = spot.grown(view)
  longest_pore = pores.longest_beside(mark.core, gauge.noise)
  var neighbors = List<Shape>()
  for point in rim {
    if is_obstacle(view, palette, near, point, longest_pore) { return true }
    if not palette.is_tinted(view, point) { continue }
    match edge.ahead(gauge, mark, palette, point) {
      :ends | :stays => {}
      :hits(other) => {
        if dabs.is_on_next_mark(view, mark, palette, other) { continue }
        if is_obstacle(view, palette, near, other, longest_pore) { return true }
      }
      :meets(other) => {
        if neighbors.any(neighbor => neighbor.has(other)) { continue }

        // A deeper spot is wider than its size at this one's level.
        neighbors.push(
          Shape.flooded(view, other, 2 * Int(size), next => {
            not spot.has(next) and is_on_another(gauge, mark, next)
          }) else return true
        )
      }
    }
  }

  false
}

fn touches_border(view: View, area: Patch) -> Bool {
  require shape.is_modest(area)

  area.x == 0
    or area.y == 0
    or area.width == view.layout.width - area.x
    or area.height == view.layout.height - area.y
}

// Whether a pixel is protected, or as dark as a lash or a mole.
inline fn is_barred(view: View, palette: Palette, point: Point) -> Bool {
  levels = levels_at(view, point) else return true
  levels[0] < min_red_of_a_pixel * palette.skin.at(point)[0] - odd_deviations * palette.grain_levels
}

inline fn is_cloth(gauge: Gauge, mark: Mark, palette: Palette, point: Point) -> Bool {
  not gauge.view.is_skin(point.x, point.y)
    and not gauge.is_redder(point, mark.skin)
    and palette.kind(gauge.view, point) is :foreign
}

// Healing would break a crease, a pale lash or a shadow's edge that runs into the spot.
fn is_obstacle(view: View, palette: Palette, spot: Shape, start: Point, longest_pore: Int) -> Bool {
  kind = palette.kind(view, start)
  if kind is :plain | :foreign { return kind is :foreign }
  Shape.flooded(view, start, longest_pore, point => {
    not spot.has(point) and palette.kind(view, point) is not :plain
  }) is none
}
