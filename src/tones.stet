// Separates the skin's color at two scales, by two guided filters. A small one gives the tone,
// which has the blotches but not the texture. A broad one gives the tone of the calm skin nearby.

import ./color { Color, ramp }
import ./guided { Cell, Extent, Fit, Grid, Sums }
import ./picture { Layout, Rgb }
import ./survey { Clear }

// The broad filter reaches at most this many cells, so a larger radius has larger cells and takes
// no longer. The small filter reaches one cell.
const cells_per_radius = 16
const min_cell_size = 2

// A cell that's this much redder than its surroundings counts half as much toward the nearby tone.
const half_calm_excess: F32 = 0.015

// A cell that's redder than the clear skin may be a blotch, however calm its surroundings make it
// look. Its blue is doubted more and more between these two amounts of extra redness.
const trusted_excess: F32 = 0.002
const doubted_excess: F32 = 0.005

pub type Tones {
  tone: Grid,
  nearby: Grid,
  cell_size: Extent,
  columns: List<Between>,
  usual_redness: F32,
}
  claim @nearby.has_shape_of(@tone)
  claim every column in @columns { column.is_within(@tone.columns) }

pub spec fn Tones.width(self) -> Int { @columns.size }

// Where a pixel lies among the cells' centers, along one axis.
type Between { before: Size, after: Size, share: F32 }

spec fn Between.is_within(self, cell_count: Int) -> Bool {
  @before < cell_count and @after < cell_count
}

// Only pixels that have a weight in `skin` count, so nothing else can tint the skin beside it.
pub fn Tones.of(
  pixels: [u8],
  layout: Layout,
  skin: [u8],
  usual_redness: F32,
  clear: Clear,
  radius: Extent,
) -> Tones {
  require layout.fits(pixels.size), skin.size == layout.width * layout.height
  claim result.width() == layout.width

  cell_size = max(radius.ceil_div(cells_per_radius), min_cell_size)
  reach = radius.ceil_div(cell_size)
  sums = gather(pixels, layout, skin, usual_redness, cell_size)
  tone = guided.filter(sums, 1)

  // The plain surroundings of a blotch are reddened by the blotch itself, so they only serve to
  // find the calm cells for a second try.
  calm = favor_calm(sums, tone, guided.filter(sums, reach), clear)
  columns = List.filled_by(layout.width, x => locate(x, cell_size, sums.columns))
  Tones { tone, nearby: guided.filter(calm, reach), cell_size, columns, usual_redness }
}

fn gather(pixels: [u8], layout: Layout, skin: [u8], usual_redness: F32, cell_size: Extent) -> Grid {
  require layout.fits(pixels.size), skin.size == layout.width * layout.height

  columns = layout.width.ceil_div(cell_size)
  Grid.build(columns, layout.height.ceil_div(cell_size), (cell_y, edit cells) => {
    top = cell_y * cell_size
    for y in top..min(top + cell_size, layout.height) {
      colors = color.of_row(layout.row(pixels, y), layout.format, layout.width, usual_redness)
      add_row(colors, skin.chunk(y, layout.width), cell_size, edit cells)
    }
  })
}

simd fn add_row(colors: [Color], skin: [u8], cell_size: Extent, edit cells: [Sums]) {
  require colors.size == skin.size

  var left: Size = 0
  for edit cell in cells {
    right = min(left + cell_size, skin.size)
    var total = guided.empty
    for x in left..right {
      total = guided.add(total, guided.sums_of(colors[x], F32(skin[x])))
    }

    cell = guided.add(cell, total)
    left = right
  }
}

// Returns the sums, with less weight for each cell whose tone is redder than its surroundings.
// Each cell's rider is its purple.
fn favor_calm(sums: Grid, tone: Grid, surroundings: Grid, clear: Clear) -> Grid {
  require tone.has_shape_of(sums), surroundings.has_shape_of(sums)
  claim result.has_shape_of(sums)

  Grid.build(sums.columns, sums.rows, (y, edit cells) => {
    sums_row = sums.row(y)
    tone_row = tone.row(y)
    surroundings_row = surroundings.row(y)
    for x, edit cell in cells {
      mean = guided.mean_color(sums_row[x]) else continue
      here = guided.predict(tone_row[x], mean.lightness) else continue
      around = guided.predict(surroundings_row[x], mean.lightness) else continue
      weighed = guided.scale(sums_row[x], calmness(here, around))
      cell = guided.with_rider(weighed, purple(mean, here, clear))
    }
  })
}

inline fn calmness(tone: Color, surroundings: Color) -> F32 {
  excess = max(tone.redness - surroundings.redness, 0.0) / half_calm_excess
  1.0 / (1.0 + excess * excess)
}

// How much bluer than the clear skin a cell is, if it's redder too. Skin that's only bluer is no
// blotch, and has none.
inline fn purple(mean: Color, tone: Color, clear: Clear) -> F32 {
  max(mean.blueness() - clear.blueness, 0.0)
    * ramp(tone.redness - clear.redness, trusted_excess, doubted_excess)
}

fn locate(pixel: Int, cell_size: Extent, cell_count: Extent) -> Between {
  position = max((F64(pixel) + 0.5) / F64(cell_size) - 0.5, 0.0)
  before = position.to_int_clamped(0, cell_count - 1)
  Between { before, after: min(before + 1, cell_count - 1), share: F32(position - F64(before)) }
}

inline fn blend(before: Cell, after: Cell, share: F32) -> Cell {
  guided.add(guided.scale(before, 1.0 - share), guided.scale(after, share))
}

// Both filters' fits along one row of pixels.
pub type Row { tone: List<Fit>, nearby: List<Fit>, columns: [Between], usual_redness: F32 }
  claim @nearby.size == @tone.size
  claim every column in @columns { column.is_within(@tone.size) }

pub spec fn Row.width(self) -> Int { @columns.size }

pub simd fn Tones.row(self, y: Int) -> Row {
  claim result.width() == @width()

  between = locate(y, @cell_size, @tone.rows)
  Row {
    tone: blend_rows(@tone, between),
    nearby: blend_rows(@nearby, between),
    columns: @columns,
    usual_redness: @usual_redness,
  }
}

inline fn blend_rows(grid: Grid, between: Between) -> List<Fit> {
  above = grid.row(between.before)
  below = grid.row(between.after)
  List.filled_by(grid.columns, x => blend(above[x], below[x], between.share))
}

// What the filters make of one pixel.
pub data Reading {
  tone: Color,
  nearby: Color,
  // How much darker the tone is than the skin just beside it. Both filters may keep a crease as an
  // edge, and then only this shows it.
  dip: F32,
  // The nearby tone's blueness, without what it owes to purple blotches.
  clear_blueness: F32,
}

// Reads the filters for a pixel that has these levels. Returns none if there's no skin around it.
pub inline fn Row.at(self, x: Int, rgb: Rgb) -> Reading? {
  proved require 0 <= x < @width()

  lightness = Color.of_skin(rgb, @usual_redness).lightness
  Between { before, after, share } = @columns[x]
  tone_fit = blend(@tone[before], @tone[after], share)
  tone = try guided.predict(tone_fit, lightness)
  nearby_fit = blend(@nearby[before], @nearby[after], share)
  nearby = try guided.predict(nearby_fit, lightness)
  Reading {
    tone,
    nearby,
    dip: guided.mean_rider(tone_fit) - tone.lightness,
    clear_blueness: nearby.blueness() - guided.mean_rider(nearby_fit),
  }
}
