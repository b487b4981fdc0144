// A slow, plain version of the retouching, to check the fast one's arithmetic and indexes. It works
// in F64, sums each window straight from its pixels, and shares no code or constant with the
// library.

import random
import ../gentleskin { Settings }
import ../src/grain
import ../src/picture { Patch, Rgb }
import ./helpers/blotches { any_reds, mottled }
import ./helpers/colors { any_color, any_skin, blown, distance, pale, reddened }
import ./helpers/scene { Scene, box }

// Lightness, redness and yellowness.
type Parts = [F64; 3]

data Pixel { x: Int, y: Int, parts: Parts, weight: F64, purple: F64 = 0.0 }

data Line {
  slopes: Parts,
  offsets: Parts,
  mean_lightness: F64,
  weight: F64 = 0.0,
  total_purple: F64 = 0.0,
}

fn pixels_of(scene: Scene, weights: [u8]) -> List<Pixel> {
  List.filled_by(weights.size, i => {
    logs = List.filled_by(3, c => (F64(scene.pixels[3 * i + c]) + 4.0).ln())
    parts: Parts = [logs[0], logs[0] - logs[1], logs[1] - logs[2]]
    Pixel { x: i % scene.layout.width, y: i / scene.layout.width, parts, weight: F64(weights[i]) }
  })
}

// Up to 64 of the rows that some places are in, evenly spread.
fn measured_rows(places: [Int]) -> List<Int> {
  rows = Set.of(places).keys()
  List.filled_by(min(rows.size, 64), i => rows[i * rows.size / min(rows.size, 64)])
}

// The median redness of the skin whose red isn't 255, by weight.
fn usual_redness(scene: Scene, skin: [Pixel]) -> F64? {
  measured = measured_rows(skin.filter(pixel => pixel.weight > 0.0).map(pixel => pixel.y))
  values = skin.filter(pixel => measured.has(pixel.y)).map(pixel => {
    rgb = scene.at(pixel.x, pixel.y)
    (binned_parts_of(rgb)[1], if rgb.red < 255 { pixel.weight } else { 0.0 })
  })

  total = values.sum(((_, weight)) => weight)
  var seen = 0.0
  for (value, weight) in values.sorted_by(((value, _)) => value) {
    seen += weight
    if seen > 0.0 and seen >= total / 2.0 { return value }
  }

  none
}

// A red of 250 or more is raised until the pixel has the usual redness.
fn with_red_restored(scene: Scene, pixel: Pixel, usual: F64) -> Pixel {
  if scene.at(pixel.x, pixel.y).red < 250 or pixel.parts[1] >= usual { return pixel }
  green = pixel.parts[0] - pixel.parts[1]
  Pixel { ..pixel, parts: [green + usual, usual, pixel.parts[2]] }
}

fn mean(pixels: [Pixel], value: fn(Parts) -> F64) -> F64 {
  var total = 0.0, weight = 0.0
  for pixel in pixels {
    total += pixel.weight * value(pixel.parts)
    weight += pixel.weight
  }

  if weight > 0.0 { total / weight } else { 0.0 }
}

fn fit_line(pixels: [Pixel]) -> Line {
  center = mean(pixels, parts => parts[0])
  variance = mean(pixels, parts => (parts[0] - center).powi(2))
  var line = Line { slopes: [0.0; 3], offsets: [0.0; 3], mean_lightness: center }
  for pixel in pixels {
    line.weight += pixel.weight
    line.total_purple += pixel.weight * pixel.purple
  }

  for c in 0..3 {
    line.slopes[c] = mean(pixels, parts => (parts[0] - center) * parts[c]) / (variance + 0.01)
    line.offsets[c] = mean(pixels, parts => parts[c]) - line.slopes[c] * center
  }

  line
}

// The line of the window around each cell.
data Filter { size: Int, reach: Int, lines: Map<(Int, Int), Line> }

fn Filter.new(pixels: [Pixel], size: Int, reach: Int) -> Filter {
  var lines = Map<(Int, Int), Line>()
  for corner in pixels.filter(pixel => pixel.x % size == 0 and pixel.y % size == 0) {
    (x, y) = (corner.x / size, corner.y / size)
    lines[(x, y)] = fit_line(pixels.filter(pixel => {
      (pixel.x / size - x).abs() <= reach and (pixel.y / size - y).abs() <= reach
    }))
  }

  Filter { size, reach, lines }
}

// Averages the windows that cover some cells, each of which is given with its share. Returns the
// three parts, the mean lightness and the mean purple.
fn Filter.read(self, cells: [(Int, Int, F64)], lightness: F64) -> List<F64> {
  var totals = [0.0; 5], weight = 0.0
  for (cell_x, cell_y, share) in cells {
    for (x, y), line in @lines {
      if (x - cell_x).abs() > @reach or (y - cell_y).abs() > @reach { continue }
      for c in 0..3 {
        totals[c] += share * line.weight * (line.slopes[c] * lightness + line.offsets[c])
      }

      totals[3] += share * line.weight * line.mean_lightness
      totals[4] += share * line.total_purple
      weight += share * line.weight
    }
  }

  totals.map(total => total / weight)
}

// A cell's share of a pixel falls evenly to 0 at the center of the next cell.
fn shares(pixel: Int, pixel_count: Int, size: Int) -> List<(Int, F64)> {
  count = pixel_count.ceil_div(size)
  place = ((F64(pixel) + 0.5) / F64(size) - 0.5).clamp(0.0, F64(count - 1))
  List.filled_by(count, i => (i, 1.0 - (F64(i) - place).abs())).filter(((_, share)) => share > 0.0)
}

// Red, green and blue.
type Levels = [F64; 3]

// Averages the items that are within reach of one, as far as they're like it, to an eighth of a
// level.
fn without_grain(line: [Levels?], at: Int, reach: Int, edge: F64) -> Levels? {
  middle = try line[at]
  var totals = [0.0; 3], weights = 0.0
  for item in line[max(at - reach, 0)..min(at + reach + 1, line.size)] {
    other = item else continue
    var gap = 0.0
    for c in 0..3 { gap = max(gap, (other[c] - middle[c]).abs().floor()) }
    weight = (edge - gap).clamp(0.0, 8.0)
    weights += weight
    for c in 0..3 { totals[c] += weight * other[c] }
  }

  for edit total in totals { total = (8.0 * total / weights).round_half_even() / 8.0 }
  totals
}

fn levels_of_row(scene: Scene, y: Int, is_wanted: fn(Int) -> Bool) -> List<Levels?> {
  List.filled_by(scene.layout.width, x => {
    Rgb { red, green, blue } = scene.at(x, y)
    if is_wanted(y * scene.layout.width + x) { [F64(red), F64(green), F64(blue)] } else { none }
  })
}

// The median difference between places that are 4 apart, unless both are white.
fn median_gap(scene: Scene, places: [(Int, Int)], strays: [(Int, Int)]) -> F64? {
  rows = measured_rows(places.map(((_, y)) => y))
  wanted = Set.of(places).difference(Set.of(strays))
  var gaps = List<F64>()
  for (x, y) in wanted.filter(((_, y)) => rows.has(y)) {
    for other in [(x + 4, y), (x, y + 4)] {
      if not wanted.has(other) { continue }
      pair = [scene.at(x, y), scene.at(other.0, other.1)]
      if pair.any(rgb => min(rgb.red, rgb.green) < 255) {
        gaps.push(F64(distance(pair[0], pair[1])))
      }
    }
  }

  if gaps.is_empty() { none } else { quantile(gaps, 0.5) }
}

// Adds a pixel at each end in turn, as far as the picture goes, until there are enough.
fn at_least(enough: Int, start: Int, size: Int, limit: Int) -> List<Int> {
  var run = List.filled_by(size, i => start + i)
  for step in 0..enough {
    for next in [start + size + step, start - 1 - step] {
      if run.size < enough and 0 <= next < limit { run.push(next) }
    }
  }

  run.sorted()
}

// The unprotected pixels of a patch, once it's at least `side` each way.
fn places_of(scene: Scene, patch: Patch, side: Int) -> List<(Int, Int)> {
  columns = at_least(side, patch.x, patch.width, scene.layout.width)
  at_least(side, patch.y, patch.height, scene.layout.height)
    .flat_map(y => columns.map(x => (x, y)))
    .filter(((x, y)) => scene.protection[y * scene.layout.width + x] == 0)
}

// What a pixel is to its patch: on the thing that most of that is on, on it in a tinted light, or
// on something else.
type Role = alike | tinted | stray

// The parts of a color in F32. Roles are worked out in that, as the library's are, since in F64 a
// pixel that's right at a threshold can go the other way.
type Tone = [F32; 3]

fn tone_of(levels: [F32]) -> Tone {
  logs = levels.map(level => ((level + 4.0) / 259.0).ln())
  [logs[0], logs[0] - logs[1], logs[1] - logs[2]]
}

// A pixel of a patch, with its grain and without.
data Probe { rgb: Rgb, own: Tone, smooth: Tone }

// Averages a pixel with those of its patch that are within 2 pixels and twice the gap of it.
fn Probe.at(scene: Scene, places: Set<(Int, Int)>, x: Int, y: Int, gap: F64) -> Probe {
  own = scene.at(x, y)
  like = List
    .filled_by(25, i => (x - 2 + i % 5, y - 2 + i / 5))
    .filter(place => places.has(place))
    .map(place => scene.at(place.0, place.1))
    .filter(other => F64(distance(own, other)) <= 2.0 * gap)
  eighths = List.filled_by(3, c => {
    (8.0 * like.sum(other => F64(channels(other)[c])) / F64(like.size)).round()
  })

  Probe { rgb: own, own: tone_of(channels(own)), smooth: tone_of(eighths.map(it => F32(it / 8.0))) }
}

fn channels(rgb: Rgb) -> [F32; 3] { [F32(rgb.red), F32(rgb.green), F32(rgb.blue)] }

// The value that has one in n of the others below it.
fn nth_part(values: [F32], n: Int) -> F32 {
  values.sorted_by(value => value).get(values.size / n) else 0.0
}

fn apart(one: Tone, other: Tone) -> F32 {
  0.1 * (one[0] - other[0]).abs() + (one[1] - other[1]).abs() + (one[2] - other[2]).abs()
}

// The colors of one thing.
data Extent { middle: Tone = [0.0; 3], reach: Tone = [0.0; 3] }

fn Extent.of(probes: [Probe]) -> Extent {
  var extent = Extent {}
  for c in 0..3 {
    middle = nth_part(probes.map(probe => probe.smooth[c]), 2)
    spread = nth_part(probes.map(probe => (probe.smooth[c] - middle).abs()), 2)
    roughness = nth_part(probes.map(probe => (probe.own[c] - middle).abs()), 2)
    extent.middle[c] = middle
    extent.reach[c] = 0.01 + max(4.0 * spread, 2.0 * roughness)
  }

  extent
}

fn Extent.has(self, probe: Probe) -> Bool {
  every c in 0..3 { (probe.smooth[c] - @middle[c]).abs() <= @reach[c] }
}

// Of 16 probes from the half that's nearest the median, one has the tightest third around it. The
// extent starts as that third's, and four times becomes that of all the probes in it.
fn Extent.of_most(probes: [Probe]) -> Extent {
  median = Extent.of(probes).middle
  near = probes.sorted_by(probe => apart(probe.smooth, median))
  heart = List
      .filled_by(16, i => near[i * near.size / 32].smooth)
      .min_by(tone => nth_part(probes.map(probe => apart(probe.smooth, tone)), 3))
    else panic("there are 16")

  nearest = probes.sorted_by(probe => apart(probe.smooth, heart))
  var extent = Extent.of(nearest[..nearest.size.ceil_div(3)])
  for _ in 0..4 {
    extent = Extent.of(probes.filter(probe => extent.has(probe)))
  }

  extent
}

// Light and shade let the hue drift, the more the farther the lightness is from the middle.
fn Extent.role_of(self, probe: Probe) -> Role {
  off = List.filled_by(3, c => (probe.smooth[c] - @middle[c]).abs())
  if off[0] > max(@reach[0], 1.1) { return :stray }
  if off[1] > @reach[1] + min(0.15 * off[0], 0.08) { return :stray }
  if off[2] > @reach[2] + 0.15 * off[0] { return :stray }
  if probe.smooth[0] > @middle[0] and probe.smooth[1] < @middle[1] { return :alike }
  if off[1] > @reach[1] + 0.05 * off[0] { :tinted } else { :alike }
}

// The middles of up to 24 equal pieces of a run.
fn grid_of(run: [Int]) -> List<Int> {
  count = min(run.size, 24)
  List.filled_by(count, i => run[(2 * i + 1) * run.size / (2 * count)])
}

// The role of each unprotected pixel of a patch, once it's at least `side` each way.
fn roles_in(scene: Scene, patch: Patch, side: Int) -> Map<(Int, Int), Role> {
  columns = at_least(side, patch.x, patch.width, scene.layout.width)
  rows = at_least(side, patch.y, patch.height, scene.layout.height)
  area = box(columns[0], rows[0], columns.size, rows.size)
  gap = median_gap(scene, places_of(scene, area, 16), []) else 0.0
  places = Set.of(places_of(scene, area, 1))
  probes = Map.of(places.keys(), ((x, y)) => ((x, y), Probe.at(scene, places, x, y, gap)))
  on_grid = grid_of(rows).flat_map(y => grid_of(columns).filter_map(x => probes.get((x, y))))
  all_alike = Map.of(places.keys(), place => (place, Role.alike))
  if on_grid.is_empty() { return all_alike }

  // The patch is on one thing unless over an eighth of it is off that, by over five fourths of a
  // gap.
  extent = Extent.of_most(on_grid)
  inside = on_grid.filter(probe => extent.has(probe))
  usual = List.filled_by(3, c => nth_part(inside.map(probe => channels(probe.rgb)[c]), 2))
  others = on_grid.count(probe => {
    extent.role_of(probe) != :alike
      and any c in 0..3 { F64((channels(probe.rgb)[c] - usual[c]).abs()) > 1.25 * gap }
  })

  if 8 * others <= on_grid.size { return all_alike }
  Map.of(places.keys(), place => (place, extent.role_of(probes[place])))
}

// The places that have one of these roles.
fn places_as(roles: Map<(Int, Int), Role>, wanted: [Role]) -> List<(Int, Int)> {
  roles.keys().filter(place => wanted.has(roles[place]))
}

// A patch is skipped if it's wholly protected, or if more than half of the rest is blown.
fn used_patches(scene: Scene) -> List<Patch> {
  scene.patches.filter(
    patch => not (places_of(scene, patch, 1).is_empty() or scene.is_blown(patch))
  )
}

fn patch_gap(scene: Scene, patch: Patch) -> F64? {
  median_gap(scene, places_of(scene, patch, 16), places_as(roles_in(scene, patch, 1), [:stray]))
}

// The skin's gap, or the nearest patch's if they're all on one side of it.
fn skin_gap(scene: Scene, skin: [Pixel]) -> F64 {
  places = skin.filter(pixel => pixel.weight > 0.0).map(pixel => (pixel.x, pixel.y))
  overall = median_gap(scene, places, []) else 0.0
  gaps = used_patches(scene).filter_map(patch => patch_gap(scene, patch))
  if gaps.any(gap => gap <= overall) and gaps.any(gap => gap >= overall) { return overall }
  gaps.min_by(gap => (gap - overall).abs()) else overall
}

// The median redness and blueness of the least red patch, or of the least blue among those.
fn clear_color(scene: Scene) -> (F64, F64) {
  colors = used_patches(scene).map(patch => {
    places = places_as(roles_in(scene, patch, 8), [:alike])
    rows = measured_rows(places_of(scene, patch, 8).map(((_, y)) => y))
    logs = places.filter(((_, y)) => rows.has(y)).map(((x, y)) => logs_of(scene.at(x, y)))
    rednesses = logs.map(log => binned(log[0] - log[1]))
    bluenesses = logs.map(log => binned(-((log[0] - log[1]) + (log[1] - log[2]))))
    (quantile(rednesses, 0.5), quantile(bluenesses, 0.5))
  })

  colors.min_by(color => color) else panic("the call wasn't refused")
}

// Whether a pixel is in a thin gap, along its row or its column, in a highlight that's hardly skin.
// The highlight goes on for half the gap's width on each side.
fn is_crease(scene: Scene, skin: [Pixel], pixel: Pixel, radius: Int) -> Bool {
  row = (skin.filter(other => other.y == pixel.y), pixel.x)
  column = (skin.filter(other => other.x == pixel.x), pixel.y)
  [row, column].any(((line, at)) => {
    lit = line.map(other => {
      other.weight < 128.0
        and scene.at(other.x, other.y).red >= 250
        and scene.protection[other.y * scene.layout.width + other.x] == 0
    })

    start = 1 + (lit[..=at].find_last_where(it => it) else return false)
    end = at + (lit[at..].find(true) else return false)
    half = (end - start).ceil_div(2)
    not lit[at] and end - start <= max(radius / 4, 16) and every step in 0..half {
      lit.get(start - 1 - step) == true and lit.get(end + step) == true
    }
  })
}

fn plain_retouch(scene: Scene, settings: Settings) -> List<F64> {
  (width, height) = (scene.layout.width, scene.layout.height)
  radius = min(settings.radius, max(width, height))
  size = max(radius.ceil_div(16), 2)
  var levels = scene.pixels.map(level => F64(level))
  seen = pixels_of(scene, scene.skin())
  usual = usual_redness(scene, seen) else return levels
  skin = seen.map(pixel => with_red_restored(scene, pixel, usual))
  tones = Filter(skin, size, 1)
  surroundings = Filter(skin, size, radius.ceil_div(size))
  (clear_redness, clear_blueness) = clear_color(scene)
  calm = skin.map(pixel => {
    if pixel.weight == 0.0 { return pixel }
    (x, y) = (pixel.x / size, pixel.y / size)
    cell = skin.filter(other => other.x / size == x and other.y / size == y)
    lightness = mean(cell, parts => parts[0])
    redness = tones.read([(x, y, 1.0)], lightness)[1]
    excess = redness - surroundings.read([(x, y, 1.0)], lightness)[1]

    // A cell that's redder than the clear skin is purple as far as it's bluer too.
    bluer = max(mean(cell, parts => -parts[1] - parts[2]) - clear_blueness, 0.0)
    purple = bluer * ((redness - clear_redness - 0.002) / 0.003).clamp(0.0, 1.0)
    Pixel { ..pixel, weight: pixel.weight / (1.0 + (max(excess, 0.0) / 0.015).powi(2)), purple }
  })

  nearby_tones = Filter(calm, size, radius.ceil_div(size))
  heaviness = max(skin_gap(scene, skin) - 4.0, 0.0)
  fades = skin.map(pixel => pixel.weight > 0.0 and not is_crease(scene, skin, pixel, radius))
  for i, pixel in skin {
    if not fades[i] { continue }
    cells = shares(pixel.x, width, size).flat_map(((x, across)) => {
      shares(pixel.y, height, size).map(((y, down)) => (x, y, across * down))
    })

    tone = tones.read(cells, pixel.parts[0])
    nearby = nearby_tones.read(cells, pixel.parts[0])
    excess = tone[1] - nearby[1]
    unusual = excess - 0.6 * max(max(nearby[0] - tone[0] - 0.03, tone[3] - tone[0]), 0.0)
    if unusual <= 0.005 { continue }

    row = levels_of_row(scene, pixel.y, other => fades[other])
    smooth =
      without_grain(row, pixel.x, 2, min(14.0 + 2.0 * heaviness, 102.0)) else panic("this is skin")
    strength = F64(settings.strength) / 100.0 * pixel.weight / 255.0
    shift = unusual * min((unusual - 0.005) / 0.015, 1.0) * strength
    blue_ratio = (1.0 + (tone[2] - nearby[2]) / excess).clamp(-1.0, 1.0)
    green = (smooth[1] + 4.0) * shift.expm1()
    blue = (smooth[2] + 4.0) * (shift * blue_ratio).expm1()
    largest = max(green, blue.abs())
    var share = if largest > F64(settings.limit) { F64(settings.limit) / largest } else { 1.0 }
    if green > 0.0 {
      share = min(share, max(1.0 - strength * 0.6 * heaviness / green, 0.0))
    }

    // The average doesn't pass the nearby tone, and the pixel doesn't by more than 3 levels.
    // Heavy grain lowers the first limit and raises the second.
    for (red, from, allowance) in [
      (smooth[0], smooth[1], -0.6 * heaviness),
      (levels[3 * i], levels[3 * i + 1], 3.0 + 1.5 * heaviness),
    ] {
      highest = (red + 4.0) / nearby[1].exp() - 4.0 + allowance
      room = strength * max(highest - from, 0.0)
      if share * green > room { share = room / green }
    }

    // Blue stops by itself, 1 level past the clear skin's for the average, and 2 for the pixel.
    // Heavy grain moves those too.
    var blue_rise = share * blue
    for (red, from, allowance) in [
      (smooth[0], smooth[2], 1.0 - 0.6 * heaviness),
      (levels[3 * i], levels[3 * i + 2], 2.0 + 1.5 * heaviness),
    ] {
      highest = (red + 4.0) / (nearby[1] + nearby[2] + nearby[4]).exp() - 4.0 + allowance
      blue_rise = min(blue_rise, strength * max(highest - from, 0.0))
    }

    // It falls farther than green rises only until it's 2 levels under the clear skin's.
    lowest = (levels[3 * i] + 4.0) / (nearby[1] + nearby[2] + nearby[4]).exp() - 4.0 - 2.0
    blue_rise = max(blue_rise, min(lowest - levels[3 * i + 2], -share * green))

    levels[3 * i + 1] += share * green
    levels[3 * i + 2] += blue_rise
  }

  levels.map(level => level.clamp(0.0, 255.0))
}

// Rounding to a whole level accounts for a half, and F32 for the rest.
fn agrees(scene: Scene, settings: Settings) -> Bool {
  fast = scene.retouched(settings).pixels
  plain = plain_retouch(scene, settings)
  every i in 0..fast.size { F64(fast[i]).is_near(plain[i], 0.55) }
}

type Side = Int where 1 <= it <= 12
type Strength = Int where 0 <= it <= 100

test "the library agrees with the plain version on small pictures" (
  seed: Int,
  width: Side,
  height: Side,
  strength: Strength,
  limit: u8,
  radius: Side,
) {
  expect agrees(mottled(seed, width, height), Settings { strength, limit, radius })
}

type Grain = Int where 1 <= it <= 60

test "the library agrees with the plain version in heavy grain" (
  seed: Int,
  grain: Grain,
  radius: Side,
) {
  var scene = mottled(seed, 12, 9), rng = random.new(seed)
  scene.add_grain(edit rng, grain)
  expect agrees(scene, Settings { strength: 100, limit: 255, radius })
}

test "the library agrees with the plain version in a highlight" (
  seed: Int,
  brightness: u8,
  radius: Side,
) {
  var scene = mottled(seed, 12, 9)
  scene.light_round(8, 5, 3, 8, 1.0 + F64(brightness) / 500.0)
  scene.keep_a_sample()
  expect agrees(scene, Settings { strength: 100, limit: 255, radius })
}

test "the library agrees with the plain version on blotches of any width across a highlight" (
  seed: Int,
  radius: Side,
) {
  var rng = random.new(seed), scene = Scene(48, 4, pale.calm)
  scene.paint(box(4, 0, 44, 4), blown)
  scene.paint(box(6 + rng.below(12), 0, 1 + rng.below(20), 4), pale.flushed)
  scene.paint(box(4, 0, 44, 1), pale.calm)
  expect agrees(each(scene, scene.transposed()), Settings { strength: 100, limit: 255, radius })
}

test "the library agrees with the plain version where reds of different hues meet" (
  seed: Int,
  radius: Side,
) {
  var rng = random.new(seed)
  clear = any_skin(edit rng)
  var scene = any_reds(edit rng, clear, 24, 5)
  scene.add_grain(edit rng, each(0, 8))
  expect agrees(scene, Settings { strength: 80, limit: 255, radius })
}

test "the library agrees with the plain version in larger cells that don't divide the picture" {
  (width, height) = each((53, 10), (10, 53))
  scene = mottled(each(0..3), width, height)
  settings = Settings { strength: 100, limit: 20, radius: each(35, 50) }
  expect agrees(scene, settings) and scene.retouched(settings) != scene
}

test "the library agrees with the plain version at a camera's radiuses" {
  (width, height) = each((700, 2), (2, 700))
  scene = mottled(1, width, height)
  settings = Settings { strength: 100, limit: 40, radius: each(210, 600) }
  expect agrees(scene, settings) and scene.retouched(settings) != scene
}

test "the library agrees with the plain version on a very large change" {
  expect agrees(mottled(134, 6, 5), Settings { strength: 99, limit: 73, radius: 3 })
}

fn parts_of(levels: Levels) -> Parts {
  logs = levels.map(level => ((level + 4.0) / 259.0).ln())
  [logs[0], logs[0] - logs[1], logs[1] - logs[2]]
}

// The color of each unprotected pixel, averaged down its column and then along its row.
fn judged_colors(scene: Scene, is_coarse: Bool) -> List<Parts?> {
  edge = if is_coarse { 30.0 } else { 14.0 }
  (width, height) = (scene.layout.width, scene.layout.height)
  rows = List.filled_by(height, y => levels_of_row(scene, y, i => scene.protection[i] == 0))
  columns = List.filled_by(width, x => rows.map(row => row[x]))
  var colors = List<Parts?>()
  for y in 0..height {
    line = columns.map(column => without_grain(column, y, 8, edge))
    for x in 0..width { colors.push(without_grain(line, x, 8, edge).map(parts_of)) }
  }

  colors
}

type LongSide = Int where 1 <= it <= 30

test "the colors that skin is judged by agree with a plain average" (
  seed: Int,
  width: LongSide,
  height: LongSide,
  cut: u8,
) {
  is_coarse = each(false, true)
  scene = mottled(seed, width, height)
  middle = cut % (height + 1)
  colors = grain.wide_average(scene.photo(), 0, middle, is_coarse)
    + grain.wide_average(scene.photo(), middle, height, is_coarse)

  for i, average in judged_colors(scene, is_coarse) {
    parts = average else continue
    expect F64(colors[i].lightness).is_near(parts[0], 0.00001)
    expect F64(colors[i].redness).is_near(parts[1], 0.00001)
    expect F64(colors[i].yellowness).is_near(parts[2], 0.00001)
  }
}

// A sample's colors are rounded to 256ths. This works in F32 too, since in
// F64 a color that's halfway between two can go the other way.
fn binned_parts_of(rgb: Rgb) -> Parts {
  logs = logs_of(rgb)
  [binned(logs[0]), binned(logs[0] - logs[1]), binned(logs[1] - logs[2])]
}

fn logs_of(rgb: Rgb) -> List<F32> {
  [rgb.red, rgb.green, rgb.blue].map(level => ((F32(level) + 4.0) / 259.0).ln())
}

fn binned(part: F32) -> F64 { F64((256.0 * part + 1280.0).round() - 1280.0) / 256.0 }

// The least value that has this share of them at or below it.
fn quantile(values: [F64], share: F64) -> F64 {
  rank = (share * F64(values.size)).ceil().to_int() else panic("this is a count")
  values.sorted_by(value => value)[rank - 1]
}

// Each pixel's weight as skin, from 0 to 255.
fn plain_skin(scene: Scene) -> List<F64> {
  reaches = [(1.2, 0.7), (0.07, 0.34), (0.15, 0.15)]
  var weights = List.filled(scene.protection.size, 0.0)
  for patch in used_patches(scene) {
    is_coarse = (patch_gap(scene, patch) else 0.0) > 8.0
    roles = roles_in(scene, patch, if is_coarse { 3 } else { 1 })
    quartiles = List.filled_by(3, c => {
      // Tinted light or shade only counts toward the lightness.
      places = places_as(roles, if c == 0 { [:alike, :tinted] } else { [:alike] })
      values = places.map(((x, y)) => binned_parts_of(scene.at(x, y))[c])
      [0.25, 0.5, 0.75].map(share => quantile(values, share))
    })

    for i, color in judged_colors(scene, is_coarse) {
      parts = color else continue
      var squares = 0.0
      for c, (below, above) in reaches {
        offset = parts[c] - quartiles[c][1]
        spread = quartiles[c][2] - quartiles[c][0]
        squares += (offset / (1.5 * spread + if offset < 0.0 { below } else { above })).powi(2)
      }

      weights[i] = max(weights[i], min(510.0 * (1.0 - squares), 255.0))
    }
  }

  weights
}

// Rounding down accounts for 1, and F32 for the rest.
fn has_plain_skin(scene: Scene) -> Bool {
  plain = plain_skin(scene)
  fast = scene.skin()
  every i in 0..fast.size { F64(fast[i]).is_near(plain[i] - 0.5, 0.55) }
}

test "the skin map agrees with a plain version, on any color and with any patches" (
  seed: Int,
  width: LongSide,
  height: LongSide,
) {
  // Two pictures in three are taller than one of the library's bands of rows.
  var rng = random.new(seed), scene = mottled(seed, width, 3 * height)
  inner = rng.below(10)
  scene.paint_round(rng.below(width), rng.below(3 * height), inner, inner + 20, any_color(edit rng))
  for _ in 0..rng.below(5) {
    (x, y) = (rng.below(width), rng.below(3 * height))
    scene.patches.push(box(x, y, 1 + rng.below(width - x), 1 + rng.below(min(3 * height - y, 9))))
  }

  // With grain of 6 or 7, some patches count as coarse and some don't.
  scene.add_grain(edit rng, each(0, 6 + rng.below(2), 16))
  expect has_plain_skin(scene)
}

type PatchSide = Int where 1 <= it <= 20

// A blotch beside a patch that's all on clear skin.
fn sampled_on_one_thing(seed: Int, width: Int, height: Int, grain: Int) -> Scene {
  var rng = random.new(seed)
  clear = any_skin(edit rng)
  var scene = Scene { ..Scene(28, 20, clear), patches: [box(0, 0, width, height)] }
  scene.paint(box(22, 6, 6, 8), reddened(clear, 1 + rng.below(30)))
  scene.add_grain(edit rng, grain)
  scene
}

fn measured_pixels(scene: Scene) -> Int {
  places_as(roles_in(scene, scene.patches[0], 1), [:alike]).size
}

// The drawing says what's right here, so the two versions can't share a mistake about strays.
test "a patch that's drawn on one thing is measured on all of its pixels" (
  seed: Int,
  width: PatchSide,
  height: PatchSide,
  grain: Grain,
) {
  levels = each(0, grain)
  scene = sampled_on_one_thing(seed, width, height, levels)
  expect has_plain_skin(scene)

  // In a patch of a few pixels, chance can make heavy grain look like a second thing.
  if levels == 0 or min(width, height) >= 8 { expect measured_pixels(scene) == width * height }
}

test "the skin map agrees with a plain version where heavy grain splits a thin patch" {
  scene = sampled_on_one_thing(3, 11, 1, 37)
  expect measured_pixels(scene) == 7 and has_plain_skin(scene)
}
