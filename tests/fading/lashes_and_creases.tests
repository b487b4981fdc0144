// Lashes and creases stay, whichever way they run. Each picture is drawn with and without its line,
// so what's expected comes from the drawing, and not from how the library works.

import math { pi }
import random
import ../../gentleskin { Settings }
import ../../src/picture { Rgb }
import ../helpers/blotches { squared }
import ../helpers/colors { any_skin, black, blend, distance, lash, pale, reddened, rgb, tan }
import ../helpers/scene { Scene, box }
import ../helpers/settings { full, usual }
import ../helpers/things { Thing }

type Kind = Thing where it is :lash | :crease
type Grain = Int where 0 <= it <= 3
type Radius = Int where 1 <= it <= 100

const side = 56

// An arc through the middle of the picture. It leaves `light` of the red that falls on it.
data Line { kind: Kind, angle: F64, bend: F64, half_width: F64, is_soft: Bool, light: F64 }

// Half of them run along a row, a column or a diagonal.
fn any_line(edit rng: random.Rng, kind: Kind) -> Line {
  is_regular = rng.below(2) == 0
  Line {
    kind,
    angle: pi * if is_regular { F64(rng.below(4)) / 4.0 } else { rng.float() },
    bend: if is_regular { 0.0 } else { 0.02 * rng.float() },
    half_width: 0.5 + 1.5 * rng.float(),
    is_soft: rng.below(2) == 0,
    light: if kind is :lash { 0.1 + 0.6 * rng.float() } else { 0.45 + 0.45 * rng.float() },
  }
}

// How much of a pixel the line covers, from 0 to 1.
fn Line.cover(self, x: Int, y: Int) -> F64 {
  (right, down) = (F64(x - side / 2), F64(y - side / 2))
  along = right * @angle.cos() + down * @angle.sin()
  across = (down * @angle.cos() - right * @angle.sin() - @bend * along * along).abs()
  if along.abs() > 20.0 { return 0.0 }
  if @is_soft { return max(1.0 - across / (2.0 * @half_width), 0.0) }
  if across <= @half_width { 1.0 } else { 0.0 }
}

// Returns the picture without the line and with it. They have the same grain.
fn drawn(scene: Scene, line: Line, seed: Int, grain: Int) -> (Scene, Scene) {
  var plain = copy scene, lined = copy scene
  for y in 0..side {
    for x in 0..side {
      color = scene.at(x, y)
      lined.paint(box(x, y, 1, 1), blend(color, line.kind.on(color, line.light), line.cover(x, y)))
    }
  }

  var rng = random.new(seed), same_rng = random.new(seed)
  plain.add_grain(edit rng, grain)
  lined.add_grain(edit same_rng, grain)
  (plain, lined)
}

// How much the line darkens one channel in all, within 9 pixels of the middle.
fn depth(plain: Scene, lined: Scene, line: Line, channel: Int) -> F64 {
  var total = 0.0
  for y in side / 2 - 9..=side / 2 + 9 {
    for x in side / 2 - 9..=side / 2 + 9 {
      pixel = box(x, y, 1, 1)
      total += line.cover(x, y) * (plain.mean(pixel, channel) - lined.mean(pixel, channel))
    }
  }

  total
}

fn clear_skin(color: Rgb) -> Scene {
  Scene { ..Scene(side, side, color), patches: [box(0, 0, side, 4)] }
}

test "any lash or crease on clear skin stays as it was" (
  seed: Int,
  kind: Kind,
  grain: Grain,
  radius: Radius,
) {
  var rng = random.new(seed)
  line = any_line(edit rng, kind)
  (plain, lined) = drawn(clear_skin(any_skin(edit rng)), line, seed, grain)
  after = lined.retouched(Settings { ..full, radius })
  for channel in 1..3 {
    expect depth(plain, after, line, channel) >= 0.8 * depth(plain, lined, line, channel)
  }

  for y in 0..side {
    for x in 0..side { expect distance(after.at(x, y), lined.at(x, y)) <= 1 + grain }
  }
}

// Clear skin that's lit in the middle, and curves away into shade, as a cheek does.
fn rounded_skin(color: Rgb) -> Scene {
  var scene = clear_skin(blend(color, black, 0.45))
  scene.paint_round(side / 2, side / 2, 4, side / 2, color)
  scene.patches.push(box(12, 12, 32, 32))
  scene
}

// Here a crease is about as dark as the shade nearby, and redder, so it's partly taken for a
// blotch.
test "on a steep curve, a crease keeps most of its depth" {
  grain = each(0, 3)
  kept = List.filled_by(60, seed => {
    var rng = random.new(seed)
    line = any_line(edit rng, :crease)
    (plain, lined) = drawn(rounded_skin(any_skin(edit rng)), line, seed, grain)
    after = lined.retouched(Settings { ..full, radius: 1 + seed })
    depth(plain, after, line, 1) / depth(plain, lined, line, 1)
  })

  expect kept.all(share => share >= 0.75)
  expect kept.sum() / 60.0 >= 0.94
}

fn blotchy_skin(edit rng: random.Rng, clear: Rgb) -> Scene {
  var scene = clear_skin(clear)
  scene.paint_round(side / 2, side / 2, 13, 16, reddened(clear, 10 + rng.below(6)))
  scene
}

test "any lash or crease across a blotch keeps its depth, and the blotch still fades" (
  seed: Int,
  kind: Kind,
  grain: Grain,
) {
  var rng = random.new(seed)
  clear = any_skin(edit rng)
  line = any_line(edit rng, kind)
  (plain, lined) = drawn(blotchy_skin(edit rng, clear), line, seed, grain)
  settings = Settings { ..full, radius: 30 + rng.below(30) }
  (plain_after, lined_after) = (plain.retouched(settings), lined.retouched(settings))

  // The skin gets brighter as it fades, so a line that stays dark gets deeper.
  for channel in 1..3 {
    kept = depth(plain_after, lined_after, line, channel) / depth(plain, lined, line, channel)
    expect 0.8 <= kept <= 1.7
  }

  middle = box(side / 2 - 9, side / 2 - 9, 19, 19)
  expect lined_after.mean(middle, 1) - lined.mean(middle, 1)
    >= (plain_after.mean(middle, 1) - plain.mean(middle, 1)) / 3.0
}

test "in heavy grain, lashes and creases across blotches keep their depth" {
  (kind, grain) = (each(Thing.lash, :crease), each(8, 16))
  kept = List.filled_by(30, seed => {
    var rng = random.new(seed)
    clear = any_skin(edit rng)
    line = any_line(edit rng, kind)
    (plain, lined) = drawn(blotchy_skin(edit rng, clear), line, seed, grain)
    depth(plain.retouched(), lined.retouched(), line, 1) / depth(plain, lined, line, 1)
  })

  expect kept.all(share => share >= 0.8)
  expect kept.sum() / 30.0 >= 0.97
}

test "pores keep their depth in a blotch, however they lie" (seed: Int) {
  var rng = random.new(seed)
  clear = any_skin(edit rng)
  blotch = reddened(clear, 10 + rng.below(6))
  pore = blend(blotch, black, 0.05 + 0.1 * rng.float())
  var before = clear_skin(clear)
  before.paint(box(13, 13, 30, 30), blotch)
  (across, down) = each((1, 1), (2, 1), (1, 2), (2, 2))
  for y in 20..36 by 4 {
    for x in 20..36 by 4 { before.paint(box(x, y, across, down), pore) }
  }

  after = before.retouched(Settings { ..full, radius: 50 })
  expect after.at(27, 27).green > blotch.green
  for (x, y) in [(27, 28), (28, 27)] {
    step = F64(after.at(x, y).green) - F64(after.at(28, 28).green)
    expect step.is_near(F64(blotch.green - pore.green), 1.0 + F64(blotch.green - pore.green) / 3.0)
  }
}

// The grain's averages go down the columns and then along the rows, or only along the rows.
test "a picture comes out nearly the same if its rows are its columns" (seed: Int, radius: Radius) {
  var rng = random.new(seed)
  clear = any_skin(edit rng)
  var scene = clear_skin(clear)
  scene.paint(box(12, 20, 30, 18), reddened(clear, 1 + rng.below(18)))
  (_, before) = drawn(scene, any_line(edit rng, each(Thing.lash, :crease)), seed, each(0, 3))
  settings = Settings { ..full, radius }
  after = before.retouched(settings)
  turned = before.transposed().retouched(settings).transposed()
  for y in 0..side - 3 by 2 {
    for x in 0..side - 3 by 2 {
      expect after.mean(box(x, y, 4, 4), 1).is_near(turned.mean(box(x, y, 4, 4), 1), 3.0)
    }
  }
}

test "a reddish crease keeps its depth and its color" {
  var scene = Scene(64, 48, tan.calm)
  scene.paint(box(0, 24, 64, each(1, 2, 4)), rgb(165, 110, 90))
  expect scene.skin_at(32, 24) == 255
  after = scene.retouched()
  for y in 0..48 { expect distance(after.at(32, y), scene.at(32, y)) <= 2 }
}

test "a blotch still fades right up to a lash" {
  var before = squared(pale.calm, pale.flushed)
  before.paint(box(40, 80, 80, 1), lash)
  skin = before.skin()
  after = before.retouched(usual)
  for x in 40..120 { expect skin[80 * 160 + x] == 0 and after.at(x, 80) == lash }
  expect after.at(80, 79).green >= 197
}

test "a lash across a blotch is untouched" {
  var scene = Scene(64, 48, tan.calm)
  scene.paint(box(22, 14, 20, 20), tan.flushed)
  scene.paint(box(10, 24, 44, 1), lash)
  after = scene.retouched()
  for x in 10..54 { expect after.at(x, 24) == lash }
  expect distance(after.at(32, 23), tan.calm) <= 4
}
