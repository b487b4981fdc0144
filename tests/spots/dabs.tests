// A spot that's dabbed comes out as at a spot size of 0, whatever is healed beside it.

import math { pi }
import random
import ../../gentleskin { Settings }
import ../helpers/checks { expect_unhealed }
import ../helpers/colors { distance, pale, rgb }
import ../helpers/rashes { Rash, any_rash, rash_healing, sixteen }
import ../helpers/scene { Scene, box }
import ../helpers/spots { Blemish, any_cheek, any_spot, pale_skin, round_spot, spot_factors }

// Dabs a pixel, and expects all within a radius of it to be left. Returns the dabbed picture.
fn expect_to_be_left(take scene: Scene, dab: (Int, Int), radius: Int, feather: Int = 0) -> Scene {
  var before = scene
  before.protect(box(dab.0, dab.1, 1, 1))
  expect_unhealed(before, Settings { ..rash_healing, feather }, (x, y) => {
    (x - dab.0).pow(2) + (y - dab.1).pow(2) <= radius.pow(2)
  })

  before
}

test "one dab anywhere on a spot keeps it from being listed" (seed: Int) {
  var rng = random.new(seed)
  spot = any_spot(edit rng, 36, 36, 24)
  var scene = spot.on(any_cheek(edit rng))
  places = List.filled_by(72 * 72, i => i).filter(i => spot.cover(i % 72, i / 72) >= 0.3)
  scene.protection[places[rng.below(places.size)]] = 1
  expect scene.spots(each(27, 60)) == []
}

test "a dabbed spot isn't partly healed with its neighbor" {
  pair = Rash { ..sixteen, x: 70, y: 80, columns: 2, rows: 1, pitch: 12 }
  before = expect_to_be_left(pair.on(pale_skin()), (70, 80), 4)
  expect before.retouched(rash_healing).at(74, 80) == rgb(230, 190, 177)
}

test "a dabbed spot isn't partly healed with its rash, and the rest of that still heals" {
  before = expect_to_be_left(sixteen.on(pale_skin()), (50, 50), 3)
  (after, boxes) = (before.retouched(rash_healing), before.spots(24))
  expect after.at(52, 48) == rgb(227, 180, 169)
  for k in 0..16 {
    (x, y) = (50 + k % 4 * 10, 50 + k / 4 * 10)
    if max(x, y) < 70 { continue }
    expect boxes.any(area => (area.x + area.width / 2, area.y + area.height / 2) == (x, y))
    expect distance(after.at(x, y), pale.calm) <= 3
  }
}

test "with a feather, a dabbed spot and the two that run into it are left, and the rest heal" {
  before = expect_to_be_left(sixteen.on(pale_skin()), (50, 50), 3, feather: 20)
  after = before.retouched(Settings { ..rash_healing, feather: 20 })
  expect after.at(52, 48) == rgb(227, 167, 159)
  middles = before.spots(24).map(area => (area.x + area.width / 2, area.y + area.height / 2))
  expect middles.size == 13
  for k in 0..16 {
    (x, y) = (50 + k % 4 * 10, 50 + k / 4 * 10)
    if [(50, 50), (60, 50), (50, 60)].has((x, y)) { continue }
    expect middles.has((x, y)) and distance(after.at(x, y), pale.calm) <= 3
  }
}

test "a wide dab doesn't keep the spots that its own doesn't touch" {
  var before = Rash { columns: 4, rows: 4, pitch: 9, inner: 0.5, outer: 5.0 }.on(pale_skin())
  before.protect(box(66, 75, 5, 5))
  after = before.retouched(rash_healing)
  for k in 0..16 {
    (x, y) = (50 + k % 4 * 9, 50 + k / 4 * 9)
    expect (x - 68).abs() + (y - 77).abs() <= 9 or distance(after.at(x, y), pale.calm) <= 3
  }
}

// A round spot that's whole out to `inner` from its center, and gone at `outer`.
fn soft_spot(x: F64, y: F64, inner: F64, outer: F64, factors: [F64; 3]) -> Blemish {
  across = inner + outer
  Blemish { ..round_spot(x, y, across, (outer - inner) / across), factors }
}

// Dabs the first spot near its middle. Wherever no listed spot reaches, the others have to come out
// as at a spot size of 0. Each listed one has to heal, and so does each that's away from the first.
fn expect_whole_or_healed(edit rng: random.Rng, clear: Scene, spots: [Blemish]) {
  var before = clear
  for spot in spots { before = spot.on(before) }
  dabbed = spots[0]
  (x, y) = (whole(dabbed.x) + rng.below(3) - 1, whole(dabbed.y) + rng.below(3) - 1)
  before.protect(box(x, y, 1, 1))

  (after, boxes) = (before.retouched(rash_healing), before.spots(24))
  listed = spots.filter(spot => boxes.any(area => {
    spot.cover(area.x + area.width / 2, area.y + area.height / 2) > 0.6
  }))

  expect not listed.has(dabbed)
  for spot in spots {
    reach = (spot.length + dabbed.length) / 2.0 * (1.0 + max(spot.softness, dabbed.softness))
    expect listed.has(spot) or (spot.x - dabbed.x).hypot(spot.y - dabbed.y) <= reach + 1.0
  }

  for spot in listed {
    expect distance(after.at(whole(spot.x), whole(spot.y)), clear.at(0, 0)) <= 3
  }

  expect_unhealed(before, rash_healing, (at_x, at_y) => {
    before.at(at_x, at_y) != clear.at(0, 0)
      and spots.any(spot => spot.cover(at_x, at_y) >= 0.25)
      and listed.all(spot => spot.cover(at_x, at_y) == 0.0)
  })
}

fn whole(place: F64) -> Int { place.round().to_int_clamped(0, 200) }

test "any dabbed spot stays whole beside any other, however deep or large each is" (seed: Int) {
  var rng = random.new(seed), spots = List<Blemish>()
  (clear, angle) = (any_cheek(edit rng), 2.0 * pi * rng.float())
  outers = List.filled_by(2, _ => 5.0 + 7.0 * rng.float())
  apart = outers.sum() * (0.8 + 0.2 * rng.float())
  for k, outer in outers {
    (far, green) = (apart * (F64(k) - 0.5), 0.6 + 0.2 * rng.float())
    (x, y) = (36.0 + far * angle.cos(), 38.0 + far * angle.sin())
    spots.push(soft_spot(x, y, 0.4 * outer * rng.float(), outer, [0.92, green, green + 0.03]))
  }

  expect_whole_or_healed(edit rng, clear, spots)
}

test "any dabbed spot of any rash stays whole, and the rest of that heals" (seed: Int) {
  var rng = random.new(seed)
  (rash, clear) = any_rash(seed)
  var spots = List.filled_by(rash.columns * rash.rows, k => {
    (x, y) = (rash.x + k % rash.columns * rash.pitch, rash.y + k / rash.columns * rash.pitch)
    soft_spot(F64(x), F64(y), rash.inner, rash.outer, spot_factors)
  })

  rng.shuffle(edit spots)
  expect_whole_or_healed(edit rng, clear, spots)
}
