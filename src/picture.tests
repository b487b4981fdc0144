const padded = Layout { width: 2, height: 3, stride: 8, format: :rgb }

test "the last row needs no padding" {
  expect padded.fits(24)
  expect padded.fits(22)
  expect not padded.fits(21)
}

test "rows can't overlap" {
  expect Layout { ..padded, format: :rgba }.fits(100)
  expect not Layout { ..padded, format: :rgba, stride: 7 }.fits(100)
}

test "an empty, negative or enormous layout doesn't fit" {
  bad = each(0, -1, Int.min_value(), 1 << 55, Int.max_value())
  expect not Layout { ..padded, width: bad }.fits(100)
  expect not Layout { ..padded, height: bad }.fits(100)
  expect not Layout { ..padded, stride: bad }.fits(100)
}

test "a patch has to have pixels, and lie inside the picture" {
  expect padded.contains(Patch { x: 0, y: 0, width: 2, height: 3 })
  expect padded.contains(Patch { x: 1, y: 2, width: 1, height: 1 })
  expect not padded.contains(Patch { x: 1, y: 0, width: 2, height: 1 })
  expect not padded.contains(Patch { x: 0, y: 1, width: 1, height: 3 })
  expect not padded.contains(Patch { x: -1, y: 0, width: 2, height: 1 })
  expect not padded.contains(Patch { x: 0, y: 0, width: 0, height: 1 })
  expect not padded.contains(Patch { x: 1, y: 1, width: Int.max_value(), height: 1 })
}

test "a pixel is read from its row, in its format's order" {
  pixels = List.filled_by(24, i => u8(i))
  row = padded.row(pixels, 1)
  expect row == [8, 9, 10, 11, 12, 13]
  expect Format.rgb.read(row, 1) == Rgb { red: 11, green: 12, blue: 13 }
  expect Format.bgr.read(row, 1) == Rgb { red: 13, green: 12, blue: 11 }
  expect Format.rgba.read(pixels, 1) == Rgb { red: 4, green: 5, blue: 6 }
  expect Format.bgra.read(pixels, 1) == Rgb { red: 6, green: 5, blue: 4 }
}
