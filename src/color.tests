test "gray is neither red nor yellow" {
  level = u8(each(0, 1, 128, 255))
  gray = Color.of(Rgb { red: level, green: level, blue: level })
  expect gray.redness == 0.0 and gray.yellowness == 0.0
}

test "shade changes the lightness, and hardly changes the rest" {
  lit = Color.of(Rgb { red: 220, green: 170, blue: 150 })
  shaded = Color.of(Rgb { red: 110, green: 85, blue: 75 })
  expect lit.lightness - shaded.lightness > 0.6
  expect (lit.redness - shaded.redness).abs() < 0.02
  expect (lit.yellowness - shaded.yellowness).abs() < 0.02
}

test "a ramp is level outside its ends" {
  expect [0.0, 1.0, 1.5, 3.0, 9.0].map(value => ramp(F32(value), 1.0, 3.0))
    == [0.0, 0.0, 0.25, 1.0, 1.0]
}

test "a step undoes a difference in redness" {
  flushed = Color.of(Rgb { red: 220, green: 100, blue: 90 })
  calm = Color.of(Rgb { red: 220, green: 190, blue: 90 })
  expect step(100 * steps_per_level, flushed.redness - calm.redness).is_near(90.0, 0.001)
}

test "a shortfall is how far green is from having a redness" {
  calm = Color.of(Rgb { red: 220, green: 190, blue: 90 })
  green = u8(each(100, 190, 200))
  shortfall = green_shortfall(FineRgb.of(Rgb { red: 220, green, blue: 90 }), calm.redness)
  expect shortfall.is_near(190.0 - F32(green), 0.001)
}
