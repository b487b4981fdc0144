test moved {
  100, 5, 10   => 105
  100, 50, 10  => 110
  100, -50, 10 => 90
  100, 50, 0   => 100
  250, 10, 255 => 255
  3, -10, 255  => 0
}

test "a change goes to the right channels of skin pixels only" {
  change = Change { green: 20, blue: -3 }
  var row = List.filled(8, u8(100))
  apply(edit row, :bgra, [0, 1], [change, change], 10)
  expect row == [100, 100, 100, 100, 97, 110, 100, 100]
}
