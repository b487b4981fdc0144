test moved {
  100, 5, 10   => 105
  100, 50, 10  => 110
  100, -50, 10 => 90
  100, 50, 0   => 100
  250, 10, 255 => 255
  3, -10, 255  => 0
}

test "a change goes to the right channels of skin pixels only" {
  change = Change { green: 20, blue: -3 }
  var row = List.filled(8, u8(100))
  apply(edit row, :bgra, [0, 1], [change, change], 10)
  expect row == [100, 100, 100, 100, 97, 110, 100, 100]
}

test "a repair starts from the picture that was passed, and goes to skin in its box only" {
  layout = Layout { width: 3, height: 1, stride: 9, format: :bgr }
  repairs = List<Repair?>.filled(2, Repair { red: 5, green: 20, blue: -3 })
  var pixels = List.filled(9, u8(108))
  box = Patch { x: 0, y: 0, width: 2, height: 1 }
  repair(edit pixels, List.filled(9, u8(100)), layout, [0, 1, 1], box, repairs, 10)
  expect pixels == [108, 108, 108, 97, 110, 105, 108, 108, 108]
}

test between {
  100, 200, 0    => 100
  100, 200, 1024 => 125
  200, 100, 1024 => 175
  0, 255, 4096   => 255
  10, 11, 2047   => 10
}
