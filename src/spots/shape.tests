import ../picture { Layout }

const blank = List<u8>.filled(3 * 81, 0)

fn blank_view() -> View {
  layout = Layout { width: 9, height: 9, stride: 27, format: :rgb }
  View { pixels: blank, layout, protection: blank[..81], weights: blank[..81] }
}

fn block(width: Int, height: Int) -> List<Point> {
  List.filled_by(width * height, i => Point { x: i % width, y: i / width })
}

test "a flood takes what's joined, fills its holes, and gives up at its size" {
  is_wanted = [
    Point { x: 2, y: 2 },
    Point { x: 3, y: 1 },
    Point { x: 4, y: 2 },
    Point { x: 7, y: 2 },
  ]
  shape = Shape.flooded(blank_view(), is_wanted[0], 3, point => is_wanted.has(point))
  expect shape?.bounds() == Patch { x: 2, y: 1, width: 3, height: 2 }
  expect shape?.has(Point { x: 3, y: 2 }) == true
  expect Shape.flooded(blank_view(), is_wanted[0], 2, point => is_wanted.has(point)) is none
}

test "rings stay about round, and stop at the picture's edge" {
  var rings = Rings.around(Shape.of(Point { x: 4, y: 4 }))
  sizes = List.filled_by(7, _ => rings.next(blank_view()).size)
  expect sizes == [8, 12, 24, 24, 12, 0, 0]
}

test "a rectangle has its own sides" {
  (across, down) = (each(1..8), each(1..8))
  Proportions { length, width, .. } = Proportions.of(block(across, down))
  expect length.is_near(F32(max(across, down)), 0.001)
    and width.is_near(F32(min(across, down)), 0.001)
}

test "a shape around others fills what's between them" {
  (one, other) = (Shape.of(Point { x: 1, y: 1 }), Shape.of(Point { x: 5, y: 1 }))
  below = Shape.of(Point { x: 2, y: 4 })
  whole = Shape.around([below, one, other]) else panic("there are shapes")
  expect whole.bounds() == Patch { x: 1, y: 1, width: 5, height: 4 } and whole.points().size == 8
  expect whole.overlaps(Shape.of(Point { x: 3, y: 1 })) and not one.overlaps(other)
  expect Shape.around([]) is none
}

test "a line takes a pixel for each step, and stops short of its end" {
  line = Point { x: 4, y: 0 }.line_to(Point { x: 0, y: 2 })
  expect line.map(point => (point.x, point.y)) == [(4, 0), (3, 1), (2, 1), (1, 2)]
}
