// A group of pixels of any outline, which is kept as one run in each row. So it has no holes, and
// growing it only takes a step for each row.

import math { pi }
import ../picture { Patch }
import ../view { View }

pub data Point { x: Size, y: Size }

// Returns none for a place that no picture has.
pub inline fn Point.at(x: Int, y: Int) -> Point? { Point { x: try Size.of(x), y: try Size.of(y) } }

// Returns the pixels on a straight line from one point, up to just before another.
pub fn Point.line_to(self, to: Point) -> List<Point> {
  steps = max((to.x - @x).abs(), (to.y - @y).abs())
  List.filled_by(steps, step => {
    Point { x: along(@x, to.x, step, steps), y: along(@y, to.y, step, steps) }
  })
}

inline fn along(from: Size, to: Size, step: Size, steps: Size) -> Size {
  require step < steps

  Size((i128(from) * (steps - step) + i128(to) * step + steps / 2) / steps)
}

// The pixels of row y from `left` to `right`, with both of those.
data Run { y: Size, left: Size, right: Size }

// The runs are in order from the top, with no row left out.
pub type Shape { runs: List<Run> } where not runs.is_empty()

pub fn Shape.of(point: Point) -> Shape {
  Shape { runs: [Run { y: point.y, left: point.x, right: point.x }] }
}

// Returns one shape that has all of these, or none if there are none.
pub fn Shape.around(shapes: [Shape]) -> Shape? {
  runs = shapes.flat_map(shape => shape.runs).sorted_by(run => run.y)
  var whole = Shape { runs: [try runs.first()] }
  for run in runs {
    // Rows that none of them has are as wide as the next one.
    for y in min(whole.runs[whole.runs.size - 1].y + 1, run.y)..=run.y {
      for x in [run.left, run.right] { whole.add(Point { x, y }) }
    }
  }

  whole
}

// Returns the shape of the wanted pixels that are joined to `start`, or none if it would be more
// than `side` pixels either way.
pub fn Shape.flooded(view: View, start: Point, side: Int, is_wanted: fn(Point) -> Bool) -> Shape? {
  Shape.of(start).spread(view, side, is_wanted)
}

// The same, for the pixels that are joined to a whole shape.
pub fn Shape.spread(take self, view: View, side: Int, is_wanted: fn(Point) -> Bool) -> Shape? {
  var shape = self
  loop {
    joined = shape.grown(view).without(shape).filter(is_wanted)
    if joined.is_empty() { return shape }
    for point in joined {
      if not shape.has(point) { shape.add_cross(point, side, is_wanted) }
    }

    bounds = shape.bounds()
    if max(bounds.width, bounds.height) > side { return none }
  }
}

// Adds a point, and the wanted pixels in a straight line from it each way. A ring at a time, a
// flood would ask about the finished part of its outline again and again.
fn Shape.add_cross(edit self, middle: Point, most: Int, is_wanted: fn(Point) -> Bool) {
  @add(middle)
  for (right, down) in [(-1, 0), (1, 0), (0, -1), (0, 1)] {
    var point = middle
    for _ in 0..most {
      point = Point.at(point.x + right, point.y + down) else break
      if @has(point) or not is_wanted(point) { break }
      @add(point)
    }
  }
}

// The point has to be in one of the shape's rows, or next to one.
fn Shape.add(edit self, point: Point) {
  Point { x, y } = point
  if edit @runs.get(y - @runs[0].y) is some(run) {
    run.left = min(run.left, x)
    run.right = max(run.right, x)
  } else {
    @runs.insert(if y < @runs[0].y { 0 } else { @runs.size }, Run { y, left: x, right: x })
  }
}

inline fn Shape.run_in(self, y: Size) -> Run? { @runs.get(y - @runs[0].y) }

pub inline fn Shape.has(self, point: Point) -> Bool {
  @run_in(point.y) is some(run) and run.left <= point.x <= run.right
}

pub fn Shape.overlaps(self, other: Shape) -> Bool {
  @runs.any(run => {
    other.run_in(run.y) is some(beside) and beside.left <= run.right and run.left <= beside.right
  })
}

// Whether sums of an area's numbers can't overflow.
pub fn is_modest(area: Patch) -> Bool {
  0 <= min(area.x, area.y)
    and -(1 << 57) <= min(area.width, area.height)
    and max(max(area.x, area.y), max(area.width, area.height)) <= 1 << 57
}

pub fn Shape.bounds(self) -> Patch {
  claim is_modest(result)

  var left = @runs[0].left, right = @runs[0].right
  for run in @runs {
    left = min(left, run.left)
    right = max(right, run.right)
  }

  Patch { x: left, y: @runs[0].y, width: right - left + 1, height: @runs.size }
}

// The middle of its middle row.
pub fn Shape.middle(self) -> Point {
  Run { y, left, right } = @runs[@runs.size / 2]
  Point { x: (left + right) / 2, y }
}

pub fn Shape.points(self) -> List<Point> {
  var points = List<Point>()
  for Run { y, left, right } in @runs {
    for x in left..=right { points.push(Point { x, y }) }
  }

  points
}

// Returns the points that aren't in a shape that lies inside this one.
pub fn Shape.without(self, inner: Shape) -> List<Point> {
  var points = List<Point>()
  for Run { y, left, right } in @runs {
    if inner.run_in(y) is some(hole) {
      for x in left..hole.left { points.push(Point { x, y }) }
      for x in hole.right + 1..=right { points.push(Point { x, y }) }
    } else {
      for x in left..=right { points.push(Point { x, y }) }
    }
  }

  points
}

// Adds the pixels that touch the shape, as far as the picture goes.
pub fn Shape.grown(self, view: View, with_corners: Bool = true) -> Shape {
  (last_x, last_y) = (view.layout.width - 1, view.layout.height - 1)
  corner = if with_corners { 1 } else { 0 }
  var runs = List<Run>()
  for y in max(@runs[0].y - 1, 0)..=min(@runs[0].y + @runs.size, last_y) {
    var left = last_x, right = 0
    for step in -1..=1 {
      run = @runs.get(y + step - @runs[0].y) else continue
      reach = if step == 0 { 1 } else { corner }
      left = min(left, max(run.left - reach, 0))
      right = max(right, min(run.right + reach, last_x))
    }

    runs.push(Run { y, left, right })
  }

  if runs.is_empty() { self } else { Shape { runs } }
}

// Walks outward from a shape, a ring of pixels at a time.
pub type Rings { pub readonly inside: Shape, with_corners: Bool = true }

pub fn Rings.around(shape: Shape) -> Rings { Rings { inside: shape } }

// The first ring has every pixel that touches the shape. Every other ring leaves out the corners,
// so that they stay about round.
pub fn Rings.next(edit self, view: View) -> List<Point> {
  outer = @inside.grown(view, @with_corners)
  ring = outer.without(@inside)
  @inside = outer
  @with_corners = not @with_corners
  ring
}

// The sides of the rectangle that's spread as widely as some points are, at whatever angle.
pub data Proportions {
  length: F32,
  width: F32,
  // How much of their outline the points fill. That's 1 for an ellipse, and less for an arc.
  solidity: F32,
}

pub fn Proportions.of(points: [Point]) -> Proportions {
  count = F64(points.size)
  (mean_x, mean_y) = (points.sum(it => F64(it.x)) / count, points.sum(it => F64(it.y)) / count)

  // A pixel is a square, and has a variance of its own.
  var across = 1.0 / 12.0, down = 1.0 / 12.0, both = 0.0
  for point in points {
    (x, y) = (F64(point.x) - mean_x, F64(point.y) - mean_y)
    across += x * x / count
    down += y * y / count
    both += x * y / count
  }

  (middle, stretch) = ((across + down) / 2.0, ((across - down) / 2.0).hypot(both))
  (length, width) = ((12.0 * (middle + stretch)).sqrt(), (12.0 * (middle - stretch)).sqrt())
  Proportions {
    length: F32(length),
    width: F32(width),
    solidity: F32(count / (pi / 3.0 * length * width)),
  }
}

// The shape with this many rings around it.
pub fn Shape.with_rings(self, view: View, count: Int) -> Shape {
  var shape = self
  for ring in 0..count { shape = shape.grown(view, ring % 2 == 0) }
  shape
}
