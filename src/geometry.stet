// Points and contours. Coordinates are whole numbers, so every test on them is exact.

// This is a kilometer in micrometers, and small enough that a cross product fits in an Int.
const max_coordinate = 1_000_000_000

pub type Coordinate = Int where -max_coordinate <= it <= max_coordinate
pub data Point { x: Coordinate, y: Coordinate }
pub Point is Ordered  // from left to right, and then from bottom to top

// The corners of a closed path, in either direction. The last is joined to the first.
pub type Contour = List<Point> where it.size >= 3

// Returns none if there are too few corners. Drawing programs often repeat a point, or end on the
// first one, and such a repeat isn't a corner.
pub fn contour_through(take points: List<Point>) -> Contour? {
  points.dedup()
  if points.first() == points.last() { _ = points.pop() }
  Contour.of(points)
}

pub type Turn = left | straight | right

// Twice the triangle's area, which is positive if its corners go counterclockwise.
pub spec fn signed_area(a: Point, b: Point, c: Point) -> Int {
  opaque

  claim if c == a or c == b { result == 0 }

  a.x * (b.y - c.y) + b.x * (c.y - a.y) + c.x * (a.y - b.y)
}

// Which way a path from `a` to `b` has to turn to reach `c`.
pub fn turn(a: Point, b: Point, c: Point) -> Turn {
  claim never panics
  claim (result is :left) == (signed_area(a, b, c) > 0)
  claim (result is :right) == (signed_area(a, b, c) < 0)

  cross = (b.x - a.x) * (c.y - a.y) - (b.y - a.y) * (c.x - a.x)
  if cross > 0 { :left } else if cross < 0 { :right } else { :straight }
}
