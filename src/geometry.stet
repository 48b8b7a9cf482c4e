// Points and contours. Coordinates are whole numbers, so every test on them is exact.

// This is a kilometer in micrometers, and small enough that a cross product fits in an Int.
const max_coordinate = 1_000_000_000

pub type Coordinate = Int where -max_coordinate <= it <= max_coordinate
pub data Point { x: Coordinate, y: Coordinate }

// The corners of a closed path, in either direction. The last is joined to the first.
pub type Contour = List<Point> where it.size >= 3

// Returns none if there are too few corners. Drawing programs often repeat a point, or end on the
// first one, and such a repeat isn't a corner.
pub fn contour_through(take points: List<Point>) -> Contour? {
  points.dedup()
  if points.first() == points.last() { _ = points.pop() }
  Contour.of(points)
}
