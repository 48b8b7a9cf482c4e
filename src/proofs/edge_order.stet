// Why two edges that don't cross stay in order, for as long as the sweep's line meets both.
part of nesting

// When the leaning line reaches a point. A step in x outweighs any difference in y.
spec fn time_of(point: Point) -> Int { point.x * (1 << 31) + point.y }

spec fn Edge.duration(self) -> Int { time_of(@end) - time_of(@start) }

// This is positive for a point above the edge, and negative for one below it.
spec fn Edge.lift(self, point: Point) -> Int { signed_area(@start, @end, point) }

spec fn Edge.splits(self, other: Edge) -> Bool {
  @lift(other.start) < 0 < @lift(other.end) or @lift(other.end) < 0 < @lift(other.start)
}

spec fn cross(a: Edge, b: Edge) -> Bool { a.splits(b) and b.splits(a) }

spec fn in_order_at(lower: Edge, upper: Edge, point: Point) -> Bool {
  (upper.lift(point) <= 0 or lower.lift(point) > 0)
    and (lower.lift(point) >= 0 or upper.lift(point) < 0)
}

spec fn stay_in_order(lower: Edge, upper: Edge, now: Int) -> Bool {
  every point: Point {
    if now < time_of(point) <= min(time_of(lower.end), time_of(upper.end)) {
      in_order_at(lower, upper, point)
    }
  }
}

// A multiple of how far `upper` is above `lower` when the line reaches the point.
spec fn gap(lower: Edge, upper: Edge, point: Point) -> Int {
  opaque

  upper.duration() * lower.lift(point) - lower.duration() * upper.lift(point)
}

spec fn gap_rate(lower: Edge, upper: Edge) -> Int {
  opaque

  (lower.end.x - lower.start.x) * (upper.end.y - upper.start.y)
    - (lower.end.y - lower.start.y) * (upper.end.x - upper.start.x)
}

// The gap changes at a steady rate.
proof fn gap_is_steady(lower: Edge, upper: Edge, first: Point, second: Point) {
  require time_of(first) <= time_of(second)

  spec change = gap(lower, upper, second) - gap(lower, upper, first)
  claim if gap_rate(lower, upper) <= 0 { change <= 0 }
  claim if gap_rate(lower, upper) > 0 and time_of(first) < time_of(second) { change > 0 }

  prove change == gap_rate(lower, upper) * (time_of(second) - time_of(first))
}

proof fn gap_sign(lower: Edge, upper: Edge, point: Point) {
  require lower.duration() > 0 and upper.duration() > 0

  spec (over_lower, over_upper) = (lower.lift(point), upper.lift(point))
  claim if over_lower >= 0 >= over_upper and over_lower != over_upper {
    gap(lower, upper, point) > 0
  }

  claim if over_lower <= 0 <= over_upper and over_lower != over_upper {
    gap(lower, upper, point) < 0
  }

  claim if over_lower == 0 and over_upper == 0 { gap(lower, upper, point) == 0 }
}

// If the gap is open here and later closes, then it's open at both starts and closed at both ends,
// and so the edges cross.
proof fn neighbors_stay_in_order(lower: Edge, upper: Edge, here: Point) {
  require time_of(lower.start) <= time_of(here) < time_of(lower.end)
  require time_of(upper.start) <= time_of(here) < time_of(upper.end)
  require lower.lift(here) >= 0 >= upper.lift(here) and lower.lift(here) != upper.lift(here)
  require not cross(lower, upper)
  claim stay_in_order(lower, upper, time_of(here))

  prove every point: Point {
    if time_of(here) < time_of(point) <= min(time_of(lower.end), time_of(upper.end)) {
      in_order_at(lower, upper, point)
    }
  } by {
    gap_sign(lower, upper, here)
    gap_sign(lower, upper, point)
    gap_is_steady(lower, upper, here, point)
    gap_is_steady(lower, upper, lower.start, here)
    gap_is_steady(lower, upper, upper.start, here)
    gap_is_steady(lower, upper, point, lower.end)
    gap_is_steady(lower, upper, point, upper.end)
  }
}

// Between two edges from one corner, the gap only opens.
proof fn fork_stays_in_order(lower: Edge, upper: Edge) {
  require lower.duration() > 0 and upper.duration() > 0
  require lower.start == upper.start and lower.lift(upper.end) > 0
  claim stay_in_order(lower, upper, time_of(lower.start))

  prove every point: Point {
    if time_of(lower.start) < time_of(point) { in_order_at(lower, upper, point) }
  } by {
    // There's no gap at the corner, and there is one at the upper edge's end, so it's growing.
    gap_is_steady(lower, upper, lower.start, upper.end)
    gap_sign(lower, upper, lower.start)
    gap_sign(lower, upper, point)  // The gap's sign says which edge is above.
    gap_is_steady(lower, upper, lower.start, point)
  }
}
