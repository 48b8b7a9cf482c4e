// The sweep's list has just the edges that its line crosses, from bottom to top.
part of nesting

spec fn Edge.is_met(self, now: Int) -> Bool { time_of(@start) <= now < time_of(@end) }

spec fn is_line(edges: [Edge], all: [Edge], now: Int) -> Bool {
  (every edge: Edge {
    edges.count_of(edge) == if edge.is_met(now) { all.count_of(edge) } else { 0 }
  }) and is_ordered(edges, now)
}

spec fn is_ordered(edges: [Edge], now: Int) -> Bool {
  every i in 1..edges.size { stay_in_order(edges[i - 1], edges[i], now) }
}

spec fn edges_below(edges: [Edge], point: Point) -> [Edge] {
  edges.filter(edge => edge.lift(point) > 0)
}

spec fn edges_through(edges: [Edge], point: Point) -> [Edge] {
  edges.filter(edge => edge.lift(point) == 0)
}

spec fn edges_above(edges: [Edge], point: Point) -> [Edge] {
  edges.filter(edge => edge.lift(point) < 0)
}

spec fn edges_from(own: [Edge], point: Point) -> [Edge] {
  from_the_bottom(own.filter(edge => edge.start == point))
}

spec fn from_the_bottom(edges: [Edge]) -> [Edge] {
  if edges is [first, second] and first.lift(second.end) < 0 { [second, first] } else { edges }
}

// This is what a binary search for the point needs.
spec fn is_split(edges: [Edge], point: Point) -> Bool {
  edges == edges_below(edges, point) + edges_through(edges, point) + edges_above(edges, point)
}

spec fn cross_at(edges: [Edge], index: Int) -> Bool {
  0 < index < edges.size and cross(edges[index - 1], edges[index])
}

// What `Sweep.pass` does to the list, and what it has checked.
spec fn has_passed(before: [Edge], after: [Edge], point: Point, own: [Edge]) -> Bool {
  (below, starting) = (edges_below(before, point), edges_from(own, point))
  after == below + starting + edges_above(before, point)
    and (every edge in edges_through(before, point) { edge.end == point })
    and (starting.size != 2 or starting[0].lift(starting[1].end) > 0)
    and not cross_at(after, below.size)
    and not cross_at(after, below.size + starting.size)
}

proof fn split_sides(edges: [Edge], point: Point) {
  require is_split(edges, point)
  claim every i, edge in edges {
    (edge.lift(point) > 0) == (i < edges_below(edges, point).size)
  }
}

proof fn line_splits(edges: [Edge], all: [Edge], now: Int, corner: Corner, own: [Edge]) {
  require is_line(edges, all, now) and is_next(all, now, corner, own)
  claim is_split(edges, corner.point)
  claim every edge in edges {
    all.has(edge) and time_of(edge.start) < time_of(corner.point) <= time_of(edge.end)
  }

  prove every edge in edges {
    all.has(edge) and time_of(edge.start) < time_of(corner.point) <= time_of(edge.end)
  }

  ordered_edges_split(edges, corner.point)
}

proof fn ordered_edges_split(edges: [Edge], point: Point) {
  require every i in 1..edges.size { in_order_at(edges[i - 1], edges[i], point) }
  claim is_split(edges, point)
  claim if edges.last() is some(top) {
    (top.lift(point) < 0 or edges_above(edges, point).size == 0)
      and (top.lift(point) <= 0 or edges_through(edges, point).size == 0)
  }

  if edges.last() is some(top) {
    rest = edges[..edges.size - 1]
    ordered_edges_split(rest, point)
  }
}

// The edges that leave the list at a corner, and those that join it, are that corner's two.
proof fn own_edges_change(
  before: [Edge],
  after: [Edge],
  all: [Edge],
  now: Int,
  corner: Corner,
  own: [Edge],
) {
  require is_line(before, all, now) and is_next(all, now, corner, own)
  require has_passed(before, after, corner.point, own)

  spec point = corner.point
  spec (ending, starting) = (edges_through(before, point), edges_from(own, point))
  claim every edge: Edge {
    ending.count_of(edge) == if edge.end == point { all.count_of(edge) } else { 0 }
  }

  claim every edge: Edge {
    starting.count_of(edge) == if edge.start == point { all.count_of(edge) } else { 0 }
  }

  claim ending.size + starting.size == 2
  claim every edge in ending { edge.contour == corner.contour }
  claim every edge in starting {
    edge.contour == corner.contour and edge.start == point and edge.duration() > 0
  }

  prove every edge: Edge {
    ending.count_of(edge) == if edge.end == point { all.count_of(edge) } else { 0 }
  } by {
    prove all.count_of(edge) == 0 or all.has(edge)
    prove if edge.end == point {
      ending.count_of(edge) == before.count_of(edge)
    } else {
      not ending.has(edge)
    }
  }

  prove every edge: Edge {
    starting.count_of(edge) == if edge.start == point { all.count_of(edge) } else { 0 }
  } by {
    prove starting.count_of(edge) == own.filter(it => it.start == point).count_of(edge)
  }

  prove every edge: Edge { (ending + starting).count_of(edge) == own.count_of(edge) } by {
    prove all.count_of(edge) == 0 or all.has(edge)
    prove own.count_of(edge) == 0 or own.has(edge)
  }

  prove is_permutation(ending + starting, own)
  prove every edge in ending { own.has(edge) } by { prove (ending + starting).count_of(edge) > 0 }
  prove every edge in starting { own.has(edge) and all.has(edge) and edge.start == point } by {
    prove starting.count_of(edge) > 0
    prove (ending + starting).count_of(edge) > 0
  }
}

proof fn line_moves_on(
  before: [Edge],
  after: [Edge],
  all: [Edge],
  now: Int,
  corner: Corner,
  own: [Edge],
) {
  require is_line(before, all, now) and is_next(all, now, corner, own)
  require has_passed(before, after, corner.point, own)
  claim is_line(after, all, time_of(corner.point))

  point = corner.point
  line_splits(before, all, now, corner, own)
  own_edges_change(before, after, all, now, corner, own)
  (below, ending, above) =
    (edges_below(before, point), edges_through(before, point), edges_above(before, point))
  starting = edges_from(own, point)
  prove every edge: Edge {
    after.count_of(edge) == if edge.is_met(time_of(point)) { all.count_of(edge) } else { 0 }
  } by {
    prove all.count_of(edge) == 0 or all.has(edge)
    prove after.count_of(edge)
      == before.count_of(edge) - ending.count_of(edge) + starting.count_of(edge)
  }

  order_is_kept(below, starting, above, point)
}

proof fn order_is_kept(below: [Edge], starting: [Edge], above: [Edge], point: Point) {
  spec (edges, now) = (below + starting + above, time_of(point))

  require is_ordered(below, now) and is_ordered(above, now)
  require every edge in below { edge.is_met(now) and edge.lift(point) > 0 }
  require every edge in above { edge.is_met(now) and edge.lift(point) < 0 }
  require every edge in starting { edge.is_met(now) and edge.start == point }
  require starting.size < 2 or (starting.size == 2 and starting[0].lift(starting[1].end) > 0)
  require not cross_at(edges, below.size) and not cross_at(edges, below.size + starting.size)

  claim is_ordered(edges, now)

  top = below.size + starting.size
  prove every i in 1..edges.size { stay_in_order(edges[i - 1], edges[i], now) } by {
    if i == below.size or i == top {
      neighbors_stay_in_order(edges[i - 1], edges[i], point)
    } else if below.size < i < top {
      fork_stays_in_order(starting[0], starting[1])
    }
  }
}
