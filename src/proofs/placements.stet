// Why the nearest edge below a contour's first corner shows what's around that contour.
//
// A corner takes two edges of its contour in or out of the list, side by side, or swaps one for
// another. So the number of any other contour's edges below an edge stays odd or even from its
// start to its end, and so all the way around its own contour.
part of nesting

// An odd number of `all_but` a contour's edges are under it just if it's a hole.
spec type Group = only(Int) | all_but(Int)

spec fn Group.has(self, contour: Int) -> Bool {
  match self {
    :only(one) => contour == one
    :all_but(one) => contour != one
  }
}

spec fn Group.count_in(self, edges: [Edge]) -> Int { edges.count(edge => @has(edge.contour)) }

spec fn Group.is_odd_in(self, edges: [Edge]) -> Bool { @count_in(edges) % 2 == 1 }

spec fn Group.is_odd_under(self, all: [Edge], point: Point) -> Bool {
  opaque

  @is_odd_in(edges_under(all, point))
}

// Each group that the edge isn't in is as odd below it now as it was at its start.
spec fn Edge.is_as_it_started(self, below: [Edge], all: [Edge]) -> Bool {
  every group: Group {
    group.has(@contour) or group.is_odd_in(below) == group.is_odd_under(all, @start)
  }
}

spec fn Edge.ends_as_it_started(self, all: [Edge]) -> Bool {
  every group: Group {
    group.has(@contour) or group.is_odd_under(all, @end) == group.is_odd_under(all, @start)
  }
}

spec fn keeps_parities(edges: [Edge], all: [Edge], now: Int) -> Bool {
  (every i, edge in edges { edge.is_as_it_started(edges[..i], all) })
    and every edge in all { now < time_of(edge.end) or edge.ends_as_it_started(all) }
}

// Any edge's start can stand for its contour. That's only known when the sweep is done, so until
// then it's a condition.
spec fn is_untangled(contours: [Contour]) -> Bool {
  every edge in all_edges(contours) {
    every group: Group {
      group.has(edge.contour)
        or group.is_odd_under(all_edges(contours), edge.start)
          == group.is_around(contours, edge.contour)
    }
  }
}

spec fn Group.is_around(self, contours: [Contour], step: Int) -> Bool {
  contours.get(step) is some(points) and @is_odd_under(all_edges(contours), points[0])
}

spec fn is_hole(contours: [Contour], step: Int) -> Bool {
  Group.all_but(step).is_around(contours, step)
}

spec fn Placement.is_right(self, contours: [Contour], step: Int) -> Bool {
  @is_hole == is_hole(contours, step)
    and if @parent is some(parent) {
      parent < contours.size
        and is_directly_inside(contours, step, parent)
        and @is_hole != is_hole(contours, parent)
    } else {
      is_outermost(contours, step) and not @is_hole
    }
}

spec fn are_right(placements: [Placement?], contours: [Contour]) -> Bool {
  every step, placed in placements {
    if placed is some(placement) { placement.is_right(contours, step) }
  }
}

spec fn is_swept(edges: [Edge], placements: [Placement?], contours: [Contour], now: Int) -> Bool {
  placements.size == contours.size
    and is_line(edges, all_edges(contours), now)
    and keeps_parities(edges, all_edges(contours), now)
    and (every edge in edges { placements.get(edge.contour) is some(some(_)) })
    and (not is_untangled(contours) or are_right(placements, contours))
}

// What `Sweep.pass` does to the placements.
spec fn with_placed(placements: [Placement?], step: Int, below: [Edge]) -> [Placement?] {
  if placements.get(step) is not some(none) { return placements }
  placements.with_item_at(step, some(placed_above(below, placements)))
}

spec fn placed_above(below: [Edge], placements: [Placement?]) -> Placement {
  is_odd = below.size % 2 == 1
  nearest = below.last()?.contour else return Placement { parent: none, is_hole: is_odd }
  if placements.get(nearest) is some(some(neighbor)) and neighbor.is_hole == is_odd {
    return neighbor
  }

  Placement { parent: nearest, is_hole: is_odd }
}

proof fn sweep_is_ready(sweep: Sweep, contours: [Contour], corners: [Corner], at: Int) {
  require contours.size <= 1 << 48 and lists_corners(corners, contours) and 0 <= at < corners.size

  spec (edges, corner, now) = (sweep.edges.items(), corners[at], time_before(corners, at))

  require is_line(edges, all_edges(contours), now)

  claim is_split(edges, corner.point)

  corner_is_next(contours, corners, at)
  line_splits(edges, all_edges(contours), now, corner, sides_at(contours[corner.contour], corner))
}

proof fn sweep_moves_on(
  before: Sweep,
  after: Sweep,
  contours: [Contour],
  corners: [Corner],
  at: Int,
) {
  require contours.size <= 1 << 48 and lists_corners(corners, contours) and 0 <= at < corners.size

  spec (corner, now) = (corners[at], time_before(corners, at))
  spec (edges, own) = (before.edges.items(), sides_at(contours[corner.contour], corner))
  spec below = edges_below(edges, corner.point)

  require is_swept(edges, before.placements, contours, now)
  require has_passed(edges, after.edges.items(), corner.point, own)
  require after.placements == with_placed(before.placements, corner.contour, below)

  claim is_swept(after.edges.items(), after.placements, contours, time_before(corners, at + 1))

  all = all_edges(contours)
  corner_is_next(contours, corners, at)
  line_splits(edges, all, now, corner, own)
  own_edges_change(edges, after.edges.items(), all, now, corner, own)
  line_moves_on(edges, after.edges.items(), all, now, corner, own)
  parities_are_kept(edges, after.edges.items(), all, now, corner, own)
  prove every edge in after.edges.items() { edge.contour == corner.contour or edges.has(edge) }
  if is_untangled(contours) and before.placements[corner.contour] is none {
    line_has_the_ray(edges, all, now, corner, own)
    prove if below.last() is some(nearest) {
      nearest == edges[below.size - 1] and below[..below.size - 1] == edges[..below.size - 1]
    }

    prove every edge in below { edges.has(edge) }
    prove every edge in edges_through(edges, corner.point) { edges.has(edge) }
    prove edges_through(edges, corner.point).first() is none
    first = edges_from(own, corner.point)[0]
    prove edges_from(own, corner.point).count_of(first) > 0
    prove all.has(first)
    placed_right(below, before.placements, contours, corner.contour)
  }
}

// The edges below a corner in the list are those that a ray from it would cross.
proof fn line_has_the_ray(edges: [Edge], all: [Edge], now: Int, corner: Corner, own: [Edge]) {
  require is_line(edges, all, now) and is_next(all, now, corner, own)

  spec below = edges_below(edges, corner.point)
  claim every group: Group {
    group.is_odd_in(below) == group.is_odd_under(all, corner.point)
  }

  under = edges_under(all, corner.point)

  prove is_permutation(below, under)
}

proof fn parities_are_kept(
  before: [Edge],
  after: [Edge],
  all: [Edge],
  now: Int,
  corner: Corner,
  own: [Edge],
) {
  require is_line(before, all, now) and is_next(all, now, corner, own)
  require has_passed(before, after, corner.point, own) and keeps_parities(before, all, now)
  claim keeps_parities(after, all, time_of(corner.point))

  point = corner.point
  line_splits(before, all, now, corner, own)
  own_edges_change(before, after, all, now, corner, own)
  line_has_the_ray(before, all, now, corner, own)
  (below, above) = (edges_below(before, point), edges_above(before, point))
  (ending, starting) = (edges_through(before, point), edges_from(own, point))

  prove every i, edge in after { edge.is_as_it_started(after[..i], all) } by {
    if i < below.size {
      prove edge == before[i] and after[..i] == before[..i]
    } else if i < below.size + starting.size {
      prove edge == starting[i - below.size] and after[..i] == below + starting[..i - below.size]
      all_of_one(below, starting[..i - below.size], corner.contour)
    } else {
      offset = i - below.size - starting.size
      was_at = below.size + ending.size + offset
      prove after[..i] == below + starting + above[..offset]
      prove edge == before[was_at] and before[..was_at] == below + ending + above[..offset]
      swap_keeps_parity(below, ending, starting, above[..offset], corner.contour)
      prove edge.is_as_it_started(before[..was_at], all)
    }
  }

  prove every i, edge in ending { edge.ends_as_it_started(all) } by {
    prove edge == before[below.size + i] and before[..below.size + i] == below + ending[..i]
    prove edge.is_as_it_started(below + ending[..i], all)
    all_of_one(below, ending[..i], corner.contour)
  }

  prove every edge in all { edge.end != point or ending.has(edge) } by {
    prove edge.end != point or ending.count_of(edge) > 0
  }
}

proof fn all_of_one(below: [Edge], more: [Edge], contour: Int) {
  require every edge in more { edge.contour == contour }
  claim every group: Group {
    group.count_in(below + more)
      == group.count_in(below) + if group.has(contour) { more.size } else { 0 }
  }
}

proof fn swap_keeps_parity(
  below: [Edge],
  ending: [Edge],
  starting: [Edge],
  above: [Edge],
  contour: Int,
) {
  require ending.size + starting.size == 2
  require every edge in ending { edge.contour == contour }
  require every edge in starting { edge.contour == contour }
  claim every group: Group {
    group.is_odd_in(below + starting + above) == group.is_odd_in(below + ending + above)
  }

  all_of_one(below, ending, contour)
  all_of_one(below, starting, contour)
}

// Apart from the nearest edge's own contour, the same ones are around that and the new contour.
proof fn placed_right(below: [Edge], placements: [Placement?], contours: [Contour], step: Int) {
  require placements.size == contours.size and placements.get(step) is some(none)
  require is_untangled(contours) and are_right(placements, contours)
  require every edge in below { placements.get(edge.contour) is some(some(_)) }
  require every group: Group {
    group.has(step) or group.is_odd_in(below) == group.is_around(contours, step)
  }

  require if below.last() is some(nearest) {
    all_edges(contours).has(nearest)
      and nearest.is_as_it_started(below[..below.size - 1], all_edges(contours))
  }

  claim placed_above(below, placements).is_right(contours, step)

  prove Group.all_but(step).count_in(below) == below.size and Group.only(step).count_in(below) == 0
  prove every outer in 0..contours.size {
    is_inside(contours, step, outer) == Group.only(outer).is_odd_in(below)
  } by {
    inside_is_odd(contours, outer, contours[step][0])
  }

  if below.last() is some(nearest) {
    (rest, neighbor) = (below[..below.size - 1], nearest.contour)
    prove every group: Group {
      group.has(neighbor) or group.is_odd_in(below) == group.is_around(contours, neighbor)
    }

    prove every outer in 0..contours.size {
      outer == neighbor or is_inside(contours, step, outer) == is_inside(contours, neighbor, outer)
    }

    prove Group.only(neighbor).count_in(below) + Group.all_but(neighbor).count_in(below)
      == below.size

    // It's inside its neighbor exactly if just one is a hole. The neighbor is already placed right.
    prove is_inside(contours, step, neighbor)
      == (is_hole(contours, step) != is_hole(contours, neighbor))
    prove placements[neighbor] is some(placement) and placement.is_right(contours, neighbor)
  }
}

proof fn inside_is_odd(contours: [Contour], outer: Int, point: Point) {
  claim surrounds(contours, outer, point)
    == Group.only(outer).is_odd_under(all_edges(contours), point)
}

proof fn sweep_is_done(
  sweep: Sweep,
  contours: [Contour],
  corners: [Corner],
  placements: [Placement],
) {
  require contours.size <= 1 << 48 and lists_corners(corners, contours)
  require is_swept(
    sweep.edges.items(),
    sweep.placements,
    contours,
    time_before(corners, corners.size),
  )
  require placements.size == contours.size
    and every step, placement in placements { sweep.placements[step] == placement }
  claim is_nesting(placements, contours) and corners_agree(contours)

  all = all_edges(contours)
  prove every edge in all { edge.ends_as_it_started(all) } by {
    (from, to) = corners_of(contours, edge)
    prove corners.has(from) and corners.has(to)
    prove time_of(edge.end) <= time_before(corners, corners.size)
  }

  prove every edge in all {
    every group: Group {
      group.has(edge.contour)
        or group.is_odd_under(all, edge.start) == group.is_around(contours, edge.contour)
    }
  } by {
    (from, to) = corners_of(contours, edge)
    same_all_around(contours, edge.contour, from.index)
    same_all_around(contours, edge.contour, to.index)
  }

  prove is_untangled(contours)
  prove every step, placement in placements { placement.is_right(contours, step) }
  prove every inner, points in contours {
    every index, point in points {
      every outer in 0..contours.size {
        outer == inner or surrounds(contours, outer, point) == is_inside(contours, inner, outer)
      }
    }
  } by {
    same_all_around(contours, inner, index)
    inside_is_odd(contours, outer, point)
    inside_is_odd(contours, outer, points[0])
  }
}

proof fn same_all_around(contours: [Contour], step: Step, index: Int) {
  require step < contours.size <= 1 << 48 and 0 <= index < contours[step].size

  spec (all, points) = (all_edges(contours), contours[step])

  require every edge in all { edge.ends_as_it_started(all) }

  claim every group: Group {
    group.has(step) or group.is_odd_under(all, points[index]) == group.is_odd_under(all, points[0])
  }

  if index > 0 {
    same_all_around(contours, step, index - 1)
    edge = sides(points, step)[index - 1]
    counted_in_its_contour(contours, edge)
  }
}
