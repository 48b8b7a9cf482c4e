// The sorted corners give the sweep each edge's start and end, in turn.
part of nesting

spec fn Corner.is_of(self, contours: [Contour]) -> Bool {
  @contour < contours.size
    and @index < contours[@contour].size
    and contours[@contour][@index] == @point
}

spec fn lists_corners(corners: [Corner], contours: [Contour]) -> Bool {
  (every corner in corners { corner.is_of(contours) })
    and (every corner: Corner {
      if corner.is_of(contours) { corners.has(corner) }
    })
    and every j in 0..corners.size {
      every i in 0..j { time_of(corners[i].point) < time_of(corners[j].point) }
    }
}

// Where the line is when it has passed this many corners.
spec fn time_before(corners: [Corner], at: Int) -> Int {
  if corners.get(at - 1) is some(corner) { time_of(corner.point) } else { -(1 << 62) }
}

spec fn sides_at(points: Contour, corner: Corner) -> [Edge] {
  require corner.index < points.size

  previous = if corner.index == 0 { points.size - 1 } else { corner.index - 1 }
  [side(points, corner.contour, previous), side(points, corner.contour, corner.index)]
}

spec fn Edge.has_end(self, point: Point) -> Bool { @start == point or @end == point }

// No edge starts or ends before the line reaches this corner, and just its own two do so there.
spec fn is_next(all: [Edge], now: Int, corner: Corner, own: [Edge]) -> Bool {
  next = time_of(corner.point)
  now < next
    and own.size == 2
    and (every edge in own {
      edge.contour == corner.contour and edge.has_end(corner.point)
    })
    and (every edge: Edge {
      if edge.has_end(corner.point) { own.count_of(edge) == all.count_of(edge) }
    })
    and every edge in all {
      edge.duration() > 0
        and not (now < time_of(edge.start) < next)
        and not (now < time_of(edge.end) < next)
    }
}

proof fn corner_is_next(contours: [Contour], corners: [Corner], at: Int) {
  require contours.size <= 1 << 48 and lists_corners(corners, contours) and 0 <= at < corners.size

  spec corner = corners[at]
  spec own = sides_at(contours[corner.contour], corner)
  claim is_next(all_edges(contours), time_before(corners, at), corner, own)

  (now, next) = (time_before(corners, at), time_of(corner.point))
  prove every other: Corner {
    if other.is_of(contours) and other != corner { not (now < time_of(other.point) <= next) }
  } by {
    prove corners.has(other)
  }

  prove every edge in all_edges(contours) {
    edge.duration() > 0
      and not (now < time_of(edge.start) < next)
      and not (now < time_of(edge.end) < next)
      and (edge.contour == corner.contour or not edge.has_end(corner.point))
  } by {
    (from, to) = corners_of(contours, edge)
    prove corners.has(from) and corners.has(to)
  }

  points = contours[corner.contour]
  prove every index in 0..points.size {
    index == corner.index or points[index] != corner.point
  } by {
    prove Corner { point: points[index], contour: corner.contour, index }.is_of(contours)
  }

  prove every edge: Edge {
    if edge.has_end(corner.point) { own.count_of(edge) == all_edges(contours).count_of(edge) }
  } by {
    if edge.contour == corner.contour {
      counted_in_its_contour(contours, edge)
      previous = if corner.index == 0 { points.size - 1 } else { corner.index - 1 }
      only_at(sides(points, corner.contour), edge, previous, corner.index)
    } else {
      prove not all_edges(contours).has(edge)
    }
  }
}

// The two corners that an edge joins, in their contour's order.
spec fn corners_of(contours: [Contour], edge: Edge) -> (Corner, Corner) {
  opaque

  require contours.size <= 1 << 48 and all_edges(contours).has(edge)
  claim result.0.is_of(contours) and result.1.is_of(contours) and result.0 != result.1
  claim result.0.contour == edge.contour and result.1.contour == edge.contour
  claim edge.start == min(result.0.point, result.1.point)
    and edge.end == max(result.0.point, result.1.point)

  contour = contours.size - 1
  points = contours[contour]
  index = sides(points, contour).find(edge) else return corners_of(contours[..contour], edge)
  next = if index + 1 == points.size { 0 } else { index + 1 }
  (
    Corner { point: points[index], contour, index },
    Corner { point: points[next], contour, index: next },
  )
}

proof fn counted_in_its_contour(contours: [Contour], edge: Edge) {
  require contours.size <= 1 << 48
  claim all_edges(contours).count_of(edge)
    == if contours.get(edge.contour) is some(points) {
      sides(points, edge.contour).count_of(edge)
    } else {
      0
    }

  if contours.last() is some(points) {
    last = contours.size - 1
    counted_in_its_contour(contours[..last], edge)
    prove edge.contour == last or not sides(points, last).has(edge)
  }
}

proof fn only_at(edges: [Edge], edge: Edge, first: Int, second: Int) {
  require first != second and every i, other in edges { i == first or i == second or other != edge }
  claim edges.count_of(edge) == Int(edges.get(first) == edge) + Int(edges.get(second) == edge)

  if edges.size > 0 { only_at(edges[..edges.size - 1], edge, first, second) }
}
