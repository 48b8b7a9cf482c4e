// What it means for a contour to be inside another, with no sweep: a ray that goes down from one of
// its corners crosses an odd number of the other's edges.
part of nesting

// The contours around each one are its parent and those around that. An outermost contour is an
// outline, and from there inward, holes and outlines alternate.
pub spec fn is_nesting(placements: [Placement], contours: [Contour]) -> Bool {
  placements.size == contours.size and every step, placement in placements {
    if placement.parent is some(parent) {
      parent < contours.size
        and is_directly_inside(contours, step, parent)
        and placement.is_hole != placements[parent].is_hole
    } else {
      is_outermost(contours, step) and not placement.is_hole
    }
  }
}

pub spec fn is_directly_inside(contours: [Contour], inner: Int, parent: Int) -> Bool {
  every outer in 0..contours.size {
    is_inside(contours, inner, outer) == (outer == parent or is_inside(contours, parent, outer))
  }
}

pub spec fn is_outermost(contours: [Contour], step: Int) -> Bool {
  every outer in 0..contours.size { not is_inside(contours, step, outer) }
}

pub spec fn is_inside(contours: [Contour], inner: Int, outer: Int) -> Bool {
  inner != outer and contours.get(inner) is some(points) and surrounds(contours, outer, points[0])
}

// A contour has all of its corners inside another, or none.
pub spec fn corners_agree(contours: [Contour]) -> Bool {
  every inner, points in contours {
    every point in points {
      every outer in 0..contours.size {
        outer == inner or surrounds(contours, outer, point) == is_inside(contours, inner, outer)
      }
    }
  }
}

spec fn surrounds(contours: [Contour], outer: Int, point: Point) -> Bool {
  opaque

  edges_under(all_edges(contours), point).count(edge => edge.contour == outer) % 2 == 1
}

// Points are ordered by x and then by y, so the ray leans a little, and can't hit a corner.
spec fn edges_under(edges: [Edge], point: Point) -> [Edge] {
  edges.filter(
    edge => edge.start < point and point < edge.end and signed_area(edge.start, edge.end, point) > 0
  )
}

spec fn all_edges(contours: [Contour]) -> [Edge] {
  last = Step.of(contours.size - 1) else return []
  all_edges(contours[..last]) + sides(contours[last], last)
}

spec fn sides(points: Contour, contour: Step) -> [Edge] {
  range_list(0, points.size).map(index => side(points, contour, index))
}

// The edge from this corner to the next.
spec fn side(points: Contour, contour: Step, index: Int) -> Edge {
  require 0 <= index < points.size

  (from, to) = (points[index], points.get(index + 1) else points[0])
  Edge { start: min(from, to), end: max(from, to), contour }
}
