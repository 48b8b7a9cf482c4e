// Works out which contour lies directly inside which, and refuses contours that touch or cross.
//
// A line sweeps over the corners from left to right, and keeps the edges that it crosses in order
// from bottom to top (Shamos and Hoey). Two edges become neighbors there before they can cross, and
// the edge just below a contour's first corner shows what's around that contour. Corners with the
// same x are met from the bottom up, as if the line leaned a little, so vertical edges need no
// special case.
part inside, proofs/corners, proofs/edge_order, proofs/placements, proofs/sweep_line

import ./block_list { BlockList }
import ./geometry { Contour, Point, signed_area, turn }
import ./refusal { SheetFault }
import ./terms { Step }

pub data Placement {
  parent: Step?,  // the contour directly around this one
  is_hole: Bool,  // Outlines and holes alternate, from an outline at the outside.
}

data Corner { point: Point, contour: Step, index: Size }
data Edge { start: Point, end: Point, contour: Step }  // The sweep meets `start` first.

type Sweep { edges: BlockList<Edge> = BlockList(), placements: List<Placement?> }

// Returns a placement for each contour.
pub fn place(contours: [Contour]) -> List<Placement> {
  claim if succeeds { is_nesting(result, contours) and corners_agree(contours) }

  var sweep = Sweep { placements: List.filled(contours.size, none) }
  corners = sorted_corners(contours)
  for at, corner in corners {
    // The list has the edges that the line crosses, in order, and what's been placed is right.
    invariant is_swept(sweep.edges.items(), sweep.placements, contours, time_before(corners, at))

    spec before = sweep
    proof sweep_is_ready(sweep, contours, corners, at)
    sweep.pass(corner, edges_at(corner, contours[corner.contour]))
    proof sweep_moves_on(before, sweep, contours, corners, at)
  }

  placements = sweep.placements.map(placement => placement else panic("every contour has a corner"))
  proof sweep_is_done(sweep, contours, corners, placements)
  placements
}

// Fails if two corners are at the same point.
fn sorted_corners(contours: [Contour]) -> List<Corner> {
  claim if succeeds { lists_corners(result, contours) }

  var corners = List<Corner>()
  for contour, points in contours {
    invariant every corner: Corner {
      if corner.is_of(contours) and corner.contour < contour { corners.has(corner) }
    }

    for index, point in points {
      invariant every corner in corners { corner.is_of(contours) }

      corners.push(Corner { point, contour, index })
    }
  }

  corners.sort_by(corner => corner.point)
  for at in 1..corners.size {
    (previous, corner) = (corners[at - 1], corners[at])
    if previous.point == corner.point { fail touching(previous.contour, corner.contour) }
  }

  corners
}

fn edges_at(corner: Corner, contour: Contour) -> List<Edge> {
  proved require corner.index < contour.size and contour[corner.index] == corner.point
  claim result == sides_at(contour, corner)

  [corner.index - 1, corner.index + 1].map(index => {
    neighbor = contour[index.floor_mod(contour.size)]
    (start, end) = (min(corner.point, neighbor), max(corner.point, neighbor))
    Edge { start, end, contour: corner.contour }
  })
}

// Moves the line past a corner, where `own_edges` meet.
fn Sweep.pass(edit self, corner: Corner, own_edges: [Edge]) {
  spec before = (old @edges).items()
  proved require is_split(before, corner.point)
  claim if succeeds { has_passed(before, @edges.items(), corner.point, own_edges) }
  claim @placements
    == with_placed(old @placements, corner.contour, edges_below(before, corner.point))

  spec (below, ending, above) = (
    edges_below(before, corner.point),
    edges_through(before, corner.point),
    edges_above(before, corner.point),
  )
  at = @edges.partition_point(edge => edge.side_of(corner.point) is :left)
  proof split_sides(before, corner.point)
  prove at == below.size and before[..at] == below
  if @placements[corner.contour] is none { @placements[corner.contour] = @placement_above(at) }

  // Only the corner's own edges may reach it, and they end here.
  spec var removed = 0
  while @edges.get(at) is some(edge) and edge.side_of(corner.point) is :straight {
    invariant 0 <= removed <= ending.size and @edges.items() == below + ending[removed..] + above
    invariant every i in 0..removed { ending[i].end == corner.point }

    prove removed < ending.size and edge == ending[removed]
    if edge.end != corner.point { fail touching(edge.contour, corner.contour) }
    @edges.remove(at)
    spec removed += 1
  }

  prove removed == ending.size
  starting = lowest_first(own_edges.filter(edge => edge.start == corner.point))
  for offset, edge in starting {
    invariant @edges.items() == below + starting[..offset] + above

    @edges.insert(at + offset, edge)
  }

  @check_neighbors(at)
  @check_neighbors(at + starting.size)
}

// Places a contour whose first corner has this many edges below it.
fn Sweep.placement_above(self, count_below: Size) -> Placement {
  proved require count_below <= @edges.items().size
  claim result == placed_above(@edges.items()[..count_below], @placements)

  is_hole = count_below % 2 == 1
  nearest = @edges.get(count_below - 1)?.contour else return Placement { parent: none, is_hole }
  neighbor = @placements[nearest] else panic("a contour is placed before its edges are added")

  // The new contour is beside the nearest one if they're of a kind, and otherwise inside it.
  if neighbor.is_hole == is_hole { neighbor } else { Placement { parent: nearest, is_hole } }
}

// Orders the edges that start at one corner.
fn lowest_first(take edges: List<Edge>) -> List<Edge> {
  proved require if edges is [a, b] { a.start == b.start }
  claim if succeeds { result == from_the_bottom(old edges) }
  claim if succeeds and result is [lower, upper] { lower.lift(upper.end) > 0 }

  [first, second] = edges else return edges
  match first.side_of(second.end) {
    :left => [first, second]
    :right => [second, first]
    :straight => fail touching(first.contour, second.contour)
  }
}

// Fails if the edge at this index crosses the one below it.
fn Sweep.check_neighbors(self, index: Int) {
  claim fails == cross_at(@edges.items(), index)

  lower = @edges.get(index - 1) else return
  upper = @edges.get(index) else return
  if lower.separates(upper) and upper.separates(lower) {
    fail touching(lower.contour, upper.contour)
  }
}

// A point on an edge's left is above it.
fn Edge.side_of(self, point: Point) -> geometry.Turn { turn(@start, @end, point) }

fn Edge.separates(self, other: Edge) -> Bool {
  (@side_of(other.start), @side_of(other.end)) is (:left, :right) | (:right, :left)
}

fn touching(a: Step, b: Step) -> SheetFault { :contours_touch(min(a, b), max(a, b)) }
