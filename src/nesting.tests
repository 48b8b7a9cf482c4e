import random
import ./samples { square }
import ./words

fn polygon(points: Str) -> Contour { words.contour(points.words().list()) }

// It runs from low to high on both axes.
fn square_between(low: Int, high: Int) -> Contour { polygon(square(low, low, high - low)) }

const outermost = Placement { parent: none, is_hole: false }

test "a part inside a hole has holes of its own" {
  expect place([
    square_between(3, 4),
    square_between(0, 7),
    square_between(2, 5),
    square_between(1, 6),
  ])
    == [
      Placement { parent: 2, is_hole: true },
      outermost,
      Placement { parent: 3, is_hole: false },
      Placement { parent: 1, is_hole: true },
    ]
}

test "a part in the notch of another isn't inside it" {
  notched = polygon("0,0 9,0 9,2 2,2 2,7 9,7 9,9 0,9")
  expect place([notched, square_between(4, 5)]) == [outermost, outermost]
}

test "a gap of one unit is told from a touch, at the largest coordinates" {
  half = polygon("-1000000000,-1000000000 1000000000,-1000000000 1000000000,1000000000")
  expect place([half, polygon("1,0 9,0 9,1")])[1] == Placement { parent: 0, is_hole: true }
  expect place([half, polygon("0,0 9,0 9,1")]) fails :contours_touch(0, 1)
}

test "contours may not cross, share an edge or share a corner" {
  other = each(
    square_between(2, 6),
    square_between(0, 4),
    square_between(4, 6),
    polygon("4,1 6,1 6,3 4,3"),
  )
  expect place([square_between(0, 4), other]) fails :contours_touch(0, 1)
}

test "a contour may not cross itself or be flat" {
  expect place([
    polygon(each("0,0 4,4 4,0 0,4", "0,0 1,1 2,2", "0,0 0,2 0,1")),
  ]) fails :contours_touch(0, 0)
}

// ## A plain model, which compares every pair of edges and casts a ray from every contour

fn area(a: Point, b: Point, c: Point) -> Int {
  a.x * (b.y - c.y) + b.x * (c.y - a.y) + c.x * (a.y - b.y)
}

fn lies_on(p: Point, a: Point, b: Point) -> Bool {
  area(a, b, p) == 0 and (a.x - p.x) * (b.x - p.x) + (a.y - p.y) * (b.y - p.y) <= 0
}

fn sides(contour: Contour) -> List<(Point, Point)> {
  List.filled_by(contour.size, i => (contour[i], contour[(i + 1) % contour.size]))
}

fn sides_meet(first: (Point, Point), second: (Point, Point)) -> Bool {
  ((a, b), (c, d)) = (first, second)
  lies_on(a, c, d)
    or lies_on(b, c, d)
    or lies_on(c, a, b)
    or lies_on(d, a, b)
    or (area(a, b, c) * area(a, b, d) < 0 and area(c, d, a) * area(c, d, b) < 0)
}

fn meet(first: Contour, second: Contour) -> Bool {
  sides(first).any(one => sides(second).any(other => sides_meet(one, other)))
}

fn meets_itself(contour: Contour) -> Bool {
  all = sides(contour)
  for i, (a, b) in all {
    c = contour[(i + 2) % all.size]
    if lies_on(c, a, b) or lies_on(a, b, c) { return true }
    for apart in 2..all.size - 1 {
      if sides_meet((a, b), all[(i + apart) % all.size]) { return true }
    }
  }

  false
}

fn surrounds(contour: Contour, p: Point) -> Bool {
  crossings = sides(contour).count(((a, b)) => {
    (a.y <= p.y < b.y and area(a, b, p) > 0) or (b.y <= p.y < a.y and area(b, a, p) > 0)
  })

  crossings % 2 == 1
}

fn plain_placements(contours: [Contour]) -> List<Placement> {
  steps = List.filled_by(contours.size, i => Step(i))
  around = steps.map(i => steps.filter(j => j != i and surrounds(contours[j], contours[i][0])))
  around.map(outer => Placement {
    parent: outer.max_by(j => around[j].size),
    is_hole: outer.size % 2 == 1,
  })
}

// The grid is small, so corners often line up. Half of the contours are boxes, which nest easily.
fn random_contour(edit rng: random.Rng) -> Contour? {
  (left, bottom) = (rng.below(20), rng.below(20))
  (right, top) = (left + 1 + rng.below(20 - left), bottom + 1 + rng.below(20 - bottom))
  corners: List<(Int, Int)> = if rng.below(2) == 0 {
    [(left, bottom), (right, bottom), (right, top), (left, top)]
  } else {
    List.filled_by(3 + rng.below(5), _ => {
      (left + rng.below(right - left + 1), bottom + rng.below(top - bottom + 1))
    })
  }

  geometry.contour_through(corners.map(((x, y)) => Point { x, y }))
}

test "the sweep agrees with the plain model, as random contours are added to a sheet" {
  var rng = random.new(1), inner_parts = 0
  for _ in 0..500 {
    var contours: List<Contour> = if rng.below(2) == 0 { [square_between(-1, 21)] } else { [] }
    for _ in 0..100 {
      contour = random_contour(edit rng) else continue
      if meets_itself(contour) or contours.any(other => meet(other, contour)) {
        expect place(contours + [contour]) fails :contours_touch(_, _)
      } else {
        contours.insert(rng.below(contours.size + 1), contour)
        expect place(contours) == plain_placements(contours)
      }
    }

    inner_parts += place(contours).count(it => it.parent is not none and not it.is_hole)
  }

  expect inner_parts > 100  // The sheets were deep enough to test parts inside holes.
}
