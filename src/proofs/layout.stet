// Carries what `find_parts` claims about placements over to the contours themselves.
part of layout

spec fn depth(contours: [Contour], step: Int) -> Int {
  range_list(0, contours.size).count(outer => is_inside(contours, step, outer))
}

proof fn inside_is_transitive(
  placements: [Placement],
  contours: [Contour],
  inner: Step,
  middle: Step,
  outer: Step,
) {
  require is_nesting(placements, contours) and max(inner, max(middle, outer)) < contours.size
  claim if is_inside(contours, inner, middle) and is_inside(contours, middle, outer) {
    is_inside(contours, inner, outer)
  }

  decreases depth(contours, inner)

  if placements[inner].parent is some(parent) {
    count_differs_at(
      range_list(0, contours.size),
      parent,
      step => is_inside(contours, inner, step),
      step => is_inside(contours, parent, step),
    )
    inside_is_transitive(placements, contours, parent, middle, outer)
  }
}

proof fn parents_are_those_around(
  placements: [Placement],
  contours: [Contour],
  step: Step,
  levels: Int,
) {
  require is_nesting(placements, contours) and step < contours.size

  spec around = contours_around(placements, step, levels)

  require around.size < levels

  claim every outer: Step {
    around.has(outer) == (outer < contours.size and is_inside(contours, step, outer))
  }

  decreases levels

  if placements[step].parent is some(parent) {
    parents_are_those_around(placements, contours, parent, levels - 1)
  }
}

proof fn part_fits(part: Part, placements: [Placement], contours: [Contour]) {
  require is_nesting(placements, contours) and part.outline < contours.size
  require lists_inside(part.holes, placements, part.outline)
  require lists_freeing(part.freed_by, placements, part.outline, part.holes)
  claim part.fits(contours)

  parents_are_those_around(placements, contours, part.outline, max_depth + 1)
  prove every step: Step {
    if step < contours.size and is_directly_inside(contours, step, part.outline) {
      placements[step].parent == part.outline
    }
  } by {
    if placements[step].parent is some(parent) {
      inside_is_transitive(placements, contours, parent, part.outline, parent)
    }
  }
}

spec fn lists_outlines(parts: [Part], placements: [Placement]) -> Bool {
  every step, placement in placements {
    placement.is_hole != any part in parts { part.outline == step }
  }
}

proof fn outlines_in_order(parts: [Part], placements: [Placement]) {
  spec outlines = range_list(0, placements.size).filter(step => not placements[step].is_hole)

  require parts.map(part => Int(part.outline)) == outlines

  claim every j in 0..parts.size {
    every i in 0..j { parts[i].outline < parts[j].outline }
  }

  claim lists_outlines(parts, placements)

  prove every i, part in parts { part.outline == outlines[i] }
}

proof fn outline_or_hole(parts: [Part], placements: [Placement], contours: [Contour]) {
  require is_nesting(placements, contours) and lists_outlines(parts, placements)
  require every part in parts {
    part.outline < placements.size and lists_inside(part.holes, placements, part.outline)
  }

  claim every step: Step {
    if step < placements.size {
      placements[step].is_hole == any part in parts { part.holes.has(step) }
    }
  }
}
