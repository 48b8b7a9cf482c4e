// Groups a sheet's contours into parts. A layout never changes once it's published.
import ./drawing { Drawing, Label }
import ./nesting { Placement }
import ./refusal { Refusal }
import ./terms { Name, Step }

const max_depth = 32  // Each part lists the contours around it, so this limits a layout's size.

pub data Part {
  owner: Name,
  name: Name,
  outline: Step,
  holes: List<Step>,
  freed_by: List<Step>,  // Cutting any of these lets the part come loose from the sheet.
}

pub data Layout { step_count: Size, parts: List<Part> }

pub fn of(drawing: Drawing) -> Layout {
  if drawing.contours.is_empty() { fail Refusal.empty_sheet }
  placements = nesting.place(drawing.contours)
  Layout { step_count: placements.size, parts: find_parts(placements, drawing.labels) }
}

fn find_parts(placements: [Placement], labels: Map<Step, Label>) -> List<Part> {
  // Each part is an outline, under the owner and the name that the shop gave it.
  claim if succeeds {
    every part in result {
      part.outline < placements.size
        and not placements[part.outline].is_hole
        and labels.get(part.outline) == Label { owner: part.owner, name: part.name }
    }
  }

  // Its holes are exactly the contours directly inside that outline.
  claim if succeeds {
    every part in result { lists_inside(part.holes, placements, part.outline) }
  }

  // Every outline makes one part, and no more.
  claim if succeeds {
    result.map(part => Int(part.outline))
      == range_list(0, placements.size).filter(step => not placements[step].is_hole)
  }

  inside = contours_inside(placements)
  var parts = List<Part>()
  for step, placement in placements {
    if placement.is_hole {
      if labels.has(step) { fail Refusal.not_an_outline(step) }
      continue
    }

    label = labels.get(step) else fail Refusal.no_owner(step)
    parts.push(Part {
      owner: label.owner,
      name: label.name,
      outline: step,
      holes: inside[step],
      freed_by: freeing_steps(placements, step, inside[step]),
    })
  }

  parts
}

spec fn lists_inside(steps: [Step], placements: [Placement], outer: Int) -> Bool {
  (every step in steps {
    step < placements.size and placements[step].parent is some(parent) and parent == outer
  })
    and every step, placement in placements {
      if placement.parent is some(parent) and parent == outer { steps.has(step) }
    }
}

// For each contour, lists those that are directly inside it.
fn contours_inside(placements: [Placement]) -> List<List<Step>> {
  claim result.size == placements.size
  claim every outer, steps in result { lists_inside(steps, placements, outer) }

  var inside = List.filled(placements.size, List<Step>())
  for step, placement in placements {
    if placement.parent is some(parent) { inside[parent].push(step) }
  }

  inside
}

// A part comes loose when its outline, or any contour around that, is cut. But where the program
// means to make such a cut before it has finished the part, the piece must be held by tabs.
fn freeing_steps(placements: [Placement], outline: Step, holes: [Step]) -> List<Step> {
  var around = List<Step>(), step = outline
  while placements[step].parent is some(parent) {
    if around.size == max_depth { fail Refusal.too_deep(outline) }
    around.push(parent)
    step = parent
  }

  last_own_step = max(outline, holes.max() else outline)
  ([outline] + around).filter(cut => cut >= last_own_step)
}
