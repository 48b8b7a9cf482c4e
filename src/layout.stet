// Groups a sheet's contours into parts. A layout never changes once it's published.
import ./drawing { Drawing, Label }
import ./nesting { Placement }
import ./refusal { Refusal }
import ./terms { Name, Step }

const max_depth = 32  // Each part lists the contours around it, so this limits a layout's size.

pub data Part {
  owner: Name,
  name: Name,
  outline: Step,
  holes: List<Step>,
  freed_by: List<Step>,  // Cutting any of these lets the part come loose from the sheet.
}

pub data Layout { step_count: Size, parts: List<Part> }

pub fn of(drawing: Drawing) -> Layout {
  if drawing.contours.is_empty() { fail Refusal.empty_sheet }
  placements = nesting.place(drawing.contours)
  Layout { step_count: placements.size, parts: find_parts(placements, drawing.labels) }
}

fn find_parts(placements: [Placement], labels: Map<Step, Label>) -> List<Part> {
  inside = contours_inside(placements)
  var parts = List<Part>()
  for step, placement in placements {
    if placement.is_hole {
      if labels.has(step) { fail Refusal.not_an_outline(step) }
      continue
    }

    label = labels.get(step) else fail Refusal.no_owner(step)
    parts.push(Part {
      owner: label.owner,
      name: label.name,
      outline: step,
      holes: inside[step],
      freed_by: freeing_steps(placements, step, inside[step]),
    })
  }

  parts
}

// For each contour, lists those that are directly inside it.
fn contours_inside(placements: [Placement]) -> List<List<Step>> {
  var inside = List.filled(placements.size, List<Step>())
  for step, placement in placements {
    if placement.parent is some(parent) { inside[parent].push(step) }
  }

  inside
}

// A part comes loose when its outline, or any contour around that, is cut. But where the program
// means to make such a cut before it has finished the part, the piece must be held by tabs.
fn freeing_steps(placements: [Placement], outline: Step, holes: [Step]) -> List<Step> {
  var around = List<Step>(), step = outline
  while placements[step].parent is some(parent) {
    if around.size == max_depth { fail Refusal.too_deep(outline) }
    around.push(parent)
    step = parent
  }

  last_own_step = max(outline, holes.max() else outline)
  ([outline] + around).filter(cut => cut >= last_own_step)
}
