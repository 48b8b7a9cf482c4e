// Groups a sheet's contours into parts. A layout never changes once it's published.
part proofs/layout

import server/store
import ./drawing { Drawing, Label }
import ./geometry { Contour }
import ./nesting { is_directly_inside, is_inside, is_nesting, Placement }
import ./refusal { SheetFault }
import ./terms { Item, Name, Step }

const max_depth = 32  // Each part lists the contours around it, so this limits a layout's size.

pub data Part {
  owner: Name,
  name: Name,
  order: Name? = none,
  outline: Step,
  holes: List<Step>,
  freed_by: List<Step>,  // Cutting any of these lets the part come loose from the sheet.
}

// The item that it's a copy of, if any.
pub fn Part.item(self) -> Item? {
  claim match result {
    some((customer, order, part)) => customer == @owner and @order == order and part == @name
    none => @order is none
  }

  (@owner, try @order, @name)
}

// Nothing that frees the part comes before any of its own steps.
pub spec fn Part.is_freed_last(self) -> Bool {
  every cut in @freed_by { comes_last(cut, @outline, @holes) }
}

pub type Layout { pub readonly step_count: Size, pub readonly parts: List<Part> }
  claim every part in @parts { part.is_freed_last() }

pub Layout is store.Row

// Two sheets are the same if they have as many steps and the same parts. `of` puts any sheet's
// parts in the order of their outlines, so they can be compared in pairs.
pub spec fn Layout.is_same_as(self, other: Layout) -> Bool {
  @step_count == other.step_count
    and @parts.size == other.parts.size
    and every i, part in @parts { part.is_same_as(other.parts[i]) }
}

pub spec fn Part.is_same_as(self, other: Part) -> Bool {
  @label() == other.label() and @outline == other.outline and every step: Step {
    @holes.has(step) == other.holes.has(step) and @freed_by.has(step) == other.freed_by.has(step)
  }
}

pub fn Layout.matches(self, other: Layout) -> Bool {
  claim result == @is_same_as(other)

  if @step_count != other.step_count or @parts.size != other.parts.size { return false }
  for i, part in @parts {
    if not part.matches(other.parts[i]) { return false }
  }

  true
}

// `==` won't do, since the order of `freed_by` depends on how the contours around the part nest.
fn Part.matches(self, other: Part) -> Bool {
  claim result == @is_same_as(other)

  @owner == other.owner
    and @name == other.name
    and @order == other.order
    and @outline == other.outline
    and Set.of(@holes) == Set.of(other.holes)
    and Set.of(@freed_by) == Set.of(other.freed_by)
}

pub fn of(drawing: Drawing) -> Layout {
  spec contours = drawing.contours
  claim if succeeds { result.step_count == contours.size }

  // The parts are the ones that the shop named, once each, in the order of their outlines.
  claim if succeeds {
    (every part in result.parts { drawing.labels.get(part.outline) == part.label() })
      and (every step, _ in drawing.labels {
        any part in result.parts { part.outline == step }
      })
      and every i, part in result.parts {
        every earlier in result.parts[..i] {
          earlier.outline < part.outline
            and (part.order is not none or earlier.label() != part.label())
        }
      }
  }

  // Each contour is either a part's outline or one of a part's holes.
  claim if succeeds {
    every step in 0..contours.size {
      (any part in result.parts { part.outline == step })
        != (any part in result.parts { part.holes.has(step) })
    }
  }

  claim if succeeds {
    every part in result.parts { part.fits(contours) }
  }

  if drawing.contours.is_empty() { fail SheetFault.empty_sheet }
  placements = nesting.place(drawing.contours)
  parts = find_parts(placements, drawing.labels)
  prove every part in parts { part.fits(contours) } by { part_fits(part, placements, contours) }
  proof outlines_in_order(parts, placements)
  proof outline_or_hole(parts, placements, contours)
  Layout { step_count: placements.size, parts }
}

spec fn Part.label(self) -> Label { Label { owner: @owner, name: @name, order: @order } }

// Its holes are exactly the contours directly inside its outline. It's freed by that outline and by
// each contour around it, except for those that the program cuts before the part's last step.
spec fn Part.fits(self, contours: [Contour]) -> Bool {
  (every step in @holes + @freed_by { step < contours.size }) and every step: Step {
    if step < contours.size {
      holds_it = step == @outline or is_inside(contours, @outline, step)
      @holes.has(step) == is_directly_inside(contours, step, @outline)
        and @freed_by.has(step) == (holds_it and comes_last(step, @outline, @holes))
    }
  }
}

fn find_parts(placements: [Placement], labels: Map<Step, Label>) -> List<Part> {
  // Each part is an outline, under the owner, the name and the order that the shop gave it.
  claim if succeeds {
    every part in result {
      part.outline < placements.size
        and not placements[part.outline].is_hole
        and labels.get(part.outline) == part.label()
    }
  }

  // Its holes are exactly the contours directly inside that outline.
  claim if succeeds {
    every part in result { lists_inside(part.holes, placements, part.outline) }
  }

  // It's freed by just those of its outline and the contours around it that don't come too early.
  claim if succeeds {
    every part in result {
      lists_freeing(part.freed_by, placements, part.outline, part.holes)
    }
  }

  // Every outline makes one part, and no more.
  claim if succeeds {
    result.map(part => Int(part.outline))
      == range_list(0, placements.size).filter(step => not placements[step].is_hole)
  }

  // A sheet is refused only for a missing or misplaced label, or a part that's too deep.
  claim fails == any step, placement in placements {
    labels.has(step) == placement.is_hole
      or (not placement.is_hole and is_too_deep(placements, step))
  }

  inside = contours_inside(placements)
  var parts = List<Part>()
  for step, placement in placements {
    if placement.is_hole {
      if labels.has(step) { fail SheetFault.not_an_outline(step) }
      continue
    }

    label = labels.get(step) else fail SheetFault.no_owner(step)
    parts.push(Part {
      owner: label.owner,
      name: label.name,
      order: label.order,
      outline: step,
      holes: inside[step],
      freed_by: freeing_steps(placements, step, inside[step]),
    })
  }

  parts
}

spec fn lists_inside(steps: [Step], placements: [Placement], outer: Int) -> Bool {
  (every step in steps {
    step < placements.size and placements[step].parent is some(parent) and parent == outer
  })
    and every step, placement in placements {
      if placement.parent is some(parent) and parent == outer { steps.has(step) }
    }
}

// For each contour, lists those that are directly inside it.
fn contours_inside(placements: [Placement]) -> List<List<Step>> {
  claim result.size == placements.size
  claim every outer, steps in result { lists_inside(steps, placements, outer) }

  var inside = List.filled(placements.size, List<Step>())
  for step, placement in placements {
    if placement.parent is some(parent) { inside[parent].push(step) }
  }

  inside
}

pub spec fn comes_last(cut: Int, outline: Int, holes: [Step]) -> Bool {
  outline <= cut and every hole in holes { hole <= cut }
}

// The contours around this one, from the nearest outward, as far as `levels` of them.
spec fn contours_around(placements: [Placement], step: Int, levels: Int) -> [Step] {
  claim result.size <= max(levels, 0)

  if levels <= 0 { return [] }
  parent = placements.get(step)?.parent else return []
  [parent] + contours_around(placements, parent, levels - 1)
}

spec fn is_too_deep(placements: [Placement], outline: Int) -> Bool {
  contours_around(placements, outline, max_depth + 1).size > max_depth
}

spec fn lists_freeing(cuts: [Step], placements: [Placement], outline: Step, holes: [Step]) -> Bool {
  outer = contours_around(placements, outline, max_depth + 1)
  outer.size <= max_depth and every cut: Step {
    cuts.has(cut) == ((cut == outline or outer.has(cut)) and comes_last(cut, outline, holes))
  }
}

// A part comes loose when its outline, or any contour around that, is cut. But where the program
// means to make such a cut before it has finished the part, the piece must be held by tabs.
fn freeing_steps(placements: [Placement], outline: Step, holes: [Step]) -> List<Step> {
  claim if succeeds { lists_freeing(result, placements, outline, holes) }
  claim fails == is_too_deep(placements, outline)

  var around = List<Step>(), step = outline
  while placements[step].parent is some(parent) {
    invariant around.size <= max_depth

    if around.size == max_depth { fail SheetFault.too_deep(outline) }
    around.push(parent)
    step = parent
  }

  last_own_step = max(outline, holes.max() else outline)
  ([outline] + around).filter(cut => cut >= last_own_step)
}
