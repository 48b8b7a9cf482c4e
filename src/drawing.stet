// A sheet as the shop describes it, in the lines between SHEET and END.
import ./geometry { Contour }
import ./refusal { Violation }
import ./terms { Name, Step }
import ./words

// These limit the memory and the time that one sheet can take.
const max_steps = 20_000
const max_points = 500_000

// Whose part an outline is, and what they call it. With an order, it's a copy of that item.
pub data Label { owner: Name, name: Name, order: Name? = none }

pub type Drawing {
  pub readonly contours: List<Contour> = [],  // in cutting order
  pub readonly labels: Map<Step, Label> = Map(),
  used_labels: Set<Label> = Set(),  // apart from those of copies
  point_count: Size = 0,
}
  // Each label is on a contour, and no two are the same unless they're on copies.
  claim every step, label in @labels {
    step < @contours.size
      and if label.order is none {
        @used_labels.has(label)
          and every other_step, other in @labels { other_step == step or other != label }
      }
  }

pub fn Drawing.new() -> Drawing { Drawing {} }

pub fn Drawing.add_line(edit self, line: [Str]) {
  match line {
    ["CONTOUR", step, ..] => @add_contour(words.step(step), words.contour(line[2..]))
    ["PART", step, owner, name] => @add_label(words.step(step), read_label(owner, name, none))
    ["PART", step, owner, name, order] =>
      @add_label(words.step(step), read_label(owner, name, order))
    else => fail Violation.bad_command
  }
}

fn read_label(owner: Str, name: Str, order: Str?) -> Label {
  Label { owner: words.name(owner), name: words.name(name), order: order.map(it => words.name(it)) }
}

fn Drawing.add_contour(edit self, step: Step, take contour: Contour) {
  if step != @contours.size { fail Violation.out_of_order }
  if step >= max_steps or @point_count + contour.size > max_points { fail Violation.too_large }
  @point_count += contour.size
  @contours.push(contour)
}

fn Drawing.add_label(edit self, step: Step, label: Label) {
  if step >= @contours.size { fail Violation.out_of_order }
  if @labels.has(step) { fail Violation.duplicate_part }

  // To their owner, two parts with one name would look like one part that was counted twice.
  // Copies are told apart by their count.
  if label.order is none and not @used_labels.add(label) { fail Violation.duplicate_part }
  @labels[step] = label
}
