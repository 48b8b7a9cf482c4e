// Decides what each report from the laser means for the parts on its sheet.
part proofs/progress

import server/store
import ./laser { Laser, Report }
import ./layout { Layout, Part }
import ./refusal { Refusal }
import ./terms { Item, Name, Step, step_number }

pub type Status = waiting | delayed | finished | spoiled

// A part has a new status.
pub data Change { owner: Name, part: Name, order: Name?, status: Status }

pub fn Change.of(part: Part, status: Status) -> Change {
  Change { owner: part.owner, part: part.name, order: part.order, status }
}

pub spec fn Change.item(self) -> Item? { (@owner, try @order, @part) }

pub type Progress {
  pub readonly laser: Laser,
  pub readonly statuses: List<Status>,  // for each of the layout's parts
  pub readonly report_count: Size = 0,
}

pub Progress is store.Row

pub fn Progress.new(plan: Layout) -> Progress {
  claim result.report_count == 0 and result.laser.position == 0
  claim result.laser.cut.size == plan.step_count
  claim every is_cut in result.laser.cut { not is_cut }
  claim every status in result.statuses { status is :waiting }
  claim result.is_up_to_date(plan.parts)

  Progress { laser: Laser(plan.step_count), statuses: List.filled(plan.parts.size, Status.waiting) }
}

// What the shop is told of an open sheet.
pub fn Progress.summary(self) -> Text {
  counts = Status.all.map(status => "{status.name} {@statuses.count(it => it == status)}")
  "step {step_number(@laser.position)} next-report {@report_count + 1} {counts.join(" ")}"
}

pub fn Status.is_final(self) -> Bool { self is :finished | :spoiled }

spec fn is_fully_cut(part: Part, laser: Laser) -> Bool {
  laser.has_cut(part.outline) and every hole in part.holes { laser.has_cut(hole) }
}

spec fn is_loose(part: Part, laser: Laser) -> Bool {
  any step in part.freed_by { laser.has_cut(step) }
}

spec fn was_passed_over(part: Part, laser: Laser) -> Bool {
  any step in part.holes + [part.outline] { step < laser.position and not laser.has_cut(step) }
}

// The status that a part is to have, once `laser` has followed the report.
pub spec fn due_status(status: Status, part: Part, laser: Laser, report: Report) -> Status {
  opaque

  if status is :finished | :spoiled {
    status
  } else if is_fully_cut(part, laser) {
    :finished
  } else if report is :close or is_loose(part, laser) {
    :spoiled
  } else if report is :restart(_) or was_passed_over(part, laser) {
    :delayed
  } else {
    status
  }
}

// No part is finished too soon, and none is still waiting to hear of what the laser has done.
pub spec fn Progress.is_up_to_date(self, parts: [Part]) -> Bool {
  @statuses.size == parts.size and every i, part in parts { @statuses[i].suits(part, @laser) }
}

spec fn Status.suits(self, part: Part, laser: Laser) -> Bool {
  is_open = not is_fully_cut(part, laser) and not is_loose(part, laser)
  match self {
    :waiting => is_open and not was_passed_over(part, laser)
    :delayed => is_open
    :finished => is_fully_cut(part, laser)
    :spoiled => true
  }
}

// Applies the sheet's next report, and returns each change of status that it makes.
//
// Reports are numbered because each is read against the position that the one before left. If a
// skip were lost, or old progress were repeated after a restart, uncut steps would pass for cut.
pub fn Progress.apply(edit self, parts: [Part], number: Size, report: Report) -> List<Change> {
  require parts.size == @statuses.size

  // A report that fits is applied in its turn, and never twice or ahead of an earlier one.
  claim succeeds == (number == old @report_count + 1 and report.fits(old @laser))
  claim if succeeds { @report_count == number and report.leads(old @laser, @laser) }
  claim if fails { self == old self }

  // Finished and spoiled are final.
  claim @statuses.size == parts.size
  claim every i, status in old @statuses {
    if status is :finished | :spoiled { @statuses[i] == status }
  }

  // Any other part changes as soon as there's reason to, and only then.
  claim if succeeds {
    every i, status in old @statuses {
      @statuses[i] == due_status(status, parts[i], @laser, report)
    }
  }

  claim if (old self).is_up_to_date(parts) { @is_up_to_date(parts) }

  // Each change of status is listed once, under that part's owner and order, and nothing else is.
  claim if succeeds { result == changes_between(parts, old @statuses, @statuses) }

  // Nobody is told that an incomplete part is finished.
  claim if succeeds {
    every change in result {
      any part in parts {
        part.owner == change.owner
          and part.name == change.part
          and part.order == change.order
          and (change.status is not :finished or is_fully_cut(part, @laser))
      }
    }
  }

  if number != @report_count + 1 { fail Refusal.next_report_is(@report_count + 1) }
  @laser.follow(report)
  @report_count = number

  statuses = List.filled_by(parts.size, i => next_status(@statuses[i], parts[i], @laser, report))
  changes = find_changes(parts, @statuses, statuses)
  @statuses = statuses
  changes
}

// What `apply` leaves and returns, in a form that claims can call.
pub fn Progress.after(
  self,
  parts: [Part],
  number: Size,
  report: Report,
) -> (Progress, List<Change>) {
  var next = copy self
  changes = next.apply(parts, number, report)
  (next, changes)
}

pub spec fn changes_between(parts: [Part], before: [Status], after: [Status]) -> [Change] {
  require before.size == parts.size and after.size == parts.size

  range_list(0, parts.size).filter(i => after[i] != before[i]).map(i => Change {
    owner: parts[i].owner,
    part: parts[i].name,
    order: parts[i].order,
    status: after[i],
  })
}

fn find_changes(parts: [Part], before: [Status], after: [Status]) -> List<Change> {
  require before.size == parts.size and after.size == parts.size
  claim result == changes_between(parts, before, after)

  var changes = List<Change>()
  for i, part in parts {
    if after[i] != before[i] { changes.push(Change.of(part, after[i])) }
  }

  changes
}

// `laser` has already followed the report.
fn next_status(status: Status, part: Part, laser: Laser, report: Report) -> Status {
  if status.is_final() { return status }

  missing = first_uncut_step(part, laser) else return :finished
  if report is :close or part.freed_by.any(step => laser.has_cut(step)) { return :spoiled }
  if report is :restart(_) or missing < laser.position { :delayed } else { status }
}

fn first_uncut_step(part: Part, laser: Laser) -> Step? {
  (part.holes + [part.outline]).filter(step => not laser.has_cut(step)).min()
}

// Proves that it's enough to look at each part once per report. Had the shop also reported any step
// on the way, each part would have made the same one change, or none. So a part that comes loose
// too soon can't pass for finished because the rest of it is in the same report. Nothing calls
// this.
pub fn one_look_is_enough(
  start: Progress,
  plan: Layout,
  middle: Step,
  end: Step,
) -> ProofOnly<Bool> {
  proved require start.is_up_to_date(plan.parts)
  proved require start.laser.position <= middle <= end <= start.laser.cut.size
  claim succeeds and result

  var direct = copy start
  _ = direct.apply(plan.parts, start.report_count + 1, :reached(end))

  var halfway = copy start
  _ = halfway.apply(plan.parts, start.report_count + 1, :reached(middle))
  var split = copy halfway
  _ = split.apply(plan.parts, start.report_count + 2, :reached(end))

  proof_only(
    split.laser == direct.laser and every i,
    status in direct.statuses {
      split.statuses[i] == status
        and (halfway.statuses[i] == start.statuses[i] or halfway.statuses[i] == status)
    },
  )
}

// Proves that it does no harm to take a sheet for a repeat of the stored one. Had it been stored
// instead, any report would have led to the same progress and the same changes. Nothing calls this.
pub fn repeat_gives_same_changes(
  stored: Layout,
  repeat: Layout,
  start: Progress,
  report: Report,
) -> Bool {
  proved require stored.is_same_as(repeat)
  proved require start.statuses.size == stored.parts.size and report.fits(start.laser)
  claim succeeds and result

  number = start.report_count + 1
  (first, first_changes) = start.after(stored.parts, number, report)
  (second, second_changes) = start.after(repeat.parts, number, report)
  prove first.laser == second.laser
  prove every i, part in stored.parts {
    due_status(start.statuses[i], part, first.laser, report)
      == due_status(start.statuses[i], repeat.parts[i], first.laser, report)
  } by {
    same_due_status(start.statuses[i], part, repeat.parts[i], first.laser, report)
  }

  prove first.statuses == second.statuses
  first == second and first_changes == second_changes
}

proof fn same_due_status(status: Status, a: Part, b: Part, laser: Laser, report: Report) {
  require a.is_same_as(b)
  claim due_status(status, a, laser, report) == due_status(status, b, laser, report)
}
