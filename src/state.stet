// The stored data, and the changes that the shop can make to it.
import server/saved_state
import server/store
import ./history { History }
import ./inboxes { Inboxes }
import ./laser { Report }
import ./layout { Layout }
import ./orders { Orders }
import ./progress { Progress }
import ./refusal { FaultyCorrection, Refusal, Violation }
import ./terms { Name, Quantity }

// Only the name of a closed sheet is kept. It stops the same sheet from being published, and its
// parts counted, again.
data Closed {}

// An open sheet has a layout and a progress. They're separate rows, since every report rewrites the
// second, and the first is much larger.
pub type State {
  layouts: store.Table<Name, Frozen<Layout>> = store.Table(),
  progress: store.Table<Name, Progress> = store.Table(),
  history: History = History(),
  closed: store.Table<Name, Closed, store.OnDisk> = store.Table(),
  pub readonly inboxes: Inboxes = Inboxes(),
  pub readonly orders: Orders = Orders(),
}

pub State is store.Tables

pub const database = saved_state.Database<State>.new()

pub fn State.new() -> State { State {} }

pub spec fn State.open_sheet(self, sheet: Name) -> (Frozen<Layout>, Progress)? {
  (try @layouts.row(sheet), try @progress.row(sheet))
}

// What's true of a new store, and after every change.
pub spec fn State.is_valid(self) -> Bool {
  @inboxes.has_no_gaps()
    and every sheet: Name { @is_valid_sheet(sheet) and @has_valid_history(sheet) }
}

spec fn State.is_valid_sheet(self, sheet: Name) -> Bool {
  match (@layouts.row(sheet), @progress.row(sheet)) {
    (none, none) => true
    (some(plan), some(current)) => @closed.row(sheet) is none and current.is_up_to_date(plan.parts)
    else => false
  }
}

// Only an open sheet has reports, and only under the numbers that it has used.
spec fn State.has_valid_history(self, sheet: Name) -> Bool {
  every number: Size {
    if @history.saved(sheet, number) is not none {
      @progress.row(sheet) is some(current) and 1 <= number <= current.report_count
    }
  }
}

pub proof fn new_state_is_valid() { claim State().is_valid() }

pub State is saved_state.Stored {
  // This runs after every change, and nothing is saved if a rule is broken.
  fn rules(before: State, after: State, edit tx: saved_state.Tx) {
    kept_notices = tx.keeps_rule(
      "a notice is never changed or removed",
      after.inboxes.keeps_all_of(before.inboxes),
    )
    proved require kept_notices

    stays_final = after.progress.all_changes(
      before.progress,
      (sheet, earlier, later) => match (earlier, later) {
        (none, _) => not before.closed.has(sheet)
        (some(_), none) => after.closed.has(sheet)
        (some(first), some(second)) => keeps_final_statuses(first, second)
      },
    )
    kept_final = tx.keeps_rule("finished and spoiled are final", stays_final)
    proved require kept_final

    kept_closed =
      tx.keeps_rule("a sheet stays closed", after.closed.all_old_rows(before.closed, _ => false))
    proved require kept_closed

    kept_orders = tx.keeps_rule(
      "an item stays ordered, and its count never falls",
      after.orders.keeps_all_of(before.orders),
    )
    proved require kept_orders

    if not tx.skips_proof {
      proved require if before.is_valid() { after.is_valid() }
    }
  }
}

fn keeps_final_statuses(before: Progress, after: Progress) -> Bool {
  for index, status in before.statuses {
    if status.is_final() and after.statuses.get(index) != status { return false }
  }

  true
}

spec fn State.has_same_other_sheets(self, before: State, sheet: Name) -> Bool {
  every other: Name {
    if other != sheet {
      @layouts.row(other) == before.layouts.row(other)
        and @progress.row(other) == before.progress.row(other)
        and @closed.row(other) == before.closed.row(other)
    }
  }
}

pub spec fn State.is_new(self, sheet: Name) -> Bool {
  @layouts.row(sheet) is none and @closed.row(sheet) is none
}

pub fn State.place_order(edit self, customer: Name, order: Name, quantities: Map<Name, Quantity>) {
  // Nobody is told of it, and no sheet changes.
  claim identical(self, State { ..old self, orders: @orders })

  @orders.place(customer, order, quantities)
}

// Call this before refusing a sheet for any fault of its own.
pub fn State.refuse_if_open(self, sheet: Name, fault: Refusal) {
  claim fails == (@layouts.row(sheet) is not none)
  claim if fails {
    fails FaultyCorrection(correction) and correction.fault == fault
  }

  if @layouts.has(sheet) { fail FaultyCorrection { fault } }
}

pub fn State.publish(edit self, sheet: Name, plan: Frozen<Layout>) {
  // A sheet is accepted exactly if its name is new. One that's refused changes nothing.
  claim succeeds == (old self).is_new(sheet)
  claim if fails { identical(self, old self) }

  // The shop takes this refusal to mean "already saved". Every repeat gets it, and nothing else
  // does.
  claim (fails Refusal.sheet_exists)
    == ((old @layouts).row(sheet) is some(stored) and stored.is_same_as(plan))

  // Any other sheet under a used name is told why it wasn't saved.
  claim (fails Violation(:sheet_differs))
    == ((old @layouts).row(sheet) is some(stored) and not stored.is_same_as(plan))
  claim (fails Refusal.sheet_closed)
    == ((old @layouts).row(sheet) is none and (old @closed).row(sheet) is not none)

  // It's kept as it was given, with nothing cut, and nobody is told of it.
  claim if succeeds {
    @layouts.row(sheet) == plan and @progress.row(sheet) == Progress(plan)
  }

  claim identical(@inboxes, old @inboxes) and identical(@closed, old @closed)
  claim identical(@history, old @history)
  claim @has_same_other_sheets(old self, sheet)
  claim if (old self).is_valid() { @is_valid() }

  if @orders.first_unordered(plan.parts) is some(step) {
    @refuse_if_open(sheet, :not_ordered(step))
    fail Refusal.not_ordered(step)
  }

  if @layouts.get(sheet) is some(stored) {
    if stored.matches(plan) { fail Refusal.sheet_exists }
    fail Violation.sheet_differs
  }

  if @closed.has(sheet) { fail Refusal.sheet_closed }
  @orders.add_pending(plan.parts)
  @progress.insert(sheet, Progress(plan))
  @layouts.insert(sheet, plan)
}

pub fn State.progress_of(self, sheet: Name) -> Progress {
  @progress.get(sheet)
    else fail if @closed.has(sheet) { Refusal.sheet_closed } else { Refusal.no_such_sheet }
}

// A report, its counts and its notices are one change, so a crash can't keep one without the rest.
pub fn State.record(edit self, sheet: Name, number: Size, report: Report) {
  // A report is accepted exactly if it's an open sheet's next, and fits. Any other changes nothing.
  claim succeeds
    == ((old @progress).row(sheet) is some(start)
      and number == start.report_count + 1
      and report.fits(start.laser))
  claim if fails { identical(self, old self) }

  // The shop takes `next_report_is` under a used number to mean "already saved". Every repeat gets
  // it, and no report that differs from the saved one does.
  claim match (old @progress).row(sheet) {
    some(start) => if number <= start.report_count
        and (old @history).saved(sheet, number) is some(accepted)
        and accepted != report {
      fails Violation(:report_differs)
    } else if number != start.report_count + 1 {
      fails Refusal.next_report_is(next) and next == start.report_count + 1
    } else {
      not (fails Violation(_)) and not (fails Refusal.next_report_is(_))
    }
    none => if (old @closed).row(sheet) is none {
      fails Refusal.no_such_sheet
    } else {
      fails Refusal.sheet_closed
    }
  }

  // An accepted report is kept until its sheet is closed, and no longer.
  claim if succeeds {
    if report is :close {
      @history.has_lost(old @history, sheet)
    } else {
      @history.has_gained(old @history, sheet, number, report)
    }
  }

  // Each of its notices is delivered once, and the new progress is kept while the sheet is open.
  claim if succeeds {
    (old @progress).row(sheet) is some(start) and (old @layouts).row(sheet) is some(published) and {
      (next, changes) = start.after(published.parts, number, report)
      @inboxes.has_gained(old @inboxes, (old @orders).notices_for(changes))
        and (report is :close or @progress.row(sheet) == next)
    }
  }

  claim if succeeds and report is :close {
    @layouts.row(sheet) is none and @progress.row(sheet) is none and @closed.row(sheet) is not none
  } else {
    identical(@layouts, old @layouts) and identical(@closed, old @closed)
  }

  claim @has_same_other_sheets(old self, sheet)
  claim if (old self).is_valid() { @is_valid() }

  var current = @progress_of(sheet)

  // An older broker kept no history, so a used number may have no report to compare with.
  if number <= current.report_count
      and @history.find(sheet, number) is some(accepted)
      and accepted != report {
    fail Violation.report_differs
  }

  plan = @layouts.get(sheet) else panic("an open sheet has a layout")
  changes = current.apply(plan.parts, number, report)
  @inboxes.deliver_all(@orders.count_all(changes))

  if report is :close {
    @layouts.remove(sheet)
    @progress.remove(sheet)
    @history.forget(sheet)
    @closed.insert(sheet, Closed {})
  } else {
    @progress.put(sheet, current)
    @history.add(sheet, number, report)
  }
}
