// The stored data, and the changes that the shop can make to it. What's always true of it is in
// specs/state.stet, and store_rules.stet has what the store checks of every change.
part specs/state, store_rules, proofs/state

import server/saved_state
import server/store
import ./history { History }
import ./inboxes { completions, Inboxes, Notice }
import ./laser { Report }
import ./layout { Layout, Part }
import ./orders { Orders }
import ./progress { Change, Progress, Status }
import ./refusal { FaultyCorrection, Refusal, SheetFault, Violation }
import ./terms { Item, Name, Quantity }

// Only the name of a closed sheet is kept. It stops the same sheet from being published, and its
// parts counted, again.
data Closed {}

pub data OpenSheet { name: Name, summary: Text }

// An open sheet has a layout and a progress. They're separate rows, since every report rewrites the
// second, and the first is much larger.
pub type State {
  layouts: store.Table<Name, Frozen<Layout>> = store.Table(),
  progress: store.Table<Name, Progress> = store.Table(),
  history: History = History(),
  closed: store.Table<Name, Closed, store.OnDisk> = store.Table(),
  pub readonly inboxes: Inboxes = Inboxes(),
  pub readonly orders: Orders = Orders(),
}

pub State is store.Tables

pub const database = saved_state.Database<State>.new()

pub fn State.new() -> State { State {} }

// ## The five changes

pub fn State.place_order(edit self, customer: Name, order: Name, quantities: Map<Name, Quantity>) {
  claim succeeds == not (old @orders).has_order(customer, order)

  // Nobody is told of it, and no sheet changes.
  claim identical(self, State { ..old self, orders: @orders })
  claim if succeeds { @orders.has_placed(old @orders, customer, order, quantities) }
  claim if fails { identical(self, old self) }
  claim if (old self).has_sound_sheets_and_inboxes() { @has_sound_sheets_and_inboxes() }
  claim if (old self).counts_match_sheets_and_inboxes() { @counts_match_sheets_and_inboxes() }

  @orders.place(customer, order, quantities)
  proof order_keeps_counts(old self, self, customer, order, quantities)
}

// A reduction and its notices are one change, so a crash can't keep one without the other.
pub fn State.reduce(edit self, item: Item, quantity: Quantity) {
  claim succeeds
    == ((old @orders).quantity(item) is some(ordered)
      and (old @orders).done(item) <= quantity <= ordered)

  // No sheet changes. Nor does anything else, unless the quantity is lower.
  claim identical(self, State { ..old self, orders: @orders, inboxes: @inboxes })
  claim if (old @orders).can_lower(item, quantity) {
    @orders.has_reduced(old @orders, item, quantity)
  } else {
    identical(@orders, old @orders)
  }

  // The item's customer is told once, and nobody else is.
  claim @inboxes.has_gained(old @inboxes, (old @orders).notices_for_reduction(item, quantity))
  claim if (old self).has_sound_sheets_and_inboxes() { @has_sound_sheets_and_inboxes() }
  claim if (old self).counts_match_sheets_and_inboxes() { @counts_match_sheets_and_inboxes() }

  messages = @orders.reduce(item, quantity)
  @inboxes.deliver_all(messages.map(message => Notice { owner: item.0, message }))
  proof reduction_keeps_counts(old self, self, item, quantity)
}

pub fn State.publish(edit self, sheet: Name, plan: Frozen<Layout>) {
  // A sheet is accepted exactly if its copies were ordered and its name is new. One that's refused
  // changes nothing.
  spec is_ordered = (old @orders).has_ordered(plan.parts)
  claim succeeds == (old self).accepts(sheet, plan)
  claim if fails { identical(self, old self) }

  // The first copy that wasn't ordered is named. Under an open sheet's name, the connection closes.
  claim if not is_ordered {
    if (old @layouts).row(sheet) is none {
      fails Refusal.faulty_sheet(:not_ordered(step))
        and (old @orders).is_first_unordered(step, plan.parts)
    } else {
      fails FaultyCorrection(correction)
        and correction.fault is :not_ordered(step)
        and (old @orders).is_first_unordered(step, plan.parts)
    }
  }

  // The shop takes this refusal to mean "already saved". Every repeat gets it, and nothing else
  // does.
  claim if (old self).has_sound_sheets_and_inboxes()
      and (old @layouts).row(sheet) is some(stored)
      and stored.is_same_as(plan) {
    fails Refusal.sheet_exists
  }

  claim (fails Refusal.sheet_exists)
    == (is_ordered and (old @layouts).row(sheet) is some(stored) and stored.is_same_as(plan))

  // Any other sheet under a used name is told why it wasn't saved.
  claim (fails Violation(:sheet_differs))
    == (is_ordered and (old @layouts).row(sheet) is some(stored) and not stored.is_same_as(plan))
  claim (fails Refusal.sheet_closed)
    == (is_ordered and (old @layouts).row(sheet) is none and (old @closed).row(sheet) is not none)

  // It's kept as it was given, with nothing cut, and nobody is told of it.
  claim if succeeds {
    @layouts.row(sheet) == plan
      and @progress.row(sheet) == Progress(plan)
      and @orders.has_counted_sheet(old @orders, :published, plan.parts)
  }

  claim identical(@inboxes, old @inboxes) and identical(@closed, old @closed)
  claim identical(@history, old @history)
  claim @has_same_other_sheets(old self, sheet)
  claim if (old self).has_sound_sheets_and_inboxes() { @has_sound_sheets_and_inboxes() }
  claim if (old self).counts_match_sheets_and_inboxes() { @counts_match_sheets_and_inboxes() }

  if @orders.first_unordered(plan.parts) is some(step) { @refuse_sheet(sheet, :not_ordered(step)) }

  if @layouts.get(sheet) is some(stored) {
    if stored.matches(plan) { fail Refusal.sheet_exists }
    fail Violation.sheet_differs
  }

  if @closed.has(sheet) { fail Refusal.sheet_closed }
  @orders.count_sheet(:published, plan.parts)
  @progress.insert(sheet, Progress(plan))
  @layouts.insert(sheet, plan)
  proof sheet_keeps_counts(old self, self, sheet, plan, Progress(plan))
}

pub fn State.refuse_sheet(self, sheet: Name, fault: SheetFault) -> never {
  // The fault closes the connection exactly if an open sheet has this name.
  claim if @layouts.row(sheet) is none {
    fails Refusal.faulty_sheet(told) and told == fault
  } else {
    fails FaultyCorrection(correction) and correction.fault == fault
  }

  if @layouts.has(sheet) { fail FaultyCorrection { fault } }
  fail Refusal.faulty_sheet(fault)
}

// A report, its counts and its notices are one change, so a crash can't keep one without the rest.
pub fn State.record(edit self, sheet: Name, number: Size, report: Report) {
  // A report is accepted exactly if it's an open sheet's next, and fits. Any other changes nothing.
  claim succeeds
    == ((old @progress).row(sheet) is some(start)
      and number == start.report_count + 1
      and report.fits(start.laser))
  claim if fails { identical(self, old self) }

  // The shop takes `next_report_is` under a used number to mean "already saved". Every repeat gets
  // it, and no report that differs from the saved one does.
  claim match (old @progress).row(sheet) {
    some(start) => if number <= start.report_count
        and (old @history).saved(sheet, number) is some(accepted)
        and accepted != report {
      fails Violation(:report_differs)
    } else if number != start.report_count + 1 {
      fails Refusal.next_report_is(next) and next == start.report_count + 1
    } else {
      not (fails Violation(_)) and not (fails Refusal.next_report_is(_))
    }
    none => if (old @closed).row(sheet) is none {
      fails Refusal.no_such_sheet
    } else {
      fails Refusal.sheet_closed
    }
  }

  // An accepted report is kept until its sheet is closed, and no longer.
  claim if succeeds {
    if report is :close {
      @history.has_lost(old @history, sheet)
    } else {
      @history.has_gained(old @history, sheet, number, report)
    }
  }

  // Each of its changes is counted once and each notice delivered once, and the new progress is
  // kept while the sheet is open.
  claim if succeeds {
    (old @progress).row(sheet) is some(start) and (old @layouts).row(sheet) is some(published) and {
      (next, changes) = start.after(published.parts, number, report)
      @inboxes.has_gained(old @inboxes, (old @orders).notices_for(changes))
        and @orders.has_counted(old @orders, changes)
        and (report is :close or @progress.row(sheet) == next)
    }
  }

  claim if succeeds and report is :close {
    @layouts.row(sheet) is none and @progress.row(sheet) is none and @closed.row(sheet) is not none
  } else {
    identical(@layouts, old @layouts) and identical(@closed, old @closed)
  }

  claim @has_same_other_sheets(old self, sheet)
  claim if (old self).has_sound_sheets_and_inboxes() { @has_sound_sheets_and_inboxes() }
  claim if (old self).counts_match_sheets_and_inboxes() { @counts_match_sheets_and_inboxes() }

  var (plan, current) = @rows_of(sheet)

  // An older broker kept no history, so a used number may have no report to compare with.
  if number <= current.report_count
      and @history.find(sheet, number) is some(accepted)
      and accepted != report {
    fail Violation.report_differs
  }

  spec earlier = current
  changes = current.apply(plan.parts, number, report)
  spec later = current
  @inboxes.deliver_all(@orders.count_all(changes))

  if report is :close {
    @close(sheet)
  } else {
    @progress.put(sheet, current)
    @history.add(sheet, number, report)
  }

  proof {
    report_keeps_copies(old self, self, sheet, plan, earlier, later, changes)
    report_keeps_completions(old self, self, changes)
  }
}

// Closes a sheet that has no reports, and tells nobody.
pub fn State.withdraw(edit self, sheet: Name) {
  // Just an open sheet with no accepted report is withdrawn. A refusal changes nothing.
  claim match (old @progress).row(sheet) {
    some(start) => if start.report_count == 0 { succeeds } else { fails Refusal.sheet_started }
    none => if (old @closed).row(sheet) is none {
      fails Refusal.no_such_sheet
    } else {
      fails Refusal.sheet_closed
    }
  }

  claim if fails { identical(self, old self) }

  // Nobody is told. It's closed, so it takes no reports, and its copies no longer count.
  claim identical(@inboxes, old @inboxes)
  claim if succeeds {
    (old @layouts).row(sheet) is some(published)
      and @orders.has_counted_sheet(old @orders, :withdrawn, published.parts)
  }

  claim if succeeds {
    @layouts.row(sheet) is none and @progress.row(sheet) is none and @closed.row(sheet) is not none
  }

  claim @has_same_other_sheets(old self, sheet)
  claim if (old self).has_sound_sheets_and_inboxes() { @has_sound_sheets_and_inboxes() }
  claim if (old self).counts_match_sheets_and_inboxes() { @counts_match_sheets_and_inboxes() }

  (plan, current) = @rows_of(sheet)
  if current.report_count > 0 { fail Refusal.sheet_started }
  @orders.count_sheet(:withdrawn, plan.parts)
  @close(sheet)
  proof withdrawal_keeps_counts(old self, self, sheet, plan, current)
}

// Fails if the sheet isn't open.
fn State.rows_of(self, sheet: Name) -> (Frozen<Layout>, Progress) {
  claim if succeeds {
    @layouts.row(sheet) == result.0 and @progress.row(sheet) == result.1
  }

  current = @progress_of(sheet)
  plan = @layouts.get(sheet) else panic("an open sheet has a layout")
  (plan, current)
}

fn State.close(edit self, sheet: Name) {
  @layouts.remove(sheet)
  @progress.remove(sheet)
  @history.forget(sheet)
  @closed.insert(sheet, Closed {})
}

// ## What the shop can ask

pub fn State.progress_of(self, sheet: Name) -> Progress {
  @progress.get(sheet)
    else fail if @closed.has(sheet) { Refusal.sheet_closed } else { Refusal.no_such_sheet }
}

pub fn State.open_sheets(self) -> List<OpenSheet> {
  // It lists just the open sheets, each once, in order and with its own summary.
  claim every sheet in result {
    @progress.row(sheet.name) is some(current) and sheet.summary == current.summary()
  }

  claim every name: Name {
    if @progress.row(name) is not none {
      any sheet in result { sheet.name == name }
    }
  }

  claim every i in 1..result.size { result[i - 1].name < result[i].name }

  var found = List<OpenSheet>()
  for row in @progress.all() {
    found.push(OpenSheet { name: row.key(), summary: row.value().summary() })
  }

  found
}
