// The stored data, and the changes that the shop can make to it.
part proofs/state

import server/saved_state
import server/store
import ./history { History }
import ./inboxes { completions, Inboxes, Notice }
import ./laser { Report }
import ./layout { Layout, Part }
import ./orders { Orders }
import ./progress { Change, Progress, Status }
import ./refusal { FaultyCorrection, Refusal, Violation }
import ./terms { Item, Name, Quantity }

// Only the name of a closed sheet is kept. It stops the same sheet from being published, and its
// parts counted, again.
data Closed {}

pub data OpenSheet { name: Name, summary: Text }

// An open sheet has a layout and a progress. They're separate rows, since every report rewrites the
// second, and the first is much larger.
pub type State {
  layouts: store.Table<Name, Frozen<Layout>> = store.Table(),
  progress: store.Table<Name, Progress> = store.Table(),
  history: History = History(),
  closed: store.Table<Name, Closed, store.OnDisk> = store.Table(),
  pub readonly inboxes: Inboxes = Inboxes(),
  pub readonly orders: Orders = Orders(),
}

pub State is store.Tables

pub const database = saved_state.Database<State>.new()

pub fn State.new() -> State { State {} }

pub spec fn State.open_sheet(self, sheet: Name) -> (Frozen<Layout>, Progress)? {
  (try @layouts.row(sheet), try @progress.row(sheet))
}

// What's true of a new store, and after every change.
pub spec fn State.is_valid(self) -> Bool {
  @inboxes.has_no_gaps()
    and every sheet: Name { @is_valid_sheet(sheet) and @has_valid_history(sheet) }
}

// So is this, of the orders.
pub spec fn State.has_valid_counts(self) -> Bool {
  @orders.is_valid()
    and @counts_open_copies()
    and @has_announced_completions()
    and every sheet: Name { @waits_for_first_report(sheet) }
}

// So a sheet that's withdrawn has made no notice, and all of its copies are pending.
spec fn State.waits_for_first_report(self, sheet: Name) -> Bool {
  if @open_sheet(sheet) is some((plan, current)) and current.report_count == 0 {
    current.statuses.size == plan.parts.size
      and every status in current.statuses { status is :waiting }
  }
}

// What an item's tally calls pending is its waiting and delayed copies on all open sheets. There
// are none of an item that wasn't ordered.
spec fn State.counts_open_copies(self) -> Bool {
  every item: Item {
    match @orders.standing(item) {
      some(now) => now.pending == @open_copies(item)
      none => @orders.quantity(item) is not none or @open_copies(item) == 0
    }
  }
}

spec fn State.open_copies(self, item: Item) -> Int {
  opaque

  @layouts.contents().keys().sum(sheet => @open_copies_on(sheet, item))
}

spec fn State.open_copies_on(self, sheet: Name, item: Item) -> Int {
  (plan, current) = @open_sheet(sheet) else return 0
  unsettled_copies(item, plan.parts, current.statuses)
}

spec fn unsettled_copies(item: Item, parts: [Part], statuses: [Status]) -> Int {
  claim result >= 0

  part = parts.last() else return 0
  status = statuses.last() else return 0
  unsettled_copies(item, parts[..parts.size - 1], statuses[..statuses.size - 1])
    + Int(part.item() == item and status is :waiting | :delayed)
}

// A customer has been told once of each order that's complete, and never of any other.
spec fn State.has_announced_completions(self) -> Bool {
  every customer: Name {
    every order: Name {
      completions(order, @inboxes.inbox(customer)) == Int(@orders.is_complete(customer, order))
    }
  }
}

spec fn State.is_valid_sheet(self, sheet: Name) -> Bool {
  match (@layouts.row(sheet), @progress.row(sheet)) {
    (none, none) => true
    (some(plan), some(current)) => @closed.row(sheet) is none
      and current.is_up_to_date(plan.parts)
      and @orders.has_ordered(plan.parts)
    else => false
  }
}

// Only an open sheet has reports, and only under the numbers that it has used.
spec fn State.has_valid_history(self, sheet: Name) -> Bool {
  every number: Size {
    if @history.saved(sheet, number) is not none {
      @progress.row(sheet) is some(current) and 1 <= number <= current.report_count
    }
  }
}

pub proof fn new_state_is_valid() { claim State().is_valid() and State().has_valid_counts() }

// Once nothing is short, and no copy is still waiting or delayed, every customer has been told that
// each of their orders is complete.
pub proof fn nothing_left_means_complete(state: State, customer: Name, order: Name) {
  require state.has_valid_counts() and state.orders.has_order(customer, order)
  require every item: Item {
    state.orders.shortfall(item) <= 0 and state.open_copies(item) == 0
  }

  claim completions(order, state.inboxes.inbox(customer)) == 1
}

pub State is saved_state.Stored {
  // This runs after every change, and nothing is saved if a rule is broken.
  fn rules(before: State, after: State, edit tx: saved_state.Tx) {
    kept_notices = tx.keeps_rule(
      "a notice is never changed or removed",
      after.inboxes.keeps_all_of(before.inboxes),
    )
    proved require kept_notices

    stays_final = after.progress.all_changes(
      before.progress,
      (sheet, earlier, later) => match (earlier, later) {
        (none, _) => not before.closed.has(sheet)
        (some(_), none) => after.closed.has(sheet)
        (some(first), some(second)) => keeps_final_statuses(first, second)
      },
    )
    kept_final = tx.keeps_rule("finished and spoiled are final", stays_final)
    proved require kept_final

    kept_closed =
      tx.keeps_rule("a sheet stays closed", after.closed.all_old_rows(before.closed, _ => false))
    proved require kept_closed

    kept_orders = tx.keeps_rule(
      "an item stays ordered, is never raised, and keeps its count",
      after.orders.keeps_all_of(before.orders),
    )
    proved require kept_orders

    if not tx.skips_proof {
      proved require if before.is_valid() { after.is_valid() }
      proved require if before.has_valid_counts() { after.has_valid_counts() }

      // No change takes back a finished copy.
      proved require if before.has_valid_counts() {
        every item: Item { after.orders.done(item) >= before.orders.done(item) }
      }
    }
  }
}

fn keeps_final_statuses(before: Progress, after: Progress) -> Bool {
  for index, status in before.statuses {
    if status.is_final() and after.statuses.get(index) != status { return false }
  }

  true
}

spec fn State.has_same_other_sheets(self, before: State, sheet: Name) -> Bool {
  every other: Name {
    if other != sheet {
      @layouts.row(other) == before.layouts.row(other)
        and @progress.row(other) == before.progress.row(other)
        and @closed.row(other) == before.closed.row(other)
    }
  }
}

spec fn State.is_new(self, sheet: Name) -> Bool {
  @layouts.row(sheet) is none and @closed.row(sheet) is none
}

pub spec fn State.accepts(self, sheet: Name, plan: Layout) -> Bool {
  @orders.has_ordered(plan.parts) and @is_new(sheet)
}

pub fn State.place_order(edit self, customer: Name, order: Name, quantities: Map<Name, Quantity>) {
  claim succeeds == not (old @orders).has_order(customer, order)

  // Nobody is told of it, and no sheet changes.
  claim identical(self, State { ..old self, orders: @orders })
  claim if succeeds { @orders.has_placed(old @orders, customer, order, quantities) }
  claim if fails { identical(self, old self) }
  claim if (old self).is_valid() { @is_valid() }
  claim if (old self).has_valid_counts() { @has_valid_counts() }

  @orders.place(customer, order, quantities)
  proof order_keeps_counts(old self, self, customer, order, quantities)
}

// A reduction and its notices are one change, so a crash can't keep one without the other.
pub fn State.reduce(edit self, item: Item, quantity: Quantity) {
  claim succeeds
    == ((old @orders).quantity(item) is some(ordered)
      and (old @orders).done(item) <= quantity <= ordered)

  // No sheet changes. Nor does anything else, unless the quantity is lower.
  claim identical(self, State { ..old self, orders: @orders, inboxes: @inboxes })
  claim if (old @orders).can_lower(item, quantity) {
    @orders.has_reduced(old @orders, item, quantity)
  } else {
    identical(@orders, old @orders)
  }

  // The item's customer is told once, and nobody else is.
  claim @inboxes.has_gained(old @inboxes, (old @orders).notices_for_reduction(item, quantity))
  claim if (old self).is_valid() { @is_valid() }
  claim if (old self).has_valid_counts() { @has_valid_counts() }

  messages = @orders.reduce(item, quantity)
  @inboxes.deliver_all(messages.map(message => Notice { owner: item.0, message }))
  proof reduction_keeps_counts(old self, self, item, quantity)
}

// Call this before refusing a sheet for any fault of its own.
pub fn State.refuse_if_open(self, sheet: Name, fault: Refusal) {
  claim fails == (@layouts.row(sheet) is not none)
  claim if fails {
    fails FaultyCorrection(correction) and correction.fault == fault
  }

  if @layouts.has(sheet) { fail FaultyCorrection { fault } }
}

pub fn State.publish(edit self, sheet: Name, plan: Frozen<Layout>) {
  // A sheet is accepted exactly if its copies were ordered and its name is new. One that's refused
  // changes nothing.
  spec is_ordered = (old @orders).has_ordered(plan.parts)
  claim succeeds == (old self).accepts(sheet, plan)
  claim if fails { identical(self, old self) }

  // The first copy that wasn't ordered is named. Under an open sheet's name, the connection closes.
  claim if not is_ordered {
    if (old @layouts).row(sheet) is none {
      fails Refusal.not_ordered(step) and (old @orders).is_first_unordered(step, plan.parts)
    } else {
      fails FaultyCorrection(correction)
        and correction.fault is :not_ordered(step)
        and (old @orders).is_first_unordered(step, plan.parts)
    }
  }

  // The shop takes this refusal to mean "already saved". Every repeat gets it, and nothing else
  // does.
  claim if (old self).is_valid()
      and (old @layouts).row(sheet) is some(stored)
      and stored.is_same_as(plan) {
    fails Refusal.sheet_exists
  }

  claim (fails Refusal.sheet_exists)
    == (is_ordered and (old @layouts).row(sheet) is some(stored) and stored.is_same_as(plan))

  // Any other sheet under a used name is told why it wasn't saved.
  claim (fails Violation(:sheet_differs))
    == (is_ordered and (old @layouts).row(sheet) is some(stored) and not stored.is_same_as(plan))
  claim (fails Refusal.sheet_closed)
    == (is_ordered and (old @layouts).row(sheet) is none and (old @closed).row(sheet) is not none)

  // It's kept as it was given, with nothing cut, and nobody is told of it.
  claim if succeeds {
    @layouts.row(sheet) == plan
      and @progress.row(sheet) == Progress(plan)
      and @orders.has_counted_sheet(old @orders, :published, plan.parts)
  }

  claim identical(@inboxes, old @inboxes) and identical(@closed, old @closed)
  claim identical(@history, old @history)
  claim @has_same_other_sheets(old self, sheet)
  claim if (old self).is_valid() { @is_valid() }
  claim if (old self).has_valid_counts() { @has_valid_counts() }

  if @orders.first_unordered(plan.parts) is some(step) {
    @refuse_if_open(sheet, :not_ordered(step))
    fail Refusal.not_ordered(step)
  }

  if @layouts.get(sheet) is some(stored) {
    if stored.matches(plan) { fail Refusal.sheet_exists }
    fail Violation.sheet_differs
  }

  if @closed.has(sheet) { fail Refusal.sheet_closed }
  @orders.count_sheet(:published, plan.parts)
  @progress.insert(sheet, Progress(plan))
  @layouts.insert(sheet, plan)
  proof sheet_keeps_counts(old self, self, sheet, plan, Progress(plan))
}

pub fn State.progress_of(self, sheet: Name) -> Progress {
  @progress.get(sheet)
    else fail if @closed.has(sheet) { Refusal.sheet_closed } else { Refusal.no_such_sheet }
}

pub fn State.open_sheets(self) -> List<OpenSheet> {
  // It lists just the open sheets, each once, in order and with its own summary.
  claim every sheet in result {
    @progress.row(sheet.name) is some(current) and sheet.summary == current.summary()
  }

  claim every name: Name {
    if @progress.row(name) is not none {
      any sheet in result { sheet.name == name }
    }
  }

  claim every i in 1..result.size { result[i - 1].name < result[i].name }

  var found = List<OpenSheet>()
  for row in @progress.all() {
    found.push(OpenSheet { name: row.key(), summary: row.value().summary() })
  }

  found
}

// A report, its counts and its notices are one change, so a crash can't keep one without the rest.
pub fn State.record(edit self, sheet: Name, number: Size, report: Report) {
  // A report is accepted exactly if it's an open sheet's next, and fits. Any other changes nothing.
  claim succeeds
    == ((old @progress).row(sheet) is some(start)
      and number == start.report_count + 1
      and report.fits(start.laser))
  claim if fails { identical(self, old self) }

  // The shop takes `next_report_is` under a used number to mean "already saved". Every repeat gets
  // it, and no report that differs from the saved one does.
  claim match (old @progress).row(sheet) {
    some(start) => if number <= start.report_count
        and (old @history).saved(sheet, number) is some(accepted)
        and accepted != report {
      fails Violation(:report_differs)
    } else if number != start.report_count + 1 {
      fails Refusal.next_report_is(next) and next == start.report_count + 1
    } else {
      not (fails Violation(_)) and not (fails Refusal.next_report_is(_))
    }
    none => if (old @closed).row(sheet) is none {
      fails Refusal.no_such_sheet
    } else {
      fails Refusal.sheet_closed
    }
  }

  // An accepted report is kept until its sheet is closed, and no longer.
  claim if succeeds {
    if report is :close {
      @history.has_lost(old @history, sheet)
    } else {
      @history.has_gained(old @history, sheet, number, report)
    }
  }

  // Each of its changes is counted once and each notice delivered once, and the new progress is
  // kept while the sheet is open.
  claim if succeeds {
    (old @progress).row(sheet) is some(start) and (old @layouts).row(sheet) is some(published) and {
      (next, changes) = start.after(published.parts, number, report)
      @inboxes.has_gained(old @inboxes, (old @orders).notices_for(changes))
        and @orders.has_counted(old @orders, changes)
        and (report is :close or @progress.row(sheet) == next)
    }
  }

  claim if succeeds and report is :close {
    @layouts.row(sheet) is none and @progress.row(sheet) is none and @closed.row(sheet) is not none
  } else {
    identical(@layouts, old @layouts) and identical(@closed, old @closed)
  }

  claim @has_same_other_sheets(old self, sheet)
  claim if (old self).is_valid() { @is_valid() }
  claim if (old self).has_valid_counts() { @has_valid_counts() }

  var current = @progress_of(sheet)

  // An older broker kept no history, so a used number may have no report to compare with.
  if number <= current.report_count
      and @history.find(sheet, number) is some(accepted)
      and accepted != report {
    fail Violation.report_differs
  }

  plan = @layouts.get(sheet) else panic("an open sheet has a layout")
  spec earlier = current
  changes = current.apply(plan.parts, number, report)
  spec later = current
  @inboxes.deliver_all(@orders.count_all(changes))

  if report is :close {
    @close(sheet)
  } else {
    @progress.put(sheet, current)
    @history.add(sheet, number, report)
  }

  proof {
    report_keeps_copies(old self, self, sheet, plan, earlier, later, changes)
    report_keeps_completions(old self, self, changes)
  }
}

// Closes a sheet that has no reports, and tells nobody.
pub fn State.withdraw(edit self, sheet: Name) {
  // Just an open sheet with no accepted report is withdrawn. A refusal changes nothing.
  claim match (old @progress).row(sheet) {
    some(start) => if start.report_count == 0 { succeeds } else { fails Refusal.sheet_started }
    none => if (old @closed).row(sheet) is none {
      fails Refusal.no_such_sheet
    } else {
      fails Refusal.sheet_closed
    }
  }

  claim if fails { identical(self, old self) }

  // Nobody is told. It's closed, so it takes no reports, and its copies no longer count.
  claim identical(@inboxes, old @inboxes)
  claim if succeeds {
    (old @layouts).row(sheet) is some(published)
      and @orders.has_counted_sheet(old @orders, :withdrawn, published.parts)
  }

  claim if succeeds {
    @layouts.row(sheet) is none and @progress.row(sheet) is none and @closed.row(sheet) is not none
  }

  claim @has_same_other_sheets(old self, sheet)
  claim if (old self).is_valid() { @is_valid() }
  claim if (old self).has_valid_counts() { @has_valid_counts() }

  current = @progress_of(sheet)
  if current.report_count > 0 { fail Refusal.sheet_started }
  plan = @layouts.get(sheet) else panic("an open sheet has a layout")
  @orders.count_sheet(:withdrawn, plan.parts)
  @close(sheet)
  proof withdrawal_keeps_counts(old self, self, sheet, plan, current)
}

fn State.close(edit self, sheet: Name) {
  @layouts.remove(sheet)
  @progress.remove(sheet)
  @history.forget(sheet)
  @closed.insert(sheet, Closed {})
}
