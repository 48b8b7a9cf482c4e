// What's always true of the stored data, and the other terms that its claims use. None of this
// runs.
part of state

// ## What's always true
//
// There are two invariants. A new store has both, and every change keeps each one without relying
// on the other.

// Each sheet's rows agree with each other, and no inbox has a gap.
pub spec fn State.has_sound_sheets_and_inboxes(self) -> Bool {
  @inboxes.has_no_gaps()
    and every sheet: Name { @is_valid_sheet(sheet) and @has_valid_history(sheet) }
}

spec fn State.is_valid_sheet(self, sheet: Name) -> Bool {
  match (@layouts.row(sheet), @progress.row(sheet)) {
    (none, none) => true
    (some(plan), some(current)) => @closed.row(sheet) is none
      and current.is_up_to_date(plan.parts)
      and @orders.has_ordered(plan.parts)
    else => false
  }
}

// Only an open sheet has reports, and only under the numbers that it has used.
spec fn State.has_valid_history(self, sheet: Name) -> Bool {
  every number: Size {
    if @history.saved(sheet, number) is not none {
      @progress.row(sheet) is some(current) and 1 <= number <= current.report_count
    }
  }
}

// Each order's counts agree with the open sheets, and with what its customer has been told.
pub spec fn State.counts_match_sheets_and_inboxes(self) -> Bool {
  @orders.is_valid()
    and @counts_open_copies()
    and @has_announced_completions()
    and every sheet: Name { @waits_for_first_report(sheet) }
}

// Until a sheet's first report, all of its parts are waiting. The counts rest on this, since a
// withdrawal takes all of the sheet's copies off what's pending, without looking at their statuses.
spec fn State.waits_for_first_report(self, sheet: Name) -> Bool {
  if @open_sheet(sheet) is some((plan, current)) and current.report_count == 0 {
    current.statuses.size == plan.parts.size
      and every status in current.statuses { status is :waiting }
  }
}

// What an item's tally calls pending is its waiting and delayed copies on all open sheets. There
// are none of an item that wasn't ordered.
spec fn State.counts_open_copies(self) -> Bool {
  every item: Item {
    match @orders.standing(item) {
      some(now) => now.pending == @open_copies(item)
      none => @orders.quantity(item) is not none or @open_copies(item) == 0
    }
  }
}

spec fn State.open_copies(self, item: Item) -> Int {
  opaque

  @layouts.contents().keys().sum(sheet => @open_copies_on(sheet, item))
}

spec fn State.open_copies_on(self, sheet: Name, item: Item) -> Int {
  (plan, current) = @open_sheet(sheet) else return 0
  unsettled_copies(item, plan.parts, current.statuses)
}

spec fn unsettled_copies(item: Item, parts: [Part], statuses: [Status]) -> Int {
  claim result >= 0

  part = parts.last() else return 0
  status = statuses.last() else return 0
  unsettled_copies(item, parts[..parts.size - 1], statuses[..statuses.size - 1])
    + Int(part.item() == item and status is :waiting | :delayed)
}

// A customer has been told once of each order that's complete, and never of any other.
spec fn State.has_announced_completions(self) -> Bool {
  every customer: Name {
    every order: Name {
      completions(order, @inboxes.inbox(customer)) == Int(@orders.is_complete(customer, order))
    }
  }
}

pub proof fn new_state_is_valid() {
  claim State().has_sound_sheets_and_inboxes() and State().counts_match_sheets_and_inboxes()
}

// Once nothing is short, and no copy is still waiting or delayed, every customer has been told that
// each of their orders is complete.
pub proof fn nothing_left_means_complete(state: State, customer: Name, order: Name) {
  require state.counts_match_sheets_and_inboxes() and state.orders.has_order(customer, order)
  require every item: Item {
    state.orders.shortfall(item) <= 0 and state.open_copies(item) == 0
  }

  claim completions(order, state.inboxes.inbox(customer)) == 1
}

// ## Terms for one sheet

pub spec fn State.open_sheet(self, sheet: Name) -> (Frozen<Layout>, Progress)? {
  (try @layouts.row(sheet), try @progress.row(sheet))
}

spec fn State.has_same_other_sheets(self, before: State, sheet: Name) -> Bool {
  every other: Name {
    if other != sheet {
      @layouts.row(other) == before.layouts.row(other)
        and @progress.row(other) == before.progress.row(other)
        and @closed.row(other) == before.closed.row(other)
    }
  }
}

spec fn State.is_new(self, sheet: Name) -> Bool {
  @layouts.row(sheet) is none and @closed.row(sheet) is none
}

pub spec fn State.accepts(self, sheet: Name, plan: Layout) -> Bool {
  @orders.has_ordered(plan.parts) and @is_new(sheet)
}
