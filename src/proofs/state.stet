// The steps that show that each change keeps the counts true.
part of state

proof fn order_keeps_counts(
  before: State,
  after: State,
  customer: Name,
  order: Name,
  quantities: Map<Name, Quantity>,
) {
  require identical(after, State { ..before, orders: after.orders })
  require after.orders.has_placed(before.orders, customer, order, quantities)
  require not before.orders.has_order(customer, order)
  claim if before.counts_match_sheets_and_inboxes() { after.counts_match_sheets_and_inboxes() }

  prove every item: Item { after.open_copies(item) == before.open_copies(item) }
}

proof fn reduction_keeps_counts(before: State, after: State, item: Item, quantity: Quantity) {
  require identical(after, State { ..before, orders: after.orders, inboxes: after.inboxes })
  require if before.orders.can_lower(item, quantity) {
    after.orders.has_reduced(before.orders, item, quantity)
  } else {
    identical(after.orders, before.orders)
  }

  require after.inboxes.has_gained(
    before.inboxes,
    before.orders.notices_for_reduction(item, quantity),
  )
  claim if before.counts_match_sheets_and_inboxes() { after.counts_match_sheets_and_inboxes() }

  prove every other: Item { after.open_copies(other) == before.open_copies(other) }

  if before.orders.can_lower(item, quantity) {
    prove every customer: Name {
      every order: Name {
        completions(order, after.inboxes.inbox(customer))
            - completions(order, before.inboxes.inbox(customer))
          == Int(after.orders.is_complete(customer, order))
            - Int(before.orders.is_complete(customer, order))
      }
    } by {
      orders.reduction_completes_once(before.orders, after.orders, item, quantity, customer, order)
    }
  }
}

proof fn sheet_keeps_counts(
  before: State,
  after: State,
  sheet: Name,
  plan: Frozen<Layout>,
  start: Progress,
) {
  require after.has_same_other_sheets(before, sheet) and identical(after.inboxes, before.inboxes)
  require before.open_sheet(sheet) is none and after.open_sheet(sheet) == (plan, start)
  require start.statuses.size == plan.parts.size
    and every status in start.statuses { status is :waiting }
  require before.orders.has_ordered(plan.parts)
    and after.orders.has_counted_sheet(before.orders, :published, plan.parts)
  claim if before.counts_match_sheets_and_inboxes() { after.counts_match_sheets_and_inboxes() }

  prove every item: Item {
    after.open_copies(item) == before.open_copies(item) + orders.copies(item, plan.parts)
  } by {
    one_sheet_differs(before, after, sheet, item)
    waiting_copies_are_unsettled(item, plan.parts, start.statuses)
  }
}

proof fn withdrawal_keeps_counts(
  before: State,
  after: State,
  sheet: Name,
  plan: Frozen<Layout>,
  start: Progress,
) {
  require after.has_same_other_sheets(before, sheet) and identical(after.inboxes, before.inboxes)
  require before.open_sheet(sheet) == (plan, start) and after.open_sheet(sheet) is none
  require start.report_count == 0
    and after.orders.has_counted_sheet(before.orders, :withdrawn, plan.parts)
  claim if before.counts_match_sheets_and_inboxes() { after.counts_match_sheets_and_inboxes() }

  if before.waits_for_first_report(sheet) {
    prove every item: Item {
      0 <= after.open_copies(item) == before.open_copies(item) - orders.copies(item, plan.parts)
    } by {
      one_sheet_differs(before, after, sheet, item)

      // It has had no report, so each of its copies was pending.
      waiting_copies_are_unsettled(item, plan.parts, start.statuses)
    }
  }
}

proof fn waiting_copies_are_unsettled(item: Item, parts: [Part], statuses: [Status]) {
  require statuses.size == parts.size and every status in statuses { status is :waiting }
  claim unsettled_copies(item, parts, statuses) == orders.copies(item, parts)

  if parts.size > 0 {
    waiting_copies_are_unsettled(item, parts[..parts.size - 1], statuses[..parts.size - 1])
  }
}

proof fn report_keeps_copies(
  before: State,
  after: State,
  sheet: Name,
  plan: Frozen<Layout>,
  start: Progress,
  next: Progress,
  changes: [Change],
) {
  require after.has_same_other_sheets(before, sheet) and before.open_sheet(sheet) == (plan, start)
  require after.open_sheet(sheet) == (plan, next)
    or (after.open_sheet(sheet) is none
      and every status in next.statuses { status is :finished | :spoiled })
  require start.statuses.size == plan.parts.size and next.statuses.size == plan.parts.size
  require every i, status in start.statuses {
    if status is :finished | :spoiled { next.statuses[i] == status }
  }

  require changes == progress.changes_between(plan.parts, start.statuses, next.statuses)
  require after.orders.has_counted(before.orders, changes)
  claim if before.counts_open_copies() and before.orders.is_valid() { after.counts_open_copies() }

  prove every item: Item {
    0 <= after.open_copies(item) == before.open_copies(item) - orders.settled_copies(item, changes)
  } by {
    one_sheet_differs(before, after, sheet, item)
    changes_settle(item, plan.parts, start.statuses, next.statuses)
  }
}

proof fn changes_settle(item: Item, parts: [Part], before: [Status], after: [Status]) {
  require before.size == parts.size and after.size == parts.size
  require every i, status in before {
    if status is :finished | :spoiled { after[i] == status }
  }

  claim unsettled_copies(item, parts, after)
    == unsettled_copies(item, parts, before)
      - orders.settled_copies(item, progress.changes_between(parts, before, after))
  claim if every status in after { status is :finished | :spoiled } {
    unsettled_copies(item, parts, after) == 0
  }

  if parts.size > 0 {
    last = parts.size - 1
    changes_settle(item, parts[..last], before[..last], after[..last])
    progress.last_change(parts, before, after, last)
  }
}

proof fn report_keeps_completions(before: State, after: State, changes: [Change]) {
  require after.orders.has_counted(before.orders, changes)
  require after.inboxes.has_gained(before.inboxes, before.orders.notices_for(changes))
  claim if before.has_announced_completions() and before.orders.is_valid() {
    after.has_announced_completions()
  }

  prove every customer: Name {
    every order: Name {
      if before.orders.is_valid() {
        completions(order, after.inboxes.inbox(customer))
            - completions(order, before.inboxes.inbox(customer))
          == Int(after.orders.is_complete(customer, order))
            - Int(before.orders.is_complete(customer, order))
      }
    }
  } by {
    orders.completes_once(before.orders, changes, customer, order)
  }
}

proof fn one_sheet_differs(before: State, after: State, sheet: Name, item: Item) {
  require after.has_same_other_sheets(before, sheet)
  claim after.open_copies(item) - after.open_copies_on(sheet, item)
    == before.open_copies(item) - before.open_copies_on(sheet, item)
  claim after.open_copies(item) >= 0

  (was, now) = (before.layouts.contents().keys(), after.layouts.contents().keys())

  // Take the sheet out of each sum, and what's left of them is the same.
  proof {
    sum_without_one(was, sheet, name => before.open_copies_on(name, item))
    sum_without_one(now, sheet, name => after.open_copies_on(name, item))
  }

  sum_same(
    was,
    name => if name == sheet { 0 } else { before.open_copies_on(name, item) },
    name => if name == sheet { 0 } else { after.open_copies_on(name, item) },
  )
  same_sum(was, now, name => if name == sheet { 0 } else { after.open_copies_on(name, item) })
}

proof fn sum_without_one(names: [Name], left_out: Name, f: fn(Name) -> Int) {
  require names.all_distinct(name => name)
  claim names.sum(f)
    == names.sum(name => if name == left_out { 0 } else { f(name) })
      + if names.has(left_out) { f(left_out) } else { 0 }

  if names.size > 0 { sum_without_one(names[..names.size - 1], left_out, f) }
}

// It doesn't matter which list is summed, if both have every name that counts.
proof fn same_sum(a: [Name], b: [Name], f: fn(Name) -> Int) {
  require a.all_distinct(name => name) and b.all_distinct(name => name)
  require every name in a { b.has(name) or f(name) == 0 }
  require every name in b { a.has(name) or f(name) == 0 }
  claim a.sum(f) == b.sum(f)
  decreases a.size

  if a.last() is some(last) {
    if b.find(last) is some(at) {
      same_sum(a[..a.size - 1], b.without(at), f)
    } else {
      same_sum(a[..a.size - 1], b, f)
    }
  }
}
