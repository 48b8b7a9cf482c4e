// The steps behind privacy.stet: what each change does, as one customer sees it.
part of privacy

// What a report does for a customer, in terms of their stake and their orders alone.
fn record_or_refuse(edit state: State, customer: Name, sheet: Name, number: Size, report: Report) {
  spec start_orders = (old state).orders
  spec own = news_of(stake(old state, sheet, customer), number, report)
  claim state.inboxes.inbox(customer)
    == (old state).inboxes.inbox(customer) + share_of(customer, start_orders.notices_for(own))
  claim every item: Item {
    if item.0 == customer {
      state.orders.has_same_quantities(start_orders, item)
        and state.orders.standing(item) == start_orders.standing_after(item, own)
    }
  }

  claim if stake(old state, sheet, customer) is some(before)
      and number == before.report_count + 1
      and report.fits(before.laser) {
    laser = before.laser.after(report)
    stake(state, sheet, customer)
      == if report is :close {
        none
      } else {
        some(Stake { laser, report_count: number, parts: moved_on(before.parts, laser, report) })
      }
  } else {
    stake(state, sheet, customer) == stake(old state, sheet, customer)
  }

  claim every other: Name {
    if other != sheet {
      stake(state, other, customer) == stake(old state, other, customer)
    }
  }

  spec opened = state.open_sheet(sheet)
  state.record(sheet, number, report) catch _ { return }
  proof {
    if opened is some((plan, start)) {
      (next, changes) = start.after(plan.parts, number, report)
      changes_are_own(customer, plan.parts, start.statuses, next.statuses, next.laser, report)

      // So the customer's share of the changes is just what their stake predicts.
      prove changes.filter(change => change.owner == customer) == own
      others_make_no_difference(start_orders, customer, changes)
    }
  }
}

spec fn moved_on(parts: [(Part, Status)], laser: Laser, report: Report) -> [(Part, Status)] {
  parts.map(((part, status)) => (part, due_status(status, part, laser, report)))
}

spec fn news_of(own: Stake?, number: Size, report: Report) -> [Change] {
  before = own else return []
  if number != before.report_count + 1 or not report.fits(before.laser) { return [] }
  laser = before.laser.after(report) catch _ { return [] }
  news(before.parts, laser, report)
}

spec fn news(parts: [(Part, Status)], laser: Laser, report: Report) -> [Change] {
  parts
    .filter(((part, status)) => due_status(status, part, laser, report) != status)
    .map(((part, status)) => Change.of(part, due_status(status, part, laser, report)))
}

proof fn changes_are_own(
  customer: Name,
  parts: [Part],
  before: [Status],
  after: [Status],
  laser: Laser,
  report: Report,
) {
  require before.size == parts.size and after.size == parts.size
  require every i, part in parts { after[i] == due_status(before[i], part, laser, report) }
  claim own_parts(customer, parts, after)
    == moved_on(own_parts(customer, parts, before), laser, report)
  claim changes_between(parts, before, after).filter(change => change.owner == customer)
    == news(own_parts(customer, parts, before), laser, report)

  if parts.size > 0 {
    last = parts.size - 1
    changes_are_own(customer, parts[..last], before[..last], after[..last], laser, report)
    progress.last_change(parts, before, after, last)
  }
}

proof fn others_make_no_difference(start: Orders, customer: Name, changes: [Change]) {
  spec own = changes.filter(change => change.owner == customer)
  claim every item: Item {
    if item.0 == customer {
      orders.finished_copies(item, changes) == orders.finished_copies(item, own)
        and orders.settled_copies(item, changes) == orders.settled_copies(item, own)
    }
  }

  claim share_of(customer, start.notices_for(changes)) == share_of(customer, start.notices_for(own))

  if changes.last() is some(change) {
    earlier = changes[..changes.size - 1]
    own_earlier = earlier.filter(it => it.owner == customer)
    others_make_no_difference(start, customer, earlier)
    prove changes == earlier + [change]
    if change.owner == customer {
      prove own == own_earlier + [change]
      prove own[..own.size - 1] == own_earlier
      prove start.messages_for(earlier, change) == start.messages_for(own_earlier, change)
    } else {
      prove own == own_earlier
    }
  }
}

proof fn same_notices(a: Orders, b: Orders, customer: Name, changes: [Change]) {
  require a.is_same_for(b, customer)
  claim share_of(customer, a.notices_for(changes)) == share_of(customer, b.notices_for(changes))

  if changes.last() is some(change) {
    earlier = changes[..changes.size - 1]
    same_notices(a, b, customer, earlier)
    prove if change.owner == customer {
      a.messages_for(earlier, change) == b.messages_for(earlier, change)
    }
  }
}

// What publishing a sheet does for a customer.
fn publish_or_refuse(edit state: State, customer: Name, sheet: Name, plan: Frozen<Layout>) {
  spec own = plan.parts.filter(part => part.owner == customer)
  claim state.inboxes.inbox(customer) == (old state).inboxes.inbox(customer)
  claim every item: Item {
    if item.0 == customer {
      state.orders.has_same_quantities((old state).orders, item)
        and state.orders.standing(item)
          == if (old state).accepts(sheet, plan) {
            (old state).orders.standing_after_sheet(item, :published, own)
          } else {
            (old state).orders.standing(item)
          }
    }
  }

  claim stake(state, sheet, customer)
    == if own.size > 0 and (old state).accepts(sheet, plan) {
      some(Stake {
        laser: Laser(plan.step_count),
        report_count: 0,
        parts: own.map(part => (part, Status.waiting)),
      })
    } else {
      stake(old state, sheet, customer)
    }

  claim every other: Name {
    if other != sheet {
      stake(state, other, customer) == stake(old state, other, customer)
    }
  }

  state.publish(sheet, plan) catch _ { return }
  proof {
    if state.open_sheet(sheet) is some((_, start)) {
      own_parts_are_waiting(customer, plan.parts, start.statuses)
    }
  }
}

proof fn own_parts_are_waiting(customer: Name, parts: [Part], statuses: [Status]) {
  require statuses.size == parts.size and every status in statuses { status is :waiting }
  claim own_parts(customer, parts, statuses)
    == parts.filter(part => part.owner == customer).map(part => (part, Status.waiting))

  if parts.size > 0 {
    own_parts_are_waiting(customer, parts[..parts.size - 1], statuses[..parts.size - 1])
  }
}

// What withdrawing a sheet does for a customer.
fn withdraw_or_refuse(edit state: State, customer: Name, sheet: Name) {
  proved require state.has_sound_sheets_and_inboxes()

  spec before = stake(old state, sheet, customer)
  spec is_accepted = before is some(own) and own.report_count == 0
  claim state.inboxes.inbox(customer) == (old state).inboxes.inbox(customer)
  claim every item: Item {
    if item.0 == customer {
      state.orders.has_same_quantities((old state).orders, item)
        and state.orders.standing(item)
          == if is_accepted and before is some(own) {
            (old state).orders.standing_after_sheet(item, :withdrawn, own.parts.map(it => it.0))
          } else {
            (old state).orders.standing(item)
          }
    }
  }

  claim stake(state, sheet, customer) == if is_accepted { none } else { before }
  claim every other: Name {
    if other != sheet {
      stake(state, other, customer) == stake(old state, other, customer)
    }
  }

  spec opened = state.open_sheet(sheet)
  state.withdraw(sheet) catch _ { return }
  proof {
    if opened is some((plan, start)) { copies_are_own(customer, plan.parts, start.statuses) }
  }
}

proof fn copies_are_own(customer: Name, parts: [Part], statuses: [Status]) {
  require statuses.size == parts.size
  claim every item: Item {
    if item.0 == customer {
      orders.copies(item, parts)
        == orders.copies(item, own_parts(customer, parts, statuses).map(it => it.0))
    }
  }

  if parts.size > 0 {
    copies_are_own(customer, parts[..parts.size - 1], statuses[..parts.size - 1])
  }
}
