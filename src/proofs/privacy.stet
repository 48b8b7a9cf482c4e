// The steps behind privacy.stet: what each change does, as one customer sees it.
part of privacy

// What a report does for a customer, in terms of their stake alone.
fn record_or_refuse(edit state: State, customer: Name, sheet: Name, number: Size, report: Report) {
  spec earlier = (old state).inboxes.inbox(customer)
  claim if stake(old state, sheet, customer) is some(before)
      and number == before.report_count + 1
      and report.fits(before.laser) {
    laser = before.laser.after(report)
    state.inboxes.inbox(customer)
        == earlier
          + share_of(customer, (old state).orders.notices_for(news(before.parts, laser, report)))
      and stake(state, sheet, customer)
        == if report is :close {
          none
        } else {
          some(Stake { laser, report_count: number, parts: moved_on(before.parts, laser, report) })
        }
  } else {
    state.inboxes.inbox(customer) == earlier
      and stake(state, sheet, customer) == stake(old state, sheet, customer)
  }

  claim every other: Name {
    if other != sheet {
      stake(state, other, customer) == stake(old state, other, customer)
    }
  }

  spec opened = state.open_sheet(sheet)
  state.record(sheet, number, report) catch _ { return }
  proof {
    if opened is some((plan, start)) {
      (next, _) = start.after(plan.parts, number, report)
      changes_are_own(customer, plan.parts, start.statuses, next.statuses, next.laser, report)
    }
  }
}

spec fn moved_on(parts: [(Part, Status)], laser: Laser, report: Report) -> [(Part, Status)] {
  parts.map(((part, status)) => (part, due_status(status, part, laser, report)))
}

spec fn news(parts: [(Part, Status)], laser: Laser, report: Report) -> [Change] {
  parts
    .filter(((part, status)) => due_status(status, part, laser, report) != status)
    .map(((part, status)) => Change.of(part, due_status(status, part, laser, report)))
}

proof fn changes_are_own(
  customer: Name,
  parts: [Part],
  before: [Status],
  after: [Status],
  laser: Laser,
  report: Report,
) {
  require before.size == parts.size and after.size == parts.size
  require every i, part in parts { after[i] == due_status(before[i], part, laser, report) }
  claim own_parts(customer, parts, after)
    == moved_on(own_parts(customer, parts, before), laser, report)
  claim changes_between(parts, before, after).filter(change => change.owner == customer)
    == news(own_parts(customer, parts, before), laser, report)

  if parts.size > 0 {
    last = parts.size - 1
    changes_are_own(customer, parts[..last], before[..last], after[..last], laser, report)
    last_change(parts, before, after, last)
  }
}

proof fn last_change(parts: [Part], before: [Status], after: [Status], last: Int) {
  require last >= 0
    and parts.size == last + 1
    and before.size == last + 1
    and after.size == last + 1
  claim changes_between(parts, before, after)
    == changes_between(parts[..last], before[..last], after[..last])
      + if after[last] != before[last] { [Change.of(parts[last], after[last])] } else { [] }

  earlier = range_list(0, last).filter(i => after[..last][i] != before[..last][i])
  prove range_list(0, last + 1) == range_list(0, last) + [last]
  prove earlier == range_list(0, last).filter(i => after[i] != before[i])
  prove range_list(0, last + 1).filter(i => after[i] != before[i])
    == earlier + if after[last] != before[last] { [last] } else { [] }
  prove changes_between(parts[..last], before[..last], after[..last])
    == earlier.map(i => Change.of(parts[i], after[i]))
}

// What publishing a sheet does for a customer.
fn publish_or_refuse(edit state: State, customer: Name, sheet: Name, plan: Frozen<Layout>) {
  spec own = plan.parts.filter(part => part.owner == customer)
  claim state.inboxes.inbox(customer) == (old state).inboxes.inbox(customer)
  claim stake(state, sheet, customer)
    == if own.size > 0 and (old state).is_new(sheet) {
      some(Stake {
        laser: Laser(plan.step_count),
        report_count: 0,
        parts: own.map(part => (part, Status.waiting)),
      })
    } else {
      stake(old state, sheet, customer)
    }

  claim every other: Name {
    if other != sheet {
      stake(state, other, customer) == stake(old state, other, customer)
    }
  }

  state.publish(sheet, plan) catch _ { return }
  proof {
    if state.open_sheet(sheet) is some((_, start)) {
      all_waiting(customer, plan.parts, start.statuses)
    }
  }
}

proof fn all_waiting(customer: Name, parts: [Part], statuses: [Status]) {
  require statuses.size == parts.size and every status in statuses { status is :waiting }
  claim own_parts(customer, parts, statuses)
    == parts.filter(part => part.owner == customer).map(part => (part, Status.waiting))

  if parts.size > 0 {
    all_waiting(customer, parts[..parts.size - 1], statuses[..parts.size - 1])
  }
}
