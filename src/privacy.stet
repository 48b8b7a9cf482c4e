// Proves that what a customer is told doesn't depend on anyone else's parts or orders. Each
// function does the same thing in two stores, which may differ in all that isn't this customer's.
// Nothing calls them.
part proofs/privacy

import ./feed
import ./inboxes { Inboxes, share_of }
import ./laser { Laser, Report }
import ./layout { Layout, Part }
import ./orders { Orders }
import ./progress { due_status, Change, changes_between, Status }
import ./state { State }
import ./terms { Item, Name, Quantity }

// Given the same inbox, a customer gets the same refusal or acceptance, and the same lines.
pub fn feed_hides_others(a: Inboxes, b: Inboxes, customer: Name, after: Size) -> Bool
    fails nothing {
  proved require a.inbox(customer) == b.inbox(customer)
  claim result

  answer = feed.answer_subscription(a, customer, after)
  answer == feed.answer_subscription(b, customer, after)
    and feed.has_news(a, customer, after) == feed.has_news(b, customer, after)
    and (not answer.is_accepted
      or feed.next_lines(a, customer, after) == feed.next_lines(b, customer, after))
}

// All of an open sheet that bears on a customer: what the laser has done, and their own parts.
spec data Stake { laser: Laser, report_count: Int, parts: List<(Part, Status)> }

spec fn own_parts(customer: Name, parts: [Part], statuses: [Status]) -> [(Part, Status)] {
  part = parts.last() else return []
  status = statuses.last() else return []
  earlier = own_parts(customer, parts[..parts.size - 1], statuses[..statuses.size - 1])
  if part.owner == customer { earlier + [(part, status)] } else { earlier }
}

// Returns none if the sheet doesn't exist, is closed, or has only other people's parts.
spec fn stake(state: State, sheet: Name, customer: Name) -> Stake? {
  (plan, current) = try state.open_sheet(sheet)
  parts = own_parts(customer, plan.parts, current.statuses)
  if parts.size == 0 { return none }
  Stake { laser: current.laser, report_count: current.report_count, parts }
}

spec fn look_alike(a: State, b: State, customer: Name) -> Bool {
  a.inboxes.inbox(customer) == b.inboxes.inbox(customer)
    and a.orders.is_same_for(b.orders, customer)
    and every sheet: Name { stake(a, sheet, customer) == stake(b, sheet, customer) }
}

// Two stores that look alike to a customer still do after a report, even if only one accepts it.
pub fn report_hides_others(
  edit a: State,
  edit b: State,
  customer: Name,
  sheet: Name,
  number: Size,
  report: Report,
) fails nothing {
  proved require look_alike(a, b, customer)
  claim look_alike(a, b, customer)

  record_or_refuse(edit a, customer, sheet, number, report)
  record_or_refuse(edit b, customer, sheet, number, report)
  proof {
    changes = news_of(stake(old a, sheet, customer), number, report)
    same_notices((old a).orders, (old b).orders, customer, changes)
  }
}

// So they do after each is given its own version of a sheet, in which only others' parts differ. If
// the customer has no part on it, only one of them need accept it.
pub fn sheet_hides_others(
  edit a: State,
  edit b: State,
  customer: Name,
  sheet: Name,
  plan_a: Frozen<Layout>,
  plan_b: Frozen<Layout>,
) fails nothing {
  spec own = plan_a.parts.filter(part => part.owner == customer)
  proved require look_alike(a, b, customer)
    and own == plan_b.parts.filter(part => part.owner == customer)
  proved require own.size == 0
    or (plan_a.step_count == plan_b.step_count
      and a.accepts(sheet, plan_a) == b.accepts(sheet, plan_b))
  claim look_alike(a, b, customer)

  publish_or_refuse(edit a, customer, sheet, plan_a)
  publish_or_refuse(edit b, customer, sheet, plan_b)
}

// So they do after a withdrawal, even if only one accepts it.
pub fn withdrawal_hides_others(edit a: State, edit b: State, customer: Name, sheet: Name)
    fails nothing {
  proved require a.has_sound_sheets_and_inboxes()
    and b.has_sound_sheets_and_inboxes()
    and look_alike(a, b, customer)
  claim look_alike(a, b, customer)

  withdraw_or_refuse(edit a, customer, sheet)
  withdraw_or_refuse(edit b, customer, sheet)
}

// So they do after an order. If it's another customer's, only one of them is given it.
pub fn order_hides_others(
  edit a: State,
  edit b: State,
  customer: Name,
  orderer: Name,
  order: Name,
  quantities: Map<Name, Quantity>,
) fails nothing {
  proved require look_alike(a, b, customer)
  claim look_alike(a, b, customer)

  a.place_order(orderer, order, quantities) catch _ {}
  if orderer == customer {
    b.place_order(orderer, order, quantities) catch _ {}
  }
}

// And so they do after a reduction, in the same way.
pub fn reduction_hides_others(
  edit a: State,
  edit b: State,
  customer: Name,
  item: Item,
  quantity: Quantity,
) fails nothing {
  proved require look_alike(a, b, customer)
  claim look_alike(a, b, customer)

  a.reduce(item, quantity) catch _ {}
  if item.0 == customer {
    b.reduce(item, quantity) catch _ {}
  }
}
