// The steps behind orders.stet.
part of orders

// Counting a change from where the earlier ones left off is the same as counting all of them.
proof fn one_more_change(start: Orders, middle: Orders, earlier: [Change], change: Change) {
  require middle.has_counted(start, earlier)
  claim every item: Item {
    middle.standing_after(item, [change]) == start.standing_after(item, earlier + [change])
  }

  claim middle.messages_for([], change) == start.messages_for(earlier, change)
}

// The notices say that an order is complete once if they fill its last item, and otherwise never.
pub proof fn completes_once(start: Orders, changes: [Change], customer: Name, order: Name) {
  claim completions(order, share_of(customer, start.notices_for(changes)))
    == Int(start.has_unfilled_item(customer, order) and fills(start, changes, customer, order))

  if changes.last() is some(change) {
    earlier = changes[..changes.size - 1]
    completes_once(start, earlier, customer, order)
    prove changes == earlier + [change]
    last_completes(start, earlier, change, customer, order)
  }
}

pub spec fn fills(start: Orders, changes: [Change], customer: Name, order: Name) -> Bool {
  every part: Name {
    start.standing_after((customer, order, part), changes) is none
  }
}

proof fn last_completes(
  start: Orders,
  earlier: [Change],
  change: Change,
  customer: Name,
  order: Name,
) {
  spec notices =
    start.messages_for(earlier, change).map(message => Notice { owner: change.owner, message })
  claim completions(order, share_of(customer, notices)) == Int(
    not fills(start, earlier, customer, order) and fills(start, earlier + [change], customer, order)
  )
  claim if fills(start, earlier, customer, order) {
    fills(start, earlier + [change], customer, order)
  }

  claim start.has_unfilled_item(customer, order) or fills(start, earlier, customer, order)
}

// A reduction says that an order is complete once if it makes it so, and otherwise never.
pub proof fn reduction_completes_once(
  before: Orders,
  after: Orders,
  item: Item,
  quantity: Quantity,
  customer: Name,
  order: Name,
) {
  require before.can_lower(item, quantity) and after.has_reduced(before, item, quantity)
  claim completions(order, share_of(customer, before.notices_for_reduction(item, quantity)))
    == Int(after.is_complete(customer, order)) - Int(before.is_complete(customer, order))

  prove after.has_order(customer, order) == before.has_order(customer, order)

  if item.0 == customer and item.1 == order {
    prove before.quantity((customer, order, item.2)) is not none
    prove after.standing((customer, order, item.2)) == before.standing_at(item, quantity)
  } else {
    prove after.has_unfilled_item(customer, order) == before.has_unfilled_item(customer, order)
  }
}
