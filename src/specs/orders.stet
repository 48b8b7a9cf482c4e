// The terms that the claims about orders are written in. None of this runs. It's kept apart from
// the code, even where they look alike, so that one slip can't change both.
part of orders

// ## An item

pub spec fn Orders.placed(self, item: Item) -> Quantity? { @items.row(item) }

pub spec fn Orders.reduction(self, item: Item) -> Quantity? { @reductions.row(item) }

pub spec fn Orders.quantity(self, item: Item) -> Quantity? {
  placed = try @placed(item)
  @reduction(item) else placed
}

// A tally as claims see it, with no limits on its counts.
pub spec data Standing { quantity: Quantity, done: Int, pending: Int }

// Returns none if the item is full, or wasn't ordered.
pub spec fn Orders.standing(self, item: Item) -> Standing? {
  tally = try @unfilled.row(item)
  Standing { quantity: tally.quantity, done: tally.done, pending: tally.pending }
}

pub spec fn Orders.done(self, item: Item) -> Int {
  if @standing(item) is some(now) { now.done } else { @quantity(item) else 0 }
}

pub spec fn Orders.shortfall(self, item: Item) -> Int {
  now = @standing(item) else return 0
  now.quantity - now.done - now.pending
}

// Each tally has its item's latest quantity, and only an item that was placed has been reduced.
pub spec fn Orders.is_valid(self) -> Bool {
  every item: Item {
    (if @standing(item) is some(now) { @quantity(item) == now.quantity })
      and (@reduction(item) is none or @placed(item) is not none)
  }
}

// ## An order

pub spec fn Orders.has_order(self, customer: Name, order: Name) -> Bool {
  any part: Name { @quantity((customer, order, part)) is not none }
}

pub spec fn Orders.has_same_order(
  self,
  customer: Name,
  order: Name,
  quantities: Map<Name, Quantity>,
) -> Bool {
  every part: Name { @placed((customer, order, part)) == quantities.get(part) }
}

pub spec fn Orders.has_unfilled_item(self, customer: Name, order: Name) -> Bool {
  any part: Name { @standing((customer, order, part)) is not none }
}

pub spec fn Orders.is_complete(self, customer: Name, order: Name) -> Bool {
  @has_order(customer, order) and not @has_unfilled_item(customer, order)
}

// It has this order, with nothing done or pending, and is otherwise as it was.
pub spec fn Orders.has_placed(
  self,
  before: Orders,
  customer: Name,
  order: Name,
  quantities: Map<Name, Quantity>,
) -> Bool {
  identical(@reductions, before.reductions) and every item: Item {
    if item.0 == customer and item.1 == order and quantities.get(item.2) is some(quantity) {
      before.placed(item) is none
        and before.standing(item) is none
        and @placed(item) == quantity
        and @standing(item) == Standing { quantity, done: 0, pending: 0 }
    } else {
      @placed(item) == before.placed(item) and @standing(item) == before.standing(item)
    }
  }
}

// ## A reduction

pub spec fn Orders.standing_at(self, item: Item, quantity: Quantity) -> Standing? {
  start = try @standing(item)
  if start.done >= quantity { return none }
  Standing { ..start, quantity }
}

pub spec fn Orders.can_lower(self, item: Item, quantity: Quantity) -> Bool {
  @quantity(item) is some(current) and @done(item) <= quantity < current
}

// The item has this quantity and the same copies, which may now fill it. All else is as it was.
pub spec fn Orders.has_reduced(self, before: Orders, item: Item, quantity: Quantity) -> Bool {
  identical(@items, before.items)
    and @reduction(item) == quantity
    and @standing(item) == before.standing_at(item, quantity)
    and every other: Item {
      if other != item {
        @reduction(other) == before.reduction(other) and @standing(other) == before.standing(other)
      }
    }
}

// The notices that the shop's request for this quantity is to make.
pub spec fn Orders.notices_for_reduction(self, item: Item, quantity: Quantity) -> [Notice] {
  @messages_for_reduction(item, quantity).map(message => Notice { owner: item.0, message })
}

pub spec fn Orders.messages_for_reduction(self, item: Item, quantity: Quantity) -> [Message] {
  if not @can_lower(item, quantity) { return [] }
  (customer, order, part) = item
  reduced = Message.reduced(part, order, @done(item), quantity)
  fills_order = @done(item) == quantity
    and every other: Name { other == part or @standing((customer, order, other)) is none }

  if fills_order { [reduced, :complete(order)] } else { [reduced] }
}

// ## A sheet

spec fn Orders.is_unordered(self, part: Part) -> Bool {
  part.item() is some(item) and @quantity(item) is none
}

pub spec fn Orders.has_ordered(self, parts: [Part]) -> Bool {
  every part in parts { not @is_unordered(part) }
}

// It's the lowest outline that's a copy of an item that wasn't ordered.
pub spec fn Orders.is_first_unordered(self, step: Step, parts: [Part]) -> Bool {
  (any part in parts { @is_unordered(part) and part.outline == step })
    and every part in parts { not @is_unordered(part) or step <= part.outline }
}

pub spec fn copies(item: Item, parts: [Part]) -> Int { parts.count(part => part.item() == item) }

pub spec fn Orders.standing_after_sheet(
  self,
  item: Item,
  event: SheetEvent,
  parts: [Part],
) -> Standing? {
  start = try @standing(item)
  pending = match event {
    :published => start.pending + copies(item, parts)
    :withdrawn => start.pending - copies(item, parts)
  }

  Standing { ..start, pending }
}

// It has the same orders, and has begun or ceased to count the copies among this sheet's parts.
pub spec fn Orders.has_counted_sheet(
  self,
  before: Orders,
  event: SheetEvent,
  parts: [Part],
) -> Bool {
  identical(@items, before.items)
    and identical(@reductions, before.reductions)
    and every item: Item {
      @standing(item) == before.standing_after_sheet(item, event, parts)
    }
}

// ## A report

pub spec fn finished_copies(item: Item, changes: [Change]) -> Int {
  changes.count(change => change.item() == item and change.status is :finished)
}

pub spec fn settled_copies(item: Item, changes: [Change]) -> Int {
  changes.count(change => change.item() == item and change.status is :finished | :spoiled)
}

pub spec fn Orders.standing_after(self, item: Item, changes: [Change]) -> Standing? {
  start = try @standing(item)
  done = start.done + finished_copies(item, changes)
  if done >= start.quantity { return none }
  Standing { ..start, done, pending: start.pending - settled_copies(item, changes) }
}

// It has the same orders, and has counted these changes.
pub spec fn Orders.has_counted(self, before: Orders, changes: [Change]) -> Bool {
  identical(@items, before.items)
    and identical(@reductions, before.reductions)
    and every item: Item { @standing(item) == before.standing_after(item, changes) }
}

// The notices that a report's changes are to make, if they start from these orders.
pub spec fn Orders.notices_for(self, changes: [Change]) -> [Notice] {
  change = changes.last() else return []
  earlier = changes[..changes.size - 1]
  @notices_for(earlier)
    + @messages_for(earlier, change).map(message => Notice { owner: change.owner, message })
}

pub spec fn Orders.messages_for(self, earlier: [Change], change: Change) -> [Message] {
  order = change.order else return [:part(change.part, change.status)]
  item = (change.owner, order, change.part)
  before = @standing_after(item, earlier) else return []

  done = before.done + finished_copies(item, [change])
  counted = Message.counted(change.part, change.status, order, done, before.quantity)
  is_complete = every part: Name {
    @standing_after((change.owner, order, part), earlier + [change]) is none
  }

  if is_complete { [counted, :complete(order)] } else { [counted] }
}

// ## What one customer sees

// The item was placed with the same quantity in both, and has the same reduction or none.
pub spec fn Orders.has_same_quantities(self, other: Orders, item: Item) -> Bool {
  @placed(item) == other.placed(item) and @reduction(item) == other.reduction(item)
}

// The two are alike in all that's this customer's.
pub spec fn Orders.is_same_for(self, other: Orders, customer: Name) -> Bool {
  every item: Item {
    if item.0 == customer {
      @has_same_quantities(other, item) and @standing(item) == other.standing(item)
    }
  }
}
