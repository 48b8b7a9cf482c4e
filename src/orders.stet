// What each customer has ordered, and how much of it has been cut. The terms that its claims use
// are in specs/orders.stet.
part specs/orders, proofs/orders

import server/store
import ./inboxes { completions, Message, Notice, share_of }
import ./layout { Part }
import ./progress { Change }
import ./refusal { Refusal, Violation }
import ./terms { Item, Name, Quantity, Step }

data Tally {
  quantity: Quantity,
  done: Size = 0,
  pending: Size = 0,  // its waiting and delayed copies on open sheets
} where done < quantity

pub data Shortage { item: Item, count: Size }

pub type SheetEvent = published | withdrawn

// Every item is kept for good, but it has a tally only until it's full. Reports and shortages read
// just the tallies, so complete orders take no memory and slow nothing down.
//
// `items` has each quantity as it was placed, by which a repeat of the order is known. `reductions`
// has the latest quantity of those that have been lowered since.
pub type Orders {
  items: store.Table<Item, Quantity, store.OnDisk> = store.Table(),
  reductions: store.Table<Item, Quantity, store.OnDisk> = store.Table(),
  unfilled: store.Table<Item, Tally> = store.Table(),
}

pub Orders is store.Tables

pub fn Orders.new() -> Orders { Orders {} }

// `quantities` is by the part's name.
pub fn Orders.place(edit self, customer: Name, order: Name, quantities: Map<Name, Quantity>) {
  // An order is accepted exactly if its name is new for this customer.
  claim succeeds == not (old self).has_order(customer, order)
  claim if succeeds { @has_placed(old self, customer, order, quantities) }
  claim if succeeds and (old self).is_valid() {
    every part: Name { @quantity((customer, order, part)) == quantities.get(part) }
  }

  claim if fails { identical(self, old self) }

  // The shop takes `order_exists` to mean "already saved". Every repeat gets it, and nothing else
  // does.
  claim if fails {
    if (old self).has_same_order(customer, order, quantities) {
      fails Refusal.order_exists
    } else {
      fails Violation(:order_differs)
    }
  }

  saved = @items.all().under((customer, order)).to_list()
  if not saved.is_empty() {
    prove @quantity((customer, order, saved[0].0.2)) is not none
    prove every part: Name {
      if @placed((customer, order, part)) is some(quantity) {
        any (item, stored) in saved { item.2 == part and stored == quantity }
      }
    }

    prove every (item, quantity) in saved { @placed((customer, order, item.2)) == quantity }
    is_repeat = saved.all(((item, quantity)) => quantities.get(item.2) == quantity)
      and quantities.all((part, _) => @items.has((customer, order, part)))
    if is_repeat { fail Refusal.order_exists }
    fail Violation.order_differs
  }

  for part, quantity in quantities {
    invariant every item: Item {
      if item.0 == customer
          and item.1 == order
          and not _rest.has(item.2)
          and quantities.get(item.2) is some(placed) {
        (old self).standing(item) is none
          and @placed(item) == placed
          and @standing(item) == Standing { quantity: placed, done: 0, pending: 0 }
      } else {
        @placed(item) == (old self).placed(item) and @standing(item) == (old self).standing(item)
      }
    }

    @items.insert((customer, order, part), quantity)
    @unfilled.insert((customer, order, part), Tally { quantity })
  }
}

// Returns what the item's customer is to be told.
pub fn Orders.reduce(edit self, item: Item, quantity: Quantity) -> List<Message> {
  // It's refused exactly if there's no such item, or the quantity is higher than the item's or
  // lower than its count.
  claim match (old self).quantity(item) {
    none => fails Refusal.no_such_item
    some(ordered) => if quantity > ordered {
      fails Refusal.quantity_is(told) and told == ordered
    } else if quantity < (old self).done(item) {
      fails Refusal.finished_is(told) and told == (old self).done(item)
    } else {
      succeeds and @quantity(item) == quantity
    }
  }

  // Only a lower quantity changes anything.
  claim if (old self).can_lower(item, quantity) {
    @has_reduced(old self, item, quantity)
  } else {
    identical(self, old self)
  }

  claim if succeeds { result == (old self).messages_for_reduction(item, quantity) }

  // No finished copy is lost, and the shop is never asked to cut more.
  claim @done(item) == (old self).done(item)
  claim if (old self).is_valid() {
    every other: Item { @shortfall(other) <= max((old self).shortfall(other), 0) }
  }

  placed = @items.get(item) else fail Refusal.no_such_item
  current = @reductions.get(item) else placed
  if quantity > current { fail Refusal.quantity_is(current) }

  tally = @unfilled.get(item)
  done = tally?.done else current  // A full item has no tally.
  if quantity < done { fail Refusal.finished_is(done) }
  if quantity == current { return [] }

  @reductions.put(item, quantity)
  (_, order, part) = item
  reduced = Message.reduced(part, order, done, quantity)
  if tally is some(unfilled) and done < quantity {
    @unfilled.put(item, Tally { ..unfilled, quantity })
    return [reduced]
  }

  @fill(item, reduced)
}

pub fn Orders.first_unordered(self, parts: [Part]) -> Step? {
  claim match result {
    some(step) => @is_first_unordered(step, parts)
    none => @has_ordered(parts)
  }

  var lowest: Step? = none
  for part in parts {
    if part.item() is some(item) and not @items.has(item) {
      lowest = min(lowest else part.outline, part.outline)
    }
  }

  lowest
}

// Adds a sheet's copies to what's pending, or takes them off again. Either way, all of them are
// still waiting.
pub fn Orders.count_sheet(edit self, event: SheetEvent, parts: [Part]) {
  claim @has_counted_sheet(old self, event, parts)

  // Publishing as many copies as are listed leaves none short.
  claim if event is :published {
    every item: Item {
      if copies(item, parts) >= (old self).shortfall(item) { @shortfall(item) <= 0 }
    }
  }

  per_copy = match event {
    :published => 1
    :withdrawn => -1
  }

  for at, part in parts {
    invariant @has_counted_sheet(old self, event, parts[..at])

    if part.item() is some(item) and @unfilled.get(item) is some(tally) {
      @unfilled.put(item, Tally { ..tally, pending: tally.pending + per_copy })
    }
  }
}

// Counts a report's changes in turn, and returns the notices that they make.
pub fn Orders.count_all(edit self, changes: [Change]) -> List<Notice> {
  claim result == (old self).notices_for(changes)
  claim @has_counted(old self, changes)

  // An item's count goes up by its finished copies, as far as its quantity, and by nothing else.
  claim if (old self).is_valid() {
    every item: Item {
      @done(item)
        == min((old self).done(item) + finished_copies(item, changes), @quantity(item) else 0)
    }
  }

  // Only a spoiled copy can make an item short again.
  claim every item: Item {
    if (old self).shortfall(item) <= 0 and @shortfall(item) > 0 {
      any change in changes { change.item() == item and change.status is :spoiled }
    }
  }

  claim if (old self).is_valid() { @is_valid() }

  var notices = List<Notice>()
  for at, change in changes {
    // The changes so far have been counted, and have made their notices.
    invariant notices == (old self).notices_for(changes[..at])
      and @has_counted(old self, changes[..at])

    proof one_more_change(old self, self, changes[..at], change)
    notices += @count(change).map(message => Notice { owner: change.owner, message })
  }

  notices
}

fn Orders.count(edit self, change: Change) -> List<Message> {
  claim result == (old self).messages_for([], change)
  claim @has_counted(old self, [change])

  order = change.order else return [:part(change.part, change.status)]
  item = (change.owner, order, change.part)
  tally = @unfilled.get(item) else return []  // The item is full, so this copy is a spare.

  done = tally.done + if change.status is :finished { 1 } else { 0 }
  counted = Message.counted(change.part, change.status, order, done, tally.quantity)
  if done < tally.quantity {
    pending = tally.pending - if change.status.is_final() { 1 } else { 0 }
    @unfilled.put(item, Tally { ..tally, done, pending })
    return [counted]
  }

  @fill(item, counted)
}

// Makes an unfilled item full. `message` tells of the copy or the reduction that filled it. Returns
// that, and then `complete` if this was its order's last unfilled item.
fn Orders.fill(edit self, item: Item, message: Message) -> List<Message> {
  (customer, order, _) = item
  @unfilled.remove(item)
  is_complete = @unfilled.count_under((customer, order)) == 0
  if is_complete { [message, :complete(order)] } else { [message] }
}

pub fn Orders.shortages(self) -> List<Shortage> {
  // It lists just the items that are short, each once, in order and with its count.
  claim every shortage in result {
    shortage.count == @shortfall(shortage.item) and shortage.count > 0
  }

  claim every item: Item {
    if @shortfall(item) > 0 {
      any shortage in result { shortage.item == item }
    }
  }

  claim every i in 1..result.size { result[i - 1].item < result[i].item }

  var found = List<Shortage>()
  for row in @unfilled.all() {
    tally = row.value()
    count = tally.quantity - tally.done - tally.pending
    if count > 0 { found.push(Shortage { item: row.key(), count }) }
  }

  found
}

// No item is removed or raised, none is changed from how it was placed, and none has less done than
// before.
pub fn Orders.keeps_all_of(self, before: Orders) -> Bool {
  @items.all_old_rows(before.items, _ => false)
    and @reductions.all_changes(before.reductions, (item, earlier, later) => {
      // An item that wasn't ordered has no quantity to lower.
      current = earlier else before.items.get(item) else return false

      // A full item has no tally, and its count is its quantity.
      done = before.unfilled.get(item)?.done else current
      later is some(quantity) and done <= quantity <= current
    })
    and @unfilled.all_changes(before.unfilled, (item, earlier, later) => match (earlier, later) {
      (none, _) => not before.items.has(item)
      (some(_), none) => true
      (some(first), some(second)) => second.done >= first.done
    })
}
