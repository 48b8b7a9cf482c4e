// What each customer has ordered, and how much of it has been cut.
import server/store
import ./inboxes { Message, Notice }
import ./layout { Part }
import ./progress { Change }
import ./refusal { Refusal, Violation }
import ./terms { Item, Name, Quantity, Step }

data Tally {
  quantity: Quantity,
  done: Size = 0,
  pending: Size = 0,  // its waiting and delayed copies on open sheets
} where done < quantity

pub data Shortage { item: Item, count: Size }

// Every item is kept for good, but it has a tally only until it's full. Reports and shortages read
// just the tallies, so complete orders take no memory and slow nothing down.
pub type Orders {
  items: store.Table<Item, Quantity, store.OnDisk> = store.Table(),
  unfilled: store.Table<Item, Tally> = store.Table(),
}

pub Orders is store.Tables

pub fn Orders.new() -> Orders { Orders {} }

// This is 0 for an item that wasn't ordered.
pub spec fn Orders.quantity(self, item: Item) -> Int { @items.row(item) else 0 }

pub spec fn Orders.done(self, item: Item) -> Int { @unfilled.row(item)?.done else @quantity(item) }

pub spec fn finished_copies(item: Item, changes: [Change]) -> Int {
  changes.count(change => change.item() == item and change.status is :finished)
}

pub spec fn Orders.done_after(self, item: Item, changes: [Change]) -> Int {
  min(@done(item) + finished_copies(item, changes), @quantity(item))
}

pub spec fn Orders.is_full_after(self, item: Item, changes: [Change]) -> Bool {
  @done_after(item, changes) == @quantity(item)
}

// The notices that a report's changes are to make, if they start from these orders.
pub spec fn Orders.notices_for(self, changes: [Change]) -> [Notice] {
  change = changes.last() else return []
  earlier = changes[..changes.size - 1]
  @notices_for(earlier)
    + @messages_for(earlier, change).map(message => Notice { owner: change.owner, message })
}

pub spec fn Orders.messages_for(self, earlier: [Change], change: Change) -> [Message] {
  order = change.order else return [:part(change.part, change.status)]
  item = (change.owner, order, change.part)
  quantity = @items.row(item) else return []
  if @is_full_after(item, earlier) { return [] }

  so_far = earlier + [change]
  progress = Message.counted(change.part, change.status, order, @done_after(item, so_far), quantity)
  is_complete = every part: Name { @is_full_after((change.owner, order, part), so_far) }
  if is_complete { [progress, :complete(order)] } else { [progress] }
}

// `quantities` is by the part's name.
pub fn Orders.place(edit self, customer: Name, order: Name, quantities: Map<Name, Quantity>) {
  saved = @items.all().under((customer, order)).to_list()
  if not saved.is_empty() {
    is_repeat = saved.all(((item, quantity)) => quantities.get(item.2) == quantity)
      and quantities.all((part, _) => @items.has((customer, order, part)))
    if is_repeat { fail Refusal.order_exists }
    fail Violation.order_differs
  }

  for part, quantity in quantities {
    @items.insert((customer, order, part), quantity)
    @unfilled.insert((customer, order, part), Tally { quantity })
  }
}

// Returns the lowest outline that's a copy of an item that nobody ordered.
pub fn Orders.first_unordered(self, parts: [Part]) -> Step? {
  var lowest: Step? = none
  for part in parts {
    if part.item() is some(item) and not @items.has(item) {
      lowest = min(lowest else part.outline, part.outline)
    }
  }

  lowest
}

// Counts the copies on a sheet that's being published.
pub fn Orders.add_pending(edit self, parts: [Part]) {
  for part in parts {
    if part.item() is some(item) and @unfilled.get(item) is some(tally) {
      @unfilled.put(item, Tally { ..tally, pending: tally.pending + 1 })
    }
  }
}

// Counts a report's changes in turn, and returns the notices that they make.
pub fn Orders.count_all(edit self, changes: [Change]) -> List<Notice> {
  claim result == (old self).notices_for(changes)

  var notices = List<Notice>()
  for change in changes {
    notices += @count(change).map(message => Notice { owner: change.owner, message })
  }

  notices
}

fn Orders.count(edit self, change: Change) -> List<Message> {
  order = change.order else return [:part(change.part, change.status)]
  item = (change.owner, order, change.part)
  tally = @unfilled.get(item) else return []  // The item is full, so this copy is a spare.

  done = tally.done + if change.status is :finished { 1 } else { 0 }
  progress = Message.counted(change.part, change.status, order, done, tally.quantity)
  if done < tally.quantity {
    pending = tally.pending - if change.status.is_final() { 1 } else { 0 }
    @unfilled.put(item, Tally { ..tally, done, pending })
    return [progress]
  }

  @unfilled.remove(item)
  is_complete = @unfilled.count_under((change.owner, order)) == 0
  if is_complete { [progress, :complete(order)] } else { [progress] }
}

pub fn Orders.shortages(self) -> List<Shortage> {
  var found = List<Shortage>()
  for row in @unfilled.all() {
    tally = row.value()
    count = tally.quantity - tally.done - tally.pending
    if count > 0 { found.push(Shortage { item: row.key(), count }) }
  }

  found
}

// No item is changed or removed, and none has less done than before.
pub fn Orders.keeps_all_of(self, before: Orders) -> Bool {
  @items.all_old_rows(before.items, _ => false)
    and @unfilled.all_changes(before.unfilled, (item, earlier, later) => match (earlier, later) {
      (none, _) => not before.items.has(item)
      (some(_), none) => true
      (some(first), some(second)) => second.done >= first.done
    })
}
