// What each customer has ordered.
import server/store
import ./layout { Part }
import ./refusal { Refusal, Violation }
import ./terms { Item, Name, Quantity, Step }

pub type Orders { items: store.Table<Item, Quantity, store.OnDisk> = store.Table() }

pub Orders is store.Tables

pub fn Orders.new() -> Orders { Orders {} }

// `quantities` is by the part's name.
pub fn Orders.place(edit self, customer: Name, order: Name, quantities: Map<Name, Quantity>) {
  saved = @items.all().under((customer, order)).to_list()
  if not saved.is_empty() {
    is_repeat = saved.all(((item, quantity)) => quantities.get(item.2) == quantity)
      and quantities.all((part, _) => @items.has((customer, order, part)))
    if is_repeat { fail Refusal.order_exists }
    fail Violation.order_differs
  }

  for part, quantity in quantities { @items.insert((customer, order, part), quantity) }
}

// Returns the lowest outline that's a copy of an item that nobody ordered.
pub fn Orders.first_unordered(self, parts: [Part]) -> Step? {
  var lowest: Step? = none
  for part in parts {
    if part.item() is some(item) and not @items.has(item) {
      lowest = min(lowest else part.outline, part.outline)
    }
  }

  lowest
}
