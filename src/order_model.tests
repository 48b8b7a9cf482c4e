// Compares the broker's counts with a plain model of the shop's order book. The model keeps no
// totals. It keeps every part that's published and not withdrawn, and counts them for each answer.
import random
import ./laser { Report }
import ./layout
import ./progress { Status }
import ./refusal { Refusal }
import ./samples { drawing_of }
import ./state { State }
import ./terms { Item, Name, Quantity }

// Each is in byte order.
const customers: List<Name> = ["an", "ann"]
const order_names: List<Name> = ["po", "po-7"]
const part_names: List<Name> = ["lid", "pin"]

data Piece { sheet: Name, item: Item, status: Status = :waiting }

type Book {
  broker: State = State(),
  placed: Map<(Name, Name), Map<Name, Quantity>> = Map(),  // by customer and order
  quantities: Map<Item, Quantity> = Map(),
  pieces: List<Piece> = [],
  open_sheets: List<Name> = [],
  started_sheets: Set<Name> = Set(),
  sheet_count: Int = 0,
  heard: List<(Name, Text)> = [],
}

fn Book.done(self, item: Item) -> Int {
  min(@pieces.count(it => it.item == item and it.status is :finished), @quantities[item])
}

fn Book.is_complete(self, customer: Name, order: Name) -> Bool {
  @quantities.all((item, quantity) => {
    item.0 != customer or item.1 != order or @done(item) == quantity
  })
}

fn Book.shortages(self) -> List<(Item, Int)> {
  @quantities
    .map((item, quantity) => {
      pending = @pieces.count(it => it.item == item and it.status is :waiting | :delayed)
      (item, quantity - @done(item) - pending)
    })
    .filter(it => it.1 > 0)
    .sorted()
}

fn Book.place_order(edit self, edit rng: random.Rng) {
  (customer, order) = (customers[rng.below(2)], order_names[rng.below(2)])
  if @placed.get((customer, order)) is some(repeat) {
    expect @broker.place_order(customer, order, repeat) fails Refusal.order_exists
    return
  }

  var by_part = Map<Name, Quantity>()
  for _ in 0..2 { by_part[part_names[rng.below(2)]] = 1 + rng.below(4) }
  @broker.place_order(customer, order, by_part)
  for part, quantity in by_part { @quantities[(customer, order, part)] = quantity }
  @placed[(customer, order)] = by_part
}

fn Book.reduce(edit self, item: Item, quantity: Quantity) {
  current = @quantities.get(item) else {
    expect @broker.reduce(item, quantity) fails Refusal.no_such_item
    return
  }

  if quantity > current {
    expect @broker.reduce(item, quantity) fails Refusal.quantity_is(told) and told == current
    return
  }

  if quantity < @done(item) {
    expect @broker.reduce(item, quantity) fails Refusal.finished_is(told) and told == @done(item)
    return
  }

  @broker.reduce(item, quantity)
  if quantity == current { return }

  (customer, order, part) = item
  was_complete = @is_complete(customer, order)
  @quantities[item] = quantity
  @heard.push((customer, "reduced {part} {order} {@done(item)} of {quantity}"))
  if @is_complete(customer, order) and not was_complete {
    @heard.push((customer, "complete {order}"))
  }
}

// Each copy has a hole, which is cut just before its outline.
fn Book.publish(edit self, items: [Item]) {
  var lines = ""
  for index, (customer, order, part) in items {
    (x, outline) = (20 * index, 2 * index + 2)
    lines.add("CONTOUR {outline - 1} {x + 1},1 {x + 3},1 {x + 1},3\n")
    lines.add("CONTOUR {outline} {x},0 {x + 9},0 {x},9\n")
    lines.add("PART {outline} {customer} {part} {order}\n")
  }

  (sheet, plan) = (Name("s{@sheet_count}"), Frozen.of(layout.of(drawing_of(lines))))
  if items.find_where(item => not @quantities.has(item)) is some(index) {
    expect @broker.publish(sheet, plan) fails Refusal.faulty_sheet(:not_ordered(step))
      and step == 2 * index + 1
    return
  }

  @broker.publish(sheet, plan)
  @open_sheets.push(sheet)
  @sheet_count += 1
  @pieces += items.map(item => Piece { sheet, item })
}

// model.tests checks the statuses, so here they're taken from the broker.
fn Book.report(edit self, sheet: Name, report: Report) {
  before = @broker.progress_of(sheet)
  @broker.record(sheet, before.report_count + 1, report)
  @started_sheets.add(sheet)
  statuses = if report is :close {
    @open_sheets.retain(it => it != sheet)
    before.statuses.map(it => if it is :finished { it } else { Status.spoiled })
  } else {
    @broker.progress_of(sheet).statuses
  }

  first = @pieces.find_where(it => it.sheet == sheet) else panic("a sheet has parts")
  for index, status in statuses { @set_status(first + index, status) }
}

fn Book.withdraw(edit self, sheet: Name) {
  if @started_sheets.has(sheet) {
    expect @broker.withdraw(sheet) fails Refusal.sheet_started
    return
  }

  @broker.withdraw(sheet)
  @open_sheets.retain(it => it != sheet)
  @pieces.retain(it => it.sheet != sheet)
}

fn Book.set_status(edit self, index: Int, status: Status) {
  if @pieces[index].status == status { return }
  item = @pieces[index].item
  (customer, order, part) = item
  is_spare = @done(item) == @quantities[item]
  @pieces[index].status = status
  if is_spare { return }

  @heard.push((customer, "{status.name} {part} {order} {@done(item)} of {@quantities[item]}"))
  if @is_complete(customer, order) { @heard.push((customer, "complete {order}")) }
}

fn Book.act(edit self, edit rng: random.Rng) {
  if rng.below(8) == 0 { return @place_order(edit rng) }

  items = @quantities.keys() + [(customers[1], order_names[1], part_names[1])]
  if rng.below(8) == 0 {
    return @reduce(items[rng.below(items.size)], 1 + rng.below(4))
  }

  if @open_sheets.is_empty() or rng.below(6) == 0 {
    return @publish(List.filled_by(1 + rng.below(5), _ => items[rng.below(items.size)]))
  }

  sheet = @open_sheets[rng.below(@open_sheets.size)]
  if rng.below(8) == 0 { return @withdraw(sheet) }

  bed = @broker.progress_of(sheet).laser
  (at, left) = (bed.position, bed.cut.size - bed.position)
  @report(sheet, match rng.below(8) {
    0 => :close
    1 => :restart(rng.below(max(at, 1)))
    2 | 3 if left > 0 => :skip(at, at + rng.below(min(left, 2)))
    else => :reached(at + rng.below(left + 1))
  })
}

fn Book.expect_same_answers(self) {
  expect @broker.orders.shortages().map(it => (it.item, Int(it.count))) == @shortages()
  for sheet in @open_sheets {
    expect @broker.progress_of(sheet).statuses
      == @pieces.filter(it => it.sheet == sheet).map(it => it.status)
  }

  for customer in customers {
    expect @broker.inboxes.read(customer, 0, 999).map(message => message.words())
      == @heard.filter(it => it.0 == customer).map(it => it.1)
  }
}

test "after every request, the notices and the shortages are just what the model says" (seed: Int) {
  var rng = random.new(seed), book = Book {}
  book.place_order(edit rng)
  for _ in 0..rng.below(60) {
    book.act(edit rng)
    book.expect_same_answers()
  }
}

test "cutting what's listed, and what's already published, completes every order once" (seed: Int) {
  var rng = random.new(seed), book = Book {}
  book.place_order(edit rng)
  for _ in 0..rng.below(40) { book.act(edit rng) }

  for shortage in book.broker.orders.shortages() {
    book.publish(List.filled(shortage.count, shortage.item))
  }

  for sheet in copy book.open_sheets {
    book.report(sheet, :restart(0))
    book.report(sheet, :reached(book.broker.progress_of(sheet).laser.cut.size))
  }

  for (customer, order, _), _ in book.quantities {
    expect book.broker.inboxes.read(customer, 0, 999).count(it => it == :complete(order)) == 1
  }
}
