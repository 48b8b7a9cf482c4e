const lid: Item = ("ann", "po-7", "lid")

fn two_lids_with_done(done: Size) -> Orders {
  var orders = Orders()
  orders.place("ann", "po-7", Map.of_pairs([(Name("lid"), Quantity(2))]))
  part = Part { owner: "ann", name: "lid", order: "po-7", outline: 0, holes: [], freed_by: [0] }
  orders.count_sheet(:published, [part, part])
  _ = orders.count_all(List.filled(done, Change.of(part, :finished)))
  orders
}

test "an item may be filled, but not changed or counted again" {
  before = two_lids_with_done(each(1, 2))
  var filled = copy before, changed = copy before, recounted = copy before
  filled.unfilled.remove(lid)
  changed.items.put(lid, 3)
  recounted.unfilled.put(lid, Tally { quantity: 2 })

  expect filled.keeps_all_of(before)
  expect not changed.keeps_all_of(before) and not recounted.keeps_all_of(before)
}

test "an item may be reduced as far as its count, but not raised again" {
  placed = two_lids_with_done(each(0, 1))
  var reduced = copy placed
  _ = reduced.reduce(lid, 1)
  expect reduced.keeps_all_of(placed)

  var raised = copy reduced, forgotten = copy reduced, above_placed = copy placed
  raised.reductions.put(lid, 2)
  forgotten.reductions.remove(lid)
  above_placed.reductions.put(lid, 3)
  expect not raised.keeps_all_of(reduced) and not forgotten.keeps_all_of(reduced)
  expect not above_placed.keeps_all_of(placed)
}

test "an item that wasn't ordered can't have a reduction" {
  before = two_lids_with_done(0)
  var after = copy before
  after.reductions.put(("ann", "po-7", "pin"), 1)
  expect not after.keeps_all_of(before)
}

test "an item can't be reduced below its count, whether or not it's full" {
  var before = two_lids_with_done(2)
  if each(true, false) {
    before.items.put(lid, 3)
    before.unfilled.put(lid, Tally { quantity: 3, done: 2 })
  }

  var after = copy before
  expect after.reduce(lid, 1) fails Refusal.finished_is(2)
  after.reductions.put(lid, 1)
  after.unfilled.remove(lid)
  expect not after.keeps_all_of(before)
}
