test "an inbox may grow, but a notice may not be rewritten" {
  var before = Inboxes()
  before.deliver(Notice { owner: "ann", message: :part("tag", :delayed) })

  var after = copy before
  after.deliver(Notice { owner: "ann", message: :part("tag", :finished) })
  expect after.keeps_all_of(before)

  after.entries.put(("ann", 1), Entry { message: :part("tag", :spoiled) })
  expect not after.keeps_all_of(before)
}
