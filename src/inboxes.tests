test "an inbox may grow, but a notice may not be rewritten" {
  var before = Inboxes()
  before.deliver(Notice { owner: "ann", part: "tag", status: :delayed })

  var after = copy before
  after.deliver(Notice { owner: "ann", part: "tag", status: :finished })
  expect after.keeps_all_of(before)

  after.entries.put(("ann", 1), Entry { part: "tag", status: :spoiled })
  expect not after.keeps_all_of(before)
}
