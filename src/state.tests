import ./inboxes { Message }
import ./samples { drawing_of, frame_and_washer }

fn sample_layout() -> Layout { layout.of(drawing_of(frame_and_washer)) }

fn finished_sheet() -> State {
  var state = State()
  state.publish("s", Frozen.of(sample_layout()))
  state.record("s", 1, :reached(6))
  state
}

test "each customer's notices are kept apart, and can be read from any point" {
  state = finished_sheet()
  expect state.inboxes.read("bob", 0, 9) == [Message.part("washer", :finished)]
  expect state.inboxes.read("ann", 0, 1) == [Message.part("frame", :finished)]
  expect state.inboxes.read("ann", 1, 9) == [Message.part("tag", :finished)]
  expect state.inboxes.read("ann", 2, 9).is_empty()
  expect state.inboxes.read("an", 0, 9).is_empty()
}

test "a report is compared however far back it was" {
  var state = State()
  state.publish("s", Frozen.of(sample_layout()))
  cycle = [Report.restart(0), :reached(1), :skip(1, 2)]
  for number in 1..=300 { state.record("s", number, cycle[number % 3]) }

  for number in 1..=300 {
    expect state.record("s", number, cycle[number % 3]) fails Refusal.next_report_is(301)
    expect state.record("s", number, cycle[(number + 1) % 3]) fails Violation(:report_differs)
  }
}

test "in data that has no history, the sheet and its later reports are still compared" {
  var state = State { ..finished_sheet(), history: History() }
  other = layout.of(drawing_of(frame_and_washer.replace("washer", "shim")))
  expect state.publish("s", Frozen.of(sample_layout())) fails Refusal.sheet_exists
  expect state.publish("s", Frozen.of(other)) fails Violation(:sheet_differs)

  state.record("s", 2, :restart(0))
  expect state.record("s", 1, each(Report.reached(6), :close)) fails Refusal.next_report_is(3)
  expect state.record("s", 2, :restart(0)) fails Refusal.next_report_is(3)
  expect state.record("s", 2, :restart(1)) fails Violation(:report_differs)
}

test "in data that has no history, a sheet that had a report can't be withdrawn" {
  var state = State { ..finished_sheet(), history: History() }
  expect state.withdraw("s") fails Refusal.sheet_started
}

test "the store refuses a change that would let a part be finished again" {
  before = finished_sheet()
  var after = copy before, tx = saved_state.fake_tx("", Moment.epoch())
  after.progress.put("s", Progress(sample_layout()))
  saved_state.run_rules(before, after, edit tx)
  expect tx.broken_rule is not none
}

test "the store refuses a change that would reopen a closed sheet" {
  var before = finished_sheet()
  before.record("s", 2, :close)
  var after = copy before, tx = saved_state.fake_tx("", Moment.epoch())
  if each(true, false) {
    after.progress.put("s", Progress(sample_layout()))
  } else {
    after.closed.remove("s")
  }

  saved_state.run_rules(before, after, edit tx)
  expect tx.broken_rule is not none
}
