fn after(reports: [Report]) -> Laser {
  var laser = Laser(4)
  for report in reports { laser.follow(report) }

  laser
}

test "the step that the laser has reached isn't cut yet" {
  expect after([:reached(2)]).cut == [true, true, false, false]
  expect after([:reached(2), :reached(2), :reached(4)]).cut == [true, true, true, true]
}

test "a skipped step stays uncut until the laser goes back and runs it" {
  expect after([:reached(1), :skip(1, 2), :reached(4)]).cut == [true, false, false, true]
  expect after([:reached(1), :skip(1, 2), :reached(4), :restart(0), :reached(2)]).cut
    == [true, true, false, true]
}

test "skipping a step that was cut doesn't undo it" {
  expect after([:reached(2), :restart(0), :skip(0, 3)]).cut == [true, true, false, false]
}

test "a report has to fit the position and the program" {
  expect after([
    :reached(2),
    each(Report.reached(1), Report.skip(3, 3), Report.restart(3)),
  ]) fails :laser_is_at(2)
  expect after([each(Report.reached(5), Report.skip(0, 4), Report.restart(4))]) fails :no_such_step
}
