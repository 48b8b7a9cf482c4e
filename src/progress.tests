// Steps count from 0 here: the washer's bore is 0 and its outline 1, the frame's bolt hole is 2,
// its window 3 and its outline 4, and the tag is 5.
import ./samples { drawing_of, frame_and_washer }

// Returns what each report caused to be said.
fn told(reports: [Report], sheet: Str = frame_and_washer) -> List<Text> {
  plan = layout.of(drawing_of(sheet))
  var progress = Progress(plan), said = List<Text>()
  for index, report in reports {
    changes = progress.apply(plan.parts, index + 1, report)
    said.push(changes.map(change => "{change.part} {change.status.name}").join(", "))
  }

  said
}

test "a part is finished when the laser has passed its last step" {
  expect told([:reached(1), :reached(2), :reached(4), :reached(6)])
    == ["", "washer finished", "", "frame finished, tag finished"]
}

test "running the whole program again says nothing new" {
  expect told([:reached(6), :restart(0), :reached(6), :close])[1..] == ["", "", ""]
}

test "a skipped hole delays its part, which a restart can still finish" {
  expect told([:skip(0, 0), :restart(0), :reached(2), :restart(1)])
    == ["washer delayed", "frame delayed, tag delayed", "washer finished", ""]
}

test "a part that's cut loose without a hole is spoiled for good" {
  expect told([:skip(0, 0), :reached(6), :restart(0), :reached(6)])
    == ["washer delayed", "washer spoiled, frame finished, tag finished", "", ""]
}

test "a skipped part is spoiled when the hole around it is cut" {
  expect told([:skip(0, 1), :reached(3), :reached(4), :reached(5)])
    == ["washer delayed", "", "washer spoiled", "frame finished"]
}

test "a skipped part is spoiled when the part around it drops" {
  expect told([:skip(0, 3), :reached(5)])
    == ["washer delayed, frame delayed", "washer spoiled, frame spoiled"]
}

test "closing a sheet spoils what isn't finished" {
  expect told([:reached(3), :close]) == ["washer finished", "frame spoiled, tag spoiled"]
}

test "a part whose outline is programmed first is finished by its last hole" {
  sheet = "CONTOUR 1 0,0 9,0 0,9\nCONTOUR 2 1,1 3,1 1,3\nPART 1 ann clip"
  expect told([:reached(1), :reached(2)], sheet) == ["", "clip finished"]
  expect told([:reached(1), :skip(1, 1), :restart(1), :reached(2)], sheet)
    == ["", "clip delayed", "", "clip finished"]
}

test "a report that's repeated, or that follows a lost one, is refused" {
  plan = layout.of(drawing_of(frame_and_washer))
  var progress = Progress(plan)
  _ = progress.apply(plan.parts, 1, :reached(1))
  expect progress.apply(plan.parts, each(0, 1, 3), :reached(2)) fails :next_report_is(2)
}
