import ./samples { drawing_of, frame_and_washer }

fn parts_of(text: Str) -> List<Part> { of(drawing_of(text)).parts }

// Squares around one center, cut in the order of these half-widths.
fn rings(sizes: [Int]) -> Text {
  var text = ""
  for step, r in sizes {
    text.add("CONTOUR {step + 1} -{r},-{r} {r},-{r} {r},{r} -{r},{r}\n")
  }

  text
}

test "each part gets its own holes, and none of those of a part inside it" {
  expect parts_of(frame_and_washer) == [
    Part { owner: "bob", name: "washer", outline: 1, holes: [0], freed_by: [1, 3, 4] },
    Part { owner: "ann", name: "frame", outline: 4, holes: [2, 3], freed_by: [4] },
    Part { owner: "ann", name: "tag", outline: 5, holes: [], freed_by: [5] },
  ]
}

test "a cut that the program makes before a part's last step doesn't free it" {
  parts = parts_of("{rings([3, 2, 1])}PART 1 ann ring\nPART 3 bob disc")
  expect parts.map(part => part.freed_by) == [[], [2]]
}

test "every outline needs an owner, and a hole can't have one" {
  expect parts_of(frame_and_washer.replace("PART 2 bob washer\n", "")) fails SheetFault.no_owner(1)
  expect parts_of("{frame_and_washer}\nPART 3 bob pin") fails SheetFault.not_an_outline(2)
  expect parts_of("") fails SheetFault.empty_sheet
}

fn nested_parts(count: Int) -> Text {
  contours = rings(List.filled_by(2 * count - 1, i => i + 1))
  contours + List.filled_by(count, i => "PART {2 * i + 1} ann ring-{i}").join("\n")
}

test "a part may have 32 contours around it" {
  expect parts_of(nested_parts(17))[0].freed_by.size == 33
  expect parts_of(nested_parts(18)) fails SheetFault.too_deep(0)
}
