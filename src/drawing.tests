import ./samples { drawing_of, frame_and_washer }

test "a repeated point isn't a corner" {
  expect drawing_of("CONTOUR 1 0,0 9,0 9,0 0,-9 0,0") == drawing_of("CONTOUR 1 0,0 9,0 0,-9")
  expect drawing_of("CONTOUR 1 {each("", "1,1", "0,0 9,0 9,0 0,0")}") fails :too_few_points
}

test "a point is two whole numbers, within a billion of zero" {
  expect drawing_of("CONTOUR 1 0,0 9,0 -1000000000,1000000000").contours.size == 1

  point = each("1", "1,", ",1", "1,2,3", "1.5,2", "1000000001,0", "0,-1000000001")
  expect drawing_of("CONTOUR 1 0,0 9,0 {point}") fails :bad_point
}

test "contours are numbered from 1, in cutting order" {
  expect drawing_of(
    "CONTOUR {each("0", "-1", "x", "99999999999999999999")} 0,0 9,0 0,9"
  ) fails :bad_number
  expect drawing_of("CONTOUR 1 0,0 9,0 0,9\nCONTOUR {each(1, 3)} 1,1 2,1 1,2") fails :out_of_order
}

test "a contour has one label, and an owner can use a name only once" {
  line = each("PART 2 cy disc", "PART 3 ann frame")
  expect drawing_of("{frame_and_washer}\n{line}") fails :duplicate_part
  expect drawing_of("{frame_and_washer}\nPART 3 cy frame").labels.size == 4
}

test "copies may share a name with any part, but not a contour" {
  copies = "{frame_and_washer}\nPART 1 ann frame po-7\nPART 3 ann frame po-7"
  expect drawing_of(copies).labels.size == 5
  expect drawing_of("{copies}\nPART 4 ann pin po-7").labels.size == 6
  expect drawing_of("{copies}\nPART 4 ann frame") fails :duplicate_part
  expect drawing_of("{copies}\nPART {each(1, 2)} ann frame po-7") fails :duplicate_part
  expect drawing_of("{copies}\nPART 4 ann frame a/b") fails :bad_name
  expect drawing_of("{copies}\nPART 4 ann frame po-7 2") fails :bad_command
}

test "a label comes after its contour" { expect drawing_of("PART 1 ann tag") fails :out_of_order }
