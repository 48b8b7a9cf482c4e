import ./samples { drawing_of, frame_and_washer }

test "a repeated point isn't a corner" {
  expect drawing_of("CONTOUR 1 0,0 9,0 9,0 0,-9 0,0") == drawing_of("CONTOUR 1 0,0 9,0 0,-9")
  expect drawing_of("CONTOUR 1 {each("", "1,1", "0,0 9,0 9,0 0,0")}") fails :too_few_points
}

test "a point is two whole numbers, within a billion of zero" {
  expect drawing_of("CONTOUR 1 0,0 9,0 -1000000000,1000000000").contours.size == 1

  point = each("1", "1,", ",1", "1,2,3", "1.5,2", "1000000001,0", "0,-1000000001")
  expect drawing_of("CONTOUR 1 0,0 9,0 {point}") fails :bad_point
}

test "contours are numbered from 1, in cutting order" {
  expect drawing_of(
    "CONTOUR {each("0", "-1", "x", "99999999999999999999")} 0,0 9,0 0,9"
  ) fails :bad_number
  expect drawing_of("CONTOUR 1 0,0 9,0 0,9\nCONTOUR {each(1, 3)} 1,1 2,1 1,2") fails :out_of_order
}

test "a contour has one label, and an owner can use a name only once" {
  line = each("PART 2 cy disc", "PART 3 ann frame")
  expect drawing_of("{frame_and_washer}\n{line}") fails :duplicate_part
  expect drawing_of("{frame_and_washer}\nPART 3 cy frame").labels.size == 4
}

test "a label comes after its contour" { expect drawing_of("PART 1 ann tag") fails :out_of_order }
