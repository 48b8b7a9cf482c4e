// Sheets that the tests of several modules share.
import ./drawing { Drawing }
import ./words

// Ann's frame (5) has a bolt hole (3) and a window (4). Bob's washer (2), with its bore (1), is cut
// from inside that window. Ann's tag (6) lies beside the frame.
pub const frame_and_washer = """
  CONTOUR 1 45,45 55,45 55,55 45,55
  CONTOUR 2 30,30 70,30 70,70 30,70
  CONTOUR 3 5,5 10,5 10,10 5,10
  CONTOUR 4 20,20 80,20 80,80 20,80
  CONTOUR 5 0,0 100,0 100,100 0,100
  CONTOUR 6 110,0 130,0 120,20
  PART 2 bob washer
  PART 5 ann frame
  PART 6 ann tag
  """

pub fn drawing_of(text: Str) -> Drawing {
  var drawing = Drawing()
  for line in text.lines() { drawing.add_line(words.split(line)) }

  drawing
}

// ## Sheets as the shop sends them

pub fn upload(sheet: Str) -> Text { "SHEET {sheet}\n{frame_and_washer}\nEND" }

pub const published = "OK steps 6 parts 3"  // the reply to an upload

// Its lower left corner is at x,y.
pub fn square(x: Int, y: Int, side: Int) -> Text {
  "{x},{y} {x + side},{y} {x + side},{y + side} {x},{y + side}"
}

// Each of `parts` is a step, an owner and a name.
pub fn sheet_of(name: Str, contours: [Text], parts: [Text]) -> Text {
  var lines = "SHEET {name}\n"
  for index, points in contours { lines.add("CONTOUR {index + 1} {points}\n") }
  for part in parts { lines.add("PART {part}\n") }

  lines + "END"
}

// The k-th part has its hole at step 2k-1 and its outline at step 2k. Each is given by the words
// that follow the step in its PART line.
pub fn row_of(name: Str, labels: [Str]) -> Text {
  var contours = List<Text>(), parts = List<Text>()
  for index, label in labels {
    x = 20 * (index + 1)
    contours += [square(x + 4, 4, 2), square(x, 0, 10)]
    parts.push("{contours.size} {label}")
  }

  sheet_of(name, contours, parts.reversed())
}
