// Sheets that the tests of several modules share.
import ./drawing { Drawing }
import ./words

// Ann's frame (5) has a bolt hole (3) and a window (4). Bob's washer (2), with its bore (1), is cut
// from inside that window. Ann's tag (6) lies beside the frame.
pub const frame_and_washer = """
  CONTOUR 1 45,45 55,45 55,55 45,55
  CONTOUR 2 30,30 70,30 70,70 30,70
  CONTOUR 3 5,5 10,5 10,10 5,10
  CONTOUR 4 20,20 80,20 80,80 20,80
  CONTOUR 5 0,0 100,0 100,100 0,100
  CONTOUR 6 110,0 130,0 120,20
  PART 2 bob washer
  PART 5 ann frame
  PART 6 ann tag
  """

pub fn drawing_of(text: Str) -> Drawing {
  var drawing = Drawing()
  for line in text.lines() { drawing.add_line(words.split(line)) }

  drawing
}
