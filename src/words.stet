// Parses the words that the protocol's lines are made of.
import ./geometry { Contour, Coordinate, Point }
import ./laser { Report }
import ./refusal { Violation }
import ./terms { Name, Quantity, Step }

const max_items = 1000  // in one order

pub fn split(line: [u8]) -> List<Str> {
  text = line.utf8() else fail Violation.bad_command
  text.words().list()
}

// Returns a line's first word and all that follows it, or none if nothing does.
pub fn first_and_rest(line: [u8]) -> (Str, Str)? {
  text = (try line.utf8()).trim()
  [first, _, ..] = text.words().list() else return none
  (first, text[first.size..].trim())
}

pub fn name(word: Str) -> Name { Name.of(word) else fail Violation.bad_name }

pub fn number(word: Str) -> Size {
  value = word.parse_digits(10) else fail Violation.bad_number
  Size.of(value) else fail Violation.bad_number
}

pub fn step(word: Str) -> Step {
  terms.step_with_number(number(word)) else fail Violation.bad_number
}

pub fn quantity(word: Str) -> Quantity { Quantity.of(number(word)) else fail Violation.bad_number }

// Reads an order's pairs of a part and a quantity.
pub fn quantities(item_words: [Str]) -> Map<Name, Quantity> {
  if item_words.is_empty() or item_words.size % 2 != 0 { fail Violation.bad_command }
  if item_words.size > 2 * max_items { fail Violation.too_large }

  var by_part = Map<Name, Quantity>()
  for pair in item_words.chunks(2) {
    part = name(pair[0])
    if by_part.has(part) { fail Violation.duplicate_part }
    by_part[part] = quantity(pair[1])
  }

  by_part
}

// Reads what a report says, from its verb and the words that follow its number.
pub fn report(verb: Str, step_words: [Str]) -> Report {
  match (verb, step_words) {
    ("REACHED", [to]) => :reached(step(to))
    ("SKIP", [first, last]) => :skip(step(first), step(last))
    ("RESTART", [to]) => :restart(step(to))
    ("CLOSE", []) => :close
    else => fail Violation.bad_command
  }
}

pub fn contour(point_words: [Str]) -> Contour {
  points = point_words.map(word => point(word) else fail Violation.bad_point)
  geometry.contour_through(points) else fail Violation.too_few_points
}

fn point(word: Str) -> Point? {
  (x, y) = word.cut(',')
  Point { x: try coordinate(x), y: try coordinate(try y) }
}

fn coordinate(word: Str) -> Coordinate? { Coordinate.of(try word.to_int()) }
