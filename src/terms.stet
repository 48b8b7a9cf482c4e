// The names and numbers that the other modules share.

// The name of a sheet, a part, an order or a customer. It can't hold a space or a line break, so
// it's safe to put in a line of the protocol.
pub type Name = Text where is_name(it)

// A place in a sheet's cutting order. Each step cuts one contour, so it identifies that too. Steps
// count from 0 here, and from 1 in the protocol.
pub type Step = Size

// One line of an order, by the names of the customer, the order and the part.
pub type Item = (Name, Name, Name)

pub type Quantity = Int where 1 <= it <= 1_000_000

fn is_name(text: Str) -> Bool {
  1 <= text.size <= 64
    and text.bytes.all(byte => byte is 'a'..='z' | 'A'..='Z' | '0'..='9' | '-' | '_' | '.')
}

// Returns the protocol's number for a step.
pub fn step_number(step: Step) -> Int { step + 1 }

pub fn step_with_number(number: Size) -> Step? { Size.of(number - 1) }
