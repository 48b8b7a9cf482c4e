// The ways in which a request is turned down. Each one's text follows `ERR` in the reply.
import ./terms { Quantity, Step, step_number }

// The request was understood, and changed nothing. The connection stays open.
pub type Refusal =
  | order_exists
  | no_such_item
  | quantity_is(Quantity)  // An item's quantity can't be raised.
  | finished_is(Size)      // Nor can it be lowered below this many finished copies.
  | sheet_exists
  | no_such_sheet
  | sheet_closed
  | sheet_started             // It has an accepted report, so it can't be withdrawn.
  | faulty_sheet(SheetFault)  // No open sheet has its name.
  | no_such_step
  | laser_is_at(Step)       // The report doesn't follow from this position.
  | next_report_is(Int)     // The report is a repeat, or one before it is missing.
  | latest_notice_is(Size)  // The customer claims to have a later one.

pub fn Refusal.reply(self) -> Text {
  match self {
    :order_exists => "ERR order-exists"
    :no_such_item => "ERR no-such-item"
    :quantity_is(quantity) => "ERR quantity-is {quantity}"
    :finished_is(done) => "ERR finished-is {done}"
    :sheet_exists => "ERR sheet-exists"
    :no_such_sheet => "ERR no-such-sheet"
    :sheet_closed => "ERR sheet-closed"
    :sheet_started => "ERR sheet-started"
    :faulty_sheet(fault) => fault.reply()
    :no_such_step => "ERR no-such-step"
    :laser_is_at(step) => "ERR laser-is-at {step_number(step)}"
    :next_report_is(number) => "ERR next-report-is {number}"
    :latest_notice_is(number) => "ERR latest-notice-is {number}"
  }
}

// Something is wrong with the sheet itself. Whether the connection stays open depends on its name,
// so `State.refuse_sheet` has to turn this into a Refusal or a FaultyCorrection.
pub type SheetFault =
  | contours_touch(Step, Step)  // They touch or cross. A contour may do that to itself.
  | empty_sheet
  | no_owner(Step)        // It's an outline, but no PART line names it.
  | not_an_outline(Step)  // A PART line names it, but it's a hole.
  | too_deep(Step)        // There are too many contours around it.
  | not_ordered(Step)     // It's a copy of an item that isn't in any order.

fn SheetFault.reply(self) -> Text {
  match self {
    :contours_touch(a, b) => "ERR contours-touch {step_number(a)} {step_number(b)}"
    :empty_sheet => "ERR empty-sheet"
    :no_owner(step) => "ERR no-owner {step_number(step)}"
    :not_an_outline(step) => "ERR not-an-outline {step_number(step)}"
    :too_deep(step) => "ERR too-deep {step_number(step)}"
    :not_ordered(step) => "ERR not-ordered {step_number(step)}"
  }
}

// A sheet was refused for this fault, under an open sheet's name. A report behind it would run on
// the sheet that it was meant to correct, so the connection is closed.
pub data FaultyCorrection { fault: SheetFault }

pub fn FaultyCorrection.reply(self) -> Text { @fault.reply() }

// The client broke the protocol, or contradicted what's saved. Its later lines could be
// misread, so the connection is closed.
pub table Violation    | reply: Str {
  bad_command          | "ERR bad-command"
  bad_token            | "ERR bad-token"
  too_many_tries       | "ERR too-many-tries"
  too_many_connections | "ERR too-many-connections"
  bad_name             | "ERR bad-name"
  bad_number           | "ERR bad-number"
  bad_point            | "ERR bad-point"
  too_few_points       | "ERR too-few-points"
  out_of_order         | "ERR out-of-order"
  duplicate_part       | "ERR duplicate-part"
  too_large            | "ERR too-large"
  too_slow             | "ERR too-slow"
  order_differs        | "ERR order-differs"
  sheet_differs        | "ERR sheet-differs"
  report_differs       | "ERR report-differs"
}

// The broker is full or its disk failed, which is no fault of the client's. The connection is
// closed.
pub const down_reply = "ERR down"
