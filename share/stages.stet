// Where a listing or a swap has got to.
import time

// A listing is checked once the office has found its owner and its flat in the register.
pub table Standing | is_checked: Bool | title: Str {
  unchecked        | false            | "To be checked"
  sent_back        | false            | "Sent back"
  on_board         | true             | "On the board"
  paused           | true             | "Paused"
}

// While a swap holds its flats, they can't be in another, and their addresses are shown.
pub table Stage | holds_flats: Bool | was_agreed: Bool | title: Str    | summary: Str {
  proposed      | false             | false            | "Proposed"    | "Only one household has agreed so far."
  agreed        | true              | true             | "Agreed"      | "Both households have agreed, and the office has yet to decide."
  approved      | true              | true             | "Approved"    | "The office has approved this swap."
  completed     | false             | true             | "Completed"   | "The keys have been handed over."
  withdrawn     | false             | false            | "Withdrawn"   | "This proposal was withdrawn."
  turned_down   | false             | false            | "Turned down" | "This proposal was turned down."
  lapsed        | false             | false            | "Lapsed"      | "This proposal lapsed, as a listing changed or left the board."
  called_off    | false             | true             | "Called off"  | "This swap was called off."
  declined      | false             | true             | "Declined"    | "The office has declined this swap."
}

pub fn Stage.is_handover_due(self, moving_day: time.Date?, today: time.Date) -> Bool {
  self is :approved and moving_day is some(day) and day <= today
}

// What the office tells a household when it says no.
pub type Reason = Text
  where not it.is_blank() and it.char_count() <= 500, "Give a reason of up to 500 characters."
