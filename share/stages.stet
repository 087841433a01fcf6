// Where a listing has got to.

// A listing is checked once the office has found its owner and its flat in the register.
pub table Standing | is_checked: Bool | title: Str {
  unchecked        | false            | "To be checked"
  sent_back        | false            | "Sent back"
  on_board         | true             | "On the board"
  paused           | true             | "Paused"
}

// What the office tells a household when it says no.
pub type Reason = Text
  where not it.is_blank() and it.char_count() <= 500, "Give a reason of up to 500 characters."
