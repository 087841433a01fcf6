// Where a household lives, and how to ring it. A form shows the message that follows each `where`.

pub type Street = Text
  where not it.is_blank() and it.char_count() <= 120, "Enter a street and a house number."

pub type Postcode = Int where 10_115 <= it <= 14_199, "Enter a Berlin postcode."
pub type Phone = Text where it.char_count() <= 30, "Enter a number of up to 30 characters."

pub data Contact { street: Street, postcode: Postcode, phone: Phone = "" }
