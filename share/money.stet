// Amounts of money. Each is in euros a month, and exact to the cent.

pub type Euros = Decimal(2)

// The lower limit catches "1.25", typed by someone who meant 1,250. A form shows the message.
pub type Rent = Euros where 50 <= it <= 20_000, "Enter an amount from €50 to €20,000."
pub type Saving = Euros where 0 <= it <= 20_000, "Enter an amount from €0 to €20,000."
