// How long a contribution runs.
import ./money { Euros }

pub const max_years = 30

// Where this is optional, none means that there's no end.
pub type Years = Int where 1 <= it <= max_years, "Choose 1 to 30 whole years, or no end."

pub fn total(monthly: Euros, years: Years) -> Euros { monthly * (12 * years) }
