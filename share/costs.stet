// What a swap means for one household's monthly costs.
import ./money { Euros }
import ./months { Years }

pub type Side = downsizer | grower

// `years` is the contribution's term. It's none if there's no end, or no contribution.
pub data Costs {
  side: Side,
  current_rent: Euros,
  next_rent: Euros,
  contribution: Euros,
  years: Years?,
}

// What the household is left paying each month while the contribution runs.
pub fn Costs.monthly(self) -> Euros {
  match @side {
    :downsizer => @next_rent - @contribution
    :grower => @next_rent + @contribution
  }
}
