// What a swap means for one household's monthly costs.
import ./money { Euros }

pub type Side = downsizer | grower

pub data Costs { side: Side, current_rent: Euros, next_rent: Euros, contribution: Euros }

// What the household is left paying each month after the swap.
pub fn Costs.monthly(self) -> Euros {
  match @side {
    :downsizer => @next_rent - @contribution
    :grower => @next_rent + @contribution
  }
}
