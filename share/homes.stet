// What a household says about its flat, and about the one that it's looking for. A form shows the
// message that follows each `where`.
import ./costs { Costs, Side }
import ./money { Euros, Rent, Saving }
import ./months { Years }

pub table District           | title: Str {
  charlottenburg_wilmersdorf | "Charlottenburg-Wilmersdorf"
  friedrichshain_kreuzberg   | "Friedrichshain-Kreuzberg"
  lichtenberg                | "Lichtenberg"
  marzahn_hellersdorf        | "Marzahn-Hellersdorf"
  mitte                      | "Mitte"
  neukoelln                  | "Neukölln"
  pankow                     | "Pankow"
  reinickendorf              | "Reinickendorf"
  spandau                    | "Spandau"
  steglitz_zehlendorf        | "Steglitz-Zehlendorf"
  tempelhof_schoeneberg      | "Tempelhof-Schöneberg"
  treptow_koepenick          | "Treptow-Köpenick"
}

// Berlin counts a small room as a half.
pub type RoomCount = Decimal(1)

pub type Rooms = RoomCount
  where 1 <= it <= 12 and it.units % 5 == 0, "Enter 1 to 12 rooms, in whole or half rooms."

pub type Area = Int where 10 <= it <= 500, "Enter 10 to 500 square metres."
pub type Floor = Int where 0 <= it <= 40, "Enter a floor from 0 to 40."
pub type Description = Text where it.char_count() <= 600, "Keep this to 600 characters."

// The cooperative's own number for a flat. Unlike an address, it has only one spelling.
pub type FlatNumber = Int where 1 <= it <= 999_999_999_999, "Enter the number on your lease."

// All that other members see of a home. `new_rent` is what a new occupant would pay.
pub data Flat {
  district: District,
  rooms: Rooms,
  area: Area,
  floor: Floor,
  is_step_free: Bool,
  has_balcony: Bool,
  new_rent: Rent,
  description: Description = "",
}

// A downsizer states the saving that they need, and a growing household the most that it can spend.
pub type Aim = downsize(Saving) | grow(Rent)

// `years` is how long a downsizer needs their saving, or the longest that a growing household would
// pay. It's none for no end.
pub data Wish { aim: Aim, min_rooms: Rooms, needs_step_free: Bool, years: Years? = none }

pub data Home { flat_number: FlatNumber, flat: Flat, current_rent: Rent, wish: Wish }
  where not (wish.aim is :downsize(saving) and saving > current_rent),
    "The saving can't be more than your current rent.",
    not (wish.aim is :downsize(_) and wish.min_rooms >= flat.rooms),
    "To get less space, ask for fewer rooms than you have now.",
    not (wish.aim is :grow(_) and wish.min_rooms <= flat.rooms),
    "To get more space, ask for more rooms than you have now."

pub fn Home.side(self) -> Side {
  if @wish.aim is :downsize(_) { :downsizer } else { :grower }
}

pub fn Home.costs_in(self, next: Flat, contribution: Euros, years: Years?) -> Costs {
  Costs {
    side: @side(),
    current_rent: @current_rent,
    next_rent: next.new_rent,
    contribution,
    years,
  }
}

// Why another flat isn't a match for a member's own, in words for that member.
pub table Obstacle   | text: Str {
  same_direction     | "Looking for the same as you"
  too_few_rooms      | "Fewer rooms than you need"
  not_smaller        | "No smaller than yours"
  has_steps          | "Not step-free"
  mine_does_not_suit | "Your flat doesn't suit them"
  over_their_budget  | "Beyond their budget"
  over_my_years      | "Needs more years than you'd pay"
  over_their_years   | "More years than they'd pay"
}
