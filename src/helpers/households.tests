// The households that the tests share. Use Helga and Emre, unless a test needs what the comment on
// another household says.
import server/private_rows { Private }
import ../../share/contacts { Contact }
import ../../share/homes { Aim, Flat, Home, Wish }
import ../../share/months { Years }
import ../listings { Details }
import ../state { Listing, SavedContact, State }
import ../swap_rows { Party }

// Helga has had four rooms for decades, at an old rent. She wants two, and to pay €50 less for five
// years.
pub const helga_home = Home {
  flat_number: 1,
  flat: Flat {
    district: :pankow,
    rooms: 4,
    area: 96,
    floor: 3,
    is_step_free: false,
    has_balcony: true,
    new_rent: 980,
    description: "Bright corner flat on a quiet courtyard, five minutes from a primary school.",
  },
  current_rent: 620,
  wish: Wish { aim: :downsize(50), min_rooms: 2, needs_step_free: false, years: 5 },
}

// Emre's family has outgrown two rooms. A swap with Helga takes 720 - (620 - 50) = €150 a month, so
// they'd pay 980 + 150 = €1,130.
pub const emre_home = Home {
  flat_number: 2,
  flat: Flat {
    district: :pankow,
    rooms: 2,
    area: 54,
    floor: 0,
    is_step_free: true,
    has_balcony: false,
    new_rent: 720,
    description: "Ground floor with a door to the shared garden. The bathroom was redone in 2024.",
  },
  current_rent: 690,
  wish: Wish { aim: :grow(1_250), min_rooms: 3, needs_step_free: false, years: 10 },
}

// Lena's flat is cheap enough that Helga needs no contribution.
pub const lena_home = Home {
  flat_number: 3305,
  flat: Flat {
    district: :lichtenberg,
    rooms: 2.5,
    area: 61,
    floor: 2,
    is_step_free: false,
    has_balcony: true,
    new_rent: 540,
  },
  current_rent: 495,
  wish: Wish { aim: :grow(1_300), min_rooms: 3, needs_step_free: false },
}

// Otto is downsizing too. He matches Lena, but is too dear for Emre and for Yusuf. He needs his
// saving with no end, so only with Yusuf is money all that's in the way.
pub const otto_home = Home {
  flat_number: 4410,
  flat: Flat {
    district: :mitte,
    rooms: 3.5,
    area: 88,
    floor: 5,
    is_step_free: true,
    has_balcony: true,
    new_rent: 1_150,
  },
  current_rent: 700,
  wish: Wish { aim: :downsize(100), min_rooms: 1.5, needs_step_free: false },
}

// ## For reading back cents and long flat numbers
// Marta and Yusuf match at 720.50 - (610 - 50) = €160.50, with no end, so he'd pay €1,140.50.

pub const marta_home = Home {
  flat_number: 1041,
  flat: helga_home.flat,
  current_rent: 610,
  wish: Wish { aim: :downsize(50), min_rooms: 2, needs_step_free: false },
}

pub const yusuf_home = Home {
  flat_number: 2217,
  flat: Flat { ..emre_home.flat, district: :neukoelln, new_rent: 720.50 },
  current_rent: 655,
  wish: Wish { aim: :grow(1_234), min_rooms: 3.5, needs_step_free: false },
}

// ## For a second swap, after Helga and Emre have moved

// Helga would leave flat 2 for Jonas's, at 600 - (720 - 150) = €30 for two years.
pub const helga_after_move = Home {
  flat_number: 2,
  flat: Flat { ..emre_home.flat, new_rent: 760 },
  current_rent: 720,
  wish: Wish { aim: :downsize(150), min_rooms: 1, needs_step_free: false, years: 2 },
}

pub const jonas_home = Home {
  flat_number: 4,
  flat: Flat { ..lena_home.flat, district: :spandau, rooms: 1, new_rent: 600 },
  current_rent: 480,
  wish: Wish { aim: :grow(900), min_rooms: 2, needs_step_free: false },
}

// Emre would leave flat 1 for Paul's five rooms, at 1,000 - (1,000 - 100) = €100 for a year.
pub const emre_after_move = Home {
  flat_number: 1,
  flat: Flat { ..helga_home.flat, new_rent: 1_000 },
  current_rent: 980,
  wish: Wish { aim: :grow(1_400), min_rooms: 5, needs_step_free: false, years: 10 },
}

pub const paul_home = Home {
  flat_number: 5,
  flat: Flat { ..otto_home.flat, rooms: 5, new_rent: 1_300 },
  current_rent: 1_000,
  wish: Wish { aim: :downsize(100), min_rooms: 3, needs_step_free: false, years: 1 },
}

// ## Variations

// Emre's home, with each fact that the office checks changed in turn.
pub const emre_with_other_facts: [Home] = [
  Home { ..emre_home, flat_number: 9 },
  Home { ..emre_home, flat: Flat { ..emre_home.flat, district: :mitte } },
  Home { ..emre_home, flat: Flat { ..emre_home.flat, rooms: 2.5 } },
  Home { ..emre_home, flat: Flat { ..emre_home.flat, area: 55 } },
  Home { ..emre_home, flat: Flat { ..emre_home.flat, floor: 1 } },
  Home { ..emre_home, flat: Flat { ..emre_home.flat, is_step_free: false } },
  Home { ..emre_home, flat: Flat { ..emre_home.flat, has_balcony: true } },
  Home { ..emre_home, flat: Flat { ..emre_home.flat, new_rent: 719.99 } },
  Home { ..emre_home, current_rent: 690.01 },
]

// The same home unchanged, and then with each of the other things changed in turn.
pub const emre_with_same_facts: [Home] = [
  emre_home,
  Home { ..emre_home, flat: Flat { ..emre_home.flat, description: "Newly painted." } },
  Home { ..emre_home, wish: Wish { ..emre_home.wish, aim: :grow(1_300) } },
  Home { ..emre_home, wish: Wish { ..emre_home.wish, min_rooms: 4 } },
  Home { ..emre_home, wish: Wish { ..emre_home.wish, needs_step_free: true } },
  with_years(emre_home, none),
  Home { ..emre_home, wish: Wish { ..emre_home.wish, aim: :downsize(50), min_rooms: 1 } },
]

// Each address has its owner's name in it, so that a leak is easy to spot.
pub fn details(name: Str, home: Home) -> Details {
  Details {
    home,
    contact: Contact { street: "{name}straße 7", postcode: 13187, phone: "030 555 {name}" },
  }
}

// The same home, with another saving or budget, which needs no new check.
pub fn with_aim(home: Home, aim: Aim) -> Home { Home { ..home, wish: Wish { ..home.wish, aim } } }

pub fn with_years(home: Home, years: Years?) -> Home {
  Home { ..home, wish: Wish { ..home.wish, years } }
}

// For a test that builds the tables by hand.
pub fn add_listing(edit db: State, party: Party) {
  id = party.member_id
  listing = Listing { email: "", home: party.home, standing: :on_board, sent_at: Moment.epoch() }
  db.listings.insert(id, listing)
  db.contacts.insert(id, Private(id, SavedContact { street: "Weg 1", postcode: 13187, phone: "" }))
}
