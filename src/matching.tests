import ./households { emre_home, helga_home }

fn wishing(home: Home, wish: Wish) -> Home { Home { ..home, wish } }

test "both households are given the same figure" {
  expect fit(helga_home, emre_home) == :matches(160.50)
  expect fit(emre_home, helga_home) == :matches(160.50)
}

test "two downsizers don't match, and nor do two growing households" {
  expect fit(helga_home, helga_home) == :blocked(:same_direction)
  expect fit(emre_home, emre_home) == :blocked(:same_direction)
}

test "each side is told whose budget is in the way" {
  thrifty = wishing(emre_home, Wish { ..emre_home.wish, aim: :grow(1_140.49) })
  expect fit(thrifty, helga_home) == :short_by(0.01)
  expect fit(helga_home, thrifty) == :blocked(:over_their_budget)
}

test "each side is told whose wish is in the way" {
  needs_five = wishing(emre_home, Wish { ..emre_home.wish, min_rooms: 4.5 })
  expect fit(needs_five, helga_home) == :blocked(:too_few_rooms)
  expect fit(helga_home, needs_five) == :blocked(:mine_does_not_suit)

  has_pram = wishing(emre_home, Wish { ..emre_home.wish, needs_step_free: true })
  expect fit(has_pram, helga_home) == :blocked(:has_steps)
}

test "a flat of the same size isn't a smaller one" {
  four_rooms = Home {
    ..emre_home,
    flat: Flat { ..emre_home.flat, rooms: 4 },
    wish: Wish { ..emre_home.wish, min_rooms: 5 },
  }

  expect fit(helga_home, four_rooms) == :blocked(:not_smaller)
}
