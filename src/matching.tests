import ./helpers/households {
  emre_home, helga_home, lena_home, marta_home, with_aim, with_years, yusuf_home,
}

fn wishing(home: Home, wish: Wish) -> Home { Home { ..home, wish } }

test "both households are given the same figure" {
  expect fit(marta_home, yusuf_home) == :matches(160.50)
  expect fit(yusuf_home, marta_home) == :matches(160.50)
}

test "two downsizers don't match, and nor do two growing households" {
  expect fit(helga_home, helga_home) == :blocked(:same_direction)
  expect fit(emre_home, emre_home) == :blocked(:same_direction)
}

test "each side is told whose budget is in the way" {
  thrifty = wishing(yusuf_home, Wish { ..yusuf_home.wish, aim: :grow(1_140.49) })
  expect fit(thrifty, marta_home) == :short_by(0.01)
  expect fit(marta_home, thrifty) == :blocked(:over_their_budget)
}

test "each side is told whose wish is in the way" {
  needs_five = wishing(emre_home, Wish { ..emre_home.wish, min_rooms: 4.5 })
  expect fit(needs_five, helga_home) == :blocked(:too_few_rooms)
  expect fit(helga_home, needs_five) == :blocked(:mine_does_not_suit)

  has_pram = wishing(emre_home, Wish { ..emre_home.wish, needs_step_free: true })
  expect fit(has_pram, helga_home) == :blocked(:has_steps)
}

test "a flat of the same size isn't a smaller one" {
  four_rooms = Home {
    ..emre_home,
    flat: Flat { ..emre_home.flat, rooms: 4 },
    wish: Wish { ..emre_home.wish, min_rooms: 5 },
  }

  expect fit(helga_home, four_rooms) == :blocked(:not_smaller)
}

test "there's a match if the term is no longer than the other household would pay" {
  (needed, longest) =
    each((some(5), some(10)), (some(5), some(5)), (some(5), none), (some(30), none), (none, none))
  (helga, emre) = (with_years(helga_home, needed), with_years(emre_home, longest))
  expect fit(helga, emre) == :matches(150) and fit(emre, helga) == :matches(150)
}

test "if the term is longer than the payer's longest, each is told that the years are in the way" {
  (needed, longest) = each((some(5), 4), (none, 10), (none, 30))
  (helga, emre) = (with_years(helga_home, needed), with_years(emre_home, longest))
  expect fit(helga, emre) == :blocked(:over_their_years)
  expect fit(emre, helga) == :blocked(:over_my_years)
}

test "the years are the reason only when nothing else is" {
  emre = with_years(emre_home, 4)
  thrifty = with_aim(emre, :grow(1_100))
  expect fit(thrifty, helga_home) == :short_by(30)
  expect fit(helga_home, thrifty) == :blocked(:over_their_budget)
  expect fit(wishing(emre, Wish { ..emre.wish, min_rooms: 5 }), helga_home)
    == :blocked(:too_few_rooms)
}

test "years don't affect a match that needs no contribution" {
  (helga, lena) = (with_years(helga_home, each(some(5), none)), with_years(lena_home, 1))
  expect fit(helga, lena) == :matches(0) and fit(lena, helga) == :matches(0)
}
