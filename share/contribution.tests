const helga = Downsizer { current_rent: 610, saving: 50, next_rent: 720.50 }

test "the contribution makes up the dearer rent and the saving" {
  expect suggest(helga, Grower { budget: 1_200, next_rent: 980 }) == some(160.50)
}

test "a budget may be met to the cent, but not broken by one" {
  expect suggest(helga, Grower { budget: 1_140.50, next_rent: 980 }) == some(160.50)
  expect suggest(helga, Grower { budget: 1_140.49, next_rent: 980 }) is none
}

test "nothing is paid if the smaller flat is cheap enough" {
  downsizer = Downsizer { ..helga, next_rent: each(400, 560) }
  expect suggest(downsizer, Grower { budget: 980, next_rent: 980 }) == some(0)
  expect needed(Downsizer { ..helga, next_rent: 560.01 }) == 0.01
}

test "a downsizer with room to spare isn't asked to pay the other household" {
  downsizer = Downsizer { ..helga, next_rent: 400 }
  expect suggest(downsizer, Grower { budget: 979, next_rent: 980 }) is none
}
