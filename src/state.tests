// These tests break each rule in `State.rules` on purpose. The mutations never do, so nothing else
// would notice if a rule were weakened or removed.
import ./households { emre_home, helga_home }

// Returns the name of the rule that refuses this edit, or none if they all allow it.
fn refusal(before: State, user_id: Str, role: Role = :member, make_edit: fn(edit State)) -> Text? {
  var after = copy before, tx = saved_state.fake_tx(user_id, Moment.epoch(), role.rank())
  make_edit(edit after)
  saved_state.run_rules(before, after, edit tx)
  tx.broken_rule.map(broken => "{broken.text()}")
}

fn listing(home: Home, standing: Standing = :on_board) -> Listing {
  Listing { email: "", home, standing, sent_at: Moment.epoch() }
}

fn two_listings() -> State {
  var db = State {}
  db.listings.insert("helga", listing(helga_home))
  db.listings.insert("emre", listing(emre_home))
  db
}

test "only staff can set someone else's name" {
  expect refusal(State {}, "ann", db => db.names.put("ann", "Ann")) is none
  expect refusal(State {}, "bo", db => db.names.put("ann", "Ann")) is not none
  expect refusal(State {}, "bo", :staff, db => db.names.put("ann", "Ann")) is none
}

test "only its owner can change what a listing says" {
  (before, role) = (two_listings(), each(Role.member, Role.admin))
  changed = listing(Home { ..helga_home, current_rent: 700 })
  expect refusal(before, "helga", db => db.listings.put("helga", changed)) is none
  expect refusal(before, "emre", role, db => db.listings.put("helga", changed)) is not none
  expect refusal(
    before,
    "emre",
    role,
    db => db.listings.put("lena", listing(emre_home, :unchecked)),
  ) is not none
  expect refusal(before, "emre", role, db => db.listings.remove("helga")) is not none
}

test "only its owner can change an address" {
  contact = SavedContact { street: "Florastraße 12", postcode: 13187, phone: "" }
  for (user_id, owner_id, is_allowed) in [
    ("helga", "helga", true), ("emre", "helga", false), ("helga", "emre", false),
  ] {
    broken = refusal(
      two_listings(),
      user_id,
      :admin,
      db => db.contacts.put("helga", Private(owner_id, contact)),
    )
    expect (broken is none) == is_allowed
  }
}

test "only the office lets a listing onto the board, and not their own" {
  var before = State {}
  before.listings.insert("helga", listing(helga_home, each(Standing.unchecked, Standing.sent_back)))
  checked = listing(helga_home, each(Standing.on_board, Standing.paused))
  expect refusal(before, "clerk", :staff, db => db.listings.put("helga", checked)) is none
  expect refusal(before, "helga", :staff, db => db.listings.put("helga", checked)) is not none
  expect refusal(before, "emre", db => db.listings.put("helga", checked)) is not none

  another_flat = listing(Home { ..helga_home, flat_number: 9 })
  expect refusal(two_listings(), "helga", db => db.listings.put("helga", another_flat)) is not none
}
