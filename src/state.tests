// These tests break each rule in `State.rules` on purpose. The mutations never do, so nothing else
// would notice if a rule were weakened or removed.
import time
import ../share/homes { Flat, Wish }
import ../share/stages { Stage }
import ./helpers/households {
  emre_home, emre_with_other_facts, emre_with_same_facts, helga_home, lena_home, with_years,
}
import ./swap_rows { Party, Step, Terms }

// Returns the name of the rule that refuses this edit, or none if they all allow it.
fn refusal(before: State, user_id: Str, role: Role = :member, make_edit: fn(edit State)) -> Text? {
  var after = copy before, tx = saved_state.fake_tx(user_id, Moment.epoch(), role.rank())
  make_edit(edit after)
  saved_state.run_rules(before, after, edit tx)
  tx.broken_rule.map(broken => "{broken.text()}")
}

fn listing(home: Home, standing: Standing = :on_board) -> Listing {
  Listing { email: "", home, standing, sent_at: Moment.epoch() }
}

fn reworded(home: Home) -> Home {
  Home { ..home, flat: Flat { ..home.flat, description: "New." } }
}

fn dearer_listing(home: Home) -> Listing { listing(Home { ..home, current_rent: 700 }, :unchecked) }

fn address(owner_id: Str, street: Street) -> Private<SavedContact> {
  Private(owner_id, SavedContact { street, postcode: 13187, phone: "" })
}

fn two_listings() -> State {
  var db = State {}
  for (id, home) in [("helga", helga_home), ("emre", emre_home)] {
    db.listings.insert(id, listing(home))
    db.contacts.insert(id, address(id, "Altstraße 1"))
  }

  db
}

fn delete_listing(edit db: State, owner_id: Str) {
  db.listings.remove(owner_id)
  db.contacts.remove(owner_id)
}

test "only staff can set someone else's name" {
  expect refusal(State {}, "ann", db => db.names.put("ann", "Ann")) is none
  expect refusal(State {}, "bo", db => db.names.put("ann", "Ann")) is not none
  expect refusal(State {}, "bo", :staff, db => db.names.put("ann", "Ann")) is none
}

test "only its owner can change what a listing says" {
  (before, role) = (two_listings(), each(Role.member, Role.admin))
  changed = each(listing(reworded(helga_home)), dearer_listing(helga_home))
  expect refusal(before, "helga", db => db.listings.put("helga", changed)) is none
  expect refusal(before, "emre", role, db => db.listings.put("helga", changed)) is not none
  expect refusal(
    before,
    "emre",
    role,
    db => db.listings.put("lena", listing(emre_home, :unchecked)),
  ) is not none
  expect refusal(before, "emre", role, db => db.listings.remove("helga")) is not none

  redirected = Listing { ..listing(helga_home), email: "emre@example.com" }
  expect refusal(before, "emre", role, db => db.listings.put("helga", redirected))
    == "only its owner can change what a listing says"
}

test "the office may delete a disabled account's listing, but not change it" {
  (role, is_disabled, deletes) =
    (each(Role.member, Role.staff), each(false, true), each(false, true))
  var tx = saved_state.fake_tx("clerk", Moment.epoch(), role.rank())
  id = members.add_account(edit tx, "helga@example.com", members.no_password(), database).id
  if is_disabled {
    members.disable(edit tx, id, members.allowed_by_app(), database)
  }

  var before = State {}
  before.listings.insert(id, listing(helga_home, :sent_back))
  before.contacts.insert(id, address(id, "Altstraße 1"))

  var after = copy before
  if deletes {
    delete_listing(edit after, id)
  } else {
    after.listings.put(id, dearer_listing(helga_home))
    after.contacts.put(id, address(id, "Neustraße 2"))
  }

  is_allowed = role is :staff and is_disabled and deletes
  expect rules.only_own_listing(before, after, tx) == is_allowed
  expect rules.only_own_contact(before, after, tx) == is_allowed
}

test "only its owner can change an address" {
  contact = SavedContact { street: "Florastraße 12", postcode: 13187, phone: "" }
  for (user_id, owner_id, is_allowed) in [
    ("helga", "helga", true), ("emre", "helga", false), ("helga", "emre", false),
  ] {
    broken = refusal(
      two_listings(),
      user_id,
      :admin,
      db => db.contacts.put("helga", Private(owner_id, contact)),
    )
    expect (broken is none) == is_allowed
  }
}

test "only the office lets a listing onto the board, and not their own" {
  var before = State {}
  before.listings.insert("helga", listing(helga_home, each(Standing.unchecked, Standing.sent_back)))
  checked = listing(helga_home, each(Standing.on_board, Standing.paused))
  expect refusal(before, "clerk", :staff, db => db.listings.put("helga", checked)) is none
  expect refusal(before, "helga", :staff, db => db.listings.put("helga", checked)) is not none
  expect refusal(before, "emre", db => db.listings.put("helga", checked)) is not none

  another_flat = listing(Home { ..helga_home, flat_number: 9 })
  expect refusal(two_listings(), "helga", db => db.listings.put("helga", another_flat)) is not none
}

test "a check carries over just to a listing with the same facts" {
  (from, to) = (each(Standing.on_board, Standing.paused), each(Standing.on_board, Standing.paused))
  var before = State {}
  before.listings.insert("emre", listing(emre_home, from))
  for home in emre_with_other_facts {
    expect refusal(before, "emre", :staff, db => db.listings.put("emre", listing(home, to)))
      == "a flat is on the board only as the office checked it"
  }

  for home in emre_with_same_facts {
    expect refusal(before, "emre", db => db.listings.put("emre", listing(home, to))) is none
  }
}

// ## Swaps

const terms = Terms {
  downsizer: Party { member_id: "helga", home: helga_home },
  grower: Party { member_id: "emre", home: emre_home },
  contribution: 150,
}

// Emre has proposed this one to Helga.
fn swap_at(stage: Stage, by_id: Str = "emre") -> Swap {
  if stage is not :proposed { return moved_at(stage, Moment.epoch(), by_id) }
  Swap { terms, proposer_id: "emre", stage, history: [proposal_at(Moment.epoch())] }
}

fn moved_at(stage: Stage, at: Moment, by_id: Str) -> Swap {
  swap_at(:proposed).after(Step { stage, at, by_id })
}

fn declined_at(at: Moment) -> Swap { moved_at(:declined, at, "clerk") }

fn proposal_at(at: Moment) -> Step { Step { stage: :proposed, at, by_id: "emre" } }

fn with_swap(stage: Stage) -> State {
  var db = two_listings()
  db.swaps.insert("1", swap_at(stage))
  db
}

// Everyone here but Lena works in the office, which gives Emre and Helga no say beyond their own.
fn who_may_move(from: Stage, to: Stage) -> List<Text> {
  people: List<Text> = ["emre", "helga", "clerk", "lena"]
  people.filter(who => {
    role = if who == "lena" { Role.member } else { Role.staff }
    refusal(with_swap(from), who, role, db => move_swap(edit db, to, who)) is none
  })
}

fn move_swap(edit db: State, to: Stage, by_id: Str) {
  db.swaps.put("1", swap_at(to, by_id: by_id))
  if to is :completed {
    for id in ["helga", "emre"] { delete_listing(edit db, id) }
  }
}

test "each step of a swap is taken by the right person" {
  var moves = List<Text>()
  for from in Stage.all {
    for to in Stage.all.filter(it => it != from) {
      people = who_may_move(from, to)
      if not people.is_empty() { moves.push("{from.name} > {to.name}: {people.join(" ")}") }
    }
  }

  expect moves == [
    "proposed > agreed: helga",
    "proposed > withdrawn: emre",
    "proposed > turned_down: helga",
    "proposed > lapsed: emre helga clerk lena",
    "agreed > approved: clerk",
    "agreed > called_off: emre helga clerk",
    "agreed > declined: clerk",
    "approved > completed: clerk",
    "approved > declined: clerk",
    "declined > agreed: clerk",
  ]
}

test "a swap begins as its proposer's own proposal, and keeps its terms" {
  (before, proposed) = (two_listings(), swap_at(:proposed))
  expect refusal(before, "emre", db => db.swaps.put("1", proposed)) is none
  expect refusal(before, each("helga", "lena"), db => db.swaps.put("1", proposed)) is not none
  expect refusal(before, "emre", db => db.swaps.put("1", swap_at(:agreed))) is not none
  expect refusal(with_swap(:proposed), "emre", db => db.swaps.remove("1")) is not none

  other_flat = Party { member_id: "emre", home: Home { ..emre_home, flat_number: 9 } }
  altered = Swap { ..swap_at(:called_off), terms: Terms { ..terms, grower: other_flat } }
  expect refusal(with_swap(:agreed), "emre", db => db.swaps.put("1", altered)) is not none
}

test "a proposal keeps the time at which it was made" {
  history: List<Step> = if each(false, true) { [proposal_at(Moment.epoch() - 1ms)] } else { [] }
  (before, stage) = each((two_listings(), Stage.proposed), (with_swap(:proposed), Stage.withdrawn))
  expect refusal(before, "emre", db => db.swaps.put("1", Swap { ..swap_at(stage), history }))
    == "a proposal keeps the time at which it was made"
}

const no_fourth = "nobody asks one household a fourth time in 30 days"

test "nobody asks one household a fourth time in 30 days, however the three ended" {
  (age, stage) = (each(720h - 1ms, 720h), each(Stage.withdrawn, Stage.lapsed, Stage.declined))
  var before = two_listings()
  for id in ["1", "2", "3"] {
    before.swaps.insert(id, Swap { ..swap_at(stage), history: [proposal_at(Moment.epoch() - age)] })
  }

  expect refusal(before, "emre", db => db.swaps.put("4", swap_at(:proposed)))
    == if age < 720h { some(no_fourth) } else { none }
  from_helga = Swap { ..swap_at(:proposed), proposer_id: "helga" }
  expect refusal(before, "helga", db => db.swaps.put("4", from_helga)) is none
}

test "four proposals to one household can't be made in one change" {
  broken = refusal(two_listings(), "emre", db => {
    for id in ["1", "2", "3", "4"] { db.swaps.put(id, swap_at(:proposed)) }
  })

  expect broken == no_fourth
}

test "a decline is saved with its time" {
  misdated = declined_at(Moment.epoch() + each(-1ms, 1ms))
  expect refusal(with_swap(:agreed), "clerk", :staff, db => db.swaps.put("1", misdated))
    == "a decline is saved with its time"
}

test "a decline is only taken back within 14 days" {
  age = each(336h - 1ms, 336h)
  var before = two_listings()
  before.swaps.insert("1", declined_at(Moment.epoch() - age))
  expect refusal(before, "clerk", :staff, db => db.swaps.put("1", swap_at(:agreed)))
    == if age < 336h { none } else { some("a decline is only taken back within 14 days") }
}

test "a no is saved with its time, and who said it" {
  (from, to, who) = each(
    (Stage.proposed, Stage.withdrawn, "emre"),
    (Stage.proposed, Stage.turned_down, "helga"),
    (Stage.agreed, Stage.called_off, "helga"),
  )

  wrong = each(moved_at(to, Moment.epoch() - 1ms, who), moved_at(to, Moment.epoch(), "clerk"))
  expect refusal(with_swap(from), who, db => db.swaps.put("1", wrong))
    == "a no is saved with its time, and who said it"
}

const not_after_a_no = "a swap doesn't come back after a household's no"

// Swap 1 was declined an hour ago, and the two have one other.
fn refusal_to_take_back(declined: Swap, other_id: Str, other: Swap) -> Text? {
  var before = two_listings()
  before.swaps.insert("1", declined)
  before.swaps.insert(other_id, other)
  refusal(before, "clerk", :staff, db => db.swaps.put("1", swap_at(:agreed)))
}

const an_hour_ago = Moment.epoch() - 1h

test "a swap doesn't come back after a household's no" {
  stage = each(Stage.withdrawn, Stage.turned_down, Stage.called_off, Stage.lapsed, Stage.declined)
  (who, later) = (each("helga", "emre", "clerk"), each(-1ms, 0ms, 1ms))
  other = moved_at(stage, an_hour_ago + later, who)
  is_a_no_after_decline = stage is not :lapsed | :declined and who != "clerk" and later >= 0ms
  expect refusal_to_take_back(declined_at(an_hour_ago), "0", other)
    == if is_a_no_after_decline { some(not_after_a_no) } else { none }
}

test "a no to a later swap counts whatever its time, unless the swap has come back since" {
  no = moved_at(:turned_down, an_hour_ago - 1m, "helga")
  expect refusal_to_take_back(declined_at(an_hour_ago), "2", no) == not_after_a_no

  // An earlier release let it come back.
  declined_again = declined_at(an_hour_ago - 2m)
    .after(Step { stage: :agreed, at: an_hour_ago - 1s, by_id: "clerk" })
    .after(Step { stage: :declined, at: an_hour_ago, by_id: "clerk" })
  expect refusal_to_take_back(declined_again, "2", no) is none
}

test "only the office sets a moving day or gives a reason, and not on their own swap" {
  (who, refused) =
    each(("clerk", none), ("emre", some("only the office sets a moving day or gives a reason")))
  ended = swap_at(:called_off, by_id: who)
  written = each(
    Swap { ..ended, office_note: "Ring me on 030 555" },
    Swap { ..ended, moving_day: time.Date.of(2027, 3, 20) },
  )

  expect refusal(with_swap(:agreed), who, :staff, db => db.swaps.put("1", written)) == refused
}

test "households agree to the listings as they stand" {
  var before = with_swap(:proposed)
  changed = each(listing(emre_home, :paused), listing(Home { ..emre_home, current_rent: 700 }))
  before.listings.put("emre", changed)
  expect refusal(before, "helga", db => db.swaps.put("1", swap_at(:agreed))) is not none

  before.swaps.put("1", swap_at(:declined))
  expect refusal(before, "clerk", :staff, db => db.swaps.put("1", swap_at(:agreed)))
    == "households agree to the listings as they stand"
}

const listing_is_fixed = "a listing doesn't change while it's in an agreed swap"
const address_is_fixed = "an address doesn't change while it's in an agreed swap"

test "no part of a listing changes while it's in an agreed swap" {
  stage = each(Stage.proposed, Stage.agreed, Stage.approved, Stage.called_off)
  (id, home) = each(("helga", helga_home), ("emre", emre_home))
  before = with_swap(stage)
  refusals = [
    refusal(before, id, db => delete_listing(edit db, id)),
    refusal(before, id, db => db.listings.put(id, dearer_listing(home))),
    refusal(before, id, db => db.listings.put(id, listing(reworded(home)))),
    refusal(before, id, db => db.listings.put(id, listing(home, :paused))),
    refusal(before, id, db => db.listings.put(id, Listing { ..listing(home), email: "new" })),
    refusal(before, id, db => db.contacts.put(id, address(id, "Neustraße 2"))),
  ]

  if stage is :agreed | :approved {
    expect refusals[..5].all(it => it == listing_is_fixed) and refusals[5] == address_is_fixed
  } else {
    expect refusals.all(it => it is none)
  }
}

test "an address doesn't change as its swap is agreed or called off" {
  (from, to) = each((Stage.proposed, Stage.agreed), (Stage.agreed, Stage.called_off))
  broken = refusal(with_swap(from), "helga", db => {
    move_swap(edit db, to, "helga")
    db.contacts.put("helga", address("helga", "Neustraße 2"))
  })

  expect broken == address_is_fixed
}

test "the office can only take an agreed listing off the board" {
  standing = each(Standing.sent_back, Standing.paused, Standing.unchecked)
  changed = listing(helga_home, standing)
  broken = refusal(with_swap(:approved), "clerk", :staff, db => db.listings.put("helga", changed))
  expect (broken is none) == (standing is :sent_back)
}

test "a swap's listings and addresses go at its handover, and not when it's declined" {
  (to, gone) = (each(Stage.completed, Stage.declined), each(0..=2))
  broken = refusal(with_swap(:approved), "clerk", :staff, db => {
    db.swaps.put("1", swap_at(to))
    for id in ["helga", "emre"][..gone] { delete_listing(edit db, id) }
  })

  expect (broken is none) == ((to, gone) is (:completed, 2) | (:declined, 0))
}

test "an address is kept just as long as its listing" {
  (before, table_name) = (two_listings(), each("listings", "contacts"))
  var after = copy before
  if table_name == "listings" {
    after.listings.remove("helga")
  } else {
    after.contacts.remove("helga")
  }

  expect not rules.listings_have_addresses(before, after)
  expect not rules.listings_have_addresses(State {}, after)

  delete_listing(edit after, "helga")
  expect rules.listings_have_addresses(before, after)
}

test "a contribution is the least that satisfies both" {
  thrifty = Home { ..emre_home, wish: Wish { ..emre_home.wish, aim: :grow(1_129.99) } }
  unfair = each(
    Terms { ..terms, contribution: 149.99 },
    Terms { ..terms, contribution: 150.01 },
    Terms { ..terms, contribution: 0 },
    Terms { ..terms, grower: Party { member_id: "emre", home: thrifty } },
    Terms { ..terms, grower: Party { member_id: "lena", home: lena_home }, contribution: -30 },
  )

  before = with_swap(:proposed)
  var after = copy before
  expect rules.contributions_are_fair(State {}, after)
  after.swaps.put("2", Swap { ..swap_at(:proposed), terms: unfair })
  expect not rules.contributions_are_fair(before, after)
}

test "a term is no longer than its payer would pay, unless there's no contribution" {
  (needed, contribution) = (each(some(4), some(5), none), each(terms.contribution, 0))
  chosen = Terms {
    downsizer: Party { member_id: "helga", home: with_years(helga_home, needed) },
    grower: Party { member_id: "emre", home: with_years(emre_home, 4) },
    contribution,
  }

  var db = State {}
  db.swaps.put("1", Swap { ..swap_at(:proposed), terms: chosen })
  expect rules.terms_are_short_enough(State {}, db) == (needed == 4 or contribution == 0)
}

test "each flat suits the household that would move in" {
  var unsuited = copy terms, db = State {}
  match each("rooms for Helga", "rooms for Emre", "steps") {
    "rooms for Helga" => unsuited.downsizer.home = Home {
      ..helga_home,
      wish: Wish { ..helga_home.wish, min_rooms: 2.5 },
    }
    "rooms for Emre" => unsuited.grower.home = Home {
      ..emre_home,
      wish: Wish { ..emre_home.wish, min_rooms: 4.5 },
    }
    else => unsuited.grower.home = Home {
      ..emre_home,
      wish: Wish { ..emre_home.wish, needs_step_free: true },
    }
  }

  db.swaps.put("1", swap_at(:proposed))
  expect rules.flats_suit(State {}, db)
  db.swaps.put("1", Swap { ..swap_at(:proposed), terms: unsuited })
  expect not rules.flats_suit(State {}, db)
}

test "a flat is in only one agreed swap, even under another account" {
  var before = with_swap(each(Stage.agreed, Stage.approved))
  second = Terms {
    downsizer: Party { member_id: "hans", home: helga_home },
    grower: Party { member_id: "lena", home: lena_home },
    contribution: 0,
  }

  var after = copy before
  after.swaps.put("2", Swap { ..swap_at(:proposed), terms: second })
  expect rules.one_agreed_swap_per_flat(before, after)
  after.swaps.put("2", Swap { ..swap_at(:agreed), terms: second })
  expect not rules.one_agreed_swap_per_flat(before, after)
}

// ## Payments

// These rules run on 1 January 1970.
fn ending(month: Str, reason: Str = "Helga has died.") -> EarlyEnd {
  EarlyEnd { last_month: time.YearMonth.parse(month) else panic("not a month"), reason }
}

test "only the office ends a contribution, with a reason, once it's completed, and not their own" {
  (who, role) =
    each(("clerk", Role.staff), ("emre", Role.admin), ("helga", Role.admin), ("lena", Role.member))
  (stage, reason) = (each(Stage.approved, Stage.completed), each("Helga has died.", " "))
  broken = refusal(
    with_swap(stage),
    who,
    role,
    db => db.early_ends.put("1", ending("1970-06", reason: reason)),
  )
  expect (broken is none) == (who == "clerk" and stage is :completed and reason != " ")
}

test "a last month only moves earlier, and not into the past" {
  var before = with_swap(:completed)
  before.early_ends.put("1", ending("1970-06"))
  allowed = ["1969-12", "1970-01", "1970-05", "1970-06", "1970-07"].filter(month => {
    refusal(before, "clerk", :staff, db => db.early_ends.put("1", ending(month, reason: "Left.")))
      is none
  })

  expect allowed == ["1970-01", "1970-05"]
  expect refusal(before, "clerk", :staff, db => db.early_ends.remove("1")) is not none
}

// Helga's and Emre's swap is her next. The clerk pays her from January to December 1970.
test "nobody settles a move that shortens what they pay" {
  (to, who) = (each(Stage.approved, Stage.completed, Stage.declined), each("clerk", "colleague"))
  (day, is_sooner) = each((time.Date.of(1970, 12, 1), true), (time.Date.of(1970, 12, 2), false))
  earlier = Terms {
    ..terms,
    downsizer: Party { member_id: "helga", home: with_years(helga_home, 1) },
    grower: Party { member_id: "clerk", home: emre_home },
  }

  var before = with_swap(:approved)
  moving_day = time.Date.of(1970, 1, 1)
  before.swaps.insert("0", Swap { ..swap_at(:completed), terms: earlier, moving_day })
  broken = refusal(before, who, :staff, db => {
    move_swap(edit db, to, who)
    _ = db.swaps.update("1", swap => { swap.moving_day = day })
  })

  is_refused = who == "clerk" and is_sooner and to is not :declined
  expect broken
    == if is_refused { some("nobody settles a move that shortens what they pay") } else { none }
}
