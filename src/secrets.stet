// What each user may know, as "Who sees what" in NOTES.md has it. privacy.stet proves that no query
// tells them more. None of this runs, and it calls no helper of access.stet's, so one slip can't
// fool both. Other modules' claims use its definitions too.
import server/backend { User }
import ../share/homes { Flat, Home, Wish }
import ./roles { Role }
import ./schedules
import ./state { Listing, State }
import ./swap_rows { Party, Step, Swap, Terms }

// Whether two states agree on all that the user may know. Whatever isn't named here may differ in
// any way, so a field or a table that's added later is a secret until it's listed. The exception is
// a field of Flat, all of which is for the board.
pub spec fn look_alike(user: User, a: State, b: State) -> Bool {
  identical(a.listings.row(user.id), b.listings.row(user.id))
    and on_offer(a, user.id) == on_offer(b, user.id)
    and (every id: Text { same_person(user, a, b, id) })
    and (every id: Text { same_swap_row(user, a.swaps.row(id), b.swaps.row(id)) })
    and (every id: Text {
      if may_see_board(user, a) and id != user.id { same_offer(user, a, b, id) }
    })
    and (every id: Text {
      if is_office(user) { same_entry(a.listings.row(id), b.listings.row(id)) }
    })
    and (every id: Text { same_answer(user, a, b, id) })
    and (every id: Text {
      if is_office(user) { same_way_back(a, b, id) }
    })
    and (every id: Text { same_payments(user, a, b, id) })
}

pub spec fn is_office(user: User) -> Bool { user.role >= Role.staff.rank() }

pub spec fn is_party(swap: Swap, member_id: Str) -> Bool {
  member_id == swap.terms.downsizer.member_id or member_id == swap.terms.grower.member_id
}

pub spec fn is_pair(swap: Swap, one_id: Str, other_id: Str) -> Bool {
  (downsizer_id, grower_id) = (swap.terms.downsizer.member_id, swap.terms.grower.member_id)
  (downsizer_id == one_id and grower_id == other_id)
    or (downsizer_id == other_id and grower_id == one_id)
}

pub spec fn is_agreed(swap: Swap) -> Bool { swap.stage is :agreed | :approved }

pub spec fn was_agreed(swap: Swap) -> Bool {
  swap.stage is :agreed | :approved | :completed | :called_off | :declined
}

pub spec fn is_in_agreed_swap(db: State, member_id: Str) -> Bool {
  any id: Text {
    db.swaps.row(id) is some(swap) and is_agreed(swap) and is_party(swap, member_id)
  }
}

pub spec fn is_move_of(db: State, member_id: Str, id: Text) -> Bool {
  db.swaps.row(id) is some(swap) and swap.stage is :completed and is_party(swap, member_id)
}

// Whether either household of a declined swap has said no to the other since the decline.
pub spec fn someone_said_no_since(db: State, id: Text, declined: Swap) -> Bool {
  any other_id: Text {
    db.swaps.row(other_id) is some(other) and is_a_no_after_decline(other_id, other, id, declined)
  }
}

// The clock can be set back, so the ids count too. Two households can't propose again until their
// swap is first declined.
spec fn is_a_no_after_decline(other_id: Text, other: Swap, id: Text, declined: Swap) -> Bool {
  is_pair(other, declined.terms.downsizer.member_id, declined.terms.grower.member_id)
    and other.stage is :turned_down | :withdrawn | :called_off
    and other.history.last() is some(no)
    and is_party(declined, no.by_id)
    and ((declined.history.last() is some(decline) and no.at >= decline.at)
      or (other_id > id and declined.history.count(step => step.stage is :declined) == 1))
}

// ## People

pub spec fn same_person(user: User, a: State, b: State, id: Str) -> Bool {
  (if may_know_name(user, a, id) { identical(a.names.row(id), b.names.row(id)) })
    and (if may_know_address(user, a, id) {
      identical(a.contacts.row(id), b.contacts.row(id))
        and a.listings.row(id)?.email == b.listings.row(id)?.email
    })
}

spec fn may_know_name(user: User, db: State, owner_id: Str) -> Bool {
  user.id == owner_id or is_office(user) or any id: Text {
    db.swaps.row(id) is some(swap)
      and was_agreed(swap)
      and is_party(swap, owner_id)
      and is_party(swap, user.id)
  }
}

spec fn may_know_address(user: User, db: State, owner_id: Str) -> Bool {
  user.id == owner_id or any id: Text {
    db.swaps.row(id) is some(swap)
      and is_agreed(swap)
      and is_party(swap, owner_id)
      and (is_party(swap, user.id) or is_office(user))
  }
}

// ## Listings

pub spec fn checked_home(user: User, db: State) -> Home? {
  listing = try db.listings.row(user.id)
  if listing.standing is :on_board | :paused { listing.home } else { none }
}

pub spec fn may_see_board(user: User, db: State) -> Bool {
  is_office(user) or checked_home(user, db) is not none
}

pub spec fn is_flat_in_agreed_swap(db: State, flat_number: Int) -> Bool {
  any id: Text {
    db.swaps.row(id) is some(swap)
      and is_agreed(swap)
      and (swap.terms.downsizer.home.flat_number == flat_number
        or swap.terms.grower.home.flat_number == flat_number)
  }
}

pub spec fn on_offer(db: State, owner_id: Str) -> Home? {
  listing = try db.listings.row(owner_id)
  is_free = not is_flat_in_agreed_swap(db, listing.home.flat_number)
  if listing.standing is :on_board and is_free { listing.home } else { none }
}

// A listing that isn't on offer needn't even exist in the other state.
pub spec fn same_offer(user: User, a: State, b: State, owner_id: Str) -> Bool {
  match (on_offer(a, owner_id), on_offer(b, owner_id)) {
    (some(one), some(other)) => same_advert(one, other)
      and (if checked_home(user, a) is some(mine) { same_terms(mine, one, other) })
    (one, other) => one is none and other is none
  }
}

// The flat, and whether its household wants less space or more.
pub spec fn same_advert(a: Home, b: Home) -> Bool {
  a.flat == b.flat and (a.wish.aim is :downsize(_)) == (b.wish.aim is :downsize(_))
}

// All that matching has to give away to the household in `mine`. That's whether their flat suits,
// and either the most that a downsizer would pay and the term of a contribution, or whether a
// budget and a longest are enough.
pub spec fn same_terms(mine: Home, a: Home, b: Home) -> Bool {
  suits(mine.flat, a.wish) == suits(mine.flat, b.wish)
    and match (mine.wish.aim, a.wish.aim, b.wish.aim) {
      (:grow(_), :downsize(one), :downsize(other)) => a.current_rent - one == b.current_rent - other
        and if mine.flat.new_rent > a.current_rent - one { a.wish.years == b.wish.years }
      (:downsize(saving), :grow(one), :grow(other)) => {
        price = mine.flat.new_rent + max(a.flat.new_rent - (mine.current_rent - saving), 0)
        (price <= one) == (price <= other)
          and covers(a.wish, mine.wish) == covers(b.wish, mine.wish)
      }
      else => true
    }
}

spec fn covers(payer: Wish, receiver: Wish) -> Bool {
  if payer.years is some(longest) { receiver.years is some(needed) and needed <= longest }
}

spec fn suits(flat: Flat, wish: Wish) -> Bool {
  flat.rooms >= wish.min_rooms and (flat.is_step_free or not wish.needs_step_free)
}

// What the office checks against its register, which is neither a saving nor a budget.
pub spec fn same_entry(a: Listing?, b: Listing?) -> Bool {
  (some(one), some(other)) = (a, b) else return a is none and b is none
  one.email == other.email
    and one.standing == other.standing
    and one.sent_at == other.sent_at
    and one.home.flat_number == other.home.flat_number
    and one.home.current_rent == other.home.current_rent
    and same_advert(one.home, other.home)
}

// ## Swaps

// A no stands until a listing changes, so a household may know whether the other listing in a swap
// of its own still says what it did.
pub spec fn same_answer(user: User, a: State, b: State, id: Str) -> Bool {
  if a.swaps.row(id) is some(one) and b.swaps.row(id) is some(other) and is_party(one, user.id) {
    is_current(user, a, one.terms.downsizer) == is_current(user, b, other.terms.downsizer)
      and is_current(user, a, one.terms.grower) == is_current(user, b, other.terms.grower)
  }
}

spec fn is_current(user: User, db: State, party: Party) -> Bool {
  party.member_id == user.id or on_offer(db, party.member_id) == party.home
}

// Taking back a decline tells the office that a listing has changed or a household has said no, but
// not which of the two it was, or whose doing.
pub spec fn same_way_back(a: State, b: State, id: Text) -> Bool {
  if a.swaps.row(id) is some(one) and b.swaps.row(id) is some(other) and one.stage is :declined {
    is_still_wanted(a, id, one) == is_still_wanted(b, id, other)
  }
}

spec fn is_still_wanted(db: State, id: Text, declined: Swap) -> Bool {
  Terms { downsizer, grower, .. } = declined.terms
  on_offer(db, downsizer.member_id) == downsizer.home
    and on_offer(db, grower.member_id) == grower.home
    and not someone_said_no_since(db, id, declined)
}

pub spec fn may_know_of(user: User, row: Swap?) -> Bool {
  row is some(swap) and (is_party(swap, user.id) or (is_office(user) and was_agreed(swap)))
}

// A swap that the user may not know of needn't even exist in the other state.
pub spec fn same_swap_row(user: User, a: Swap?, b: Swap?) -> Bool {
  if may_know_of(user, a) or may_know_of(user, b) {
    a is some(one) and b is some(other) and same_swap(user, one, other)
  }
}

pub spec fn same_swap(user: User, a: Swap, b: Swap) -> Bool {
  a.stage == b.stage
    and a.proposer_id == b.proposer_id
    and a.moving_day == b.moving_day
    and a.office_note == b.office_note
    and a.terms.contribution == b.terms.contribution
    and (if a.terms.contribution != 0 {
      a.terms.downsizer.home.wish.years == b.terms.downsizer.home.wish.years
    })
    and same_party(user, a, a.terms.downsizer, b.terms.downsizer)
    and same_party(user, a, a.terms.grower, b.terms.grower)
    and a.history.size == b.history.size
    and every i in 0..a.history.size { same_step(a, a.history[i], b.history[i]) }
}

spec fn same_party(user: User, swap: Swap, a: Party, b: Party) -> Bool {
  a.member_id == b.member_id
    and same_advert(a.home, b.home)
    and (if a.member_id == user.id { a.home == b.home })
    and (if was_agreed(swap) { a.home.flat_number == b.home.flat_number })
    and (if not is_party(swap, user.id) { a.home.current_rent == b.home.current_rent })
}

// Nobody learns who made a proposal lapse, or who in the office took a step.
pub spec fn same_step(swap: Swap, a: Step, b: Step) -> Bool {
  a.stage == b.stage
    and a.at == b.at
    and (a.stage is :lapsed
      or a.by_id == b.by_id
      or not (is_party(swap, a.by_id) or is_party(swap, b.by_id)))
}

// ## Payments

// How the office ended a contribution, and in which months it's paid. That's all that a payer
// learns of their receiver's next swap.
pub spec fn same_payments(user: User, a: State, b: State, id: Str) -> Bool {
  if a.swaps.row(id) is some(one) and b.swaps.row(id) is some(other) and may_know_of(user, one) {
    identical(a.early_ends.row(id), b.early_ends.row(id)) and every month: Int {
      schedules.is_due(a, id, one, month) == schedules.is_due(b, id, other, month)
    }
  }
}

// ## What stays secret
// If `look_alike` asked for too much, privacy.stet would prove too little. So each of these names a
// secret, and shows that two states look alike however it differs.

spec fn have_no_swap(db: State, user: User, owner_id: Str) -> Bool {
  every id: Text {
    not (db.swaps.row(id) is some(swap) and is_party(swap, user.id) and is_party(swap, owner_id))
  }
}

// Even from the office, and even from a household that had agreed earlier.
pub proof fn address_is_secret(user: User, a: State, b: State, owner_id: Text) {
  require identical(b, State { ..a, contacts: b.contacts }),
    b.contacts.differs_only_at(a.contacts, owner_id)
  require user.id != owner_id,
    every id: Text {
      if a.swaps.row(id) is some(swap)
          and swap.stage is :agreed | :approved
          and is_party(swap, owner_id) {
        not is_party(swap, user.id) and not is_office(user)
      }
    }

  claim look_alike(user, a, b)
}

pub proof fn name_is_secret(user: User, a: State, b: State, owner_id: Text) {
  require identical(b, State { ..a, names: b.names }), b.names.differs_only_at(a.names, owner_id)
  require user.id != owner_id,
    not is_office(user),
    every id: Text {
      if a.swaps.row(id) is some(swap) and is_party(swap, owner_id) and is_party(swap, user.id) {
        swap.stage is :proposed | :withdrawn | :turned_down | :lapsed
      }
    }

  claim look_alike(user, a, b)
}

// From the office too, unless it ended in a no that stands in the way of taking back a decline.
pub proof fn proposal_is_secret(user: User, a: State, b: State, id: Text, swap: Swap) {
  require identical(b, State { ..a, swaps: b.swaps }), b.swaps.differs_only_at(a.swaps, id)
  require a.swaps.row(id) is none, identical(b.swaps.row(id), some(swap))
  require swap.stage is :proposed | :withdrawn | :turned_down | :lapsed, not is_party(swap, user.id)
  require every declined_id: Text {
    if is_office(user)
        and a.swaps.row(declined_id) is some(declined)
        and declined.stage is :declined {
      not is_a_no_after_decline(id, swap, declined_id, declined)
    }
  }

  claim look_alike(user, a, b)
}

// Of a listing on the board, that's its email address, its flat number, its current rent, and a
// saving, a budget or a longest, as long as a downsizer's limit stays the same and the other two
// are ample.
pub proof fn figures_are_secret(
  user: User,
  a: State,
  b: State,
  owner_id: Text,
  one: Listing,
  other: Listing,
) {
  require identical(b, State { ..a, listings: b.listings }),
    b.listings.differs_only_at(a.listings, owner_id)
  require identical(a.listings.row(owner_id), some(one)),
    identical(b.listings.row(owner_id), some(other))
  require user.id != owner_id, not is_office(user), have_no_swap(a, user, owner_id)
  require not is_flat_in_agreed_swap(a, one.home.flat_number),
    not is_flat_in_agreed_swap(a, other.home.flat_number)
  require one.standing == other.standing, one.home.flat == other.home.flat
  require other.home.wish
    == Wish { ..one.home.wish, aim: other.home.wish.aim, years: other.home.wish.years }
  require one.home.wish.years == other.home.wish.years
    or (one.home.wish.aim is :grow(_)
      and checked_home(user, a) is some(viewer)
      and covers(one.home.wish, viewer.wish)
      and covers(other.home.wish, viewer.wish))
  require match (one.home.wish.aim, other.home.wish.aim) {
    (:downsize(x), :downsize(y)) => one.home.current_rent - x == other.home.current_rent - y
    (:grow(x), :grow(y)) => x == y
      or checked_home(user, a) is some(mine)
        and min(x, y) >= mine.flat.new_rent + one.home.flat.new_rent
    else => false
  }

  claim look_alike(user, a, b)
}

pub proof fn early_end_is_secret(user: User, a: State, b: State, id: Text) {
  require identical(b, State { ..a, early_ends: b.early_ends }),
    b.early_ends.differs_only_at(a.early_ends, id)
  require not is_office(user), a.swaps.row(id) is some(swap) and not is_party(swap, user.id)
  claim look_alike(user, a, b)
}

// Another household's completed swap may have any flats, figures and term, and any partner whom the
// user has never paid. So a payer learns nothing else of their receiver's move, and nor does a new
// partner of an earlier swap.
pub proof fn others_swap_is_secret(
  user: User,
  a: State,
  b: State,
  id: Text,
  one: Swap,
  other: Swap,
) {
  require identical(b, State { ..a, swaps: b.swaps }), b.swaps.differs_only_at(a.swaps, id)
  require identical(a.swaps.row(id), some(one)), identical(b.swaps.row(id), some(other))
  require not is_office(user), not is_party(one, user.id), not is_party(other, user.id)
  require one.stage is :completed, other.stage is :completed, one.moving_day == other.moving_day
  require every own_id: Text {
    if a.swaps.row(own_id) is some(own) and is_party(own, user.id) {
      is_party(one, own.terms.downsizer.member_id) == is_party(other, own.terms.downsizer.member_id)
    }
  }

  claim look_alike(user, a, b)
}
