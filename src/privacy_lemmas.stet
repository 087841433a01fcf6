// The steps of privacy.stet's proofs. Most show that a walk or a count finds the same rows in two
// states that look alike.
part of privacy

import ../share/homes { Home }
import ../share/money { Euros }
import ./list_lemmas { filter_keeps_order }
import ./matching
import ./schedules
import ./secrets {
  checked_home, is_agreed, is_party, may_know_of, may_see_board, on_offer, was_agreed,
}
import ./swap_rows { Party, Swap, Terms }

spec fn has_id<T: Exact>(rows: [(Text, T)], id: Text) -> Bool {
  any row in rows { row.0 == id }
}

// Two lists that are sorted by id, and have the same ids, have each at the same place.
proof fn line_up<T: Exact>(xs: [(Text, T)], ys: [(Text, T)], before: fn(Text, Text) -> Bool) {
  require xs.strictly_sorted((x, y) => before(x.0, y.0)), every row in xs { has_id(ys, row.0) }
  require ys.strictly_sorted((x, y) => before(x.0, y.0)), every row in ys { has_id(xs, row.0) }
  claim xs.size == ys.size and every i in 0..xs.size { xs[i].0 == ys[i].0 }

  map_is(xs, row => row.0)
  map_is(ys, row => row.0)
  same_members_sorted(xs.map(row => row.0), ys.map(row => row.0), before)
}

// ## Lists of swaps

// Whether `rows` has just the swaps that are wanted, with the newest first.
spec fn lists_swaps(db: State, rows: [(Text, Swap)], is_wanted: fn(Swap) -> Bool) -> Bool {
  (every (id, swap) in rows { identical(db.swaps.row(id), some(swap)) and is_wanted(swap) })
    and (every id: Text {
      if db.swaps.row(id) is some(swap) and is_wanted(swap) { has_id(rows, id) }
    })
    and rows.strictly_sorted((x, y) => x.0 > y.0)
}

proof fn own_swaps_are(db: State, user: User) {
  claim lists_swaps(db, access.own_swaps(db, user), swap => is_party(swap, user.id))
}

proof fn swaps_with_are(db: State, user: User, id: Text) {
  spec rows = access.own_swaps_with(db, user, id)
  claim lists_swaps(db, rows, swap => secrets.is_pair(swap, user.id, id))
}

proof fn agreed_swaps_are(db: State, staff: Staff) {
  claim lists_swaps(db, access.agreed_swaps(db, staff), was_agreed)

  filter_keeps_order(
    db.swaps.all().reversed().to_list(),
    ((_, swap)) => swap.stage.was_agreed,
    (x, y) => x.0 > y.0,
  )
}

// Whether two lists have the same swaps that the user may know of, each as its own state has it.
spec fn same_rows(user: User, a: State, b: State, xs: [(Text, Swap)], ys: [(Text, Swap)]) -> Bool {
  xs.size == ys.size and every i in 0..xs.size {
    xs[i].0 == ys[i].0
      and identical(a.swaps.row(xs[i].0), some(xs[i].1))
      and identical(b.swaps.row(ys[i].0), some(ys[i].1))
      and may_know_of(user, xs[i].1)
  }
}

proof fn same_own_swaps(user: User, a: State, b: State) {
  require look_alike(user, a, b)
  claim same_rows(user, a, b, access.own_swaps(a, user), access.own_swaps(b, user))

  own_swaps_are(a, user)
  own_swaps_are(b, user)
  (xs, ys) = (access.own_swaps(a, user), access.own_swaps(b, user))
  line_up(xs, ys, (x, y) => x > y)
}

proof fn same_swaps_with(user: User, a: State, b: State, id: Text) {
  require look_alike(user, a, b)

  spec xs = access.own_swaps_with(a, user, id)
  spec ys = access.own_swaps_with(b, user, id)
  claim same_rows(user, a, b, xs, ys) and every (_, swap) in xs { is_party(swap, user.id) }

  swaps_with_are(a, user, id)
  swaps_with_are(b, user, id)
  line_up(xs, ys, (x, y) => x > y)
}

proof fn same_agreed_swaps(staff: Staff, a: State, b: State) {
  require is_office(User.of_staff(staff)), look_alike(User.of_staff(staff), a, b)
  claim same_rows(
    User.of_staff(staff),
    a,
    b,
    access.agreed_swaps(a, staff),
    access.agreed_swaps(b, staff),
  )

  agreed_swaps_are(a, staff)
  agreed_swaps_are(b, staff)
  (xs, ys) = (access.agreed_swaps(a, staff), access.agreed_swaps(b, staff))
  line_up(xs, ys, (x, y) => x > y)
}

proof fn same_shown_swap(user: User, a: State, b: State, id: Text, x: Swap, y: Swap) {
  require look_alike(user, a, b), may_know_of(user, x)
  require identical(a.swaps.row(id), some(x)), identical(b.swaps.row(id), some(y))
  claim identical(swaps.shown(a, user, id, x), swaps.shown(b, user, id, y))

  same_schedule(user, a, b, id)
}

proof fn same_shown_swaps(user: User, a: State, b: State, xs: [(Text, Swap)], ys: [(Text, Swap)]) {
  require look_alike(user, a, b), same_rows(user, a, b, xs, ys)
  claim every i in 0..xs.size {
    identical(swaps.shown(a, user, xs[i].0, xs[i].1), swaps.shown(b, user, ys[i].0, ys[i].1))
  }

  prove every i in 0..xs.size {
    identical(swaps.shown(a, user, xs[i].0, xs[i].1), swaps.shown(b, user, ys[i].0, ys[i].1))
  } by {
    same_shown_swap(user, a, b, xs[i].0, xs[i].1, ys[i].1)
  }
}

// ## Counts

proof fn same_in_agreed_swap(user: User, a: State, b: State, member_id: Text) {
  require look_alike(user, a, b), member_id == user.id or is_office(user)
  claim secrets.is_in_agreed_swap(a, member_id) == secrets.is_in_agreed_swap(b, member_id)
}

// ## The board

proof fn on_offer_is(db: State, owner_id: Text) {
  claim identical(db.home_on_offer(owner_id), on_offer(db, owner_id))
}

proof fn same_fit(mine: Home, x: Home, y: Home) {
  require secrets.same_advert(x, y), secrets.same_terms(mine, x, y)
  claim identical(matching.fit(mine, x), matching.fit(mine, y))
}

proof fn same_no(user: User, a: State, b: State, id: Text, mine: Home, x: Home, y: Home) {
  require look_alike(user, a, b), id != user.id, on_offer(a, id) == x, on_offer(b, id) == y
  claim board.was_turned_down(a, user, mine, Party { member_id: id, home: x })
    == board.was_turned_down(b, user, mine, Party { member_id: id, home: y })

  same_swaps_with(user, a, b, id)
  (xs, ys) = (access.own_swaps_with(a, user, id), access.own_swaps_with(b, user, id))
  me = Party { member_id: user.id, home: mine }
  prove every i in 0..xs.size {
    xs[i].1.terms.is_between(me, Party { member_id: id, home: x })
      == ys[i].1.terms.is_between(me, Party { member_id: id, home: y })
  } by {
    prove secrets.same_answer(user, a, b, xs[i].0) and secrets.same_swap(user, xs[i].1, ys[i].1)
  }
}

proof fn same_shown_offer(user: User, a: State, b: State, id: Text) {
  require look_alike(user, a, b)
  claim if may_see_board(user, a) and id != user.id {
    (a.home_on_offer(id) is none) == (b.home_on_offer(id) is none)
      and if a.home_on_offer(id) is some(x) and b.home_on_offer(id) is some(y) {
        identical(board.offer(a, user, id, x), board.offer(b, user, id, y))
      }
  }

  on_offer_is(a, id)
  on_offer_is(b, id)
  if may_see_board(user, a)
      and id != user.id
      and on_offer(a, id) is some(x)
      and on_offer(b, id) is some(y)
      and checked_home(user, a) is some(mine) {
    same_fit(mine, x, y)
    same_no(user, a, b, id, mine, x, y)
  }
}

// Whether `rows` has just the others' homes that are on offer, in the order of their owners' ids.
spec fn lists_offers(db: State, user: User, rows: [(Text, Home)]) -> Bool {
  (every (id, home) in rows {
    id != user.id and identical(db.home_on_offer(id), some(home))
  })
    and (every id: Text {
      if id != user.id and db.home_on_offer(id) is not none { has_id(rows, id) }
    })
    and rows.strictly_sorted((x, y) => x.0 < y.0)
}

proof fn offers_keep_order(db: State, ids: [Text]) {
  require ids.strictly_sorted((x, y) => x < y)

  spec rows = ids.filter_map(id => db.home_on_offer(id).map(home => (id, home)))
  claim rows.strictly_sorted((x, y) => x.0 < y.0) and every row in rows { ids.has(row.0) }

  if ids.size > 0 { offers_keep_order(db, ids[..ids.size - 1]) }
}

proof fn board_is(db: State, user: User) {
  claim (access.board(db, user) is not none) == may_see_board(user, db)
  claim if access.board(db, user) is some(rows) { lists_offers(db, user, rows) }

  prove every id: Text {
    if db.home_on_offer(id) is not none { db.listings.all().keys().has(id) }
  }

  prove every id: Text {
    if db.home_on_offer(id) is not none { has_id(db.homes_on_offer(), id) }
  }

  filter_is(db.homes_on_offer(), ((id, _)) => id != user.id)
  offers_keep_order(db, db.listings.all().keys())

  filter_keeps_order(db.homes_on_offer(), ((id, _)) => id != user.id, (x, y) => x.0 < y.0)
}

proof fn same_board(user: User, a: State, b: State) {
  require look_alike(user, a, b)
  claim (access.board(a, user) is none) == (access.board(b, user) is none)
  claim if access.board(a, user) is some(xs) and access.board(b, user) is some(ys) {
    xs.size == ys.size and every i in 0..xs.size {
      identical(board.offer(a, user, xs[i].0, xs[i].1), board.offer(b, user, ys[i].0, ys[i].1))
    }
  }

  board_is(a, user)
  board_is(b, user)
  (some(xs), some(ys)) = (access.board(a, user), access.board(b, user)) else return
  prove every id: Text {
    if id != user.id {
      (a.home_on_offer(id) is none) == (b.home_on_offer(id) is none)
    }
  } by {
    same_shown_offer(user, a, b, id)
  }

  line_up(xs, ys, (x, y) => x < y)
  prove every i in 0..xs.size {
    identical(board.offer(a, user, xs[i].0, xs[i].1), board.offer(b, user, ys[i].0, ys[i].1))
  } by {
    same_shown_offer(user, a, b, xs[i].0)
  }
}

// ## Proposing

proof fn same_proposals_today(user: User, a: State, b: State, now: Moment) {
  require look_alike(user, a, b)
  claim proposals.proposals_today(a, user, now) == proposals.proposals_today(b, user, now)

  same_own_swaps(user, a, b)
  (xs, ys) = (access.own_swaps(a, user), access.own_swaps(b, user))
  prove every i in 0..xs.size {
    is_recent(xs[i].1, user, now) == is_recent(ys[i].1, user, now)
  } by {
    prove secrets.same_swap(user, xs[i].1, ys[i].1)
  }

  prove identical(
    xs.map(row => is_recent(row.1, user, now)),
    ys.map(row => is_recent(row.1, user, now)),
  )
}

spec fn is_recent(swap: Swap, user: User, now: Moment) -> Bool {
  swap.proposer_id == user.id
    and swap.history.any(step => step.stage is :proposed and now - step.at < 24h)
}

proof fn same_proposal_times(user: User, a: State, b: State, id: Text, now: Moment) {
  require look_alike(user, a, b)
  claim identical(
    proposals.recent_proposal_times(a, user, id, now),
    proposals.recent_proposal_times(b, user, id, now),
  )

  same_swaps_with(user, a, b, id)
  (xs, ys) = (access.own_swaps_with(a, user, id), access.own_swaps_with(b, user, id))
  prove every i in 0..xs.size {
    proposals.time_if_counted(xs[i].1, user, now) == proposals.time_if_counted(ys[i].1, user, now)
  } by {
    prove secrets.same_swap(user, xs[i].1, ys[i].1)
  }

  prove identical(
    xs.map(row => proposals.time_if_counted(row.1, user, now)),
    ys.map(row => proposals.time_if_counted(row.1, user, now)),
  )
}

proof fn same_open_proposal(
  user: User,
  a: State,
  b: State,
  id: Text,
  mine: Home,
  x: Home,
  y: Home,
  amount: Euros,
) {
  require look_alike(user, a, b), id != user.id, on_offer(a, id) == x, on_offer(b, id) == y

  spec me = Party { member_id: user.id, home: mine }
  spec one = Party { member_id: id, home: x }
  spec other = Party { member_id: id, home: y }
  claim proposals.open_proposal(a, user, Terms { downsizer: me, grower: one, contribution: amount })
    == proposals.open_proposal(b, user, Terms {
      downsizer: me,
      grower: other,
      contribution: amount,
    })

  claim proposals.open_proposal(a, user, Terms { downsizer: one, grower: me, contribution: amount })
    == proposals.open_proposal(b, user, Terms {
      downsizer: other,
      grower: me,
      contribution: amount,
    })

  same_own_swaps(user, a, b)
  same_parties(user, a, b, access.own_swaps(a, user), access.own_swaps(b, user), me, one, other)
}

// In each of the user's swaps, the same side is theirs, and the same side is the other's listing.
proof fn same_parties(
  user: User,
  a: State,
  b: State,
  xs: [(Text, Swap)],
  ys: [(Text, Swap)],
  me: Party,
  one: Party,
  other: Party,
) {
  require look_alike(user, a, b), same_rows(user, a, b, xs, ys), me.member_id == user.id
  require every (_, swap) in xs { is_party(swap, user.id) }
  require one.member_id == other.member_id, one.member_id != user.id
  require on_offer(a, one.member_id) == one.home, on_offer(b, other.member_id) == other.home
  claim every i in 0..xs.size {
    (p, q) = (xs[i].1, ys[i].1)
    p.stage == q.stage
      and p.proposer_id == q.proposer_id
      and p.terms.contribution == q.terms.contribution
      and (p.terms.downsizer == me) == (q.terms.downsizer == me)
      and (p.terms.grower == me) == (q.terms.grower == me)
      and (p.terms.downsizer == one) == (q.terms.downsizer == other)
      and (p.terms.grower == one) == (q.terms.grower == other)
  }

  prove every i in 0..xs.size {
    secrets.same_answer(user, a, b, xs[i].0) and secrets.same_swap(user, xs[i].1, ys[i].1)
  }
}

// ## The office's list

proof fn all_listings_are(db: State, staff: Staff) {
  spec rows = access.all_listings(db, staff)
  claim every (id, listing) in rows { identical(db.listings.row(id), some(listing)) }
  claim every id: Text {
    if db.listings.row(id) is not none { has_id(rows, id) }
  }

  claim rows.strictly_sorted((x, y) => x.0 < y.0)
}

proof fn same_listings(staff: Staff, a: State, b: State) {
  require is_office(User.of_staff(staff)), look_alike(User.of_staff(staff), a, b)
  claim identical(checks.list(staff, a), checks.list(staff, b))

  all_listings_are(a, staff)
  all_listings_are(b, staff)
  (xs, ys) = (access.all_listings(a, staff), access.all_listings(b, staff))
  line_up(xs, ys, (x, y) => x < y)
  prove every id: Text { a.is_in_agreed_swap(id) == b.is_in_agreed_swap(id) } by {
    same_in_agreed_swap(User.of_staff(staff), a, b, id)
  }
}

// ## The handover

// The listings go only if this was each household's one agreed swap.
proof fn same_other_swaps(user: User, a: State, b: State, id: Text) {
  require is_office(user), look_alike(user, a, b)
  claim if a.swaps.row(id) is some(x) and b.swaps.row(id) is some(y) and x.stage is :approved {
    secrets.same_swap(user, x, y)
  }

  claim every member_id: Text {
    is_in_another(a, id, member_id) == is_in_another(b, id, member_id)
  }
}

spec fn is_in_another(db: State, id: Text, member_id: Text) -> Bool {
  any other_id: Text {
    other_id != id
      and db.swaps.row(other_id) is some(swap)
      and swap.stage is :agreed | :approved
      and swap.terms.involves(member_id)
  }
}

// ## Taking back a decline

proof fn same_obstacles(user: User, a: State, b: State, id: Text) {
  require is_office(user), look_alike(user, a, b)
  claim if a.swaps.row(id) is some(x) and b.swaps.row(id) is some(y) and x.stage is :declined {
    secrets.same_swap(user, x, y)
      and secrets.same_way_back(a, b, id)
      and same_freedom(a, b, id, x.terms.downsizer)
      and same_freedom(a, b, id, x.terms.grower)
  }

  prove every other_id: Text {
    secrets.same_swap_row(user, a.swaps.row(other_id), b.swaps.row(other_id))
  }
}

// Whether both states agree on the party's being in an agreed swap, and on its having moved since.
spec fn same_freedom(a: State, b: State, id: Text, party: Party) -> Bool {
  a.is_flat_in_agreed_swap(party.home.flat_number)
      == b.is_flat_in_agreed_swap(party.home.flat_number)
    and (a.move_after(party.member_id, id) is none) == (b.move_after(party.member_id, id) is none)
}

// ## Payments

// Two spans that begin together and have the same months end together.
proof fn same_span(x: months.Span, y: months.Span) {
  require x.first == y.first, every month: months.Month { x.has(month) == y.has(month) }
  require ends_in_range(x), ends_in_range(y)
  claim x == y

  if x.last is some(last) {
    prove x.has(last) == y.has(last) and x.has(last + 1) == y.has(last + 1)
  }

  if y.last is some(last) {
    prove x.has(last) == y.has(last) and x.has(last + 1) == y.has(last + 1)
  }
}

spec fn ends_in_range(span: months.Span) -> Bool {
  if span.last is some(last) { span.first - 1 <= last < Int.max_value() }
}

proof fn same_schedule(user: User, a: State, b: State, id: Text) {
  require look_alike(user, a, b)
  claim if a.swaps.row(id) is some(x) and b.swaps.row(id) is some(y) and may_know_of(user, x) {
    identical(schedules.of(a, id, x), schedules.of(b, id, y))
  }

  (some(x), some(y)) = (a.swaps.row(id), b.swaps.row(id)) else return
  if may_know_of(user, x)
      and schedules.of(a, id, x) is some(one)
      and schedules.of(b, id, y) is some(other) {
    prove secrets.same_payments(user, a, b, id) and secrets.same_swap(user, x, y)
    same_span(one.actual, other.actual)
  }
}

proof fn same_interest(user: User, a: State, b: State, payer_id: Text, id: Text) {
  require is_office(user), look_alike(user, a, b)
  claim if a.swaps.row(id) is some(x)
      and b.swaps.row(id) is some(y)
      and may_know_of(user, x)
      and x.moving_day is some(day) {
    schedules.would_shorten(a, payer_id, x.terms, day)
      == schedules.would_shorten(b, payer_id, y.terms, day)
  }
}

proof fn same_carry_overs(
  user: User,
  a: State,
  b: State,
  xs: [(Text, Swap)],
  ys: [(Text, Swap)],
  move: carry_overs.Move,
  today: time.Date,
) {
  require look_alike(user, a, b), same_rows(user, a, b, xs, ys)
  claim every i in 0..xs.size {
    identical(
      carry_overs.carry_over(a, xs[i].0, xs[i].1, move, today),
      carry_overs.carry_over(b, ys[i].0, ys[i].1, move, today),
    )
  }

  prove every i in 0..xs.size {
    identical(
      carry_overs.carry_over(a, xs[i].0, xs[i].1, move, today),
      carry_overs.carry_over(b, ys[i].0, ys[i].1, move, today),
    )
  } by {
    same_schedule(user, a, b, xs[i].0)
    prove secrets.same_swap(user, xs[i].1, ys[i].1)
  }
}

proof fn same_resident(user: User, a: State, b: State, member_id: Text) {
  require is_office(user), look_alike(user, a, b)
  claim if payments.resident(a, member_id) returns one
      and payments.resident(b, member_id) returns other {
    identical(one, other)
  }

  prove every id: Text {
    secrets.is_move_of(a, member_id, id) == secrets.is_move_of(b, member_id, id)
  }

  prove secrets.same_person(user, a, b, member_id)
}

proof fn same_payment(
  user: User,
  a: State,
  b: State,
  id: Text,
  x: Swap,
  y: Swap,
  month: months.Month,
) {
  require is_office(user), look_alike(user, a, b), may_know_of(user, x)
  require identical(a.swaps.row(id), some(x)), identical(b.swaps.row(id), some(y))
  claim if payments.payment_in(a, id, x, month) returns one
      and payments.payment_in(b, id, y, month) returns other {
    identical(one, other)
  }

  same_schedule(user, a, b, id)
  prove secrets.same_swap(user, x, y)
  prove x.terms.grower.member_id == y.terms.grower.member_id
    and x.terms.downsizer.member_id == y.terms.downsizer.member_id
  if x.stage is :completed {
    same_resident(user, a, b, x.terms.grower.member_id)
    same_resident(user, a, b, x.terms.downsizer.member_id)
  }
}

proof fn same_payments_due(
  user: User,
  a: State,
  b: State,
  xs: [(Text, Swap)],
  ys: [(Text, Swap)],
  month: months.Month,
) {
  require is_office(user), look_alike(user, a, b), same_rows(user, a, b, xs, ys)
  claim every i in 0..xs.size {
    if payments.payment_in(a, xs[i].0, xs[i].1, month) returns one
        and payments.payment_in(b, ys[i].0, ys[i].1, month) returns other {
      identical(one, other)
    }
  }

  prove every i in 0..xs.size {
    if payments.payment_in(a, xs[i].0, xs[i].1, month) returns one
        and payments.payment_in(b, ys[i].0, ys[i].1, month) returns other {
      identical(one, other)
    }
  } by {
    same_payment(user, a, b, xs[i].0, xs[i].1, ys[i].1, month)
  }
}
