// The steps of privacy.stet's proofs. Most show that a walk or a count finds the same rows in two
// states that look alike.
part of privacy

import ./secrets { is_agreed, is_party, may_know_of, was_agreed }
import ./swap_rows { Swap }

proof fn filter_keeps_order<T: Exact>(items: [T], keep: fn(T) -> Bool, before: fn(T, T) -> Bool) {
  require items.strictly_sorted(before)
  claim items.filter(keep).strictly_sorted(before)

  last = items.last() else return
  earlier = items[..items.size - 1]
  filter_keeps_order(earlier, keep, before)
  filter_join(earlier, [last], keep)
  filter_is(earlier, keep)
}

// ## Lists of swaps

// Whether `rows` has just the swaps that are wanted, with the newest first.
spec fn lists_swaps(db: State, rows: [(Text, Swap)], is_wanted: fn(Swap) -> Bool) -> Bool {
  (every (id, swap) in rows { identical(db.swaps.row(id), some(swap)) and is_wanted(swap) })
    and (every id: Text {
      if db.swaps.row(id) is some(swap) and is_wanted(swap) { rows.map(row => row.0).has(id) }
    })
    and rows.strictly_sorted((x, y) => x.0 > y.0)
}

proof fn own_swaps_are(db: State, user: User) {
  claim lists_swaps(db, access.own_swaps(db, user), swap => is_party(swap, user.id))
}

proof fn agreed_swaps_are(db: State, staff: Staff) {
  claim lists_swaps(db, access.agreed_swaps(db, staff), was_agreed)

  filter_keeps_order(
    db.swaps.all().reversed().to_list(),
    ((_, swap)) => swap.stage.was_agreed,
    (x, y) => x.0 > y.0,
  )
}

// Whether two lists have the same swaps that the user may know of, each as its own state has it.
spec fn same_rows(user: User, a: State, b: State, xs: [(Text, Swap)], ys: [(Text, Swap)]) -> Bool {
  xs.size == ys.size and every i in 0..xs.size {
    xs[i].0 == ys[i].0
      and identical(a.swaps.row(xs[i].0), some(xs[i].1))
      and identical(b.swaps.row(ys[i].0), some(ys[i].1))
      and may_know_of(user, xs[i].1)
  }
}

proof fn same_own_swaps(user: User, a: State, b: State) {
  require look_alike(user, a, b)
  claim same_rows(user, a, b, access.own_swaps(a, user), access.own_swaps(b, user))

  own_swaps_are(a, user)
  own_swaps_are(b, user)
  (xs, ys) = (access.own_swaps(a, user), access.own_swaps(b, user))
  same_members_sorted(xs.map(row => row.0), ys.map(row => row.0), (x, y) => x > y)
}

proof fn same_agreed_swaps(staff: Staff, a: State, b: State) {
  require is_office(User.of_staff(staff)), look_alike(User.of_staff(staff), a, b)
  claim same_rows(
    User.of_staff(staff),
    a,
    b,
    access.agreed_swaps(a, staff),
    access.agreed_swaps(b, staff),
  )

  agreed_swaps_are(a, staff)
  agreed_swaps_are(b, staff)
  (xs, ys) = (access.agreed_swaps(a, staff), access.agreed_swaps(b, staff))
  same_members_sorted(xs.map(row => row.0), ys.map(row => row.0), (x, y) => x > y)
}

proof fn same_shown_swap(user: User, a: State, b: State, id: Text, x: Swap, y: Swap) {
  require look_alike(user, a, b), may_know_of(user, x)
  require identical(a.swaps.row(id), some(x)), identical(b.swaps.row(id), some(y))
  claim identical(swaps.shown(a, user, id, x), swaps.shown(b, user, id, y))
}

proof fn same_shown_swaps(user: User, a: State, b: State, xs: [(Text, Swap)], ys: [(Text, Swap)]) {
  require look_alike(user, a, b), same_rows(user, a, b, xs, ys)
  claim identical(
    xs.map(((id, swap)) => swaps.shown(a, user, id, swap)),
    ys.map(((id, swap)) => swaps.shown(b, user, id, swap)),
  )

  prove every i in 0..xs.size {
    identical(swaps.shown(a, user, xs[i].0, xs[i].1), swaps.shown(b, user, ys[i].0, ys[i].1))
  } by {
    same_shown_swap(user, a, b, xs[i].0, xs[i].1, ys[i].1)
  }
}

// ## Counts

proof fn held_member_is(db: State, member_id: Text) {
  claim db.is_in_agreed_swap(member_id) == any id: Text {
    db.swaps.row(id) is some(swap) and is_agreed(swap) and is_party(swap, member_id)
  }
}

proof fn same_held_member(user: User, a: State, b: State, member_id: Text) {
  require look_alike(user, a, b), member_id == user.id or is_office(user)
  claim a.is_in_agreed_swap(member_id) == b.is_in_agreed_swap(member_id)

  held_member_is(a, member_id)
  held_member_is(b, member_id)
}
