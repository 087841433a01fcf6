// Proves that a query tells its caller nothing but what secrets.stet lets them know. Each function
// calls an export on two states that look alike to the caller, and claims the same reply or refusal
// from both. Nothing calls this code. Add a function for each new query.
part privacy_lemmas
part privacy_writes

import calls { CallError }
import error
import time
import server/backend { Now, Staff, User }
import ../share/months
import ./access
import ./account
import ./berlin
import ./board
import ./carry_overs
import ./checks
import ./exchanges
import ./listings
import ./payments
import ./secrets { is_office, look_alike }
import ./state { State }
import ./swaps

pub fn my_name(user: User, a: State, b: State) -> ProofOnly<Bool> fails nothing {
  proved require look_alike(user, a, b)
  claim result

  same_outcome(a, b, db => account.my_name(user, db))
}

pub fn my_listing(user: User, a: State, b: State) -> ProofOnly<Bool> fails nothing {
  proved require look_alike(user, a, b)
  claim result

  proof same_in_agreed_swap(user, a, b, user.id)
  same_outcome(a, b, db => listings.mine(user, db))
}

pub fn my_swaps(user: User, a: State, b: State) -> ProofOnly<Bool> fails nothing {
  proved require look_alike(user, a, b)
  claim result

  proof same_own_swaps(user, a, b)
  proof same_shown_swaps(user, a, b, access.own_swaps(a, user), access.own_swaps(b, user))
  same_outcome(a, b, db => swaps.mine(user, db))
}

pub fn one_swap(user: User, a: State, b: State, id: Text) -> ProofOnly<Bool> fails nothing {
  proved require look_alike(user, a, b)
  claim result

  proof same_schedule(user, a, b, id)
  same_outcome(a, b, db => swaps.one(user, db, id))
}

pub fn whole_board(user: User, a: State, b: State) -> ProofOnly<Bool> fails nothing {
  proved require look_alike(user, a, b)
  claim result

  proof same_board(user, a, b)
  same_outcome(a, b, db => board.list(user, db))
}

pub fn one_offer(user: User, a: State, b: State, id: Text) -> ProofOnly<Bool> fails nothing {
  proved require look_alike(user, a, b)
  claim result

  proof same_shown_offer(user, a, b, id)
  same_outcome(a, b, db => board.one(user, db, id))
}

pub fn my_carry_overs(user: User, a: State, b: State, now: Now) -> ProofOnly<Bool> fails nothing {
  proved require look_alike(user, a, b)
  claim result

  spec today = berlin.date(now)
  spec move = carry_overs.Move { member_ids: [user.id], day: today }
  proof same_own_swaps(user, a, b)
  proof same_carry_overs(
    user,
    a,
    b,
    access.own_swaps(a, user),
    access.own_swaps(b, user),
    move,
    today,
  )
  same_outcome(a, b, db => carry_overs.mine(user, db, now))
}

// ## The office
// The server library lets only the office call an export that takes `Staff`.

pub fn office_swaps(staff: Staff, a: State, b: State) -> ProofOnly<Bool> fails nothing {
  proved require is_office(User.of_staff(staff)), look_alike(User.of_staff(staff), a, b)
  claim result

  spec user = User.of_staff(staff)
  proof same_agreed_swaps(staff, a, b)
  proof same_shown_swaps(user, a, b, access.agreed_swaps(a, staff), access.agreed_swaps(b, staff))
  same_outcome(a, b, db => exchanges.list(staff, db))
}

pub fn office_decline(staff: Staff, a: State, b: State, now: Now, id: Text) -> ProofOnly<Bool>
    fails nothing {
  proved require is_office(User.of_staff(staff)), look_alike(User.of_staff(staff), a, b)
  claim result

  same_outcome(a, b, db => exchanges.has_recent_decline(staff, db, now, id))
}

pub fn office_listings(staff: Staff, a: State, b: State) -> ProofOnly<Bool> fails nothing {
  proved require is_office(User.of_staff(staff)), look_alike(User.of_staff(staff), a, b)
  claim result

  proof same_listings(staff, a, b)
  same_outcome(a, b, db => checks.list(staff, db))
}

pub fn office_carry_overs(staff: Staff, a: State, b: State, now: Now, id: Text) -> ProofOnly<Bool>
    fails nothing {
  proved require is_office(User.of_staff(staff)), look_alike(User.of_staff(staff), a, b)
  claim result

  spec today = berlin.date(now)
  proof same_agreed_swaps(staff, a, b)
  proof if a.swaps.row(id) is some(next) {
    (xs, ys) = (access.agreed_swaps(a, staff), access.agreed_swaps(b, staff))
    same_carry_overs(User.of_staff(staff), a, b, xs, ys, carry_overs.move_in(next, today), today)
  }

  same_outcome(a, b, db => carry_overs.into_swap(staff, db, now, id))
}

pub fn office_payments(
  staff: Staff,
  a: State,
  b: State,
  now: Now,
  month: time.YearMonth?,
) -> ProofOnly<Bool> fails nothing {
  proved require is_office(User.of_staff(staff)), look_alike(User.of_staff(staff), a, b)
  claim result

  spec user = User.of_staff(staff)
  proof same_agreed_swaps(staff, a, b)
  proof same_payments_due(
    user,
    a,
    b,
    access.agreed_swaps(a, staff),
    access.agreed_swaps(b, staff),
    months.of(month else berlin.month(now)),
  )
  same_outcome(a, b, db => payments.list(staff, db, now, month))
}

pub fn office_sheet(staff: Staff, a: State, b: State, month: time.YearMonth) -> ProofOnly<Bool>
    fails nothing {
  proved require is_office(User.of_staff(staff)), look_alike(User.of_staff(staff), a, b)
  claim result

  spec user = User.of_staff(staff)
  proof same_agreed_swaps(staff, a, b)
  proof same_payments_due(
    user,
    a,
    b,
    access.agreed_swaps(a, staff),
    access.agreed_swaps(b, staff),
    months.of(month),
  )
  same_outcome(a, b, db => payments.sheet(staff, db, month))
}

// ## Comparing

type Outcome<T> = replied(T) | refused(CallError) | failed(error.Error)

fn same_outcome<T>(
  a: State,
  b: State,
  ask: fn(State) -> T fails CallError | error.Error,
) -> ProofOnly<Bool> {
  (one, other) = (outcome(() => ask(a)), outcome(() => ask(b)))
  proof_only(identical(one, other))
}

fn outcome<T>(ask: fn() -> T fails CallError | error.Error) -> Outcome<T> {
  reply = ask() catch failure {
    return match failure {
      CallError(refusal) => :refused(refusal)
      error.Error(fault) => :failed(fault)
    }
  }

  :replied(reply)
}
