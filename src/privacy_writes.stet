// The same for each mutation of a listing or a swap, whose reply or refusal could give a secret
// away too. Both runs begin with the same transaction, `start`.
part of privacy

import calls { Edit, Seen }
import time
import server/backend { Tx }
import ../share/stages { Reason }
import ./board { Offer }
import ./checks { Entry }
import ./exchanges { Decline, Position }
import ./listings { Details }
import ./payments { PaidMonths }
import ./proposals

// ## Members

pub fn create(user: User, a: State, b: State, start: Tx, details: Details) -> ProofOnly<Bool>
    fails nothing {
  proved require look_alike(user, a, b)
  claim result

  proof same_in_agreed_swap(user, a, b, user.id)
  same_reply(a, b, start, (db, tx) => listings.create(user, edit db, edit tx, details))
}

pub fn update(user: User, a: State, b: State, start: Tx, change: Edit<Details>) -> ProofOnly<Bool>
    fails nothing {
  proved require look_alike(user, a, b)
  claim result

  proof same_in_agreed_swap(user, a, b, user.id)
  prove identical(access.own_listing(a, user), access.own_listing(b, user))
  prove identical(access.own_contact(a, user), access.own_contact(b, user))
  same_reply(a, b, start, (db, tx) => listings.update(user, edit db, edit tx, change))
}

pub fn set_paused(user: User, a: State, b: State, start: Tx, is_paused: Bool) -> ProofOnly<Bool>
    fails nothing {
  proved require look_alike(user, a, b)
  claim result

  proof same_in_agreed_swap(user, a, b, user.id)
  same_reply(a, b, start, (db, tx) => listings.set_paused(user, edit db, edit tx, is_paused))
}

pub fn delete(user: User, a: State, b: State, start: Tx, seen: Seen<Details>) -> ProofOnly<Bool>
    fails nothing {
  proved require look_alike(user, a, b)
  claim result

  proof same_in_agreed_swap(user, a, b, user.id)
  same_reply(a, b, start, (db, tx) => listings.delete(user, edit db, edit tx, seen))
}

// This stops short of the export, which is too long for the prover to follow twice. All that the
// export adds is to save what's decided here.
pub fn propose(user: User, a: State, b: State, now: Moment, seen: Seen<Offer>) -> ProofOnly<Bool>
    fails nothing {
  proved require look_alike(user, a, b)
  claim result

  proof same_in_agreed_swap(user, a, b, user.id)
  proof same_shown_offer(user, a, b, seen.value.id)
  proof same_proposals_today(user, a, b, now)
  proof same_proposal_times(user, a, b, seen.value.id, now)
  proof on_offer_is(a, user.id)
  proof on_offer_is(b, user.id)
  proof on_offer_is(a, seen.value.id)
  proof on_offer_is(b, seen.value.id)
  proof if on_offer(a, user.id) is some(mine)
      and on_offer(a, seen.value.id) is some(x)
      and on_offer(b, seen.value.id) is some(y)
      and seen.value.id != user.id {
    same_fit(mine, x, y)
    if matching.fit(mine, x) is :matches(amount) {
      same_open_proposal(user, a, b, seen.value.id, mine, x, y, amount)
    }
  }

  same_outcome(a, b, db => match proposals.meaning_of_yes(db, user, now, seen) {
    :repeat(id) | :agreement(id) => some(id)
    :proposal(_) => none
  })
}

pub fn accept(user: User, a: State, b: State, start: Tx, id: Text) -> ProofOnly<Bool>
    fails nothing {
  proved require look_alike(user, a, b)
  claim result

  prove secrets.same_answer(user, a, b, id)
  same_reply(a, b, start, (db, tx) => proposals.accept(user, edit db, edit tx, id))
}

pub fn say_no(user: User, a: State, b: State, start: Tx, id: Text) -> ProofOnly<Bool>
    fails nothing {
  proved require look_alike(user, a, b)
  claim result

  same_reply(a, b, start, (db, tx) => proposals.say_no(user, edit db, edit tx, id))
}

pub fn call_off(user: User, a: State, b: State, start: Tx, id: Text) -> ProofOnly<Bool>
    fails nothing {
  proved require look_alike(user, a, b)
  claim result

  same_reply(a, b, start, (db, tx) => proposals.call_off(user, edit db, edit tx, id))
}

// ## The office

pub fn confirm(staff: Staff, a: State, b: State, start: Tx, seen: Seen<Entry>) -> ProofOnly<Bool>
    fails nothing {
  proved require is_office(User.of_staff(staff)), look_alike(User.of_staff(staff), a, b)
  claim result

  proof same_in_agreed_swap(User.of_staff(staff), a, b, seen.value.id)
  spec number = seen.value.flat_number
  prove secrets.is_flat_in_agreed_swap(a, number) == secrets.is_flat_in_agreed_swap(b, number)
  prove a.listings.find(it => it.checked_flat, number)?.0
    == b.listings.find(it => it.checked_flat, number)?.0
  same_reply(a, b, start, (db, tx) => checks.confirm(staff, edit db, edit tx, seen))
}

pub fn send_back(
  staff: Staff,
  a: State,
  b: State,
  start: Tx,
  seen: Seen<Entry>,
  reason: Reason,
) -> ProofOnly<Bool> fails nothing {
  proved require is_office(User.of_staff(staff)), look_alike(User.of_staff(staff), a, b)
  claim result

  proof same_in_agreed_swap(User.of_staff(staff), a, b, seen.value.id)
  same_reply(a, b, start, (db, tx) => checks.send_back(staff, edit db, edit tx, seen, reason))
}

pub fn delete_for_leaver(
  staff: Staff,
  a: State,
  b: State,
  start: Tx,
  seen: Seen<Entry>,
) -> ProofOnly<Bool> fails nothing {
  proved require is_office(User.of_staff(staff)), look_alike(User.of_staff(staff), a, b)
  claim result

  proof same_in_agreed_swap(User.of_staff(staff), a, b, seen.value.id)
  same_reply(a, b, start, (db, tx) => checks.delete(staff, edit db, edit tx, seen))
}

pub fn approve(
  staff: Staff,
  a: State,
  b: State,
  start: Tx,
  seen: Seen<Position>,
  day: time.Date,
) -> ProofOnly<Bool> fails nothing {
  proved require is_office(User.of_staff(staff)), look_alike(User.of_staff(staff), a, b)
  claim result

  same_reply(a, b, start, (db, tx) => exchanges.approve(staff, edit db, edit tx, seen, day))
}

pub fn decline(
  staff: Staff,
  a: State,
  b: State,
  start: Tx,
  seen: Seen<Position>,
  reason: Reason,
) -> ProofOnly<Bool> fails nothing {
  proved require is_office(User.of_staff(staff)), look_alike(User.of_staff(staff), a, b)
  claim result

  same_reply(a, b, start, (db, tx) => exchanges.decline(staff, edit db, edit tx, seen, reason))
}

pub fn take_back(
  staff: Staff,
  a: State,
  b: State,
  start: Tx,
  seen: Seen<Decline>,
) -> ProofOnly<Bool> fails nothing {
  proved require is_office(User.of_staff(staff)), look_alike(User.of_staff(staff), a, b)
  claim result

  proof same_obstacles(User.of_staff(staff), a, b, seen.value.id)
  same_reply(a, b, start, (db, tx) => exchanges.take_back(staff, edit db, edit tx, seen))
}

pub fn complete(
  staff: Staff,
  a: State,
  b: State,
  start: Tx,
  seen: Seen<Position>,
) -> ProofOnly<Bool> fails nothing {
  proved require is_office(User.of_staff(staff)), look_alike(User.of_staff(staff), a, b)
  claim result

  prove every id: Text {
    secrets.same_swap_row(User.of_staff(staff), a.swaps.row(id), b.swaps.row(id))
  }

  proof same_interest(User.of_staff(staff), a, b, start.user_id, seen.value.id)
  proof same_other_swaps(User.of_staff(staff), a, b, seen.value.id)
  same_reply(a, b, start, (db, tx) => exchanges.complete(staff, edit db, edit tx, seen))
}

pub fn end_early(
  staff: Staff,
  a: State,
  b: State,
  start: Tx,
  seen: Seen<PaidMonths>,
  last_month: time.YearMonth,
  reason: Reason,
) -> ProofOnly<Bool> fails nothing {
  proved require is_office(User.of_staff(staff)), look_alike(User.of_staff(staff), a, b)
  claim result

  proof same_schedule(User.of_staff(staff), a, b, seen.value.id)
  same_reply(
    a,
    b,
    start,
    (db, tx) => payments.end_early(staff, edit db, edit tx, seen, last_month, reason),
  )
}

// ## Comparing

fn same_reply<T>(
  a: State,
  b: State,
  start: Tx,
  change: fn(edit State, edit Tx) -> T fails CallError | error.Error,
) -> ProofOnly<Bool> {
  same_outcome(a, b, saved => {
    var db = copy saved, tx = copy start

    // allow(lost-edit): only the answer is compared
    change(edit db, edit tx)
  })
}
