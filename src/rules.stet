// The tests that `State.rules` makes of every change. NOTES.md has the rules in a user's words.
// They repeat what the mutations check, and share no helper with them unless a claim says just what
// it returns, so one slip can't fool both.
import server/saved_state { Tx }
import ../share/homes { Flat, Home, Wish }
import ../share/months { Month }
import ../share/stages { Stage }
import ./berlin
import ./roles { Role }
import ./schedules
import ./secrets
import ./state { Listing, State }
import ./swap_rows { Party, Swap, Terms }

fn is_office(tx: Tx) -> Bool { tx.role >= Role.staff.rank() }

pub fn only_own_name(before: State, after: State, tx: Tx) -> Bool {
  is_office(tx) or after.names.all_changes(before.names, (id, _, _) => id == tx.user_id)
}

// ## Listings

pub fn only_own_listing(before: State, after: State, tx: Tx) -> Bool {
  after.listings.all_changes(before.listings, (owner_id, old_row, new_row) => {
    owner_id == tx.user_id
      or (is_office(tx) and says_the_same(old_row, new_row))
      or (new_row is none and office_may_delete(before, after, tx, owner_id))
  })
}

fn says_the_same(old_row: Listing?, new_row: Listing?) -> Bool {
  old_row?.home == new_row?.home and old_row?.email == new_row?.email
}

pub fn only_own_contact(before: State, after: State, tx: Tx) -> Bool {
  after.contacts.all_changes(before.contacts, (owner_id, _, new_row) => {
    contact =
      new_row else return owner_id == tx.user_id or office_may_delete(before, after, tx, owner_id)
    owner_id == tx.user_id and contact.owner == owner_id
  })
}

// The office deletes a listing and its address only at a handover, or if the account is disabled.
fn office_may_delete(before: State, after: State, tx: Tx, owner_id: Str) -> Bool {
  is_handover(before, after, tx, owner_id)
    or (is_office(tx) and tx.members.get(owner_id) is some(owner) and owner.disabled)
}

// The office is ending that member's agreed swap.
fn is_handover(before: State, after: State, tx: Tx, owner_id: Str) -> Bool {
  is_office(tx) and is_in_agreed_swap(before, owner_id) and not is_in_agreed_swap(after, owner_id)
}

// A check is of the facts that the office saw, so it doesn't carry over to any others.
pub fn office_checks_listings(before: State, after: State, tx: Tx) -> Bool {
  after.listings.all_changes(before.listings, (owner_id, old_row, new_row) => {
    listing = new_row else return true
    was_checked = old_row is some(earlier)
      and earlier.standing is :on_board | :paused
      and has_same_facts(earlier.home, listing.home)
    listing.standing is :unchecked | :sent_back
      or was_checked
      or (is_office(tx) and owner_id != tx.user_id)
  })
}

// A new field won't compile until it's listed here, as one that the office checks or doesn't.
pub fn has_same_facts(checked: Home, home: Home) -> Bool {
  Home { flat_number, flat, current_rent, wish: _ } = checked
  Flat { district, rooms, area, floor, is_step_free, has_balcony, new_rent, description: _ } = flat
  home.flat_number == flat_number
    and home.flat.district == district
    and home.flat.rooms == rooms
    and home.flat.area == area
    and home.flat.floor == floor
    and home.flat.is_step_free == is_step_free
    and home.flat.has_balcony == has_balcony
    and home.flat.new_rent == new_rent
    and home.current_rent == current_rent
}

// The office may still take it off the board, as it does when it disables the account.
pub fn agreed_listings_stay(before: State, after: State, tx: Tx) -> Bool {
  after.listings.all_changes(before.listings, (owner_id, old_row, new_row) => {
    is_free(before, after, owner_id)
      or (new_row is none and is_handover(before, after, tx, owner_id))
      or (is_office(tx) and says_the_same(old_row, new_row) and new_row?.standing == :sent_back)
  })
}

pub fn agreed_addresses_stay(before: State, after: State, tx: Tx) -> Bool {
  after.contacts.all_changes(before.contacts, (owner_id, _, new_row) => {
    is_free(before, after, owner_id)
      or (new_row is none and is_handover(before, after, tx, owner_id))
  })
}

// Both ends count, so a change can't edit a listing as it agrees a swap or calls one off.
fn is_free(before: State, after: State, member_id: Str) -> Bool {
  not is_in_agreed_swap(before, member_id) and not is_in_agreed_swap(after, member_id)
}

// The rules' own copy of `State.is_in_agreed_swap`.
fn is_in_agreed_swap(db: State, member_id: Str) -> Bool {
  claim result == secrets.is_in_agreed_swap(db, member_id)

  db.swaps.count_by(it => it.held_member, member_id) > 0
}

// A handover deletes both listings with their addresses, and no other step of a swap deletes any.
pub fn only_handovers_delete(before: State, after: State) -> Bool {
  after.swaps.all_changes(before.swaps, (_, old_row, new_row) => {
    swap = new_row else return true
    if old_row?.stage is not some(:agreed | :approved) { return true }
    ends_rightly(before, after, swap.stage, swap.terms.downsizer.member_id)
      and ends_rightly(before, after, swap.stage, swap.terms.grower.member_id)
  })
}

fn ends_rightly(before: State, after: State, stage: Stage, member_id: Str) -> Bool {
  left = (after.listings.has(member_id), after.contacts.has(member_id))
  if stage is :completed { return left == (false, false) }
  left == (before.listings.has(member_id), before.contacts.has(member_id))
}

pub fn listings_have_addresses(before: State, after: State) -> Bool {
  after.listings.all_changes(before.listings, (id, old_row, new_row) => {
    (old_row is none) == (new_row is none) or has_both_or_neither(after, id)
  }) and after.contacts.all_changes(before.contacts, (id, _, _) => has_both_or_neither(after, id))
}

fn has_both_or_neither(db: State, owner_id: Str) -> Bool {
  db.listings.has(owner_id) == db.contacts.has(owner_id)
}

// ## Swaps

// Someone who works in the office is just a household in a swap of their own.
type Actor = proposer | asked | office | outsider

fn actor(swap: Swap, tx: Tx) -> Actor {
  Terms { downsizer, grower, .. } = swap.terms
  if tx.user_id == downsizer.member_id or tx.user_id == grower.member_id {
    return if tx.user_id == swap.proposer_id { :proposer } else { :asked }
  }

  if is_office(tx) { :office } else { :outsider }
}

// A proposal can lapse by an outsider's doing, when they agree a swap with one of its flats.
table may_move(from: Stage, to: Stage, who: Actor) -> Bool {
  :proposed            | :agreed or :turned_down | :asked                         => true
  :proposed            | :withdrawn              | :proposer                      => true
  :proposed            | :lapsed                 | _                              => true
  :agreed              | :called_off             | :proposer or :asked or :office => true
  :agreed or :approved | :approved or :declined  | :office                        => true
  :approved            | :completed              | :office                        => true
  :declined            | :agreed                 | :office                        => true
  _                    | _                       | _                              => false
}

// This also keeps a swap from being deleted, or its terms from being changed.
pub fn swaps_move_in_order(before: State, after: State, tx: Tx) -> Bool {
  after.swaps.all_changes(before.swaps, (_, old_row, new_row) => {
    swap = new_row else return false
    earlier = old_row else return swap.stage is :proposed and actor(swap, tx) is :proposer
    swap.terms == earlier.terms
      and swap.proposer_id == earlier.proposer_id
      and may_move(earlier.stage, swap.stage, actor(swap, tx))
  })
}

// The limit on proposals goes by the first step of each swap's history.
pub fn proposals_keep_their_time(before: State, after: State, tx: Tx) -> Bool {
  after.swaps.all_changes(before.swaps, (_, old_row, new_row) => {
    swap = new_row else return true
    earlier = old_row else return swap.history.first()?.at == tx.now
    earlier.history.is_empty() or swap.history.first() == earlier.history.first()
  })
}

// A change adds one swap between two accounts at most, and only if its proposer has made fewer than
// three to that account in the last 720 hours, however those ended.
pub fn nobody_is_pestered(before: State, after: State, tx: Tx) -> Bool {
  after.swaps.all_changes(before.swaps, (_, old_row, new_row) => {
    (none, some(swap)) = (old_row, new_row) else return true
    Terms { downsizer, grower, .. } = swap.terms
    asked_id = if swap.proposer_id == grower.member_id {
      downsizer.member_id
    } else {
      grower.member_id
    }

    pair = (swap.proposer_id, asked_id)
    recent_proposals(before, pair.0, pair.1, tx.now) < 3
      and after.swaps.count_by(it => it.pair, pair)
        <= before.swaps.count_by(it => it.pair, pair) + 1
  })
}

pub fn recent_proposals(db: State, proposer_id: Str, asked_id: Str, now: Moment) -> Int {
  db.swaps
    .all_with_key(it => it.pair, (proposer_id, asked_id))
    .reversed()
    .to_list()
    .count(((_, swap)) => {
      swap.proposer_id == proposer_id
        and swap.history.first() is some(step)
        and now - step.at < 720h
    })
}

// The 14 days go by the last step of a declined swap's history.
pub fn declines_are_dated(before: State, after: State, tx: Tx) -> Bool {
  after.swaps.all_changes(before.swaps, (_, _, new_row) => {
    swap = new_row else return true
    swap.stage is not :declined or swap.history.last()?.at == tx.now
  })
}

pub fn declines_are_taken_back_in_time(before: State, after: State, tx: Tx) -> Bool {
  after.swaps.all_changes(before.swaps, (_, old_row, _) => {
    earlier = old_row else return true
    earlier.stage is not :declined
      or (earlier.history.last() is some(step) and tx.now - step.at < 336h)
  })
}

// The next rule goes by the last step of a swap that has ended in one of these ways.
pub fn noes_are_recorded(before: State, after: State, tx: Tx) -> Bool {
  after.swaps.all_changes(before.swaps, (_, _, new_row) => {
    swap = new_row else return true
    swap.stage is not :turned_down | :withdrawn | :called_off
      or (swap.history.last() is some(step) and step.at == tx.now and step.by_id == tx.user_id)
  })
}

pub fn nothing_comes_back_after_a_no(before: State, after: State) -> Bool {
  after.swaps.all_changes(before.swaps, (id, old_row, _) => {
    earlier = old_row else return true
    earlier.stage is not :declined or not before.someone_said_no_since(id, earlier)
  })
}

// The other household reads these as the office's word, so nothing of a member's may get into them.
pub fn only_office_writes_on_swaps(before: State, after: State, tx: Tx) -> Bool {
  after.swaps.all_changes(before.swaps, (_, old_row, new_row) => {
    swap = new_row else return true
    actor(swap, tx) is :office
      or (swap.office_note == (old_row?.office_note else "")
        and swap.moving_day == old_row?.moving_day)
  })
}

pub fn agreed_as_listed(before: State, after: State) -> Bool {
  after.swaps.all_changes(before.swaps, (_, _, new_row) => {
    swap = new_row else return true
    swap.stage is not :proposed | :agreed
      or (is_on_board(after, swap.terms.downsizer) and is_on_board(after, swap.terms.grower))
  })
}

fn is_on_board(db: State, party: Party) -> Bool {
  db.listings.get(party.member_id) is some(listing)
    and listing.standing is :on_board
    and listing.home == party.home
}

pub fn contributions_are_fair(before: State, after: State) -> Bool {
  after.swaps.all_new_values(before.swaps, swap => swap.terms, is_fair)
}

// Any amount above zero has to give just the saving, or a cent less would do.
pub fn is_fair(terms: Terms) -> Bool {
  (larger, smaller, amount) = (terms.downsizer.home, terms.grower.home, terms.contribution)
  :downsize(saving) = larger.wish.aim else return false
  :grow(budget) = smaller.wish.aim else return false
  saved = larger.current_rent - (smaller.flat.new_rent - amount)
  is_least = if amount == 0 { saved >= saving } else { amount > 0 and saved == saving }
  is_least and larger.flat.new_rent + amount <= budget and larger.flat.rooms > smaller.flat.rooms
}

pub fn terms_are_short_enough(before: State, after: State) -> Bool {
  after.swaps.all_new_values(
    before.swaps,
    swap => swap.terms,
    terms => {
      longest = terms.grower.home.wish.years else return true
      terms.contribution == 0
        or (terms.downsizer.home.wish.years is some(years) and years <= longest)
    },
  )
}

pub fn flats_suit(before: State, after: State) -> Bool {
  after.swaps.all_new_values(
    before.swaps,
    swap => swap.terms,
    terms => {
      (larger, smaller) = (terms.downsizer.home, terms.grower.home)
      suits(smaller.flat, larger.wish) and suits(larger.flat, smaller.wish)
    },
  )
}

fn suits(flat: Flat, wish: Wish) -> Bool {
  flat.rooms >= wish.min_rooms and (flat.is_step_free or not wish.needs_step_free)
}

pub fn one_agreed_swap_per_flat(before: State, after: State) -> Bool {
  after.swaps.all_new_values(
    before.swaps,
    swap => (
      swap.stage is :agreed | :approved,
      swap.terms.downsizer.home.flat_number,
      swap.terms.grower.home.flat_number,
    ),
    ((is_agreed, larger, smaller)) => {
      not is_agreed or (swaps_holding(after, larger) <= 1 and swaps_holding(after, smaller) <= 1)
    },
  )
}

fn swaps_holding(db: State, flat_number: Int) -> Int {
  db.swaps.count_by(it => it.held_flat, flat_number)
}

// ## Payments

pub fn only_office_ends_early(before: State, after: State, tx: Tx) -> Bool {
  after.early_ends.all_changes(before.early_ends, (id, _, new_row) => {
    (some(swap), some(ending)) = (before.swaps.get(id), new_row) else return false
    swap.stage is :completed and actor(swap, tx) is :office and not ending.reason.is_blank()
  })
}

// So an ending is never taken back, and never drops a month that's over.
pub fn ends_only_come_sooner(before: State, after: State, tx: Tx) -> Bool {
  after.early_ends.all_changes(before.early_ends, (_, old_row, new_row) => {
    ending = new_row else return false
    if ending.last_month.months_until(berlin.month(tx.now)) > 0 { return false }
    earlier = old_row else return true
    ending.last_month.months_until(earlier.last_month) > 0
  })
}

// A receiver's next move ends their contribution, so its payer mustn't be the one to settle that.
pub fn payers_leave_it_to_colleagues(before: State, after: State, tx: Tx) -> Bool {
  after.swaps.all_changes(before.swaps, (_, _, new_row) => {
    swap = new_row else return true
    day = swap.moving_day else return true
    swap.stage is not :approved | :completed
      or not schedules.would_shorten(before, tx.user_id, swap.terms, day)
  })
}

// Whoever makes a change still has each payment to make that they had before it.
pub spec fn keeps_payments_of(before: State, after: State, member_id: Str) -> Bool {
  every id: Text {
    every month: Month {
      if has_to_pay(before, member_id, id, month) { has_to_pay(after, member_id, id, month) }
    }
  }
}

spec fn has_to_pay(db: State, member_id: Str, id: Text, month: Month) -> Bool {
  db.swaps.row(id) is some(swap)
    and schedules.is_paid_by(swap, member_id)
    and schedules.is_due(db, id, swap, month)
}
