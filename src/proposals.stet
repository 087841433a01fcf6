// What the two households do: one proposes a swap, the other agrees to it, and either can step
// back.
import calls { Seen }
import server/backend { Tx, User }
import ../share/homes { Home }
import ../share/stages { Stage }
import ./access
import ./berlin
import ./board { Offer }
import ./lifecycle
import ./matching
import ./rules
import ./secrets
import ./state { State }
import ./swap_rows { Party, Swap, Terms }

// Each proposal is saved for good and sends an email, so there's a limit.
const max_proposals_a_day = 20

// And so that nobody is pestered, there's one for each household that's asked.
const max_proposals_to_one = 3
const proposal_window = 720h

// Says yes to the figure in `seen`, and returns the swap's id.
export mutation propose(user: User, edit db: State, edit tx: Tx, seen: Seen<Offer>) -> Text {
  match meaning_of_yes(db, user, tx.now, seen) {
    :proposal(terms) => lifecycle.propose(edit db, edit tx, terms)
    :repeat(id) => id
    :agreement(id) => {
      lifecycle.agree(edit db, edit tx, id, access.own_swap(db, user, id))
      id
    }
  }
}

// Either household may have proposed the same swap already.
pub type Yes = proposal(Terms) | repeat(Text) | agreement(Text)

// Refuse a proposal here, and not in `propose`, so that the proof about privacy covers it.
pub fn meaning_of_yes(db: State, user: User, now: Moment, seen: Seen<Offer>) -> Yes {
  // Nobody says yes to another figure or term than the one that they saw.
  claim if succeeds and result is :proposal(terms) { was_shown(seen.value, terms) }
  claim if succeeds and result is :agreement(id) {
    db.swaps.row(id) is some(swap) and was_shown(seen.value, swap.terms)
  }

  // The proof of the rule about a fourth proposal needs these.
  claim if succeeds and result is :proposal(terms) {
    terms.involves(user.id)
      and terms.partner_of(user.id).member_id == seen.value.id
      and seen.value.id != user.id
      and rules.recent_proposals(db, user.id, seen.value.id, now) < 3
  }

  // And those of the other rules need these.
  claim if succeeds and result is :proposal(terms) { rules.is_fair(terms) }
  claim if succeeds and result is :agreement(id) {
    db.swaps.row(id) is some(swap) and swap.stage is :proposed and swap.proposer_id != user.id
  }

  other_id = seen.value.id
  theirs = access.home_on_board(db, user, other_id)
  mine = own_home_on_offer(db, user)
  offer = board.offer(db, user, other_id, theirs)
  seen.check_unchanged(offer)
  terms =
    terms_for(Party { member_id: user.id, home: mine }, Party { member_id: other_id, home: theirs })

  if offer.prospect is :turned_down {
    fail calls.invalid("That household has already turned this swap down.")
  }

  if open_proposal(db, user, terms) is some(id) {
    is_own = access.own_swap(db, user, id).proposer_id == user.id
    return if is_own { :repeat(id) } else { :agreement(id) }
  }

  check_household_limit(db, user, other_id, now)
  check_daily_limit(db, user, now)
  :proposal(terms)
}

spec fn was_shown(offer: Offer, terms: Terms) -> Bool {
  other = if offer.side is :downsizer { terms.downsizer } else { terms.grower }
  offer.prospect is :matches(costs)
    and terms.contribution == costs.contribution
    and (if terms.contribution > 0 { terms.downsizer.home.wish.years == costs.years })
    and other.member_id == offer.id
    and other.home.flat == offer.flat
}

fn own_home_on_offer(db: State, user: User) -> Home {
  if db.is_in_agreed_swap(user.id) {
    fail calls.invalid("Your flat is already in an agreed swap.")
  }

  db.home_on_offer(user.id)
    else fail calls.invalid("Your own listing has to be on the board first.")
}

pub fn open_proposal(db: State, user: User, terms: Terms) -> Text? {
  claim if result is some(id) {
    db.swaps.row(id) is some(swap)
      and swap.stage is :proposed
      and swap.terms == terms
      and secrets.is_party(swap, user.id)
  }

  access.own_swaps(db, user)
    .first_where(((_, swap)) => swap.stage is :proposed and swap.terms == terms)?.0
}

fn check_household_limit(db: State, user: User, other_id: Str, now: Moment) {
  recent = recent_proposal_times(db, user, other_id, now).sorted()
  if recent.size < max_proposals_to_one { return }

  // An earlier release allowed more than the limit, so the oldest isn't always the one to wait for.
  free_at = recent[recent.size - max_proposals_to_one] + proposal_window
  day_and_time = berlin.time_zone().format("%-d %B, after %H:%M", free_at)
  fail calls.invalid(
    "You can propose to one household three times in 30 days. You may ask them again on {day_and_time}."
  )
}

pub fn recent_proposal_times(db: State, user: User, other_id: Str, now: Moment) -> List<Moment> {
  // The proof of the rule about a fourth proposal needs this as a count.
  claim result.size == rules.recent_proposals(db, user.id, other_id, now)

  access.own_swaps_with(db, user, other_id)
    .filter_map(((_, swap)) => time_if_counted(swap, user, now))
}

// A swap's first step is its proposal.
pub fn time_if_counted(swap: Swap, user: User, now: Moment) -> Moment? {
  step = try swap.history.first()
  if swap.proposer_id == user.id and now - step.at < proposal_window { step.at } else { none }
}

fn check_daily_limit(db: State, user: User, now: Moment) {
  if proposals_today(db, user, now) >= max_proposals_a_day {
    fail calls.invalid("You've made a lot of proposals today. Please go on tomorrow.")
  }
}

pub fn proposals_today(db: State, user: User, now: Moment) -> Int {
  access.own_swaps(db, user).count(((_, swap)) => {
    swap.proposer_id == user.id
      and swap.history.any(step => step.stage is :proposed and now - step.at < 24h)
  })
}

fn terms_for(me: Party, other: Party) -> Terms {
  :matches(contribution) =
    matching.fit(me.home, other.home) else fail calls.invalid("That flat isn't a match for yours.")
  match me.home.side() {
    :downsizer => Terms { downsizer: me, grower: other, contribution }
    :grower => Terms { downsizer: other, grower: me, contribution }
  }
}

// A swap's terms never change, so its id says just what's being agreed to.
export mutation accept(user: User, edit db: State, edit tx: Tx, id: Text) {
  swap = access.own_swap(db, user, id)
  if swap.stage is not :proposed { fail calls.invalid(swap.stage.summary) }
  if swap.proposer_id == user.id {
    fail calls.forbidden("You proposed this, so it's for the other household to agree.")
  }

  lifecycle.agree(edit db, edit tx, id, swap)
}

// Withdraws a proposal, or turns it down. If it has been agreed meanwhile, the caller is told.
export mutation say_no(user: User, edit db: State, edit tx: Tx, id: Text) {
  swap = access.own_swap(db, user, id)
  if swap.stage is not :proposed { fail calls.invalid(swap.stage.summary) }
  stage = if swap.proposer_id == user.id { Stage.withdrawn } else { Stage.turned_down }
  lifecycle.advance(edit db, edit tx, id, swap, stage)
}

// A flat can only be viewed once its address is known, so either household may still step back.
export mutation call_off(user: User, edit db: State, edit tx: Tx, id: Text) {
  swap = access.own_swap(db, user, id)
  if swap.stage is :approved {
    fail calls.forbidden("The office has approved this swap, so only the office can stop it.")
  }

  if swap.stage is not :agreed { fail calls.invalid(swap.stage.summary) }
  lifecycle.advance(edit db, edit tx, id, swap, :called_off)
}
