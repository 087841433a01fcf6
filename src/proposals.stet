// What the two households do: one proposes a swap, the other agrees to it, and either can step
// back.
import calls { Seen }
import server/backend { Tx, User }
import ../share/homes { Home }
import ../share/stages { Stage }
import ./access
import ./board { Offer }
import ./lifecycle
import ./matching
import ./state { State }
import ./swap_rows { Party, Swap, Terms }

// Each proposal is saved for good and sends an email, so there's a limit.
const max_proposals_a_day = 20

// Says yes to the figure in `seen`, and returns the swap's id.
export mutation propose(user: User, edit db: State, edit tx: Tx, seen: Seen<Offer>) -> Text {
  other_id = seen.value.id
  theirs = access.home_on_board(db, user, other_id)
  mine = own_home_on_offer(db, user)
  offer = board.offer(db, user, other_id, theirs)
  seen.check_unchanged(offer)
  terms =
    terms_for(Party { member_id: user.id, home: mine }, Party { member_id: other_id, home: theirs })

  if open_proposal(db, user, terms) is some(id) {
    swap = access.own_swap(db, user, id)
    if swap.stage is :proposed and swap.proposer_id != user.id {
      lifecycle.agree(edit db, edit tx, id, swap)
    }

    return id
  }

  if offer.prospect is :turned_down {
    fail calls.invalid("That household has already turned this swap down.")
  }

  check_daily_limit(db, user, tx.now)
  lifecycle.propose(edit db, edit tx, terms)
}

fn own_home_on_offer(db: State, user: User) -> Home {
  if db.is_in_agreed_swap(user.id) {
    fail calls.invalid("Your flat is already in an agreed swap.")
  }

  db.home_on_offer(user.id)
    else fail calls.invalid("Your own listing has to be on the board first.")
}

// Either household may have proposed this already.
fn open_proposal(db: State, user: User, terms: Terms) -> Text? {
  for (id, swap) in access.own_swaps(db, user) {
    if swap.stage is :proposed and swap.terms == terms { return id }
  }

  none
}

fn check_daily_limit(db: State, user: User, now: Moment) {
  recent = access.own_swaps(db, user).count(((_, swap)) => {
    swap.proposer_id == user.id
      and swap.history.any(step => step.stage is :proposed and now - step.at < 24h)
  })

  if recent >= max_proposals_a_day {
    fail calls.invalid("You've made a lot of proposals today. Please go on tomorrow.")
  }
}

fn terms_for(me: Party, other: Party) -> Terms {
  :matches(contribution) =
    matching.fit(me.home, other.home) else fail calls.invalid("That flat isn't a match for yours.")
  match me.home.side() {
    :downsizer => Terms { downsizer: me, grower: other, contribution }
    :grower => Terms { downsizer: other, grower: me, contribution }
  }
}

// A swap's terms never change, so its id says just what's being agreed to.
export mutation accept(user: User, edit db: State, edit tx: Tx, id: Text) {
  swap = access.own_swap(db, user, id)
  if swap.stage is not :proposed { fail calls.invalid(swap.stage.summary) }
  if swap.proposer_id == user.id {
    fail calls.forbidden("You proposed this, so it's for the other household to agree.")
  }

  lifecycle.agree(edit db, edit tx, id, swap)
}

// Withdraws a proposal, or turns it down. If it has been agreed meanwhile, the caller is told.
export mutation say_no(user: User, edit db: State, edit tx: Tx, id: Text) {
  swap = access.own_swap(db, user, id)
  if swap.stage is not :proposed { fail calls.invalid(swap.stage.summary) }
  stage = if swap.proposer_id == user.id { Stage.withdrawn } else { Stage.turned_down }
  lifecycle.advance(edit db, edit tx, id, swap, stage)
}

// A flat can only be viewed once its address is known, so either household may still step back.
export mutation call_off(user: User, edit db: State, edit tx: Tx, id: Text) {
  swap = access.own_swap(db, user, id)
  if swap.stage is :approved {
    fail calls.forbidden("The office has approved this swap, so only the office can stop it.")
  }

  if swap.stage is not :agreed { fail calls.invalid(swap.stage.summary) }
  lifecycle.advance(edit db, edit tx, id, swap, :called_off)
}
