// The first screen after signing in, which has a member's matches, or the swap that they've agreed.
import router
import ../../src/account
import ../../src/board { Offer }
import ../../src/carry_overs { CarryOver }
import ../../src/listings { OwnListing }
import ../../src/swaps { ShownSwap }
import ./bills { Bill }
import ./cost_bars { CostBars, Outcome }
import ./flats { FlatFacts }
import ./layout { Shell }
import ./listing_screen { Invitation, StandingNotice }
import ./sentences
import ./swap_parts { StageBadge }
import ./swap_screen { HouseholdsView }

view HomeScreen() at "/" in Shell {
  live mine = await Server.listings.mine()
  live carry_overs = await Server.carry_overs.mine()
  live offers = await Server.board.list()
  live swaps = await Server.swaps.mine()
  live is_staff = await Server.account.is_staff()
  live matches = matches_in(@offers else [], @swaps, @mine, @carry_overs)

  if @swaps.first_where(swap => swap.stage.holds_flats) is some(swap) {
    <title>"Your swap"</title>
    <HouseholdsView swap={swap} bill={bills.of_own_swap(swap, @mine, @carry_overs)}/>
  } else if @mine is some(listing) {
    <title>"Your matches"</title>
    <hgroup>
      <h1>"Your matches"</h1>
      <p>{sentences.leaving_out(sentences.what_matches(listing.details.home), @carry_overs)}</p>
    </hgroup>
    <StandingNotice listing={listing}/>
    if listing.standing is :on_board {
      <Matches matches={@matches} is_board_empty={(@offers else []).is_empty()}/>
    }
  } else if @is_staff {
    <ToTheDesk/>
  } else {
    if @swaps.first_where(swap => swap.stage is :completed) is some(swap) {
      <div class="alert success notice">
        <p><b>"Your swap is complete."</b>" We hope that you're happy in your new flat."</p>
        <a class="button" href="/swaps/{swap.id}">"See what you agreed"</a>
      </div>
    }
    <Invitation/>
  }
}

// Most people in the office have no flat to swap.
view ToTheDesk() {
  task redirect { router.replace("/office") }

  <title>"Office"</title>
}

data Match { offer: Offer, bill: Bill, proposal: ShownSwap? }

fn Match.is_my_turn(self) -> Bool { @proposal is some(swap) and swap_parts.is_my_turn(swap) }

// Those that wait for an answer come first, and then the cheapest for this member.
fn matches_in(
  offers: [Offer],
  swaps: [ShownSwap],
  listing: OwnListing?,
  carry_overs: List<CarryOver>,
) -> List<Match> {
  var matches = List<Match>()
  for offer in offers {
    :matches(costs) = offer.prospect else continue
    proposal = swap_parts.open_proposal(swaps, offer.id)
    matches.push(Match { offer, bill: bills.of_match(costs, listing, carry_overs), proposal })
  }

  matches.sorted_by(it => (not it.is_my_turn(), it.bill.after(), it.bill.costs.contribution))
}

view Matches(matches: List<Match>, is_board_empty: Bool) {
  if matches.is_empty() {
    <div class="empty">
      <p>"Nothing matches yet. You'll get an email when a new listing does."</p>
      if not is_board_empty { <a href="/board">"See why the other flats don't"</a> }
    </div>
  }
  <ul class="cards">
    for found in matches key found.offer.id {
      <MatchCard found={found}/>
    }
  </ul>
}

view MatchCard(found: Match) {
  live title = flats.title(found.offer.flat)

  <li class="card match" class.my-turn={found.is_my_turn()}>
    <h2>
      if found.proposal is some(swap) {
        <a href="/swaps/{swap.id}">{@title}</a>
      } else {
        <a href="/board/{found.offer.id}">{@title}</a>
      }
    </h2>
    <FlatFacts flat={found.offer.flat}/>
    <Outcome bill={found.bill}/>
    <CostBars bill={found.bill}/>
    <p class="match-foot">
      if found.proposal is some(swap) {
        <StageBadge swap={swap}/>
      } else {
        "See the flat, and propose a swap →"
      }
    </p>
  </li>
}
