// The first screen after signing in, which has a member's matches, or the swap that they've agreed.
import ../../share/costs { Costs }
import ../../src/account
import ../../src/board { Offer }
import ../../src/listings
import ../../src/swaps { ShownSwap }
import ./cost_bars { CostBars, Outcome }
import ./flats { FlatFacts }
import ./layout { Shell }
import ./listing_screen { Invitation, StandingNotice }
import ./swap_parts { StageBadge }
import ./swap_screen { HouseholdsView }
import ./wording

view HomeScreen() at "/" in Shell {
  live mine = await Server.listings.mine()
  live offers = await Server.board.list()
  live swaps = await Server.swaps.mine()
  live is_staff = await Server.account.is_staff()

  if @swaps.first_where(swap => swap.stage.holds_flats) is some(swap) {
    <title>"Your swap"</title>
    <HouseholdsView swap={swap}/>
  } else if @mine is some(listing) {
    <title>"Your matches"</title>
    <hgroup>
      <h1>"Your matches"</h1>
      <p>{wording.aim(listing.details.home)}</p>
    </hgroup>
    <StandingNotice listing={listing}/>
    if listing.standing is :on_board { <Matches offers={@offers else []} swaps={@swaps}/> }
  } else {
    if @is_staff {
      <div class="alert notice">
        <p>"You're signed in for the office."</p>
        <a class="button" href="/office">"Go to the office's desk"</a>
      </div>
    }
    <Invitation/>
  }
}

data Match { offer: Offer, costs: Costs }

// The cheapest for this member comes first.
fn matches_in(offers: [Offer]) -> List<Match> {
  var matches = List<Match>()
  for offer in offers {
    if offer.prospect is :matches(costs) { matches.push(Match { offer, costs }) }
  }

  matches.sorted_by(found => (found.costs.monthly(), found.costs.contribution))
}

view Matches(offers: List<Offer>, swaps: List<ShownSwap>) {
  live matches = matches_in(offers)

  if @matches.is_empty() {
    <div class="empty">
      <p>"Nothing matches yet. You'll get an email when a new listing does."</p>
      if not offers.is_empty() { <a href="/board">"See why the other flats don't"</a> }
    </div>
  }
  <ul class="cards">
    for found in @matches key found.offer.id {
      <MatchCard found={found} proposal={swap_parts.open_proposal(swaps, found.offer.id)}/>
    }
  </ul>
}

view MatchCard(found: Match, proposal: ShownSwap?) {
  live title = flats.title(found.offer.flat)

  <li
    class="card stack match"
    class.my-turn={proposal is some(swap) and swap_parts.is_my_turn(swap)}
  >
    <h2>
      if proposal is some(swap) {
        <a href="/swaps/{swap.id}">{@title}</a>
      } else {
        <a href="/board/{found.offer.id}">{@title}</a>
      }
    </h2>
    <FlatFacts flat={found.offer.flat}/>
    <Outcome costs={found.costs}/>
    <CostBars costs={found.costs}/>
    <p class="match-foot">
      if proposal is some(swap) {
        <StageBadge swap={swap}/>
      } else {
        "See the flat, and propose a swap →"
      }
    </p>
  </li>
}
