// The first screen after signing in, which has a member's matches.
import ../../share/costs { Costs }
import ../../src/account
import ../../src/board { Offer }
import ../../src/listings
import ./cost_bars { CostBars }
import ./flats { FlatFacts }
import ./layout { Shell }
import ./listing_screen { Invitation, StandingNotice }
import ./wording

view HomeScreen() at "/" in Shell {
  live mine = await Server.listings.mine()
  live offers = await Server.board.list()
  live is_staff = await Server.account.is_staff()

  if @mine is some(listing) {
    <title>"Your matches"</title>
    <hgroup>
      <h1>"Your matches"</h1>
      <p>{wording.aim(listing.details.home)}</p>
    </hgroup>
    <StandingNotice listing={listing}/>
    if listing.standing is :on_board { <Matches offers={@offers else []}/> }
  } else {
    if @is_staff {
      <div class="alert notice">
        <p>"You're signed in for the office."</p>
        <a class="button" href="/office">"Go to the office's desk"</a>
      </div>
    }
    <Invitation/>
  }
}

data Match { offer: Offer, costs: Costs }

// The cheapest for this member comes first.
view Matches(offers: List<Offer>) {
  live matches = offers
    .filter_map(offer => if offer.prospect is :matches(costs) {
      Match { offer, costs }
    } else {
      none
    })
    .sorted_by(found => (found.costs.monthly(), found.costs.contribution))

  if @matches.is_empty() {
    <div class="empty">
      <p>"Nothing matches yet. You'll get an email when a new listing does."</p>
      if not offers.is_empty() { <a href="/board">"See why the other flats don't"</a> }
    </div>
  }
  <ul class="cards">
    for found in @matches key found.offer.id {
      <MatchCard offer={found.offer} costs={found.costs}/>
    }
  </ul>
}

view MatchCard(offer: Offer, costs: Costs) {
  <li class="card stack match">
    <h2><a href="/board/{offer.id}">{flats.title(offer.flat)}</a></h2>
    <FlatFacts flat={offer.flat}/>
    <p class="outcome">
      <b>{wording.euros(costs.monthly())}</b>" a month, {wording.difference(costs)}"
    </p>
    <CostBars costs={costs}/>
  </li>
}
