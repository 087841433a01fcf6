// One flat on the board.
import calls
import router
import ../../src/board { Offer }
import ../../src/carry_overs
import ../../src/listings
import ../../src/proposals
import ../../src/swaps { ShownSwap }
import ./bills { Bill }
import ./cost_bars { CostsCard }
import ./flats { FlatDescription, FlatFacts }
import ./layout { Shell }
import ./swap_parts
import ./wording { euros }
import ./yes_dialog

view OfferScreen(id: Text) at "/board/{id}" in Shell {
  live offer = await Server.board.one(id)
  live mine = await Server.listings.mine()
  live carry_overs = await Server.carry_overs.mine()
  live swaps = await Server.swaps.mine()
  live is_on_board =
    @mine is some(listing) and listing.standing is :on_board and not listing.is_in_agreed_swap

  <title>{flats.title(@offer.flat)}</title>
  <hgroup>
    <h1>{flats.title(@offer.flat)}</h1>
    <p>"This household wants {wording.direction(@offer.side)}."</p>
  </hgroup>
  <div class="pair">
    <div class="card stack">
      <p class="eyebrow">"The flat"</p>
      <FlatFacts flat={@offer.flat}/>
      <FlatDescription flat={@offer.flat}/>
      <dl class="figures">
        <div><dt>"Rent for a new occupant"</dt><dd>{euros(@offer.flat.new_rent)}</dd></div>
        <swap_parts.HiddenAddress/>
      </dl>
    </div>
    match @offer.prospect {
      :matches(costs) => <Deal
        offer={@offer}
        bill={bills.of_match(costs, @mine, @carry_overs)}
        open={swap_parts.open_proposal(@swaps, id)}
        may_propose={@is_on_board}
      />
      :unknown => {}
      else => <div class="card stack">
        <p class="eyebrow">"Not a match"</p>
        <p>"{wording.prospect(@offer.prospect)}."</p>
        <p><a href="/listing/edit">"Change what you're looking for"</a></p>
      </div>
    }
  </div>
}

view Deal(offer: Offer, bill: Bill, open: ShownSwap?, may_propose: Bool) {
  live decision = calls.deciding_on(offer)

  fn propose() {
    what_follows = "If they agree too, you'll see each other's names and addresses, and the office is asked to approve."
    if await yes_dialog.says_yes(bill, what_follows) {
      id = await Server.proposals.propose(@decision.seen)
      router.push("/swaps/{id}")
    }
  }

  <CostsCard bill={bill}>
    if open is some(swap) {
      <p><a class="button" href="/swaps/{swap.id}">"Go to the proposal"</a></p>
    } else if may_propose {
      <p><button class="primary" on.click={await propose()}>"Propose this swap"</button></p>
    } else {
      <p class="muted">"You can propose a swap only while your own flat is on the board."</p>
    }
  </CostsCard>
}
