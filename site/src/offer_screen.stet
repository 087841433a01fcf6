// One flat on the board.
import ../../share/costs { Costs }
import ../../src/board { Offer }
import ./cost_bars { CostBars }
import ./flats { FlatDescription, FlatFacts }
import ./layout { Shell }
import ./wording { euros }

view OfferScreen(id: Text) at "/board/{id}" in Shell {
  live offer = await Server.board.one(id)

  <title>{flats.title(@offer.flat)}</title>
  <hgroup>
    <h1>{flats.title(@offer.flat)}</h1>
    <p>"This household wants {wording.direction(@offer.side)}."</p>
  </hgroup>
  <div class="pair">
    <div class="card stack">
      <p class="eyebrow">"The flat"</p>
      <FlatFacts flat={@offer.flat}/>
      <FlatDescription flat={@offer.flat}/>
      <dl class="figures">
        <div><dt>"Rent for a new occupant"</dt><dd>{euros(@offer.flat.new_rent)}</dd></div>
        <div><dt>"Address"</dt><dd class="muted">"Shown once you both agree"</dd></div>
      </dl>
    </div>
    match @offer.prospect {
      :matches(costs) => <Deal costs={costs}/>
      :unknown => {}
      else => <div class="card stack">
        <p class="eyebrow">"Not a match"</p>
        <p>"{wording.prospect(@offer.prospect)}."</p>
        <p><a href="/listing/edit">"Change what you're looking for"</a></p>
      </div>
    }
  </div>
}

view Deal(costs: Costs) {
  <div class="card stack">
    <p class="eyebrow">"What you'd pay"</p>
    <p class="outcome"><b>{euros(costs.monthly())}</b>" a month, {wording.difference(costs)}"</p>
    <CostBars costs={costs}/>
    <p>{wording.contribution(costs)}</p>
  </div>
}
