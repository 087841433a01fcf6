// Draws a household's monthly costs before and after a swap, to one scale.
import ../../share/costs { Costs }
import ../../share/money { Euros }
import ./wording { euros }

pub view CostsCard(costs: Costs, children: view()) {
  <div class="card stack">
    <p class="eyebrow">"What you'd pay"</p>
    <Outcome costs={costs}/>
    <CostBars costs={costs}/>
    <p>{wording.contribution(costs)}</p>
    if wording.outlook(costs) is some(outlook) { <p class="outlook">{outlook}</p> }
    if wording.rent_warning(costs) is some(warning) { <p class="alert warning">{warning}</p> }
    children()
  </div>
}

pub view Outcome(costs: Costs) {
  <p class="outcome"><b>{euros(costs.monthly())}</b>" a month, {wording.difference(costs)}"</p>
}

pub view CostBars(costs: Costs) {
  // A downsizer's contribution is a part of their new rent, and a grower's comes on top of theirs.
  live own_rent = min(costs.next_rent, costs.monthly())
  live scale = max(costs.current_rent, @own_rent + costs.contribution)

  <div class="cost-bars {costs.side.name}">
    <span>"Today"</span>
    <div class="track" aria-hidden="true">
      <div class="bar today" style.width="{percent(costs.current_rent, @scale)}%"></div>
    </div>
    <b>{euros(costs.current_rent)}</b>
    <span>"After"</span>
    <div class="track" aria-hidden="true">
      <div class="bar rent" style.width="{percent(@own_rent, @scale)}%"></div>
      if costs.contribution > 0 {
        <div class="bar contribution" style.width="{percent(costs.contribution, @scale)}%"></div>
      }
    </div>
    <b>{euros(costs.monthly())}</b>
    <p class="sum">
      <span class="key rent">"{euros(costs.next_rent)} rent"</span>
      if costs.contribution > 0 {
        sign = if costs.side is :downsizer { "−" } else { "+" }
        <span class="key contribution">"{sign} {euros(costs.contribution)} contribution"</span>
      }
    </p>
  </div>
}

// Rents are never zero, so nor is `whole`.
fn percent(part: Euros, whole: Euros) -> Int { part.units * 100 / whole.units }
