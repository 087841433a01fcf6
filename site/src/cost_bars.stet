// Draws a household's monthly costs before and after a swap, to one scale.
import ../../share/money { Euros }
import ./bills { Bill }
import ./sentences
import ./wording { euros }

pub view CostsCard(bill: Bill, children: view()) {
  <div class="card stack">
    <p class="eyebrow">"What you'd pay"</p>
    <Outcome bill={bill}/>
    <CostBars bill={bill}/>
    <p>{sentences.leaving_out(sentences.who_pays(bill.costs), bill.carry_overs)}</p>
    if sentences.outlook(bill) is some(outlook) { <p class="outlook">{outlook}</p> }
    if sentences.rise_warning(bill) is some(warning) { <p class="alert warning">{warning}</p> }
    children()
  </div>
}

pub view Outcome(bill: Bill) {
  <div class="stack">
    <p class="outcome"><b>{euros(bill.after())}</b>" {sentences.difference(bill)}"</p>
    if sentences.sums_with_carry_overs(bill) is some(sums) { <p class="in-all">{sums}</p> }
    if sentences.shortfall_warning(bill) is some(warning) {
      <p class="alert warning in-all">{warning}</p>
    }
  </div>
}

pub view CostBars(bill: Bill) {
  live costs = bill.costs
  live owed = bill.still_owed()

  // A downsizer's contribution is a part of their new rent, and a grower's comes on top of theirs.
  live own_rent = min(@costs.next_rent, @costs.monthly())
  live scale = max(bill.today(), @own_rent + @owed + @costs.contribution)

  <div class="cost-bars {@costs.side.name}">
    <span>"Today"</span>
    <div class="track" aria-hidden="true">
      // A rent can have fallen below the contribution that's paid towards it.
      <div class="bar today" style.width="{percent(max(bill.today(), 0), @scale)}%"></div>
    </div>
    <b>{euros(bill.today())}</b>
    <span>"After"</span>
    <div class="track" aria-hidden="true">
      <div class="bar rent" style.width="{percent(@own_rent, @scale)}%"></div>
      if @owed > 0 {
        <div class="bar owed" style.width="{percent(@owed, @scale)}%"></div>
      }
      if @costs.contribution > 0 {
        <div class="bar contribution" style.width="{percent(@costs.contribution, @scale)}%"></div>
      }
    </div>
    <b>{euros(bill.after())}</b>
    <p class="sum">
      <span class="key rent">"{euros(@costs.next_rent)} rent"</span>
      if @owed > 0 { <span class="key owed">"+ {euros(@owed)} still owed"</span> }
      if @costs.contribution > 0 {
        sign = if @costs.side is :downsizer { "−" } else { "+" }
        <span class="key contribution">"{sign} {euros(@costs.contribution)} contribution"</span>
      }
    </p>
  </div>
}

// Rents are never zero, so nor is `whole`.
fn percent(part: Euros, whole: Euros) -> Int { part.units * 100 / whole.units }
