// The months of a swap's contribution, as both households and the office see them.
import ../../share/money { Euros }
import ../../share/months { Span, Years }
import ../../src/swaps { ShownSwap }
import ./wording { euros }

pub view Payments(swap: ShownSwap) {
  agreed = swap.months else return

  <section class="payments stack">
    <h2>"Payments"</h2>
    <div class="pair">
      <div class="card stack agreed">
        <p class="eyebrow">"As agreed"</p>
        <p>{agreement(swap.contribution, swap.years)}</p>
        <Months span={agreed} monthly={swap.contribution}/>
      </div>
    </div>
  </section>
}

fn agreement(monthly: Euros, years: Years?) -> Text {
  count = years else return "{euros(monthly)} a month, with no end."
  "{euros(monthly)} a month for {wording.years(count)}."
}

view Months(span: Span, monthly: Euros) {
  <dl class="figures">
    <div><dt>"First month"</dt><dd>{wording.month(span.first)}</dd></div>
    <div><dt>"Last month"</dt><dd>{wording.last_month(span.last)}</dd></div>
    if span.payment_count() is some(count) {
      <div><dt>"Number of payments"</dt><dd>"{count}"</dd></div>
      <div><dt>"Total"</dt><dd>{euros(monthly * count)}</dd></div>
    }
  </dl>
}
