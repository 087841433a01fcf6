// The months of a swap's contribution, as both households and the office see them.
import ../../share/money { Euros }
import ../../share/months { Span, Years }
import ../../src/swaps { ShownSwap }
import ./end_early { EndEarly }
import ./wording { euros }

pub view Payments(swap: ShownSwap) {
  schedule = swap.schedule else return

  <section class="payments">
    <header>
      <h2>"Payments"</h2>
      if swap.viewpoint is :office and swap.stage is :completed {
        <EndEarly id={swap.id} span={schedule.actual} monthly={swap.contribution}/>
      }
    </header>
    <div class="pair">
      <div class="card stack agreed">
        <p class="eyebrow">"As agreed"</p>
        <p>{amount_and_term(swap.contribution, swap.years)}</p>
        <Months span={schedule.agreed} monthly={swap.contribution}/>
      </div>
      if schedule.has_ended_early() {
        <div class="card stack actual">
          <p class="eyebrow">"Ended early"</p>
          if schedule.office_reason is some(reason) {
            <p class="typed">"The office's reason: {reason}"</p>
          }
          if schedule.has_receiver_moved {
            <p>
              "{swap.downsizer.identity?.name else "The receiver"} has moved again, which ends the contribution."
            </p>
          }
          <Months span={schedule.actual} monthly={swap.contribution}/>
        </div>
      }
    </div>
  </section>
}

fn amount_and_term(monthly: Euros, years: Years?) -> Text {
  count = years else return "{euros(monthly)} a month, with no end."
  "{euros(monthly)} a month for {wording.years(count)}."
}

view Months(span: Span, monthly: Euros) {
  <dl class="figures">
    if span.payment_count() == 0 {
      <div><dt>"Months"</dt><dd>"Nothing is paid"</dd></div>
    } else {
      <div><dt>"First month"</dt><dd>{wording.month(span.first)}</dd></div>
      <div><dt>"Last month"</dt><dd>{wording.last_month(span.last)}</dd></div>
    }
    if span.payment_count() is some(count) {
      <div><dt>"Number of payments"</dt><dd>"{count}"</dd></div>
      <div><dt>"Total"</dt><dd>{euros(monthly * count)}</dd></div>
    }
  </dl>
}
