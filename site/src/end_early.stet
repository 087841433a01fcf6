// Lets the office end a completed swap's contribution, while there's a later month to drop.
import calls
import time
import widgets/dialog
import ../../share/money { Euros }
import ../../share/months { Span }
import ../../share/stages { Reason }
import ../../src/exchanges
import ../../src/payments { PaidMonths }
import ./month_fields { MonthFields }
import ./wording { euros }

pub view EndEarly(id: Text, span: Span, monthly: Euros) {
  live today = Server.exchanges.today()
  live decision = calls.deciding_on(PaidMonths { id, span })
  var is_asking = false

  fn send(year: time.Year, month: time.Month, reason: Reason) {
    last_month = time.YearMonth { year, month }
    if await dialog.confirm(
      "End the contribution with {wording.month(months.of(last_month))}?",
      detail: "{outcome(span.ending_by(months.of(last_month)), monthly)} Both households are told, and this can't be undone.",
      accept: "Yes, end it",
      is_destructive: true,
    ) {
      await Server.payments.end_early(@decision.seen, last_month, reason)
      @is_asking = false
    }
  }

  current = @today?.year_month() else return

  if span.has_any_from(months.of(current) + 1) {
    <button on.click={@is_asking = true}>"End early"</button>
  }
  if @is_asking {
    <dialog.Dialog aria-label="End early" on.close={@is_asking = false}>
      <h2>"End this contribution early"</h2>
      <p>"That's for when someone has died or left. Both households see the reason."</p>
      // allow(unchecked-edit): it only suggests the current month
      <form on.submit={await send(form)}>
        <div class="row month-choice"><MonthFields label="Last month" preset={current}/></div>
        <label>"Reason" <textarea name="reason" rows="3" required></textarea></label>
        <footer>
          <button type="button" on.click={@is_asking = false}>"Cancel"</button>
          <button class="danger">"End it"</button>
        </footer>
      </form>
    </dialog.Dialog>
  }
}

fn outcome(shortened: Span, monthly: Euros) -> Text {
  count = shortened.payment_count() else panic("it has a last month now")
  if count == 0 { return "Nothing would be paid." }
  "That makes {count.with_noun("payment", "payments")}, {euros(monthly * count)} in all."
}
