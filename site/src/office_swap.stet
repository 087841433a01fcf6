// One swap as the office sees it, with the decisions that are open to it.
import calls
import time
import widgets/dialog
import ../../src/exchanges { Decline, Position }
import ../../src/swaps { Household, ShownSwap }
import ./bills
import ./carry_over_notices { CarryOversForOffice }
import ./cost_bars { CostBars, Outcome }
import ./layout { Field }
import ./reason_dialog { ReasonDialog }
import ./sentences
import ./swap_parts { HouseholdCard, Progress, Summary, SwapHeader }
import ./swap_payments { Payments }
import ./wording { euros }

pub fn name_of(household: Household) -> Text { household.identity?.name else "" }

pub fn title(swap: ShownSwap) -> Text { "{name_of(swap.downsizer)} and {name_of(swap.grower)}" }

pub view OfficesView(swap: ShownSwap) {
  <SwapHeader title={title(swap)} swap={swap}/>
  <Progress stage={swap.stage}/>
  <div class="alert notice">
    <Summary swap={swap}/>
    if swap.stage.holds_flats { <Decisions swap={swap}/> }
    if swap.stage is :declined and swap.history.last() is some(event) {
      <TakeBack decline={Decline { id: swap.id, at: event.at }}/>
    }
  </div>
  if swap.stage.holds_flats { <CarryOversForOffice swap={swap}/> }
  <p class="payment">
    if swap.contribution == 0 {
      "No contribution is needed."
    } else {
      "The contribution is "
      <b>"{euros(swap.contribution)} a month,"</b>
      " from {name_of(swap.grower)} to {name_of(swap.downsizer)}."
    }
  </p>
  if swap.contribution > 0 {
    <p class="outlook">{sentences.term_and_total(swap.contribution, swap.years)}</p>
  }
  <div class="pair">
    <Party heading="Downsizing from" household={swap.downsizer} swap={swap}/>
    <Party heading="Growing out of" household={swap.grower} swap={swap}/>
  </div>
  <Payments swap={swap}/>
}

view Party(heading: Str, household: Household, swap: ShownSwap) {
  <HouseholdCard heading={heading} household={household} stage={swap.stage}>
    if household.costs.map(bills.of_swap_alone) is some(bill) {
      <p class="eyebrow">"Their costs in the other flat"</p>
      <Outcome bill={bill}/>
      <CostBars bill={bill}/>
    }
  </HouseholdCard>
}

type Question = moving_day | reason

view Decisions(swap: ShownSwap) {
  live today = Server.exchanges.today()
  live decision =
    calls.deciding_on(Position { id: swap.id, stage: swap.stage, moving_day: swap.moving_day })
  var asking: Question? = none

  fn record_handover() {
    detail = "This completes the swap, and deletes both listings with their addresses."
    if await dialog.confirm(
      "Have the keys changed hands?",
      detail: detail,
      accept: "Yes, they have",
    ) {
      await Server.exchanges.complete(@decision.seen)
    }
  }

  <div class="row">
    <button on.click={@asking = :reason}>"Decline"</button>
    <button class.primary={swap.stage is :agreed} on.click={@asking = :moving_day}>
      if swap.stage is :agreed { "Approve" } else { "Change the day" }
    </button>
    if @today is some(today) and swap.stage.is_handover_due(swap.moving_day, today) {
      <button class="primary" on.click={await record_handover()}>"Record the handover"</button>
    }
  </div>
  match @asking {
    none => {}
    some(:moving_day) => <MovingDayDialog
      on.send={await Server.exchanges.approve(@decision.seen, value)}
      on.close={@asking = none}
    />
    some(:reason) => <ReasonDialog
      title="Decline this swap"
      accept="Decline it"
      on.send={await Server.exchanges.decline(@decision.seen, value)}
      on.close={@asking = none}
    />
  }
}

view TakeBack(decline: Decline) {
  live is_recent = Server.exchanges.has_recent_decline(decline.id)
  live decision = calls.deciding_on(decline)

  fn take_back() {
    detail = "The swap is agreed again, and waits for the office's approval. Both flats leave the board, and both households are told."
    if await dialog.confirm(
      "Take back this decline?",
      detail: detail,
      accept: "Yes, take it back",
    ) {
      await Server.exchanges.take_back(@decision.seen)
    }
  }

  if @is_recent == true {
    <button on.click={await take_back()}>"Take back the decline"</button>
  }
}

view MovingDayDialog(on.send: time.Date, on.close) {
  fn send(moving_day: time.Date) {
    await on.send(moving_day)
    await on.close()
  }

  <dialog.Dialog aria-label="Moving day" on.close={on.close()}>
    <h2>"When do they move?"</h2>
    <p>"Before you approve, compare both flats and their rents with your register."</p>
    <form on.submit={await send(form)}>
      <Field label="Moving day" name="moving_day" type="date" required autofocus/>
      <footer>
        <button type="button" on.click={on.close()}>"Cancel"</button>
        <button class="primary">"Approve for that day"</button>
      </footer>
    </form>
  </dialog.Dialog>
}
