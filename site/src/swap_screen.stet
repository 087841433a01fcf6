// One swap, for either of its households or for the office.
import widgets/dialog
import ../../src/carry_overs { CarryOver }
import ../../src/listings { OwnListing }
import ../../src/proposals
import ../../src/swaps { ShownSwap }
import ./bills { Bill }
import ./cost_bars { CostsCard }
import ./flats
import ./layout { Shell }
import ./office_swap { OfficesView }
import ./swap_parts { History, HouseholdCard, Progress, Summary, SwapHeader, sides }
import ./swap_payments { Payments }
import ./yes_dialog

view SwapScreen(id: Text) at "/swaps/{id}" in Shell {
  live swap = await Server.swaps.one(id)
  live mine = await Server.listings.mine()
  live carry_overs = await Server.carry_overs.mine()

  <SwapPage swap={@swap} listing={@mine} carry_overs={@carry_overs}/>
}

// The office's lists link here, so that the menu stays on Office. A view has only one address.
view SwapScreenUnderOffice(id: Text) at "/office/swaps/{id}" in Shell {
  live swap = await Server.swaps.one(id)
  live mine = await Server.listings.mine()
  live carry_overs = await Server.carry_overs.mine()

  <SwapPage swap={@swap} listing={@mine} carry_overs={@carry_overs}/>
}

// What's drawn goes by who is looking, and not by the address.
view SwapPage(swap: ShownSwap, listing: OwnListing?, carry_overs: List<CarryOver>) {
  <title>"Swap"</title>
  if swap.viewpoint is :office {
    <OfficesView swap={swap}/>
  } else {
    <HouseholdsView swap={swap} bill={bills.of_own_swap(swap, listing, carry_overs)}/>
  }
  <History events={swap.history}/>
}

pub view HouseholdsView(swap: ShownSwap, bill: Bill) {
  theirs = sides(swap).1

  <SwapHeader title="Your swap for {flats.title(theirs.flat)}" swap={swap}/>
  <Progress stage={swap.stage}/>
  <NextStep swap={swap} bill={bill}/>
  <div class="pair">
    <HouseholdCard heading="Their flat" household={theirs} stage={swap.stage}/>
    <CostsCard bill={bill}/>
  </div>
  <Payments swap={swap}/>
}

view NextStep(swap: ShownSwap, bill: Bill) {
  <div class="alert notice">
    match swap.stage {
      :proposed if swap.viewpoint is :asked => <Answer swap={swap} bill={bill}/>
      :proposed => {
        <p>"You've agreed to the figure. You'll get an email when the other household answers."</p>
        <button on.click={await Server.proposals.say_no(swap.id)}>"Withdraw"</button>
      }
      :agreed => {
        <p>
          <b>"You've both agreed."</b>
          " Get in touch and see each other's flats. Either of you can step back until the office approves."
        </p>
        <button on.click={await call_off(swap.id)}>"Call it off"</button>
      }
      else => <Summary swap={swap}/>
    }
  </div>
}

view Answer(swap: ShownSwap, bill: Bill) {
  <p><b>"This household would like to swap with you."</b>" They've agreed to the figure below."</p>
  <div class="row">
    <button on.click={await Server.proposals.say_no(swap.id)}>"No, thank you"</button>
    <button class="primary" on.click={await accept(swap.id, bill)}>"Agree"</button>
  </div>
}

fn accept(id: Text, bill: Bill) {
  what_follows = "You'll see each other's names and addresses, both flats leave the board, and the office is asked to approve."
  if await yes_dialog.says_yes(bill, what_follows) { await Server.proposals.accept(id) }
}

fn call_off(id: Text) {
  detail = "Both flats go back on the board, and the addresses are hidden again."
  if await dialog.confirm(
    "Call this swap off?",
    detail: detail,
    accept: "Yes, call it off",
    decline: "Keep it",
    is_destructive: true,
  ) {
    await Server.proposals.call_off(id)
  }
}

view SwapsScreen() at "/swaps" in Shell {
  live swaps = await Server.swaps.mine()
  live mine = await Server.listings.mine()
  live carry_overs = await Server.carry_overs.mine()
  live open = @swaps.filter(swap_parts.is_open)
  live over = @swaps.filter(swap => not swap_parts.is_open(swap))

  <title>"My swaps"</title>
  <h1>"My swaps"</h1>
  if @open.is_empty() {
    <p class="empty">"No swap is under way. Those that you propose or are offered will be here."</p>
  } else {
    <SwapLines swaps={@open} listing={@mine} carry_overs={@carry_overs}/>
  }
  if not @over.is_empty() {
    <h2>"Earlier"</h2>
    <SwapLines swaps={@over} listing={@mine} carry_overs={@carry_overs}/>
  }
}

view SwapLines(swaps: List<ShownSwap>, listing: OwnListing?, carry_overs: List<CarryOver>) {
  <ul class="list card swap-lines">
    for swap in swaps {
      <swap_parts.SwapLine swap={swap} bill={bills.of_own_swap(swap, listing, carry_overs)}/>
    }
  </ul>
}
