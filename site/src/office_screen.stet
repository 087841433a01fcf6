// The office's desk. For anyone else the queries are refused, and they get the error page.
import time
import widgets/tabs
import ../../share/costs { Side }
import ../../src/checks { ListedEntry }
import ../../src/exchanges
import ../../src/swaps { ShownSwap }
import ./layout { Shell }
import ./office_listings { ListingsTable, ListingToCheck }
import ./office_payments { PaymentsList }
import ./office_swaps { SwapsTable, SwapsToDo }

table Section | title: Str {
  to_do       | "To do"
  listings    | "Listings"
  swaps       | "Swaps"
  payments    | "Payments"
}

view OfficeScreen(
  edit show: Section = :to_do,
  edit month: time.YearMonth? = none,
) at "/office" in Shell {
  live entries = await Server.checks.list()
  live swaps = await Server.exchanges.list()
  live today = await Server.exchanges.today()

  <title>"Office"</title>
  <h1>"Office"</h1>
  <dl class="stats">
    <div><dt>"Want less space"</dt><dd>"{looking(@entries, :downsizer)}"</dd></div>
    <div><dt>"Want more space"</dt><dd>"{looking(@entries, :grower)}"</dd></div>
    <div><dt>"Swaps under way"</dt><dd>"{@swaps.count(swap => swap.stage.holds_flats)}"</dd></div>
    <div><dt>"Swaps completed"</dt><dd>"{@swaps.count(swap => swap.stage is :completed)}"</dd></div>
  </dl>
  <tabs.Tabs
    id="office"
    aria-label="Office"
    items={Section.all}
    selected={@show}
    on.select={@show = value}
  >
    view label(section) { {section.title} }
  </tabs.Tabs>
  <tabs.Panel id="office" class="stack">
    match @show {
      :to_do => <ToDo entries={@entries} swaps={@swaps} today={@today}/>
      :listings => <ListingsTable entries={@entries}/>
      :swaps => <SwapsTable swaps={@swaps}/>
      :payments => <PaymentsList month={edit @month} today={@today}/>
    }
  </tabs.Panel>
}

// How many households of one kind are on the board.
fn looking(entries: [ListedEntry], side: Side) -> Int {
  entries.count(
    it => it.entry.side == side and it.entry.standing is :on_board and not it.is_in_agreed_swap
  )
}

view ToDo(entries: List<ListedEntry>, swaps: List<ShownSwap>, today: time.Date) {
  live unchecked = entries.filter(listed => listed.entry.standing is :unchecked)
  live agreed = swaps.filter(swap => swap.stage is :agreed).reversed()
  live due = swaps.filter(swap => swap.stage.is_handover_due(swap.moving_day, today)).reversed()

  if @unchecked.is_empty() and @agreed.is_empty() and @due.is_empty() {
    <p class="empty">"Nothing is waiting for the office."</p>
  }
  <SwapsToDo title="Swaps to approve" swaps={@agreed}/>
  <SwapsToDo title="Handovers to record" swaps={@due}/>
  if not @unchecked.is_empty() {
    <hgroup>
      <h2>"Listings to check"</h2>
      <p>
        "Anyone can make an account, so compare the name, the email address, the flat and its rents with your register."
      </p>
    </hgroup>
    <ul class="cards">
      for listed in @unchecked key listed.entry.id { <ListingToCheck listed={listed}/> }
    </ul>
  }
}
