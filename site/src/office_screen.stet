// The office's desk. For anyone else the queries are refused, and they get the error page.
import widgets/tabs
import ../../src/checks { ListedEntry }
import ./layout { Shell }
import ./office_listings { ListingsTable, ListingToCheck }

table Section | title: Str {
  to_do       | "To do"
  listings    | "Listings"
}

view OfficeScreen(edit show: Section = :to_do) at "/office" in Shell {
  live entries = await Server.checks.list()

  <title>"Office"</title>
  <h1>"Office"</h1>
  <tabs.Tabs
    id="office"
    aria-label="Office"
    items={Section.all}
    selected={@show}
    on.select={@show = value}
  >
    view label(section) { {section.title} }
  </tabs.Tabs>
  <tabs.Panel id="office" class="stack">
    match @show {
      :to_do => <ToDo entries={@entries}/>
      :listings => <ListingsTable entries={@entries}/>
    }
  </tabs.Panel>
}

view ToDo(entries: List<ListedEntry>) {
  live unchecked = entries.filter(listed => listed.entry.standing is :unchecked)

  <hgroup>
    <h2>"Listings to check"</h2>
    <p>
      "Anyone can make an account, so compare the name, the email address and the flat with your register."
    </p>
  </hgroup>
  if @unchecked.is_empty() { <p class="empty">"No listing is waiting."</p> }
  <ul class="cards">
    for listed in @unchecked key listed.entry.id { <ListingToCheck listed={listed}/> }
  </ul>
}
