// The listings, as the office sees them.
import calls
import fields
import locale
import extra/data_table { DataTable }
import widgets/dialog
import widgets/relative_time { RelativeTime }
import widgets/toasts
import ../../src/checks { ListedEntry }
import ../../src/people { Person }
import ./flats { FlatDescription, FlatFacts }
import ./reason_dialog { ReasonDialog }
import ./wording { euros }

pub view ListingToCheck(listed: ListedEntry) {
  live entry = listed.entry
  live decision = calls.deciding_on(@entry)

  <li class="card stack">
    <hgroup>
      <h3>"{@entry.name}, flat {@entry.flat_number}"</h3>
      <p>"{@entry.email} · " <RelativeTime at={listed.sent_at} is_past={true}/></p>
    </hgroup>
    <p>"{flats.title(@entry.flat)}. Wants {wording.direction(@entry.side)}."</p>
    <FlatFacts flat={@entry.flat}/>
    <FlatDescription flat={@entry.flat}/>
    <dl class="figures">
      <div><dt>"Current rent"</dt><dd>{euros(@entry.current_rent)}</dd></div>
      <div><dt>"Rent for a new occupant"</dt><dd>{euros(@entry.flat.new_rent)}</dd></div>
    </dl>
    if listed.is_own {
      <p class="muted">"This is your own, so a colleague has to check it."</p>
    } else {
      <div class="row">
        <button
          class="primary"
          aria-label="Put {@entry.name}'s flat on the board"
          on.click={
            await Server.checks.confirm(@decision.seen)
            toasts.show("The listing is on the board.", kind: :success)
          }
        >
          "Put on the board"
        </button>
        <SendBack listed={listed}/>
      </div>
    }
  </li>
}

view SendBack(listed: ListedEntry, ...button) {
  live decision = calls.deciding_on(listed.entry)
  live title = "Send back {listed.entry.name}'s listing"
  var is_asking = false

  <button aria-label={@title} on.click={@is_asking = true} ...>"Send back"</button>
  if @is_asking {
    <ReasonDialog
      title={@title}
      accept="Send it back"
      on.send={await Server.checks.send_back(@decision.seen, value)}
      on.close={@is_asking = false}
    />
  }
}

view DeleteListing(listed: ListedEntry) {
  live decision = calls.deciding_on(listed.entry)
  live title = "Delete {listed.entry.name}'s listing"

  fn delete() {
    detail = "Their address and phone number are deleted with it, for good. Their past swaps stay."
    if await dialog.confirm(
      "{@title}?",
      detail: detail,
      accept: "Delete it",
      is_destructive: true,
    ) {
      await Server.checks.delete(@decision.seen)
    }
  }

  <button class="small" aria-label={@title} on.click={await delete()}>"Delete"</button>
}

data Row { listed: ListedEntry, is_disabled: Bool, district: Text, wants: Text, status: Text }

Row is fields.Fields

const columns = [
  data_table.column("listed.entry.name", "Member", also_shows: ["listed.entry.email"]),
  data_table.column("listed.entry.flat_number", "Flat"),
  data_table.column("district", "District", filter: true, cell_class: "wrap"),
  data_table.column("listed.entry.flat.rooms", "Rooms"),
  data_table.column("listed.entry.current_rent", "Rent"),
  data_table.column("listed.entry.flat.new_rent", "New rent"),
  data_table.column("wants", "Wants", filter: true),
  data_table.column("status", "Status", filter: true),
  data_table.actions_column("Changes", width: 120),
]

fn row_for(listed: ListedEntry, is_disabled: Bool) -> Row {
  status = if listed.is_in_agreed_swap {
    "In a swap"
  } else if is_disabled {
    "Account disabled"
  } else {
    listed.entry.standing.title
  }

  Row {
    listed,
    is_disabled,
    district: listed.entry.flat.district.title,
    wants: wording.direction(listed.entry.side),
    status,
  }
}

fn disabled_ids(everyone: [Person]) -> Set<Text> {
  Set.of(everyone.filter(person => person.is_disabled).map(person => person.id))
}

pub view ListingsTable(entries: List<ListedEntry>) {
  live everyone = Server.people.list()
  live disabled = disabled_ids(@everyone else [])
  live rows = entries.map(listed => row_for(listed, @disabled.has(listed.entry.id)))
  live table =
    data_table.table(@rows, row => row.listed.entry.id, columns, default_sort: "listed.entry.name")

  <DataTable table={@table} label="Listings" empty="Nobody has listed a flat yet.">
    view cell(row, field) {
      entry = row.listed.entry
      match field {
        "listed.entry.name" => <div>{entry.name}<small class="under">{entry.email}</small></div>
        "listed.entry.flat_number" => "{entry.flat_number}"
        "listed.entry.flat.rooms" => "{locale.number(entry.flat.rooms)}"
        "listed.entry.current_rent" => "{euros(entry.current_rent)}"
        "listed.entry.flat.new_rent" => "{euros(entry.flat.new_rent)}"
        "actions" => if not (row.listed.is_own or row.listed.is_in_agreed_swap) {
          if row.is_disabled {
            <DeleteListing listed={row.listed}/>
          } else if entry.standing.is_checked {
            <SendBack listed={row.listed} class="small"/>
          }
        }
        else => "{@table.cell_text(row, field)}"
      }
    }
  </DataTable>
}
