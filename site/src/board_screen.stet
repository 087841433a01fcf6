// Every flat on the board, with the reason why each is or isn't a match.
import fields
import locale
import extra/data_table { DataTable, Query }
import ../../share/homes { Flat }
import ../../share/money { Euros }
import ../../src/board { Offer, Prospect }
import ../../src/carry_overs
import ./layout { Shell }
import ./sentences
import ./wording

// A column sorts by its field, so "For you" sorts by `for_you_place`, and shows `for_you_text`.
data Row {
  id: Text,
  flat: Flat,
  district: Text,
  wants: Text,
  for_you_place: Text,
  for_you_text: Text,
  is_match: Bool,
}

// People keep addresses such as /board?sort=fit, so that's still this column's name.
Row is fields.Fields { for_you_place as "fit" }

const columns = [
  data_table.column("district", "District", filter: true),
  data_table.column("flat.rooms", "Rooms"),
  data_table.column("flat.area", "m²"),
  data_table.column("flat.is_step_free", "Step-free", filter: true),
  data_table.column("flat.new_rent", "New rent"),
  data_table.column("wants", "They want", filter: true),
  data_table.column("fit", "For you", searchable: false, also_shows: ["for_you_text"]),
]

fn rows_for(offers: [Offer]) -> List<Row> {
  var places = Map<Text, Int>()
  for place, offer in offers.sorted_by(it => for_you_order(it.prospect)) {
    places[offer.id] = place
  }

  offers
    .sorted_by(it => (opening_order(it.prospect), it.flat.rooms))
    .map(offer => row_for(offer, places.get(offer.id) else panic("each has a place")))
}

fn row_for(offer: Offer, place: Int) -> Row {
  Row {
    id: offer.id,
    flat: offer.flat,
    district: offer.flat.district.title,
    wants: wording.direction(offer.side),
    for_you_place: place.zero_pad(9),  // As a number, it would align the column to the right.
    for_you_text: wording.prospect(offer.prospect),
    is_match: offer.prospect is :matches(_),
  }
}

// Once "For you" is pressed, matches go cheapest first, then the flats over budget nearest first,
// and then the rest by reason.
fn for_you_order(prospect: Prospect) -> (Int, Euros, Text) {
  match prospect {
    :matches(costs) => (0, costs.monthly(), "")
    :short_by(amount) => (1, amount, "")
    else => (2, 0, wording.prospect(prospect))
  }
}

// Until a heading is pressed, matches come first, and then the flats that only money or its years
// are in the way of. Each group goes by its rooms.
table opening_order(prospect: Prospect) -> Int {
  :matches(_)                                  => 0
  :short_by(_) or :blocked(:over_their_budget) => 1
  :blocked(:over_my_years) or :blocked(:over_their_years) => 1
  else                                         => 2
}

view BoardScreen(
  edit search: Text = "",
  edit filter: Text = "",
  edit sort: Text = "",
  edit page: Int = 1,
  edit page_size: Int = 25,
) at "/board" in Shell {
  live offers = await Server.board.list()
  live carry_overs = await Server.carry_overs.mine()
  live rows = rows_for(@offers else [])
  live query = Query {
    search: @search,
    filter: @filter,
    sort: @sort,
    page: @page,
    page_size: @page_size,
  }

  live table = data_table.table(
    @rows,
    row => row.id,
    columns,
    @query,
    on.query: (@search, @filter, @sort, @page, @page_size) = value.parts(),
  )

  <title>"The board"</title>
  <hgroup>
    <h1>"The board"</h1>
    <p>
      "The flats that other members would swap."
      if not @carry_overs.is_empty() {
        " “For you” leaves out {sentences.your_carry_overs(@carry_overs)}, so open a match to see what you'd pay in all."
      }
    </p>
  </hgroup>
  if @offers is none {
    <div class="empty">
      <p>"The board opens once the office has checked your own listing."</p>
      <a href="/listing">"Go to your listing"</a>
    </div>
  } else {
    <DataTable table={@table} label="Flats" empty="No other flat is on the board yet.">
      view cell(row, field) {
        match field {
          "district" => <a class="row-link" href="/board/{row.id}">{row.district}</a>
          "flat.rooms" => "{locale.number(row.flat.rooms)}"
          "flat.is_step_free" => if row.flat.is_step_free { "Yes" } else { "No" }
          "flat.new_rent" => "{wording.euros(row.flat.new_rent)}"
          "fit" => <span class={if row.is_match { "badge success" } else { "muted" }}>
            {row.for_you_text}
          </span>
          else => "{@table.cell_text(row, field)}"
        }
      }
    </DataTable>
  }
}
