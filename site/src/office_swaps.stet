// The agreed swaps, as the office lists them.
import fields
import locale
import time
import extra/data_table { DataTable }
import ../../share/money { Euros }
import ../../src/swaps { ShownSwap }
import ./office_swap { name_of }
import ./wording { euros }

pub view SwapsToDo(title: Str, swaps: List<ShownSwap>) {
  if swaps.is_empty() { return }
  <h2>{title}</h2>
  <ul class="list card swap-lines">
    for swap in swaps {
      <li class="swap-line">
        <div>
          <a href="/office/swaps/{swap.id}">{office_swap.title(swap)}</a>
          <small>"{exchange(swap)}, with {contribution(swap)}"</small>
        </div>
        if swap.viewpoint is not :office { <span class="badge">"For a colleague"</span> }
        if swap.moving_day is some(day) { <span class="badge">{locale.date(day)}</span> }
      </li>
    }
  </ul>
}

fn exchange(swap: ShownSwap) -> Text {
  "{wording.rooms(swap.downsizer.flat.rooms)} for {locale.number(swap.grower.flat.rooms)}"
}

fn contribution(swap: ShownSwap) -> Text {
  if swap.contribution == 0 {
    "no contribution"
  } else {
    "a contribution of {euros(swap.contribution)}"
  }
}

data Row {
  id: Text,
  downsizer: Text,
  grower: Text,
  exchange: Text,
  contribution: Euros,
  moving_day: time.Date?,
  status: Text,
}

Row is fields.Fields

const columns = [
  data_table.column("downsizer", "Downsizing"),
  data_table.column("grower", "Growing"),
  data_table.column("exchange", "Exchange"),
  data_table.column("contribution", "Contribution"),
  data_table.column("moving_day", "Moving day"),
  data_table.column("status", "Status", filter: true),
]

pub view SwapsTable(swaps: List<ShownSwap>) {
  live rows = swaps.map(swap => Row {
    id: swap.id,
    downsizer: name_of(swap.downsizer),
    grower: name_of(swap.grower),
    exchange: exchange(swap),
    contribution: swap.contribution,
    moving_day: swap.moving_day,
    status: swap.stage.title,
  })

  live table = data_table.table(@rows, row => row.id, columns)

  <DataTable table={@table} label="Swaps" empty="No two households have agreed yet.">
    view cell(row, field) {
      match field {
        "downsizer" => <a class="row-link" href="/office/swaps/{row.id}">{row.downsizer}</a>
        "contribution" => "{euros(row.contribution)}"
        "moving_day" => if row.moving_day is some(day) { "{locale.date(day)}" }
        else => "{@table.cell_text(row, field)}"
      }
    }
  </DataTable>
}
