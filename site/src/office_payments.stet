// Who pays whom in one month, as the office lists it.
import browser
import fields
import icons { Icon }
import time
import extra/data_table { DataTable }
import ../../share/months
import ../../src/payments { MonthlyList, Payment }
import ./month_fields { MonthFields }
import ./wording { euros }

data Row { payment: Payment }

Row is fields.Fields

const columns = [
  data_table.column("payment.payer.name", "Payer"),
  data_table.column("payment.payer.flat_number", "Payer's flat"),
  data_table.column("payment.receiver.name", "Receiver"),
  data_table.column("payment.receiver.flat_number", "Receiver's flat"),
  data_table.column("payment.amount", "Amount"),
  data_table.column("payment.last_month", "Last month", sortable: false, searchable: false),
]

// `month` is none for the current one.
pub view PaymentsList(edit month: time.YearMonth?, today: time.Date) {
  live shown = Server.payments.list(@month)

  fn show(year: time.Year, month: time.Month) { @month = time.YearMonth { year, month } }

  <form class="row month-choice" on.submit={show(form)}>
    <MonthFields label="Month" preset={@month else today.year_month()}/>
    <button>"Show"</button>
  </form>
  if @shown is some(list) { <PaymentsTable list={list} key={list.month}/> }
}

view PaymentsTable(list: MonthlyList) {
  live rows = list.rows.map(payment => Row { payment })
  live table = data_table.table(@rows, row => row.payment.id, columns)

  fn download() {
    month = list.month
    text = await Server.payments.sheet(month)
    Files.download(File([text], "payments-{month}.csv"))
  }

  <header class="row">
    <hgroup>
      <h2>{wording.month(months.of(list.month))}</h2>
      <p>"{list.rows.size.with_noun("payment", "payments")}, {euros(list.total)} in all"</p>
    </hgroup>
    <button class="end" on.click={await download()}>
      <Icon name={icons.download}/>"Download as CSV"
    </button>
  </header>
  <DataTable table={@table} label="Payments" empty="Nobody pays a contribution in this month.">
    view cell(row, field) {
      payment = row.payment
      match field {
        "payment.payer.name" => <a class="row-link" href="/office/swaps/{payment.id}">
          {payment.payer.name}
        </a>
        "payment.payer.flat_number" => "{payment.payer.flat_number}"
        "payment.receiver.flat_number" => "{payment.receiver.flat_number}"
        "payment.amount" => "{euros(payment.amount)}"
        "payment.last_month" => "{wording.last_month(payment.last_month)}"
        else => "{@table.cell_text(row, field)}"
      }
    }
  </DataTable>
}
