// Who pays whom in which month, once their swap is completed. The app moves no money.
import calls { Seen }
import csv
import time
import unicode
import server/backend { Now, Staff, Tx }
import ../share/money { Euros }
import ../share/months { Month, Span }
import ../share/stages { Reason }
import ./access
import ./account
import ./berlin
import ./notices
import ./schedules
import ./state { State }
import ./swap_rows { EarlyEnd, Swap }
import ./swaps { Identity }

// ## The office's list

// `id` is the swap's. Each flat number is the one that its household last moved into.
pub data Payment {
  key id: Text,
  payer: Identity,
  receiver: Identity,
  amount: Euros,
  last_month: Month?,
}

pub data MonthlyList { month: time.YearMonth, rows: List<Payment>, total: Euros }

// With no month, this lists the current one.
export query list(staff: Staff, db: State, now: Now, chosen: time.YearMonth?) -> MonthlyList {
  month = chosen else berlin.month(now)
  rows = due_in(db, staff, months.of(month))
  MonthlyList { month, rows, total: rows.sum(row => row.amount) }
}

// The same rows, as the text of a CSV file.
export query sheet(staff: Staff, db: State, month: time.YearMonth) -> Text {
  as_csv(due_in(db, staff, months.of(month)))
}

pub fn due_in(db: State, staff: Staff, month: Month) -> List<Payment> {
  access.agreed_swaps(db, staff)
    .filter_map(((id, swap)) => payment_in(db, id, swap, month))
    .sorted_by(row => (row.payer.flat_number, row.receiver.flat_number))
}

pub fn payment_in(db: State, id: Str, swap: Swap, month: Month) -> Payment? {
  if swap.stage is not :completed { return none }
  span = try schedules.of(db, id, swap)?.actual
  if not span.has(month) { return none }
  Payment {
    id,
    payer: resident(db, swap.terms.grower.member_id),
    receiver: resident(db, swap.terms.downsizer.member_id),
    amount: swap.terms.contribution,
    last_month: span.last,
  }
}

fn resident(db: State, member_id: Str) -> Identity {
  (_, move) = db.last_move(member_id) else panic("they've completed a swap")
  Identity {
    name: account.name_of(db, member_id),
    flat_number: move.terms.partner_of(member_id).home.flat_number,
  }
}

// `for_people` keeps a spreadsheet from running a name as a formula. It doesn't look past leading
// spaces, which an import may drop. The mark at the start has Excel read umlauts rightly.
fn as_csv(rows: [Payment]) -> Text {
  var writer = csv.Writer.for_people(',', [:words, :words, :words, :words])
  writer.write_row([
    "Payer", "Payer's flat", "Receiver", "Receiver's flat", "Amount in euros", "Last month",
  ])
  for row in rows {
    writer.write_row([
      unicode.trim(row.payer.name),
      "{row.payer.flat_number}",
      unicode.trim(row.receiver.name),
      "{row.receiver.flat_number}",
      "{row.amount}",
      row.last_month.map(as_digits) else "No end",
    ])
  }

  "\u{feff}{writer.take_text()}"
}

fn as_digits(month: Month) -> Text {
  "{months.year(month)}-{months.number_in_year(month).zero_pad(2)}"
}

// ## Ending early

// All that could have changed since a completed swap was shown.
pub data PaidMonths { key id: Text, span: Span }

// For when someone has died or left.
export mutation end_early(
  _: Staff,
  edit db: State,
  edit tx: Tx,
  seen: Seen<PaidMonths>,
  last_month: time.YearMonth,
  reason: Reason,
) {
  id = seen.value.id
  swap = access.swap_to_decide(db, tx, id)
  if swap.stage is not :completed { fail calls.invalid("This swap has to be completed first.") }
  span =
    schedules.of(db, id, swap)?.actual else fail calls.invalid("This swap has no contribution.")
  seen.check_unchanged(PaidMonths { id, span })
  if months.of(last_month) < months.of(berlin.month(tx.now)) {
    fail calls.invalid("That month is already over.", field: "month")
  }

  if not span.has_any_from(months.of(last_month) + 1) {
    fail calls.invalid("Choose a month that's earlier than the last month so far.", field: "month")
  }

  db.early_ends.put(id, EarlyEnd { last_month, reason })
  notices.tell(edit tx, swap.terms.downsizer.member_id, :contribution_ends(id))
  notices.tell(edit tx, swap.terms.grower.member_id, :contribution_ends(id))
}
