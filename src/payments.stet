// Who pays whom in which month, once their swap is completed. The app moves no money.
import calls { Seen }
import csv
import time
import unicode
import server/backend { Now, Staff, Tx }
import ../share/money { Euros }
import ../share/months { Month, Span }
import ../share/stages { Reason }
import ./access
import ./account
import ./berlin
import ./list_lemmas
import ./notices
import ./schedules
import ./state { State }
import ./swap_rows { EarlyEnd, Swap }
import ./swaps { Identity }

// ## The office's list

// `id` is the swap's. Each flat number is the one that its household last moved into.
pub data Payment {
  key id: Text,
  payer: Identity,
  receiver: Identity,
  amount: Euros,
  last_month: Month?,
}

pub data MonthlyList { month: time.YearMonth, rows: List<Payment>, total: Euros }

// With no month, this lists the current one.
export query list(staff: Staff, db: State, now: Now, chosen: time.YearMonth?) -> MonthlyList {
  claim if succeeds { lists_rightly(db, result.rows, months.of(result.month)) }
  claim if succeeds and chosen is some(asked_for) { result.month == asked_for }

  month = chosen else berlin.month(now)
  rows = due_in(db, staff, months.of(month))
  MonthlyList { month, rows, total: rows.sum(row => row.amount) }
}

// The same rows, as the text of a CSV file.
export query sheet(staff: Staff, db: State, month: time.YearMonth) -> Text {
  as_csv(due_in(db, staff, months.of(month)))
}

// Just the completed swaps with a payment in the month are listed, each once and as it was agreed.
spec fn lists_rightly(db: State, rows: [Payment], month: Month) -> Bool {
  (every id: Text {
    rows.count(row => row.id == id) == if is_paid(db, id, month) { 1 } else { 0 }
  }) and every row in rows { is_as_agreed(db, row) }
}

spec fn is_paid(db: State, id: Text, month: Month) -> Bool {
  db.swaps.row(id) is some(swap)
    and swap.stage is :completed
    and schedules.is_due(db, id, swap, month)
}

spec fn is_as_agreed(db: State, row: Payment) -> Bool {
  db.swaps.row(row.id) is some(swap)
    and row.amount == swap.terms.contribution
    and row.payer.name == account.name_of(db, swap.terms.grower.member_id)
    and row.receiver.name == account.name_of(db, swap.terms.downsizer.member_id)
}

pub fn due_in(db: State, staff: Staff, month: Month) -> List<Payment> {
  claim lists_rightly(db, result, month)

  swaps = access.agreed_swaps(db, staff)

  // A proof knows that each of `map`'s calls returned, which it doesn't of `filter_map`'s.
  found = swaps.map(((id, swap)) => payment_in(db, id, swap, month))
  prove every id: Text {
    if is_paid(db, id, month) { swaps.any(row => row.0 == id) }
  }

  prove every i in 0..swaps.size {
    (found[i] is not none) == is_paid(db, swaps[i].0, month)
      and if found[i] is some(row) { row.id == swaps[i].0 and is_as_agreed(db, row) }
  }

  rows = found.filter_map(it => it)
  prove every id: Text { rows.any(row => row.id == id) == is_paid(db, id, month) }

  // No swap comes twice, since the walk gives each id once.
  proof list_lemmas.filter_keeps_order(
    db.swaps.all().reversed().to_list(),
    ((_, swap)) => swap.stage.was_agreed,
    (x, y) => x.0 > y.0,
  )
  prove swaps.strictly_sorted((x, y) => x.0 > y.0)
  prove every id: Text { rows.count(row => row.id == id) <= 1 } by { comes_once(found, id) }
  rows.sorted_by(row => (row.payer.flat_number, row.receiver.flat_number))
}

proof fn comes_once(found: [Payment?], id: Text) {
  require every j in 0..found.size {
    every i in 0..j { found[i]?.id != id or found[j]?.id != id }
  }

  claim found.filter_map(it => it).count(row => row.id == id) == Int(found.any(it => it?.id == id))

  if found.size > 0 { comes_once(found[..found.size - 1], id) }
}

pub fn payment_in(db: State, id: Str, swap: Swap, month: Month) -> Payment? {
  claim (result is not none) == (swap.stage is :completed and schedules.is_due(db, id, swap, month))
  claim if result is some(row) { row.id == id }

  if swap.stage is not :completed { return none }
  span = try schedules.of(db, id, swap)?.actual
  if not span.has(month) { return none }
  Payment {
    id,
    payer: resident(db, swap.terms.grower.member_id),
    receiver: resident(db, swap.terms.downsizer.member_id),
    amount: swap.terms.contribution,
    last_month: span.last,
  }
}

pub fn resident(db: State, member_id: Str) -> Identity {
  (_, move) = db.last_move(member_id) else panic("they've completed a swap")
  Identity {
    name: account.name_of(db, member_id),
    flat_number: move.terms.partner_of(member_id).home.flat_number,
  }
}

// `for_people` keeps a spreadsheet from running a name as a formula. It doesn't look past leading
// spaces, which an import may drop. The mark at the start has Excel read umlauts rightly.
fn as_csv(rows: [Payment]) -> Text {
  var writer = csv.Writer.for_people(',', [:words, :words, :words, :words])
  writer.write_row([
    "Payer", "Payer's flat", "Receiver", "Receiver's flat", "Amount in euros", "Last month",
  ])
  for row in rows {
    writer.write_row([
      unicode.trim(row.payer.name),
      "{row.payer.flat_number}",
      unicode.trim(row.receiver.name),
      "{row.receiver.flat_number}",
      "{row.amount}",
      row.last_month.map(as_digits) else "No end",
    ])
  }

  "\u{feff}{writer.take_text()}"
}

fn as_digits(month: Month) -> Text {
  "{months.year(month)}-{months.number_in_year(month).zero_pad(2)}"
}

// ## Ending early

// All that could have changed since a completed swap was shown.
pub data PaidMonths { key id: Text, span: Span }

// For when someone has died or left.
export mutation end_early(
  _: Staff,
  edit db: State,
  edit tx: Tx,
  seen: Seen<PaidMonths>,
  last_month: time.YearMonth,
  reason: Reason,
) {
  // It drops just this swap's months after `last_month`, and brings none back.
  claim if succeeds {
    every id: Text {
      every month: Month {
        is_paid(db, id, month)
          == (is_paid(old db, id, month)
            and (id != seen.value.id or month <= months.of(last_month)))
      }
    }
  }

  id = seen.value.id
  swap = access.swap_to_decide(db, tx, id)
  if swap.stage is not :completed { fail calls.invalid("This swap has to be completed first.") }
  span =
    schedules.of(db, id, swap)?.actual else fail calls.invalid("This swap has no contribution.")
  seen.check_unchanged(PaidMonths { id, span })
  if months.of(last_month) < months.of(berlin.month(tx.now)) {
    fail calls.invalid("That month is already over.", field: "month")
  }

  if not span.has_any_from(months.of(last_month) + 1) {
    fail calls.invalid("Choose a month that's earlier than the last month so far.", field: "month")
  }

  db.early_ends.put(id, EarlyEnd { last_month, reason })
  notices.tell(edit tx, swap.terms.downsizer.member_id, :contribution_ends(id))
  notices.tell(edit tx, swap.terms.grower.member_id, :contribution_ends(id))
}
