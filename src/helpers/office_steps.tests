// What the office does, by the calls that its page would make. The admin takes each step, unless
// `by` is someone else. A test of an old screen, or of a race, fetches what was seen by itself.
import calls { Seen }
import server/scenarios { TestClient }
import ../../share/months { Span }
import ../../share/stages { Reason, Stage }
import ../checks { Entry }
import ../exchanges { Decline, Position }
import ../payments { PaidMonths }
import ../swaps
import ./accounts { signed_in }
import ./dates { date, go_to, month }

// This signs in afresh, since the clock may have moved on.
fn or_admin(by: TestClient?) -> TestClient { by else signed_in("admin") }

// ## Listings

pub fn entry_of(name: Str, by: TestClient? = none) -> Seen<Entry> {
  entries = or_admin(by).send(Server.checks.list())
  Seen.of(entries.first_where(it => it.entry.name == name)?.entry else panic("not listed"))
}

pub fn pass_check(name: Str, by: TestClient? = none) {
  or_admin(by).send(Server.checks.confirm(entry_of(name)))
}

pub fn send_listing_back(name: Str) {
  signed_in("admin").send(Server.checks.send_back(entry_of(name), "Wrong rent."))
}

// ## Swaps

pub fn position(viewer: TestClient, id: Str) -> Seen<Position> {
  swap = viewer.send(Server.swaps.one(id))
  Seen.of(Position { id, stage: swap.stage, moving_day: swap.moving_day })
}

pub fn stage_of(id: Str) -> Stage { position(signed_in("admin"), id).value.stage }

pub fn approve_swap(id: Str, moving_day: Str, by: TestClient? = none) {
  office = or_admin(by)
  office.send(Server.exchanges.approve(position(office, id), date(moving_day)))
}

pub fn record_handover(id: Str, by: TestClient? = none) {
  office = or_admin(by)
  office.send(Server.exchanges.complete(position(office, id)))
}

// Approves the swap for that day, goes to that day, and records the handover.
pub fn move_on(id: Str, moving_day: Str) {
  approve_swap(id, moving_day)
  go_to(moving_day)
  record_handover(id)
}

pub fn decline_swap(id: Str, reason: Reason, by: TestClient? = none) {
  office = or_admin(by)
  office.send(Server.exchanges.decline(position(office, id), reason))
}

pub fn last_decline(viewer: TestClient, id: Str) -> Seen<Decline> {
  event = viewer.send(Server.swaps.one(id)).history.last_where(it => it.stage is :declined)
  Seen.of(Decline { id, at: event?.at else Moment.epoch() })
}

pub fn take_back_decline(id: Str, by: TestClient? = none) {
  office = or_admin(by)
  office.send(Server.exchanges.take_back(last_decline(office, id)))
}

// ## Payments

pub fn paid_months(viewer: TestClient, id: Str) -> Seen<PaidMonths> {
  span = viewer.send(Server.swaps.one(id)).schedule?.actual else Span { first: 0, last: none }
  Seen.of(PaidMonths { id, span })
}

pub fn end_contribution(id: Str, last_month: Str, by: TestClient? = none) {
  office = or_admin(by)
  seen = paid_months(office, id)
  office.send(Server.payments.end_early(seen, month(last_month), "Emre has left."))
}
