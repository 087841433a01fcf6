// What the office does, by the calls that its page would make. The admin takes each step, unless
// `by` is someone else. A test of an old screen, or of a race, fetches what was seen by itself.
import calls { Seen }
import server/scenarios { TestClient }
import ../checks { Entry }
import ./accounts { signed_in }

// This signs in afresh, since the clock may have moved on.
fn or_admin(by: TestClient?) -> TestClient { by else signed_in("admin") }

// ## Listings

pub fn entry_of(name: Str, by: TestClient? = none) -> Seen<Entry> {
  entries = or_admin(by).send(Server.checks.list())
  Seen.of(entries.first_where(it => it.entry.name == name)?.entry else panic("not listed"))
}

pub fn pass_check(name: Str, by: TestClient? = none) {
  or_admin(by).send(Server.checks.confirm(entry_of(name)))
}

pub fn send_listing_back(name: Str) {
  signed_in("admin").send(Server.checks.send_back(entry_of(name), "Wrong rent."))
}
