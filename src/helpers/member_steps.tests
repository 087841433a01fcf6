// What a household does, by the calls that its page would make.
import calls { Edit, Seen }
import server/scenarios { TestClient }
import ../../share/homes { Home }
import ../board { Offer }
import ../listings { Details }
import ../proposals
import ./accounts { joined }
import ./households { details }
import ./office_steps { pass_check }

// ## Listing a flat

pub fn list_flat(member: TestClient, home: Home) {
  member.send(Server.listings.create(details(member.name, home)))
}

// Lists the flat, and has the office check it.
pub fn put_on_board(member: TestClient, home: Home) {
  list_flat(member, home)
  pass_check(member.name)
}

// A new member, whose listing is waiting for the office.
pub fn listed(name: Str, home: Home) -> TestClient {
  member = joined(name)
  list_flat(member, home)
  member
}

// A new member, whose listing the office has checked.
pub fn on_board(name: Str, home: Home) -> TestClient {
  member = joined(name)
  put_on_board(member, home)
  member
}

pub fn saved_details(member: TestClient) -> Details {
  member.send(Server.listings.mine())?.details else panic("they have no listing")
}

pub fn change_home(member: TestClient, home: Home) {
  saved = saved_details(member)
  _ = member.send(Server.listings.update(Edit.of(saved, Details { ..saved, home })))
}

pub fn delete_listing(member: TestClient) {
  member.send(Server.listings.delete(Seen.of(saved_details(member))))
}

pub fn board_size(viewer: TestClient) -> Int { viewer.send(Server.board.list())?.size else 0 }

// ## Proposing and agreeing

// The offer of this home, as `member` sees it on the board.
pub fn offer_of(member: TestClient, home: Home) -> Seen<Offer> {
  offers = member.send(Server.board.list()) else []
  Seen.of(offers.first_where(offer => offer.flat == home.flat) else panic("not on the board"))
}

pub fn propose_to(member: TestClient, home: Home) -> Text {
  member.send(Server.proposals.propose(offer_of(member, home)))
}

// Both say yes, and this returns the swap's id.
pub fn agree(proposer: TestClient, asked: TestClient) -> Text {
  id = propose_to(proposer, saved_details(asked).home)
  asked.send(Server.proposals.accept(id))
  id
}
