// Swaps are kept for good, and an open page's queries run again after anyone's save. So no call's
// work may grow faster than the data. These tests count the memory that a call asks for, which
// follows the rows that it reads and is the same on any machine.
import sim
import server/backend
import server/private_rows { Private }
import ../share/homes { Home }
import ./board
import ./households { emre_home, helga_home }
import ./state { Listing, SavedContact, State }
import ./swap_rows { Party, Step, Swap, Terms }

fn add_listing(edit db: State, party: Party) {
  id = party.member_id
  listing = Listing { email: "", home: party.home, standing: :on_board, sent_at: Moment.epoch() }
  db.listings.insert(id, listing)
  db.contacts.insert(id, Private(id, SavedContact { street: "Weg 1", postcode: 13187, phone: "" }))
}

fn family(number: Int) -> Party {
  Party { member_id: "family-{number}", home: Home { ..emre_home, flat_number: 5_000 + number } }
}

// Helga's flat matches every family's, and they've taken turns to propose to her and withdraw.
fn sought_after(families: Int, proposals: Int) -> State {
  var db = State {}
  helga = Party { member_id: "helga", home: helga_home }
  add_listing(edit db, helga)
  for number in 0..families { add_listing(edit db, family(number)) }
  for serial in 0..proposals {
    grower = family(serial % families)
    db.swaps.insert(serial.zero_pad(6), Swap {
      terms: Terms { downsizer: helga, grower, contribution: 160.50 },
      proposer_id: grower.member_id,
      stage: :withdrawn,
      history: [Step { stage: :proposed, at: Moment.epoch(), by_id: grower.member_id }],
    })
  }

  db
}

fn work_for_board(db: State) -> Int {
  helga = backend.fake_user("helga")
  sim.bytes_allocated(() => { _ = board.list(helga, db) })
}

test "the board doesn't go through all of a member's swaps for each of their matches" {
  apart = work_for_board(sought_after(50, 0)) + work_for_board(sought_after(1, 200))
  expect work_for_board(sought_after(50, 200)) < 2 * apart
}
