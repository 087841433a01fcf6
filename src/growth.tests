// Swaps are kept for good, and an open page's queries run again after anyone's save. So no call's
// work may grow faster than the data. These tests count the memory that a call asks for, which
// follows the rows that it reads and is the same on any machine.
import calls { Seen }
import sim
import server/backend
import server/saved_state
import ../share/homes { Home }
import ../share/months
import ./board
import ./carry_overs
import ./helpers/dates { date, month }
import ./helpers/households { add_listing, emre_home, helga_home }
import ./listings
import ./payments
import ./proposals
import ./state { State }
import ./swap_rows { Party, Step, Swap, Terms }
import ./swaps

fn family(number: Int) -> Party {
  Party { member_id: "family-{number}", home: Home { ..emre_home, flat_number: 5_000 + number } }
}

// Helga's flat matches every family's, and they've taken turns to propose to her and withdraw.
fn sought_after(families: Int, proposals: Int) -> State {
  var db = State {}
  helga = Party { member_id: "helga", home: helga_home }
  add_listing(edit db, helga)
  for number in 0..families { add_listing(edit db, family(number)) }
  for serial in 0..proposals {
    grower = family(serial % families)
    db.swaps.insert(serial.zero_pad(6), Swap {
      terms: Terms { downsizer: helga, grower, contribution: 150 },
      proposer_id: grower.member_id,
      stage: :withdrawn,
      history: [Step { stage: :proposed, at: Moment.epoch(), by_id: grower.member_id }],
    })
  }

  db
}

fn work_for_board(db: State) -> Int {
  helga = backend.fake_user("helga")
  sim.bytes_allocated(() => { _ = board.list(helga, db) })
}

test "the board doesn't go through all of a member's swaps for each of their matches" {
  apart = work_for_board(sought_after(50, 0)) + work_for_board(sought_after(1, 200))
  expect work_for_board(sought_after(50, 200)) < 2 * apart
}

// Between them, these make each walk over listings or swaps that a member can set off.
type Request = board | offer | listing | swaps | propose | pause

fn work_for(request: Request, member_id: Str, other_id: Str, take db: State) -> Int {
  user = backend.fake_user(member_id)
  seen = Seen.of(board.one(user, db, other_id))
  var saved = db, tx = saved_state.fake_tx(member_id, Moment.epoch() + 720h)
  sim.bytes_allocated(() => match request {
    :board => { _ = board.list(user, saved) }
    :offer => { _ = board.one(user, saved, other_id) }
    :listing => { _ = listings.mine(user, saved) }
    :swaps => { _ = swaps.mine(user, saved) }
    :propose => { _ = proposals.propose(user, edit saved, edit tx, seen) }
    :pause => listings.set_paused(user, edit saved, edit tx, true)
  })
}

// Work that went by the listings times the swaps, or by the square of either, would be 16 times.
test "with four times the listings and swaps, no call does much over four times the work" {
  request = each(Request.all)
  (member_id, other_id) = each(("helga", "family-0"), ("family-0", "helga"))
  (families, proposals) = each((1, 100), (25, 0), (25, 100))
  small = work_for(request, member_id, other_id, sought_after(families, proposals))
  large = work_for(request, member_id, other_id, sought_after(4 * families, 4 * proposals))
  expect large <= 6 * small
}

// Helga has swapped with one family after another.
fn much_moved(moves: Int) -> State {
  var db = sought_after(10, moves)
  for id in db.swaps.all().keys() {
    _ = db.swaps.update(id, swap => {
      swap.stage = :completed
      swap.moving_day = date("2027-03-20")
    })
  }

  db
}

type Read = swaps | carry_overs | payments

fn work_to_read(what: Read, db: State) -> Int {
  (helga, april) = (backend.fake_user("helga"), months.of(month("2027-04")))
  sim.bytes_allocated(() => match what {
    :swaps => { _ = swaps.mine(helga, db) }
    :carry_overs => { _ = carry_overs.mine(helga, db, Moment.epoch()) }
    :payments => for (id, swap) in db.swaps.all().to_list() {
      _ = payments.payment_in(db, id, swap, april)
    }
  })
}

test "with four times the completed swaps, no read does much over four times the work" {
  what = each(Read.all)
  expect work_to_read(what, much_moved(400)) <= 6 * work_to_read(what, much_moved(100))
}
