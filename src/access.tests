import calls { Seen }
import server/access_test { Customer }
import server/scenarios { TestClient }
import ../share/homes { Flat, Home }
import ./checks
import ./exchanges
import ./helpers/accounts { id_of, joined, signed_in }
import ./helpers/dates { date, month }
import ./helpers/households { details, emre_home, helga_home }
import ./helpers/member_steps { agree, list_flat, listed, on_board, propose_to, put_on_board }
import ./helpers/office_steps { entry_of, move_on, paid_months, position }
import ./listings
import ./main { play }
import ./payments
import ./people
import ./proposals
import ./swaps

// This fails if a user can see or change what's another's, or use what's only for staff. It finds
// each export by itself, so only list here what's meant to be shared. A `:shared` route may send
// anything, so privacy.tests tries those.
test "each route keeps users apart" with scenarios {
  set_time_limit(5m)
  access_test.run(play_with_board, set_up_users, [
    :shared("/_calls/account/join"),
    :shared("/_calls/reset/*"),
    :shared("/_calls/board/*"),
    :shared("/_calls/proposals/propose"),
  ])
}

// List what a lower role may use after `except`, so that a route that's added later is refused too.
const only_for_admins = """
  /_calls/people/* except /_calls/people/list /_calls/people/invite /_calls/people/withdraw
  /_calls/people/set_disabled
  """

// Each flat has an area of its own, since `propose_to` finds it by what the board shows.
fn home_for(name: Str, like: Home, serial: Int) -> Home {
  number = serial + if name == access_test.names[0] { 100 } else { 200 }
  Home { ..like, flat_number: number, flat: Flat { ..like.flat, area: number } }
}

// These listings are checked before the set-up, so that its own check can come last.
fn play_with_board(scene: fn()) {
  play(() => {
    for name in access_test.names {
      // The user gets a contribution from an earlier swap.
      (larger, smaller) = (home_for(name, helga_home, 7), home_for(name, emre_home, 8))
      (user, payer) = (on_board(name, larger), on_board("payer-{name}", smaller))
      move_on(agree(payer, user), "2027-03-01")
      put_on_board(user, home_for(name, helga_home, 1))
      _ = on_board("partner-{name}", home_for(name, emre_home, 2))
      _ = on_board("downsizer-{name}", home_for(name, helga_home, 3))
      _ = on_board("grower-{name}", home_for(name, emre_home, 4))
    }

    scene()
  })
}

// This is called for each of two users, on one server. If the test can't make an export work, it
// prints a line to add here, and a release waits for that.
fn set_up_users(name: Str) -> Customer {
  (user, partner, admin) = (signed_in(name), signed_in("partner-{name}"), signed_in("admin"))
  signed_out = joined("old-{name}")
  expect signed_out.post("/_calls/sign_out", "").status() == 204
  (clerk, leaver) = (joined("clerk-{name}"), joined("left-{name}"))
  (clerk_id, leaver_id) = (id_of(admin, "clerk-{name}"), id_of(admin, "left-{name}"))
  for id in [clerk_id, copy leaver_id] { admin.send(Server.people.set_role(id, :staff)) }
  called_off = take_each_step(user, partner, home_for(name, helga_home, 1))
  newcomer = list_twice("newcomer-{name}", home_for(name, helga_home, 5))

  // The test checks that this stops working once they've left.
  _ = leaver.send(Server.swaps.one(called_off))
  do_office_work(name, admin)
  Customer {
    people: [user, partner, newcomer],
    staff: [copy admin, copy clerk],  // They may see every user's data.
    staff_only: [
      "/_calls/people/*", "/_calls/checks/*", "/_calls/exchanges/*", "/_calls/payments/*",
      "/_calls/carry_overs/into_swap",
    ],
    refused: [(signed_out, "/_calls/account/my_name"), (clerk, only_for_admins)],
    leavers: [(leaver, admin.new_call(Server.people.set_disabled(leaver_id, true)))],
  }
}

// Takes `user`, who lives in `home`, and a partner of theirs through each kind of step. Returns the
// id of a swap that the office may see.
fn take_each_step(user: TestClient, partner: TestClient, home: Home) -> Text {
  for is_paused in [true, false] { user.send(Server.listings.set_paused(is_paused)) }
  partner.send(Server.proposals.say_no(propose_to(partner, home)))
  id = agree(partner, user)
  user.send(Server.proposals.call_off(id))
  _ = propose_to(partner, home)
  id
}

// Someone who has deleted a listing, and whose next one is waiting for the office.
fn list_twice(name: Str, home: Home) -> TestClient {
  member = listed(name, emre_home)
  member.send(Server.listings.delete(Seen.of(details(name, emre_home))))
  list_flat(member, home)
  member
}

// Leaves a listing to check, and a swap whose handover is due.
fn do_office_work(name: Str, office: TestClient) {
  _ = office.send(Server.payments.list(month("2027-03")))
  _ = listed("waiting-{name}", home_for(name, helga_home, 6))
  downsizer = signed_in("downsizer-{name}")
  payer = signed_in("payer-{name}")
  paid = paid_months(payer, payer.send(Server.swaps.mine())[0].id)
  id = agree(signed_in("grower-{name}"), downsizer)

  // Each of these only works once. So that every other user can try it first, no request after it
  // may come from one of them or list them.
  (agreed, entry) = (position(downsizer, id), entry_of("newcomer-{name}", by: office))
  office.send(Server.exchanges.approve(agreed, date("2027-03-01")))
  office.send(Server.checks.confirm(entry))
  office.send(Server.payments.end_early(paid, month("2030-12"), "Reason of {name}"))
  office.send(Server.people.invite("new-{name}", "new-{name}@example.com", :member))
}
