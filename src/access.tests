import server/access_test { Customer }
import server/scenarios { TestClient }
import ../share/homes { Flat, FlatNumber, Home }
import ./account { joined, signed_in }
import ./checks { entry_of }
import ./exchanges { march, position }
import ./households { listed, details, emre_home, helga_home, on_board }
import ./listings
import ./main { play }
import ./people { invited }
import ./proposals { propose_to }

// This fails if a user can see or change what's another's, or use what's only for staff. It finds
// each export by itself, so only list here what's meant to be shared. A `:shared` route may send
// anything, so privacy.tests tries those.
test "each route keeps users apart" with scenarios {
  set_time_limit(5m)
  access_test.run(play, set_up_users, [
    :shared("/_calls/account/join"),
    :shared("/_calls/reset/*"),
    :shared("/_calls/board/*"),
    :shared("/_calls/proposals/propose"),
  ])
}

// List what a lower role may use after `except`, so that a route that's added later is refused too.
const only_for_admins = """
  /_calls/people/* except /_calls/people/list /_calls/people/invite /_calls/people/withdraw
  /_calls/people/set_disabled
  """

// This is called for each of two users, on one server. If the test can't make an export work, it
// prints a line to add here, and a release waits for that.
fn set_up_users(name: Str) -> Customer {
  (user, signed_out, admin) = (joined(name), joined("old-{name}"), signed_in("admin"))
  expect signed_out.post("/_calls/sign_out", "").status() == 204
  ((clerk, _), (leaver, leaver_id)) =
    (invited("clerk-{name}", :staff), invited("left-{name}", :staff))
  partner = swap_partner(name, user)
  leave_work_for_office(name)
  Customer {
    people: [user, partner],
    staff: [copy admin, copy clerk],  // They may see every user's data.
    staff_only: ["/_calls/people/*", "/_calls/checks/*", "/_calls/exchanges/*"],
    refused: [(signed_out, "/_calls/account/my_name"), (clerk, only_for_admins)],
    leavers: [(leaver, admin.new_call(Server.people.set_disabled(leaver_id, true)))],
  }
}

// Lists a flat for `user` and for a partner of theirs, and takes the two through each kind of step.
fn swap_partner(name: Str, user: TestClient) -> TestClient {
  number: FlatNumber = if name == access_test.names[0] { 10 } else { 20 }
  home = Home {
    ..helga_home,
    flat_number: number,
    flat: Flat { ..helga_home.flat, area: number + 80 },
  }

  user.send(Server.listings.create(details(name, home)))
  signed_in("admin").send(Server.checks.confirm(entry_of(name)))
  partner = on_board("partner-{name}", Home { ..emre_home, flat_number: number + 1 })

  partner.send(Server.proposals.say_no(propose_to(partner, home)))
  id = propose_to(partner, home)
  user.send(Server.proposals.accept(id))
  user.send(Server.proposals.call_off(id))
  _ = propose_to(partner, home)
  partner
}

// Leaves a listing to check, and a swap whose handover is due.
fn leave_work_for_office(name: Str) {
  first: FlatNumber = if name == access_test.names[0] { 100 } else { 200 }
  _ = listed("waiting-{name}", Home { ..helga_home, flat_number: first })
  home = Home {
    ..helga_home,
    flat_number: first + 1,
    flat: Flat { ..helga_home.flat, area: first + 1 },
  }

  downsizer = on_board("downsizer-{name}", home)
  id = propose_to(on_board("grower-{name}", Home { ..emre_home, flat_number: first + 2 }), home)
  downsizer.send(Server.proposals.accept(id))
  signed_in("admin").send(Server.exchanges.approve(position(downsizer, id), march(1)))
}
