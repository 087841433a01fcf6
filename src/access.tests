import calls { Edit }
import server/access_test { Customer }
import server/scenarios { TestClient, anonymous }
import server/two_worlds
import ../share/contacts { Contact }
import ../share/homes { Flat, FlatNumber, Home, Wish }
import ./account { joined, signed_in }
import ./checks { entry_of }
import ./exchanges { march, position }
import ./households { listed, details, emre_home, helga_home, on_board, saved_details }
import ./listings { Details }
import ./main { play }
import ./people { invited }
import ./proposals { propose_to }

// This fails if a user can see or change what's another's, or use what's only for staff. It finds
// each export by itself, so only list here what's meant to be shared.
test "each route keeps users apart" with scenarios {
  set_time_limit(5m)
  access_test.run(play, set_up_users, [
    :shared("/_calls/account/join"),
    :shared("/_calls/reset/*"),
    :shared("/_calls/board/*"),
    :shared("/_calls/proposals/propose"),
  ])
}

// The test above lets a `:shared` route send anything. Each of the next ones plays a scene twice,
// changing only a secret, and fails if any route then sends an outsider something different.
test "only staff can tell what a member's email address is" with scenarios {
  set_time_limit(5m)
  two_worlds.run(play, worlds => {
    (admin, (bo, _)) = (signed_in("admin"), invited("bo"))
    _ = worlds.secretly_either(
      owner: admin,
      outsiders: [bo, anonymous()],
      () => admin.post_call(Server.people.invite("Ann", "ann@example.com", :member)),
      () => admin.post_call(Server.people.invite("Ann", "amy@example.com", :member)),
    )
  })
}

test "nobody can tell where someone lives while no swap is agreed" with scenarios {
  set_time_limit(5m)
  is_called_off = each(false, true)
  two_worlds.run(play, worlds => {
    (helga, emre) = (on_board("helga", helga_home), on_board("emre", emre_home))
    id = propose_to(emre, helga_home)
    if is_called_off {
      helga.send(Server.proposals.accept(id))
      helga.send(Server.proposals.call_off(id))
    }

    saved = saved_details(helga)
    moved = Details { ..saved, contact: Contact { street: "Elsewhere 1", postcode: 10115 } }
    _ = worlds.secretly_either(
      owner: helga,
      outsiders: [emre, signed_in("admin"), anonymous()],
      () => helga.post_call(Server.listings.update(Edit.of(saved, saved))),
      () => helga.post_call(Server.listings.update(Edit.of(saved, moved))),
    )
  })
}

test "neither the other household nor the office can tell a budget that's enough" with scenarios {
  set_time_limit(5m)
  two_worlds.run(play, worlds => {
    (helga, emre, office) = (on_board("helga", helga_home), joined("emre"), signed_in("admin"))
    richer = Home { ..emre_home, wish: Wish { ..emre_home.wish, aim: :grow(1_999) } }
    _ = worlds.secretly_either(
      owner: emre,
      outsiders: [copy helga, copy office],
      () => emre.post_call(Server.listings.create(details("emre", emre_home))),
      () => emre.post_call(Server.listings.create(details("emre", richer))),
    )

    office.send(Server.checks.confirm(entry_of("emre")))
    helga.send(Server.proposals.accept(propose_to(emre, helga_home)))
  })
}

// Both of Helga's rents and savings come to the same contribution.
test "the other household can't tell a downsizer's rent from their saving" with scenarios {
  set_time_limit(5m)
  two_worlds.run(play, worlds => {
    (helga, emre) = (joined("helga"), on_board("emre", emre_home))
    dearer = Home {
      ..helga_home,
      current_rent: 660,
      wish: Wish { ..helga_home.wish, aim: :downsize(100) },
    }

    _ = worlds.secretly_either(
      owner: helga,
      outsiders: [copy emre],
      () => helga.post_call(Server.listings.create(details("helga", helga_home))),
      () => helga.post_call(Server.listings.create(details("helga", dearer))),
    )

    signed_in("admin").send(Server.checks.confirm(entry_of("helga")))
    helga.send(Server.proposals.accept(propose_to(emre, helga_home)))
  })
}

// List what a lower role may use after `except`, so that a route that's added later is refused too.
const only_for_admins = """
  /_calls/people/* except /_calls/people/list /_calls/people/invite /_calls/people/withdraw
  /_calls/people/set_disabled
  """

// This is called for each of two users, on one server. If the test can't make an export work, it
// prints a line to add here, and a release waits for that.
fn set_up_users(name: Str) -> Customer {
  (user, signed_out, admin) = (joined(name), joined("old-{name}"), signed_in("admin"))
  expect signed_out.post("/_calls/sign_out", "").status() == 204
  ((clerk, _), (leaver, leaver_id)) =
    (invited("clerk-{name}", :staff), invited("left-{name}", :staff))
  partner = swap_partner(name, user)
  leave_work_for_office(name)
  Customer {
    people: [user, partner],
    staff: [copy admin, copy clerk],  // They may see every user's data.
    staff_only: ["/_calls/people/*", "/_calls/checks/*", "/_calls/exchanges/*"],
    refused: [(signed_out, "/_calls/account/my_name"), (clerk, only_for_admins)],
    leavers: [(leaver, admin.new_call(Server.people.set_disabled(leaver_id, true)))],
  }
}

// Lists a flat for `user` and for a partner of theirs, and takes the two through each kind of step.
fn swap_partner(name: Str, user: TestClient) -> TestClient {
  number: FlatNumber = if name == access_test.names[0] { 10 } else { 20 }
  home = Home {
    ..helga_home,
    flat_number: number,
    flat: Flat { ..helga_home.flat, area: number + 80 },
  }

  user.send(Server.listings.create(details(name, home)))
  signed_in("admin").send(Server.checks.confirm(entry_of(name)))
  partner = on_board("partner-{name}", Home { ..emre_home, flat_number: number + 1 })

  partner.send(Server.proposals.say_no(propose_to(partner, home)))
  id = propose_to(partner, home)
  user.send(Server.proposals.accept(id))
  user.send(Server.proposals.call_off(id))
  _ = propose_to(partner, home)
  partner
}

// Leaves a listing to check, and a swap whose handover is due.
fn leave_work_for_office(name: Str) {
  first: FlatNumber = if name == access_test.names[0] { 100 } else { 200 }
  _ = listed("waiting-{name}", Home { ..helga_home, flat_number: first })
  home = Home {
    ..helga_home,
    flat_number: first + 1,
    flat: Flat { ..helga_home.flat, area: first + 1 },
  }

  downsizer = on_board("downsizer-{name}", home)
  id = propose_to(on_board("grower-{name}", Home { ..emre_home, flat_number: first + 2 }), home)
  downsizer.send(Server.proposals.accept(id))
  signed_in("admin").send(Server.exchanges.approve(position(downsizer, id), march(1)))
}
