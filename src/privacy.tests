// Each test plays a scene twice, changing only a secret, and fails if any route then sends an
// outsider something different. Unlike the proofs, they find each new export by themselves, and
// cover signing in, ids and all that the server library adds to a reply.
import calls { Edit, Seen }
import server/scenarios { Reply, TestClient, anonymous, as_user }
import server/two_worlds
import ../share/contacts { Contact }
import ../share/homes { Flat, Home, Wish }
import ./account
import ./checks
import ./exchanges
import ./helpers/accounts { id_of, invited, joined, signed_in }
import ./helpers/dates { month }
import ./helpers/households {
  details, emre_after_move, emre_home, helga_after_move, helga_home, jonas_home, lena_home,
  otto_home, paul_home, with_aim, with_years,
}
import ./helpers/member_steps {
  agree, list_flat, offer_of, on_board, propose_to, put_on_board, saved_details,
}
import ./helpers/office_steps {
  approve_swap, decline_swap, end_contribution, entry_of, move_on, paid_months, pass_check,
  position, record_handover, send_listing_back, take_back_decline,
}
import ./helpers/stories { agreed_swap, second_swap }
import ./listings { Details }
import ./main { play }
import ./payments
import ./people
import ./proposals
import ./reset

// A member who, with the office, has used every route that writes, and has no listing left.
// two_worlds only tries a write if it has seen an outsider make it work.
fn old_hand(name: Str) -> TestClient {
  ((member, _), office) = (invited(name), signed_in("admin"))
  first = details(name, lena_home)
  member.send(Server.listings.create(first))
  send_listing_back(name)
  _ = member.send(Server.listings.update(Edit.of(first, first)))
  member.send(Server.listings.delete(Seen.of(first)))
  put_on_board(member, lena_home)
  for is_paused in [true, false] { member.send(Server.listings.set_paused(is_paused)) }

  otto = on_board("otto", with_aim(otto_home, :downsize(200)))
  member.send(Server.proposals.say_no(propose_to(member, otto_home)))
  member.send(Server.proposals.call_off(agree(otto, member)))
  declined = agree(otto, member)
  decline_swap(declined, "No.")
  take_back_decline(declined)
  decline_swap(declined, "Still no.")
  id = agree(otto, member)
  approve_swap(id, "2027-03-01")
  record_handover(id)
  end_contribution(id, "2030-12")

  list_flat(otto, lena_home)
  office.send(Server.people.set_disabled(entry_of("otto").value.id, true))
  office.send(Server.checks.delete(entry_of("otto")))
  member
}

test "only staff can tell what a member's email address is" with scenarios {
  set_time_limit(10m)
  two_worlds.run(play, worlds => {
    (admin, bo) = (signed_in("admin"), old_hand("bo"))
    _ = worlds.secretly_either(
      owner: admin,
      outsiders: [bo, anonymous()],
      () => admin.post_call(Server.people.invite("Ann", "ann@example.com", :member)),
      () => admin.post_call(Server.people.invite("Ann", "amy@example.com", :member)),
    )
  })
}

test "nobody can tell where someone lives while no swap is agreed" with scenarios {
  set_time_limit(10m)
  is_called_off = each(false, true)
  two_worlds.run(play, worlds => {
    (emre, helga) = (old_hand("emre"), on_board("helga", helga_home))
    put_on_board(emre, emre_home)
    id = propose_to(emre, helga_home)
    if is_called_off {
      helga.send(Server.proposals.accept(id))
      helga.send(Server.proposals.call_off(id))
    }

    saved = saved_details(helga)
    moved = Details { ..saved, contact: Contact { street: "Elsewhere 1", postcode: 10115 } }
    _ = worlds.secretly_either(
      owner: helga,
      outsiders: [emre, signed_in("admin"), anonymous()],
      () => helga.post_call(Server.listings.update(Edit.of(saved, saved))),
      () => helga.post_call(Server.listings.update(Edit.of(saved, moved))),
    )
  })
}

test "neither the other household nor the office can tell a budget or a longest that's enough"
    with scenarios {
  set_time_limit(10m)
  two_worlds.run(play, worlds => {
    (helga, emre, office) = (old_hand("helga"), joined("emre"), signed_in("admin"))
    put_on_board(helga, helga_home)
    (usual, richer) =
      (with_years(emre_home, none), with_years(with_aim(emre_home, :grow(1_999)), 7))
    _ = worlds.secretly_either(
      owner: emre,
      outsiders: [copy helga, copy office, anonymous()],
      () => emre.post_call(Server.listings.create(details("emre", usual))),
      () => emre.post_call(Server.listings.create(details("emre", richer))),
    )

    pass_check("emre")
    _ = agree(emre, helga)
  })
}

// Both of Helga's rents and savings come to the same contribution.
test "the other household can't tell a downsizer's rent from their saving" with scenarios {
  set_time_limit(10m)
  two_worlds.run(play, worlds => {
    (emre, helga) = (old_hand("emre"), joined("helga"))
    put_on_board(emre, emre_home)
    dearer = Home {
      ..helga_home,
      current_rent: 670,
      wish: Wish { ..helga_home.wish, aim: :downsize(100) },
    }

    _ = worlds.secretly_either(
      owner: helga,
      outsiders: [copy emre, anonymous()],
      () => helga.post_call(Server.listings.create(details("helga", helga_home))),
      () => helga.post_call(Server.listings.create(details("helga", dearer))),
    )

    pass_check("helga")
    _ = agree(emre, helga)
  })
}

test "the other household can't tell a growing one's current rent, even once agreed"
    with scenarios {
  set_time_limit(10m)
  two_worlds.run(play, worlds => {
    (helga, emre) = (old_hand("helga"), joined("emre"))
    put_on_board(helga, helga_home)
    dearer = Home { ..emre_home, current_rent: 699 }
    _ = worlds.secretly_either(
      owner: emre,
      outsiders: [copy helga, anonymous()],
      () => emre.post_call(Server.listings.create(details("emre", emre_home))),
      () => emre.post_call(Server.listings.create(details("emre", dearer))),
    )

    pass_check("emre")
    helga.send(Server.proposals.say_no(propose_to(emre, helga_home)))
    _ = agree(helga, emre)
  })
}

// Puts this home on the board for a new member, and returns the reply that signed them in.
fn newcomer(name: Str, home: Home) -> Reply {
  put_on_board(joined(name), home)
  anonymous().post_call(Server.account.sign_in("{name}@example.com", "a-password"))
}

// The name, the email address, the flat number, the address and the phone number all differ. The
// flat stays on the board, with one proposal turned down, one withdrawn and one open. The open one
// is the outsider's own, since they could rightly learn the secret by agreeing to the other's.
test "a member can't tell whose flat it is before both have agreed" with scenarios {
  set_time_limit(10m)
  (mine, theirs) = each((helga_home, emre_home), (emre_home, helga_home))

  // two_worlds would replay these with Ann's own code and password. The next test goes without
  // them.
  with_credentials: [Str] = ["POST /_calls/account/join", "POST /_calls/account/sign_in"]
  two_worlds.run(play, except: with_credentials, worlds => {
    me = old_hand("me")
    put_on_board(me, mine)
    signing_in = worlds.secretly_either(
      owner: signed_in("admin"),
      outsiders: [copy me, anonymous()],
      () => newcomer("ann", theirs),
      () => newcomer("amy", Home { ..theirs, flat_number: 7 }),
    )

    other = as_user("other").with_login(signing_in)
    other.send(Server.proposals.say_no(propose_to(me, theirs)))
    other.send(Server.proposals.say_no(propose_to(other, mine)))
    _ = propose_to(me, theirs)
  })
}

fn answers_to_guesses(email: Text) -> List<(Int, Text)> {
  replies = [
    anonymous().post_call(Server.account.join("Nosy", email, "a-guess-at-it", none)),
    anonymous().post_call(Server.account.join("Nosy", email, "a-guess-at-it", "k7qm-2x9d-ht4b")),
    anonymous().post_call(Server.account.sign_in(email, "a-guess-at-it")),
    anonymous().post_call(Server.reset.send_link(email)),
  ]

  replies.map(reply => (reply.status(), copy reply.body))
}

test "without its code or password, nobody can tell that an address has an account" with scenarios {
  play(() => {
    _ = on_board("ann", helga_home)
    expect answers_to_guesses("ann@example.com") == answers_to_guesses("amy@example.com")
  })
}

// The secret is two proposals, one turned down and one open. Lena is after Helga's flat too, and
// proposes afterwards, so even her own swap's id is compared.
test "neither a third household nor the office can tell that a swap was proposed" with scenarios {
  set_time_limit(10m)
  two_worlds.run(play, worlds => {
    lena = old_hand("lena")
    put_on_board(lena, lena_home)
    (helga, emre) = (on_board("helga", helga_home), on_board("emre", emre_home))
    outsiders = [copy lena, signed_in("admin"), anonymous()]
    _ = worlds.secretly(owner: emre, outsiders: outsiders, () => {
      helga.send(Server.proposals.say_no(propose_to(emre, helga_home)))
      helga.post_call(Server.proposals.propose(offer_of(helga, emre_home)))
    })

    _ = propose_to(lena, helga_home)
  })
}

// Helga and Emre, and the id of their swap, which the office has declined.
fn declined_pair() -> (TestClient, TestClient, Text) {
  (emre, office) = (old_hand("emre"), signed_in("admin"))
  put_on_board(emre, emre_home)
  helga = on_board("helga", helga_home)
  id = agree(emre, helga)
  decline_swap(id, "Papers missing")

  // So that two_worlds has arguments for this route too.
  office.send(Server.people.invite("guest", "guest@example.com", :member))
  office.send(Server.people.withdraw(id_of(office, "guest")))
  (helga, emre, id)
}

// The secret is two proposals, one lapsed and one open.
test "taking back a decline doesn't tell the office of the proposals since" with scenarios {
  set_time_limit(10m)
  two_worlds.run(play, worlds => {
    ((helga, emre, id), office) = (declined_pair(), signed_in("admin"))
    _ = worlds.secretly(owner: helga, outsiders: [copy office, anonymous()], () => {
      _ = propose_to(emre, helga_home)
      for is_paused in [true, false] { helga.send(Server.listings.set_paused(is_paused)) }
      helga.post_call(Server.proposals.propose(offer_of(helga, emre_home)))
    })

    take_back_decline(id)
  })
}

test "a refusal to take back a decline doesn't tell a no from a changed budget" with scenarios {
  set_time_limit(10m)
  two_worlds.run(play, worlds => {
    ((helga, emre, id), office) = (declined_pair(), signed_in("admin"))
    saved = saved_details(emre)
    richer = Details { ..saved, home: with_aim(emre_home, :grow(1_999)) }
    _ = worlds.secretly_either(
      owner: emre,
      outsiders: [copy office, anonymous()],
      () => emre.post_call(Server.proposals.say_no(propose_to(helga, emre_home))),
      () => emre.post_call(Server.listings.update(Edit.of(saved, richer))),
    )

    expect take_back_decline(id) fails e and e.kind is :invalid
  })
}

// Returns the reply to the handover, which two_worlds needs.
fn helga_moves_again(partner: Str, home: Home) -> Reply {
  (id, office) = (second_swap("helga", helga_after_move, partner, home), signed_in("admin"))
  approve_swap(id, "2027-03-01")
  office.post_call(Server.exchanges.complete(position(office, id)))
}

// The partner's name, flat and rent all differ, and so does the new contribution.
test "a payer can't tell whom their receiver has swapped with since" with scenarios {
  set_time_limit(10m)

  // two_worlds would replay these with the partner's own code and password.
  with_credentials: [Str] = ["POST /_calls/account/join", "POST /_calls/account/sign_in"]
  two_worlds.run(play, except: with_credentials, worlds => {
    emre = old_hand("emre")
    put_on_board(emre, emre_home)
    (helga, office) = (on_board("helga", helga_home), signed_in("admin"))
    move_on(agree(emre, helga), "2027-03-01")
    dearer = Home { ..jonas_home, flat_number: 6, flat: Flat { ..jonas_home.flat, new_rent: 650 } }
    _ = worlds.secretly_either(
      owner: office,
      outsiders: [emre, anonymous()],
      () => helga_moves_again("jonas", jonas_home),
      () => helga_moves_again("jakob", dearer),
    )
  })
}

test "a payer's new partner can't tell what they still owe" with scenarios {
  set_time_limit(10m)
  two_worlds.run(play, worlds => {
    (partner, office) = (old_hand("partner"), signed_in("admin"))
    (_, emre, id) = agreed_swap()
    move_on(id, "2027-03-01")
    seen = paid_months(office, id)
    _ = worlds.secretly(owner: office, outsiders: [copy partner, anonymous()], () => {
      office.post_call(Server.payments.end_early(seen, month("2027-03"), "Helga has died."))
    })

    put_on_board(partner, paul_home)
    put_on_board(emre, emre_after_move)
    move_on(agree(emre, partner), "2027-03-01")
  })
}
