import tasks
import test_tabs { css }
import server/scenarios { TestClient }
import ../share/contacts { Contact }
import ../share/homes { Home, Wish }
import ./board
import ./helpers/accounts { invited, signed_in }
import ./helpers/households {
  emre_home, emre_with_other_facts, emre_with_same_facts, helga_home, marta_home,
}
import ./helpers/member_steps {
  change_home, list_flat, listed, on_board, propose_to, saved_details,
}
import ./helpers/office_steps { entry_of, pass_check }
import ./listings
import ./main { catch_up, play }
import ./swaps

fn standing_of(member: TestClient) -> Standing? { member.send(Server.listings.mine())?.standing }

test "only the office checks a listing, and never their own" with scenarios {
  play(() => {
    (helga, (clerk, _)) = (listed("helga", helga_home), invited("clerk", :staff))
    list_flat(clerk, emre_home)
    expect pass_check("helga", by: helga) fails e and e.kind is :forbidden
    expect pass_check("clerk", by: clerk) fails e
      and e.message == "A colleague has to check your own listing."
    pass_check("helga", by: clerk)
    expect standing_of(helga) == :on_board and standing_of(clerk) == :unchecked
  })
}

test "a flat is on the board once, even if two people list it" with scenarios {
  play(() => {
    (marta, _) = (on_board("marta", marta_home), listed("hans", marta_home))
    marta.send(Server.listings.set_paused(each(true, false)))
    expect pass_check("hans") fails e and e.message == "marta has already listed flat 1041."
  })
}

test "a check is of the facts that the office saw" with scenarios {
  play(() => {
    (emre, office) = (listed("emre", emre_home), signed_in("admin"))
    seen = entry_of("emre")
    for home in emre_with_other_facts {
      change_home(emre, home)
      expect office.send(Server.checks.confirm(seen)) fails e
        and e.message.contains("changed since")
    }
  })
}

test "a change to any one fact needs a new check, and no other change does" with scenarios {
  standing = each(Standing.on_board, Standing.paused)
  play(() => {
    emre = on_board("emre", emre_home)
    emre.send(Server.listings.set_paused(standing is :paused))
    for home in emre_with_same_facts {
      change_home(emre, home)
      expect standing_of(emre) == standing
    }

    for home in emre_with_other_facts {
      change_home(emre, home)
      expect standing_of(emre) == :unchecked
      change_home(emre, emre_home)
      expect standing_of(emre) == :unchecked
      pass_check("emre")
      emre.send(Server.listings.set_paused(standing is :paused))
    }
  })
}

test "a listing that changes as the office checks it is left to be checked" with scenarios {
  play(() => {
    (emre, office) = (listed("emre", emre_home), signed_in("admin"))
    seen = entry_of("emre")
    simulate(only: [], () => {
      _ = tasks.all(
        () => office.post_call(Server.checks.confirm(seen)),
        () => change_home(emre, Home { ..emre_home, current_rent: 300 }),
      )
    })

    expect standing_of(emre) == :unchecked
  })
}

// The contribution for each flat on a member's board, or none if it isn't a match.
fn contributions(member: TestClient) -> List<Euros?> {
  offers = member.send(Server.board.list()) else panic("they may not see the board")
  offers.map(offer => if offer.prospect is :matches(costs) { costs.contribution } else { none })
}

test "a new rent takes a flat off the board until it's checked, even if it's changed back"
    with scenarios {
  play(() => {
    (helga, emre) = (on_board("helga", helga_home), on_board("emre", emre_home))
    id = propose_to(helga, emre_home)
    change_home(emre, Home { ..emre_home, flat: Flat { ..emre_home.flat, new_rent: 300 } })
    expect helga.send(Server.swaps.one(id)).stage is :lapsed
    expect contributions(helga) == []
    waiting = entry_of("emre").value
    expect waiting.standing is :unchecked and waiting.flat.new_rent == 300

    change_home(emre, emre_home)
    expect entry_of("emre").value.standing is :unchecked and contributions(helga) == []
    pass_check("emre")
    expect contributions(helga) == [some(150)] and contributions(emre) == [some(150)]
  })
}

test "a new saving, description, address and phone number need no check" with scenarios {
  play(() => {
    (helga, emre) = (on_board("helga", helga_home), on_board("emre", emre_home))
    saved = saved_details(helga)
    var changed = copy saved
    changed.home = Home {
      ..helga_home,
      flat: Flat { ..helga_home.flat, description: "Newly painted." },
      wish: Wish { ..helga_home.wish, aim: :downsize(80) },
    }

    changed.contact = Contact { street: "Elsewhere 1", postcode: 10115, phone: "0176 555 0101" }
    expect helga.send(Server.listings.update(calls.Edit.of(saved, changed))) == changed
    expect signed_in("admin").send(Server.checks.list()).all(it => it.entry.standing is :on_board)
    expect contributions(helga) == [some(180)] and contributions(emre) == [some(180)]
  })
}

test "pausing and resuming doesn't get round the check" with scenarios {
  play(() => {
    helga = listed("helga", helga_home)
    expect helga.send(Server.listings.set_paused(each(true, false))) fails e
      and e.message == "The office hasn't put your listing on the board."
  })
}

test "the office sends a listing back, and then puts it on the board" with scenarios, test_tabs {
  play(() => {
    member = listed("marta", marta_home).open_tab("/listing")
    expect member.has_text(css(".alert"), "The office is checking your listing")
    office = signed_in("admin").open_tab("/office")
    expect office.texts(css(".card h3")) == ["marta, flat 1041"]
    expect office.texts(css(".card dd")) == ["€610", "€980"]
    office.click("Send back marta's listing")
    office.type("Reason", "The new rent is €995.")
    office.click("Send it back")
    expect office.is_visible("Nothing is waiting for the office.")

    catch_up()
    expect member.has_text(css(".alert"), "The new rent is €995.")
    member.click("Change")
    member.type("Rent for a new occupant", "995")
    member.click("Save")
    catch_up()
    office.click("Put marta's flat on the board")
    office.click("Listings")
    expect office.texts(css("tbody td"))[1..8]
      == ["1041", "Pankow", "4", "€610", "€995", "less space", "On the board"]

    catch_up()
    member.click("Pause")
    catch_up()
    expect office.has_text(css("tbody"), "Paused")
    member.click("Put back on the board")
    catch_up()
    expect office.has_text(css("tbody"), "On the board")
  })
}
