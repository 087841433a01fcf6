// What becomes of the listing and the address of someone whose account is disabled.
import tasks
import test_tabs { css }
import server/scenarios { TestClient, checkpoint, stored_rows, wait }
import ./checks
import ./exchanges
import ./helpers/accounts { invited, set_disabled, signed_in }
import ./helpers/households { details, emre_home, helga_home }
import ./helpers/member_steps {
  agree, board_size, change_home, listed, on_board, propose_to, put_on_board, saved_details,
}
import ./helpers/office_steps {
  approve_swap, decline_swap, entry_of, pass_check, send_listing_back,
}
import ./listings
import ./main { play }
import ./people
import ./swaps

fn is_saved(text: Str) -> Bool { stored_rows().any(row => row.value.contains(text)) }

test "the office deletes a leaver's listing, and the address goes with it"
    with scenarios, test_tabs {
  play(() => {
    _ = (on_board("helga", helga_home), on_board("emre", emre_home))
    set_disabled("emre", true)
    office = signed_in("admin").open_tab("/office?show=listings")
    expect office.count(css("td", text: "Account disabled")) == 1
    expect not office.is_visible("Delete helga's listing")
    office.click("Delete emre's listing")
    office.click("Cancel")
    office.click("Delete emre's listing")
    expect is_saved("emrestraße") and not office.screen().contains("emrestraße")

    office.click("Delete it")
    expect office.count(css("tbody tr")) == 1 and not office.has_text(css("tbody"), "emre")
    expect not is_saved("emrestraße") and not is_saved("030 555 emre")
    expect is_saved("helgastraße")
  })
}

test "once an account is enabled again, its listing has to be saved and checked afresh"
    with scenarios, test_tabs {
  play(() => {
    (helga, _) = (on_board("helga", helga_home), on_board("emre", emre_home))
    for is_disabled in [true, false] { set_disabled("emre", is_disabled) }
    emre = signed_in("emre")
    expect emre.open_tab("/listing").texts(css(".alert p"))
      == ["The office sent your listing back. Your account was disabled for a while."]
    expect pass_check("emre") fails e and e.message == "That listing isn't waiting to be checked."
    expect board_size(helga) == 0

    change_home(emre, emre_home)
    expect board_size(helga) == 0
    pass_check("emre")
    expect board_size(helga) == 1
  })
}

const not_disabled = "The office can only delete the listing of a disabled account."

test "only the office deletes another's listing, and only while they're disabled" with scenarios {
  play(() => {
    (helga, _) = (on_board("helga", helga_home), on_board("emre", emre_home))
    office = signed_in("admin")
    expect office.send(Server.checks.delete(entry_of("emre"))) fails e and e.message == not_disabled
    stale = entry_of("emre")

    set_disabled("emre", true)
    deleting = Server.checks.delete(entry_of("emre"))
    expect helga.send(deleting) fails e and e.kind is :forbidden
    expect office.send(Server.checks.delete(stale)) fails e and e.message.contains("changed since")
    set_disabled("emre", false)
    expect office.send(deleting) fails e and e.message == not_disabled

    set_disabled("emre", true)
    office.send(deleting)
    expect office.send(Server.checks.list()).map(it => it.entry.name) == ["helga"]
    expect office.send(deleting) fails e and e.message == "That listing has been deleted."

    set_disabled("emre", false)
    emre = signed_in("emre")
    expect emre.send(Server.listings.mine()) is none and not is_saved("emrestraße")
    put_on_board(emre, emre_home)
    _ = propose_to(emre, helga_home)
  })
}

test "a leaver's listing stays while it's in an approved swap, and the swap stays after it"
    with scenarios, test_tabs {
  play(() => {
    (helga, office) = (on_board("helga", helga_home), signed_in("admin"))
    bring_emre_to(:approved, helga, office)
    set_disabled("emre", true)
    deleting = Server.checks.delete(entry_of("emre"))
    expect office.send(deleting) fails e
      and e.message == "That listing is in an approved swap, so decline the swap first."
    expect not office.open_tab("/office?show=listings").is_visible("Delete emre's listing")

    id = helga.send(Server.swaps.mine())[0].id
    decline_swap(id, "He has left.")
    declined = helga.send(Server.swaps.one(id))
    office.send(deleting)
    expect declined.stage is :declined and declined.contribution == 150
    expect helga.send(Server.swaps.mine()) == [declined]
  })
}

test "the reply to a leaver's last save, which has their address, is gone in two days"
    with scenarios {
  play(() => {
    change_home(listed("emre", emre_home), emre_home)
    set_disabled("emre", true)
    signed_in("admin").send(Server.checks.delete(entry_of("emre")))
    wait(48h)
    expect not is_saved("emrestraße")
  })
}

test "if an account is enabled as its listing is deleted, the listing goes whole or stays whole"
    with scenarios {
  play(() => {
    (_, office) = (listed("emre", emre_home), signed_in("admin"))
    set_disabled("emre", true)
    seen = entry_of("emre")
    simulate(only: [], () => {
      (deletion, _) = tasks.all(
        () => office.post_call(Server.checks.delete(seen)),
        () => office.send(Server.people.set_disabled(seen.value.id, false)),
      )

      outcome = (deletion.status(), stored_rows("listings").size, stored_rows("contacts").size)
      expect outcome is (200, 0, 0) | (403, 1, 1)
    })
  })
}

type Situation = unchecked | sent_back | on_board | paused | asking | asked | agreed | approved

// Lists Emre's flat, and takes it as far as that.
fn bring_emre_to(situation: Situation, helga: TestClient, office: TestClient) {
  emre = listed("emre", emre_home)
  if situation is not :unchecked { pass_check("emre") }
  match situation {
    :unchecked | :on_board => {}
    :sent_back => send_listing_back("emre")
    :paused => emre.send(Server.listings.set_paused(true))
    :asking => { _ = propose_to(emre, helga_home) }
    :asked => { _ = propose_to(helga, emre_home) }
    :agreed | :approved => {
      id = agree(helga, emre)
      if situation is :approved { approve_swap(id, "2027-03-20", by: office) }
    }
  }
}

test "however things stood when they left, the office can delete their address, and nothing else"
    with scenarios, test_tabs {
  situation = each(Situation.all)
  play(() => {
    (helga, (clerk, _)) = (on_board("helga", helga_home), invited("clerk", :staff))
    bring_emre_to(situation, helga, clerk)
    set_disabled("emre", true)
    for swap in clerk.send(Server.exchanges.list()).filter(it => it.stage is :approved) {
      decline_swap(swap.id, "He has left.", by: clerk)
    }

    (past, since) = (stored_rows("swaps"), checkpoint())
    tab = clerk.open_tab("/office?show=listings")
    tab.click("Delete emre's listing")
    tab.click("Delete it")
    expect not is_saved("emrestraße") and not is_saved("030 555 emre")
    expect since.places_reached("emrestraße").is_empty()
    expect stored_rows("listings").size == 1
      and saved_details(helga) == details("helga", helga_home)
    expect stored_rows("swaps") == past
    expect helga.send(Server.swaps.mine()).all(it => it.stage is :lapsed | :called_off | :declined)
  })
}
