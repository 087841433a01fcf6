// What becomes of the listing and the address of someone whose account is disabled.
import test_tabs { css }
import server/scenarios { TestClient, checkpoint, stored_rows }
import ./account { signed_in }
import ./checks { entry_of }
import ./exchanges { march, position }
import ./households {
  details, listed, on_board, pass_check, round_emre, round_helga, saved_details,
}
import ./listings
import ./main { play }
import ./people { id_of, invited }
import ./proposals { propose_to }
import ./swaps

fn set_disabled(name: Str, is_disabled: Bool) {
  office = signed_in("admin")
  office.send(Server.people.set_disabled(id_of(office, name), is_disabled))
}

fn is_saved(text: Str) -> Bool { stored_rows().any(row => row.value.contains(text)) }

test "the office deletes a leaver's listing, and the address goes with it"
    with scenarios, test_tabs {
  play(() => {
    _ = (on_board("helga", round_helga), on_board("emre", round_emre))
    set_disabled("emre", true)
    office = signed_in("admin").open_tab("/office?show=listings")
    office.click("Delete emre's listing")
    expect is_saved("emrestraße") and not office.screen().contains("emrestraße")

    office.click("Delete it")
    expect office.count(css("tbody tr")) == 1 and not office.has_text(css("tbody"), "emre")
    expect not is_saved("emrestraße") and not is_saved("030 555 emre")
    expect is_saved("helgastraße")
  })
}

type Situation = unchecked | sent_back | on_board | paused | asking | asked | agreed | approved

// Lists Emre's flat, and takes it as far as that.
fn bring_emre_to(situation: Situation, helga: TestClient, office: TestClient) {
  emre = listed("emre", round_emre)
  if situation is not :unchecked { pass_check("emre") }
  match situation {
    :unchecked | :on_board => {}
    :sent_back => office.send(Server.checks.send_back(entry_of("emre"), "Wrong rent."))
    :paused => emre.send(Server.listings.set_paused(true))
    :asking => { _ = propose_to(emre, round_helga) }
    :asked => { _ = propose_to(helga, round_emre) }
    :agreed | :approved => {
      id = propose_to(helga, round_emre)
      emre.send(Server.proposals.accept(id))
      if situation is :approved {
        office.send(Server.exchanges.approve(position(office, id), march(20)))
      }
    }
  }
}

test "however things stood when they left, the office can delete their address, and nothing else"
    with scenarios, test_tabs {
  situation = each(Situation.all)
  play(() => {
    (helga, (clerk, _)) = (on_board("helga", round_helga), invited("clerk", :staff))
    bring_emre_to(situation, helga, clerk)
    set_disabled("emre", true)
    for swap in clerk.send(Server.exchanges.list()).filter(it => it.stage is :approved) {
      clerk.send(Server.exchanges.decline(position(clerk, swap.id), "He has left."))
    }

    (past, since) = (stored_rows("swaps"), checkpoint())
    tab = clerk.open_tab("/office?show=listings")
    tab.click("Delete emre's listing")
    tab.click("Delete it")
    expect not is_saved("emrestraße") and not is_saved("030 555 emre")
    expect since.places_reached("emrestraße").is_empty()
    expect stored_rows("listings").size == 1
      and saved_details(helga) == details("helga", round_helga)
    expect stored_rows("swaps") == past
    expect helga.send(Server.swaps.mine()).all(it => it.stage is :lapsed | :called_off | :declined)
  })
}
