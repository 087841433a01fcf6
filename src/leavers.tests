// What becomes of the listing and the address of someone whose account is disabled.
import test_tabs { css }
import server/scenarios { stored_rows }
import ./account { signed_in }
import ./households { on_board, round_emre, round_helga }
import ./main { play }
import ./people { id_of }

fn set_disabled(name: Str, is_disabled: Bool) {
  office = signed_in("admin")
  office.send(Server.people.set_disabled(id_of(office, name), is_disabled))
}

fn is_saved(text: Str) -> Bool { stored_rows().any(row => row.value.contains(text)) }

test "the office deletes a leaver's listing, and the address goes with it"
    with scenarios, test_tabs {
  play(() => {
    _ = (on_board("helga", round_helga), on_board("emre", round_emre))
    set_disabled("emre", true)
    office = signed_in("admin").open_tab("/office?show=listings")
    office.click("Delete emre's listing")
    expect is_saved("emrestraße") and not office.screen().contains("emrestraße")

    office.click("Delete it")
    expect office.count(css("tbody tr")) == 1 and not office.has_text(css("tbody"), "emre")
    expect not is_saved("emrestraße") and not is_saved("030 555 emre")
    expect is_saved("helgastraße")
  })
}
