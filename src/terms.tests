// How long a contribution runs, from the listing form to saying yes.
import test_tabs { css }
import server/scenarios
import ./account { joined }
import ./households {
  details, emre_for_10_years, helga_for_5_years, on_board, round_emre, round_helga, saved_details,
  with_years,
}
import ./listings
import ./main { play }

test "a household chooses its years, or no end, and stays on the board" with scenarios, test_tabs {
  (home, label) =
    each((round_helga, "How long you need the saving"), (round_emre, "Longest you'd pay"))
  play(() => {
    ann = on_board("ann", home)
    tab = ann.open_tab("/listing")
    for (choice, shown, years) in [
      ("30", "30 years", some(30)), ("1", "1 year", some(1)), ("", "No end", none),
    ] {
      tab.click("Change")
      tab.type(label, choice)
      tab.click("Save")
      expect tab.texts(css("dd")).has(shown)
      expect saved_details(ann).home == with_years(home, years)
      expect ann.send(Server.listings.mine())?.standing == :on_board
    }
  })
}

test "0, 31 and 2.5 years are refused" with scenarios {
  (years, status) = each(("0", 400), ("31", 400), ("2.5", 400), ("30", 200))
  play(() => {
    helga = joined("helga")
    call = helga.new_call(Server.listings.create(details("helga", helga_for_5_years)))
    reply = helga.post(call.path, call.body.replace(`"years":5`, "\"years\":{years}"))
    expect reply.status() == status
    expect (helga.send(Server.listings.mine()) is none) == (status == 400)
  })
}

test "both boards give the years as the reason" with scenarios, test_tabs {
  play(() => {
    helga = on_board("helga", helga_for_5_years)
    emre = on_board("emre", with_years(emre_for_10_years, 4))
    expect helga.open_tab("/board").texts(css("tbody td")).last() == "More years than they'd pay"
    expect emre.open_tab("/board").texts(css("tbody td")).last()
      == "Needs more years than you'd pay"
  })
}
