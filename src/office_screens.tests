import test_tabs { css }
import server/scenarios
import ./helpers/accounts { join_office, signed_in }
import ./helpers/households { lena_home, marta_home, otto_home, yusuf_home }
import ./helpers/member_steps { agree, listed, on_board }
import ./helpers/stories { agreed_swap }
import ./main { catch_up, play }

test "the office approves a swap, and records the handover on the day" with scenarios, test_tabs {
  play(() => {
    _ = agree(on_board("yusuf", yusuf_home), on_board("marta", marta_home))
    marta = signed_in("marta").open_tab("/")
    _ = (on_board("otto", otto_home), listed("lena", lena_home))
    office = signed_in("admin").open_tab("/")
    expect office.texts(css(".stats dd")) == ["1", "0", "1", "0"]
    expect office.texts(css(".swap-line small"))
      == ["4 rooms for 2, with a contribution of €160.50"]

    office.click("marta and yusuf")
    expect office.texts(css(".payment"))
      == ["The contribution is €160.50 a month, from yusuf to marta."]
    expect office.texts(css(".cost-bars b")) == ["€610", "€560", "€655", "€1,140.50"]
    office.click("Approve")
    expect office.has_text(css("dialog"), "compare both flats and their rents with your register")
    office.type("Moving day", "2027-02-28")
    office.click("Approve for that day")
    expect office.is_visible("That day has already passed.")
    office.type("Moving day", "2027-03-02")
    office.click("Approve for that day")
    catch_up()
    expect marta.has_text(css(".alert"), "The moving day is March 2, 2027.")
    expect not marta.is_visible("Call it off") and not office.is_visible("Record the handover")

    scenarios.move_clock(24h)
    office.visit("/office")
    expect office.is_visible("Handovers to record") and not office.is_visible("Swaps to approve")
    office.click("marta and yusuf")
    office.click("Record the handover")
    office.click("Yes, they have")
    office.visit("/office?show=swaps")
    expect office.texts(css(".stats dd")) == ["1", "0", "0", "1"]
    expect office.texts(css("tbody td"))
      == ["marta", "yusuf", "4 rooms for 2", "€160.50", "Mar 2, 2027", "Completed"]

    marta.reload()
    marta.click("See what you agreed")
    expect marta.is_visible("The keys have been handed over.")
  })
}

test "a declined swap gives its reason, and frees both flats" with scenarios, test_tabs {
  play(() => {
    (_, emre, id) = agreed_swap()
    office = signed_in("admin").open_tab("/office?show=listings")
    expect office.count(css("td", text: "In a swap")) == 2
    office.visit("/swaps/{id}")
    office.click("Decline")
    office.type("Reason", "Flat 2 is due for renovation.")
    office.click("Decline it")

    _ = on_board("lena", lena_home)
    office.visit("/office")
    expect office.texts(css(".stats dd")) == ["1", "2", "0", "0"]

    tab = emre.open_tab("/swaps/{id}")
    expect tab.has_text(css(".alert"), "Flat 2 is due for renovation.")
    expect tab.texts(css(".history li > div")).last() == "Declined by the office"
    tab.click("Matches")
    expect tab.count(css(".match")) == 1
  })
}

test "a swap of one's own is marked for a colleague, and opens as a household's page"
    with scenarios, test_tabs {
  play(() => {
    (_, _, id) = agreed_swap()
    join_office("emre")
    expect signed_in("admin").open_tab("/office").texts(css(".swap-line .badge")).is_empty()
    tab = signed_in("emre").open_tab("/office")
    expect tab.texts(css(".swap-line .badge")) == ["For a colleague"]

    tab.click("helga and emre")
    expect tab.is_visible("Call it off") and not tab.is_visible("Approve")
    expect tab.address() == "/office/swaps/{id}"
    expect tab.texts(css("nav [aria-current]")) == ["Office"]
  })
}

test "a member who opens the office's desk is turned away" with scenarios, test_tabs {
  play(() => {
    tab = on_board("otto", otto_home).open_tab("/office")
    expect tab.is_visible("Back to the start") and not tab.is_visible("To do")
  })
}
