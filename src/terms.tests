// How long a contribution runs, from the listing form to saying yes.
import test_tabs { css }
import server/scenarios
import ../share/homes { Home }
import ../share/money { Rent }
import ./helpers/accounts { joined, signed_in }
import ./helpers/households { details, emre_home, helga_home, lena_home, with_years }
import ./helpers/member_steps { change_home, offer_of, on_board, propose_to, saved_details }
import ./listings
import ./main { catch_up, play }
import ./proposals
import ./swaps

test "a household chooses its years, or no end, and stays on the board" with scenarios, test_tabs {
  (home, label) =
    each((helga_home, "How long you need the saving"), (emre_home, "Longest you'd pay"))
  play(() => {
    ann = on_board("ann", home)
    tab = ann.open_tab("/listing")
    for (choice, shown, years) in [
      ("30", "30 years", some(30)), ("1", "1 year", some(1)), ("", "No end", none),
    ] {
      tab.click("Change")
      tab.type(label, choice)
      tab.click("Save")
      expect tab.texts(css("dd")).has(shown)
      expect saved_details(ann).home == with_years(home, years)
      expect ann.send(Server.listings.mine())?.standing == :on_board
    }
  })
}

test "a term of 0, 31 or 2.5 years is refused" with scenarios {
  (years, status) = each(("0", 400), ("31", 400), ("2.5", 400), ("30", 200))
  play(() => {
    helga = joined("helga")
    call = helga.new_call(Server.listings.create(details("helga", helga_home)))
    reply = helga.post(call.path, call.body.replace(`"years":5`, "\"years\":{years}"))
    expect reply.status() == status
    expect (helga.send(Server.listings.mine()) is none) == (status == 400)
  })
}

test "both boards give the years as the reason" with scenarios, test_tabs {
  play(() => {
    helga = on_board("helga", helga_home)
    emre = on_board("emre", with_years(emre_home, 4))
    expect helga.open_tab("/board").texts(css("tbody td")).last() == "More years than they'd pay"
    expect emre.open_tab("/board").texts(css("tbody td")).last()
      == "Needs more years than you'd pay"
  })
}

const five_years = "The contribution runs for 5 years, and comes to €9,000 in all."
const helgas_warning = "After 5 years, you'd pay €100 a month more than today."

test "both households and the office see the term and the total before they say yes"
    with scenarios, test_tabs {
  longest = each(10, 5)
  play(() => {
    helga = on_board("helga", helga_home).open_tab("/")
    emre = on_board("emre", with_years(emre_home, longest)).open_tab("/board")
    expect emre.texts(css("tbody td")).last() == "A match at €1,130 for 5 years"
    emre.click("Pankow")
    expect emre.texts(css(".outcome")) == ["€1,130 a month, €440 more than today, for 5 years"]
    expect emre.texts(css(".outlook")) == ["{five_years} After that you'd pay €980 a month."]
    expect emre.count(css(".warning")) == 0
    emre.click("Propose this swap")
    expect emre.has_text(css("dialog"), "{five_years} After that you'd pay €980 a month.")
    emre.click("Yes, I agree")

    catch_up()
    helga.click("2 rooms in Pankow")
    expect helga.texts(css(".outcome")) == ["€570 a month, €50 less than today, for 5 years"]
    expect helga.texts(css(".outlook")) == ["{five_years} After that you'd pay €720 a month."]
    expect helga.texts(css(".alert.warning")) == [helgas_warning]
    helga.click("Agree")
    expect helga.has_text(css("dialog"), "you'd pay €720 a month. {helgas_warning}")
    helga.click("Yes, I agree")

    office = signed_in("admin").open_tab("/")
    office.click("helga and emre")
    expect office.texts(css(".outlook")) == [five_years] and office.is_visible("Approve")
  })
}

test "a downsizer is warned only if they'd later pay more than today" with scenarios, test_tabs {
  (current_rent, warnings) = each((Rent(720), 0), (Rent(719.99), 1))
  play(() => {
    _ = on_board("emre", emre_home)
    tab = on_board("helga", Home { ..helga_home, current_rent }).open_tab("/")
    tab.click("2 rooms in Pankow")
    expect tab.has_text(css(".outlook"), "After that you'd pay €720 a month.")
    expect tab.count(css(".alert.warning")) == warnings
  })
}

test "both households are told if a contribution has no end" with scenarios, test_tabs {
  play(() => {
    for member in [
      on_board("helga", with_years(helga_home, none)),
      on_board("emre", with_years(emre_home, none)),
    ] {
      tab = member.open_tab("/board")
      tab.click("Pankow")
      expect tab.texts(css(".outlook")) == ["The contribution has no end."]
      expect tab.count(css(".warning")) == 0
      tab.click("Propose this swap")
      expect tab.has_text(css("dialog"), "The contribution has no end.")
    }
  })
}

test "a match with no contribution has no term" with scenarios, test_tabs {
  play(() => {
    (helga, lena) = (on_board("helga", helga_home), on_board("lena", with_years(lena_home, 1)))
    id = propose_to(lena, helga_home)
    expect helga.send(Server.swaps.one(id)).years is none
    for tab in [helga.open_tab("/swaps/{id}"), lena.open_tab("/")] {
      expect tab.count(css(".outcome")) == 1
      expect not tab.screen().contains("year") and not tab.screen().contains("no end")
    }
  })
}

test "other years lapse a proposal, and can't be proposed unseen" with scenarios, test_tabs {
  play(() => {
    (helga, emre) = (on_board("helga", helga_home), on_board("emre", emre_home))
    (id, stale) = (propose_to(helga, emre_home), offer_of(emre, helga_home))
    change_home(helga, with_years(helga_home, 6))
    expect helga.send(Server.swaps.one(id)).stage is :lapsed
    expect emre.send(Server.proposals.propose(stale)) fails e
      and e.message.contains("changed since")

    tab = emre.open_tab("/")
    tab.click("4 rooms in Pankow")
    expect tab.has_text(css("main"), "A contribution of €150 a month from you")
    expect tab.has_text(css(".outlook"), "runs for 6 years, and comes to €10,800 in all.")
  })
}
