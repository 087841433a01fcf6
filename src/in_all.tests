// What a household is told that it would pay in all, when it has a contribution from an earlier
// swap.
import test_tabs { css }
import server/scenarios { TestClient }
import ../share/homes { Home }
import ./helpers/accounts { signed_in }
import ./helpers/dates { go_to }
import ./helpers/households { emre_after_move, helga_after_move, jonas_home, paul_home, with_aim }
import ./helpers/member_steps { change_home, on_board, put_on_board }
import ./helpers/office_steps { approve_swap, move_on }
import ./helpers/screens { question_after }
import ./helpers/stories { completed_swap }
import ./main { catch_up, play }
import ./swaps

// It's May 2027, and Emre pays Helga €150. One of them has listed their new flat.
fn listed_in_may(name: Str, home: Home) -> TestClient {
  _ = completed_swap()
  go_to("2027-05-10")
  member = signed_in(name)
  put_on_board(member, home)
  member
}

const helga_saving_nothing = with_aim(helga_after_move, :downsize(0))

const helga_pays_more: List<Text> = [
  "In all, you pay €570 a month today, and would pay €600, which is €30 more. That counts the €150 a month from emre, which would end.",
  "You'd be €30 short of your saving.",
]

test "a receiver's card, the flat's page and the question count what she'd lose"
    with scenarios, test_tabs {
  play(() => {
    helga = listed_in_may("helga", helga_saving_nothing)
    _ = on_board("jonas", jonas_home)
    tab = helga.open_tab("/")
    expect tab.texts(css(".match .outcome")) == ["€600 a month in all, €30 more than today"]
    expect tab.texts(css(".match .in-all")) == helga_pays_more
    expect tab.texts(css(".cost-bars b")) == ["€570", "€600"]
    expect tab.has_text(css("hgroup"), "That leaves out your earlier contribution.")

    tab.click("1 room in Spandau")
    expect tab.texts(css(".in-all")) == helga_pays_more
    question = question_after(tab, "Propose this swap")
    expect question.contains("Agree to a rent of €600, with no contribution?")
    expect question.contains(helga_pays_more.join(" ")) and not tab.screen().contains("€120")
  })
}

test "a receiver's open swap counts what she'd lose, and her partner is sent nothing of it"
    with scenarios, test_tabs {
  play(() => {
    (helga, jonas) = (listed_in_may("helga", helga_saving_nothing), on_board("jonas", jonas_home))
    theirs = jonas.open_tab("/")
    theirs.click("2 rooms in Pankow")
    theirs.click("Propose this swap")
    theirs.click("Yes, I agree")

    tab = helga.open_tab("/swaps")
    expect tab.texts(css(".swap-line small")) == [
      "€600 a month in all, €30 more than today",
      "€570 a month, €50 less than today, for 5 years",
    ]
    tab.click("1 room in Spandau")
    expect tab.texts(css(".in-all")) == helga_pays_more
    expect question_after(tab, "Agree").contains(helga_pays_more.join(" "))
    tab.click("Yes, I agree")
    expect tab.is_visible("Waiting for the office") and tab.texts(css(".in-all")) == helga_pays_more

    id = helga.send(Server.swaps.mine())[0].id
    approve_swap(id, "2027-05-20")
    for address in ["/", "/swaps/{id}", "/office/swaps/{id}"] {
      tab.visit(address)
      expect tab.texts(css(".in-all")) == helga_pays_more
    }

    catch_up()
    expect theirs.texts(css(".outcome")) == ["€760 a month, €280 more than today"]
    for secret in ["emre", "150.00", "570.00"] {
      expect not theirs.received_text().contains(secret)
    }

    expect signed_in("admin").open_tab("/swaps/{id}").texts(css(".outcome"))[0]
      == "€600 a month, €120 less than today"

    move_on(id, "2027-05-20")
    expect signed_in("helga").open_tab("/swaps/{id}").count(css(".in-all")) == 0
  })
}

test "a new contribution isn't said to give a receiver a saving that she wouldn't have"
    with scenarios, test_tabs {
  play(() => {
    helga = listed_in_may("helga", helga_after_move)
    _ = on_board("jonas", jonas_home)
    tab = helga.open_tab("/")
    tab.click("1 room in Spandau")
    expect tab.texts(css(".outcome")) == ["€570 a month in all, the same as today, for 2 years"]
    expect tab.texts(css(".in-all")) == [
      "In all, you pay €570 a month today, and would pay €570, which is the same. That counts the €150 a month from emre, which would end.",
      "You'd be €150 short of your saving.",
    ]

    expect tab.is_visible(
      "A contribution of €30 a month to you is the least that gives you your saving. That leaves out your earlier contribution."
    )
    expect question_after(tab, "Propose this swap").contains(
      "After that you'd pay €600 a month. After 2 years, you'd pay €30 a month more than today."
    )
  })
}

const emre_pays_more = "In all, you pay €1,130 a month today, and would pay €1,550, which is €420 more. That counts the €150 a month that you owe helga until March 2032."

test "a payer is told what he'd pay with what he still owes, and can propose all the same"
    with scenarios, test_tabs {
  play(() => {
    (emre, paul) = (listed_in_may("emre", emre_after_move), on_board("paul", paul_home))
    told: List<Text> = [emre_pays_more, "You'd be €150 over your budget."]
    tab = emre.open_tab("/")
    expect tab.texts(css(".outcome")) == ["€1,550 a month in all, €420 more than today, for 1 year"]
    expect tab.texts(css(".in-all")) == told
    expect tab.texts(css(".cost-bars b")) == ["€1,130", "€1,550"]
    expect tab.texts(css(".key")) == ["€1,300 rent", "+ €150 still owed", "+ €100 contribution"]

    tab.click("Board")
    expect tab.texts(css("tbody td")).last() == "A match at €1,400 for 1 year"
    expect tab.has_text(css("hgroup"), "“For you” leaves out your earlier contribution")

    tab.click("Mitte")
    expect tab.texts(css(".in-all")) == told
    expect tab.has_text(
      css(".outlook"),
      "The new contribution runs for 1 year, and comes to €1,200 in all. After that you'd pay €1,300 a month, leaving out what you owe from before.",
    )
    expect question_after(tab, "Propose this swap").contains(told.join(" "))
    tab.click("Yes, I agree")
    expect tab.is_visible("Waiting for their answer") and tab.texts(css(".in-all")) == told
    expect paul.send(Server.swaps.mine()).map(it => it.contribution) == [100]
  })
}

test "a payer is warned only if he'd be over his budget, and told nothing once he owes nothing"
    with scenarios, test_tabs {
  play(() => {
    (emre, _) = (listed_in_may("emre", emre_after_move), on_board("paul", paul_home))
    change_home(emre, with_aim(emre_after_move, :grow(1_549.99)))
    tab = emre.open_tab("/")
    expect tab.texts(css(".in-all")) == [emre_pays_more, "You'd be €0.01 over your budget."]
    change_home(emre, with_aim(emre_after_move, :grow(1_550)))
    tab.reload()
    expect tab.texts(css(".in-all")) == [emre_pays_more]
    tab.close()

    go_to("2032-04-01")
    later = signed_in("emre").open_tab("/")
    expect later.texts(css(".outcome")) == ["€1,400 a month, €420 more than today, for 1 year"]
    expect later.count(css(".in-all")) == 0 and not later.screen().contains("earlier")
  })
}
