// A household that pays or gets a contribution swaps again.
import test_tabs { BrowserTab, css }
import server/scenarios { TestClient, checkpoint, wait }
import ../share/homes { Flat, Home, Wish }
import ../share/money { Euros, Rent }
import ../share/months
import ./carry_overs { Effect }
import ./helpers/accounts { id_of, join_office, joined, signed_in }
import ./helpers/dates { go_to, month }
import ./helpers/households {
  emre_after_move, emre_home, helga_after_move, helga_home, jonas_home, lena_home, otto_home,
  paul_home, with_aim, with_years,
}
import ./helpers/inboxes { ends_early_subject, inbox }
import ./helpers/member_steps { agree, change_home, on_board, propose_to, put_on_board }
import ./helpers/office_steps {
  approve_swap, decline_swap, end_contribution, move_on, record_handover, stage_of,
  take_back_decline,
}
import ./helpers/screens { emre_pays_helga, payments_in }
import ./helpers/stories { agreed_swap_with_no_end, completed_swap, second_swap }
import ./main { catch_up, play }
import ./payments
import ./proposals
import ./swaps

// ## What becomes of the first contribution

test "a receiver's next move ends the contribution, and the payer learns no more"
    with scenarios, test_tabs {
  play(() => {
    first = completed_swap()
    second = second_swap("helga", helga_after_move, "jonas", jonas_home)
    since = checkpoint()
    move_on(second, "2029-09-15")
    expect inbox(since, "emre").count(it => it == ends_early_subject) == 1
    expect not inbox(since, "helga").has(ends_early_subject)
      and not inbox(since, "jonas").has(ends_early_subject)

    tab = signed_in("emre").open_tab("/swaps/{first}")
    expect tab.has_text(css(".actual"), "helga has moved again, which ends the contribution.")
    expect tab.texts(css(".actual dd")) == ["April 2027", "September 2029", "30", "€4,500"]
    expect tab.texts(css(".agreed dd")) == ["April 2027", "March 2032", "60", "€9,000"]
    for secret in ["jonas", second, id_of(signed_in("admin"), "jonas"), "spandau", "2029-09-15"] {
      expect not tab.received_text().contains(secret)
    }

    expect payments_in("2029-09") == ["emre (1) pays helga (4) 150.00"]
    expect payments_in("2029-10") == ["jonas (2) pays helga (4) 30.00"]
    october = signed_in("admin").send(Server.payments.list(month("2029-10")))
    expect october.rows[0].last_month == months.of(month("2031-09"))
    expect end_contribution(first, "2029-10") fails e and e.kind is :invalid
  })
}

test "a receiver's next swap ends no contribution unless it's completed" with scenarios {
  play(() => {
    _ = completed_swap()
    second = second_swap("helga", helga_after_move, "jonas", jonas_home)
    approve_swap(second, "2029-09-15")
    expect payments_in("2032-03") == [emre_pays_helga]
    office = signed_in("admin")
    decline_swap(second, "No.")
    expect payments_in("2032-03") == [emre_pays_helga]
  })
}

const growing_helga = Home {
  ..helga_after_move,
  wish: Wish { aim: :grow(1_500), min_rooms: 5, needs_step_free: false },
}

const modest_paul = Home { ..paul_home, wish: Wish { ..paul_home.wish, min_rooms: 2 } }

test "a contribution ends even if its receiver's next swap has none, or they pay in it"
    with scenarios {
  (home, other) =
    each((with_aim(helga_after_move, :downsize(0)), jonas_home), (growing_helga, modest_paul))
  play(() => {
    _ = completed_swap()
    since = checkpoint()
    move_on(second_swap("helga", home, "jonas", other), "2029-09-01")
    expect inbox(since, "emre").has(ends_early_subject)
    expect payments_in("2029-08").any(it => it.starts_with("emre"))
    expect not payments_in("2029-09").any(it => it.starts_with("emre"))
  })
}

test "a payer hears nothing of their receiver's move if the contribution ends by then anyway"
    with scenarios, test_tabs {
  (last_month, count, is_told) =
    each(("2029-08", "29", false), ("2029-09", "30", false), ("2029-10", "30", true))
  play(() => {
    first = completed_swap()
    end_contribution(first, last_month)
    wait(5s)
    since = checkpoint()
    move_on(second_swap("helga", helga_after_move, "jonas", jonas_home), "2029-09-15")
    expect inbox(since, "emre").has(ends_early_subject) == is_told
    tab = signed_in("emre").open_tab("/swaps/{first}")
    expect tab.has_text(css(".actual"), "has moved again") == is_told
    expect tab.texts(css(".actual dd"))[2] == count
  })
}

test "a payer who swaps again goes on paying" with scenarios {
  play(() => {
    _ = completed_swap()
    since = checkpoint()
    move_on(second_swap("emre", emre_after_move, "paul", paul_home), "2030-01-01")
    for name in ["emre", "helga"] { expect not inbox(since, name).has(ends_early_subject) }
    expect payments_in("2030-01")
      == ["emre (5) pays paul (1) 100.00", "emre (5) pays helga (2) 150.00"]
    expect signed_in("admin").send(Server.payments.list(none)).total == 250
    expect payments_in("2031-01") == ["emre (5) pays helga (2) 150.00"]
  })
}

// ## What the listing form and the office are told of it

fn notices_for(name: Str, address: Str) -> List<Text> {
  tab = signed_in(name).open_tab(address)
  shown = tab.texts(css(".carry-over"))
  tab.close()
  shown
}

const helga_would_lose = "If you complete another swap, the €150 a month from emre would end. Your matches don't count it, so allow for losing it."
const emre_still_owes = "You still owe helga €150 a month until March 2032, even if you swap again. Your matches don't count it, so allow for paying it too."

test "a receiver's form and the office's page say which contribution a second swap would end"
    with scenarios, test_tabs {
  play(() => {
    _ = completed_swap()
    expect notices_for("helga", "/listing/edit") == [helga_would_lose]
    id = second_swap("helga", helga_after_move, "jonas", jonas_home)
    expect notices_for("helga", "/listing/edit") == [helga_would_lose]

    gets = "From an earlier swap, helga gets €150 a month from emre. Completing this one ends that"
    expect notices_for("admin", "/swaps/{id}") == ["{gets}. The figures below don't count it."]
    approve_swap(id, "2032-03-02")
    expect notices_for("admin", "/swaps/{id}").is_empty()
    approve_swap(id, "2029-09-15")
    expect notices_for("admin", "/swaps/{id}")
      == ["{gets} with September 2029. The figures below don't count it."]
    expect not signed_in("jonas").open_tab("/swaps/{id}").received_text().contains("emre")

    move_on(id, "2029-09-15")
    expect notices_for("admin", "/swaps/{id}").is_empty()
    expect notices_for("helga", "/listing/edit")
      == [helga_would_lose.replace("€150 a month from emre", "€30 a month from jonas")]
  })
}

test "a payer's form and the office's page say what's still owed, and the partner isn't told"
    with scenarios, test_tabs {
  play(() => {
    _ = completed_swap()
    expect notices_for("emre", "/listing/edit") == [emre_still_owes]
    id = second_swap("emre", emre_after_move, "paul", paul_home)
    expect notices_for("admin", "/office/swaps/{id}") == [
      "From an earlier swap, emre still owes helga €150 a month until March 2032. The figures below don't count it.",
    ]

    paul = signed_in("paul")
    tab = paul.open_tab("/swaps/{id}")
    expect tab.has_text(css("main"), "A contribution of €100 a month to you")
    expect not tab.received_text().contains("helga") and not tab.screen().contains("2032")
    expect paul.send(Server.carry_overs.into_swap(id)) fails e and e.kind is :forbidden
    expect paul.send(Server.carry_overs.mine()).is_empty()
  })
}

test "a contribution with no end is owed with no end" with scenarios, test_tabs {
  play(() => {
    move_on(agreed_swap_with_no_end(), "2027-03-20")
    expect notices_for("emre", "/listing/edit")
      == [emre_still_owes.replace("until March 2032", "with no end")]
  })
}

fn effects_for(name: Str) -> List<Effect> {
  signed_in(name).send(Server.carry_overs.mine()).map(it => it.effect)
}

test "nothing is said of a contribution that's over, or that no move could shorten" with scenarios {
  play(() => {
    _ = completed_swap()
    go_to("2032-03-01")
    expect effects_for("helga") == [:ends] and effects_for("emre") == [:still_owed]
    go_to("2032-03-02")
    expect effects_for("helga") == [] and effects_for("emre") == [:still_owed]
    go_to("2032-04-01")
    expect effects_for("helga") == [] and effects_for("emre") == []
  })
}

test "nothing is said of a contribution that was ended before its first month" with scenarios {
  play(() => {
    id = completed_swap()
    end_contribution(id, "2027-03")
    expect effects_for("helga") == [] and effects_for("emre") == []
  })
}

test "if the same two swap back, the office is told just that their contribution ends"
    with scenarios {
  emre_shrinks = Home { ..emre_after_move, wish: Wish { ..helga_home.wish, aim: :downsize(0) } }
  helga_grows = Home { ..growing_helga, wish: Wish { ..growing_helga.wish, min_rooms: 3 } }
  play(() => {
    _ = completed_swap()
    for (name, home) in [("helga", helga_grows), ("emre", emre_shrinks)] {
      put_on_board(signed_in(name), home)
    }

    id = agree(signed_in("emre"), signed_in("helga"))
    expect signed_in("admin").send(Server.carry_overs.into_swap(id)).map(it => it.effect) == [:ends]
  })
}

// ## What a household is told that it would pay in all

// It's May 2027, and Emre pays Helga €150. One of them has listed their new flat.
fn listed_in_may(name: Str, home: Home) -> TestClient {
  _ = completed_swap()
  go_to("2027-05-10")
  member = signed_in(name)
  put_on_board(member, home)
  member
}

// Presses the button, and returns the question that it asks.
fn question_after(tab: BrowserTab, button: Str) -> Text {
  tab.click(button)
  tab.texts(css("dialog")).join(" ")
}

const helga_saving_nothing = with_aim(helga_after_move, :downsize(0))

const helga_pays_more: List<Text> = [
  "In all, you pay €570 a month today, and would pay €600, which is €30 more. That counts the €150 a month from emre, which would end.",
  "You'd be €30 short of your saving.",
]

test "a receiver's card, the flat's page and the question count what she'd lose"
    with scenarios, test_tabs {
  play(() => {
    helga = listed_in_may("helga", helga_saving_nothing)
    _ = on_board("jonas", jonas_home)
    tab = helga.open_tab("/")
    expect tab.texts(css(".match .outcome")) == ["€600 a month in all, €30 more than today"]
    expect tab.texts(css(".match .in-all")) == helga_pays_more
    expect tab.texts(css(".cost-bars b")) == ["€570", "€600"]
    expect tab.has_text(css("hgroup"), "That leaves out your earlier contribution.")

    tab.click("1 room in Spandau")
    expect tab.texts(css(".in-all")) == helga_pays_more
    question = question_after(tab, "Propose this swap")
    expect question.contains("Agree to a rent of €600, with no contribution?")
    expect question.contains(helga_pays_more.join(" ")) and not tab.screen().contains("€120")
  })
}

test "a receiver's open swap counts what she'd lose, and her partner is sent nothing of it"
    with scenarios, test_tabs {
  play(() => {
    (helga, jonas) = (listed_in_may("helga", helga_saving_nothing), on_board("jonas", jonas_home))
    theirs = jonas.open_tab("/")
    theirs.click("2 rooms in Pankow")
    theirs.click("Propose this swap")
    theirs.click("Yes, I agree")

    tab = helga.open_tab("/swaps")
    expect tab.texts(css(".swap-line small")) == [
      "€600 a month in all, €30 more than today",
      "€570 a month, €50 less than today, for 5 years",
    ]
    tab.click("1 room in Spandau")
    expect tab.texts(css(".in-all")) == helga_pays_more
    expect question_after(tab, "Agree").contains(helga_pays_more.join(" "))
    tab.click("Yes, I agree")
    expect tab.is_visible("Waiting for the office") and tab.texts(css(".in-all")) == helga_pays_more

    id = helga.send(Server.swaps.mine())[0].id
    approve_swap(id, "2027-05-20")
    for address in ["/", "/swaps/{id}", "/office/swaps/{id}"] {
      tab.visit(address)
      expect tab.texts(css(".in-all")) == helga_pays_more
    }

    catch_up()
    expect theirs.texts(css(".outcome")) == ["€760 a month, €280 more than today"]
    for secret in ["emre", "150.00", "570.00"] {
      expect not theirs.received_text().contains(secret)
    }

    expect signed_in("admin").open_tab("/swaps/{id}").texts(css(".outcome"))[0]
      == "€600 a month, €120 less than today"

    move_on(id, "2027-05-20")
    expect signed_in("helga").open_tab("/swaps/{id}").count(css(".in-all")) == 0
  })
}

test "a new contribution isn't said to give a receiver a saving that she wouldn't have"
    with scenarios, test_tabs {
  play(() => {
    helga = listed_in_may("helga", helga_after_move)
    _ = on_board("jonas", jonas_home)
    tab = helga.open_tab("/")
    tab.click("1 room in Spandau")
    expect tab.texts(css(".outcome")) == ["€570 a month in all, the same as today, for 2 years"]
    expect tab.texts(css(".in-all")) == [
      "In all, you pay €570 a month today, and would pay €570, which is the same. That counts the €150 a month from emre, which would end.",
      "You'd be €150 short of your saving.",
    ]

    expect tab.is_visible(
      "A contribution of €30 a month to you is the least that gives you your saving. That leaves out your earlier contribution."
    )
    expect question_after(tab, "Propose this swap").contains(
      "After that you'd pay €600 a month. After 2 years, you'd pay €30 a month more than today."
    )
  })
}

const emre_pays_more = "In all, you pay €1,130 a month today, and would pay €1,550, which is €420 more. That counts the €150 a month that you owe helga until March 2032."

test "a payer is told what he'd pay with what he still owes, and can propose all the same"
    with scenarios, test_tabs {
  play(() => {
    (emre, paul) = (listed_in_may("emre", emre_after_move), on_board("paul", paul_home))
    told: List<Text> = [emre_pays_more, "You'd be €150 over your budget."]
    tab = emre.open_tab("/")
    expect tab.texts(css(".outcome")) == ["€1,550 a month in all, €420 more than today, for 1 year"]
    expect tab.texts(css(".in-all")) == told
    expect tab.texts(css(".cost-bars b")) == ["€1,130", "€1,550"]
    expect tab.texts(css(".key")) == ["€1,300 rent", "+ €150 still owed", "+ €100 contribution"]

    tab.click("Board")
    expect tab.texts(css("tbody td")).last() == "A match at €1,400 for 1 year"
    expect tab.has_text(css("hgroup"), "“For you” leaves out your earlier contribution")

    tab.click("Mitte")
    expect tab.texts(css(".in-all")) == told
    expect tab.has_text(
      css(".outlook"),
      "The new contribution runs for 1 year, and comes to €1,200 in all. After that you'd pay €1,300 a month, leaving out what you owe from before.",
    )
    expect question_after(tab, "Propose this swap").contains(told.join(" "))
    tab.click("Yes, I agree")
    expect tab.is_visible("Waiting for their answer") and tab.texts(css(".in-all")) == told
    expect paul.send(Server.swaps.mine()).map(it => it.contribution) == [100]
  })
}

test "a payer is warned only if he'd be over his budget, and told nothing once he owes nothing"
    with scenarios, test_tabs {
  play(() => {
    (emre, _) = (listed_in_may("emre", emre_after_move), on_board("paul", paul_home))
    change_home(emre, with_aim(emre_after_move, :grow(1_549.99)))
    tab = emre.open_tab("/")
    expect tab.texts(css(".in-all")) == [emre_pays_more, "You'd be €0.01 over your budget."]
    change_home(emre, with_aim(emre_after_move, :grow(1_550)))
    tab.reload()
    expect tab.texts(css(".in-all")) == [emre_pays_more]
    tab.close()

    go_to("2032-04-01")
    later = signed_in("emre").open_tab("/")
    expect later.texts(css(".outcome")) == ["€1,400 a month, €420 more than today, for 1 year"]
    expect later.count(css(".in-all")) == 0 and not later.screen().contains("earlier")
  })
}

// Emre is a payer, and would be a receiver too, at 1,000 - (980 - 100) = €120 for two years.
const emre_downsizing = Home {
  ..emre_after_move,
  wish: Wish { aim: :downsize(100), min_rooms: 3, needs_step_free: false, years: 2 },
}

const lena_in_three_rooms = Home {
  ..lena_home,
  flat: Flat { ..lena_home.flat, rooms: 3, new_rent: 1_000 },
  wish: Wish { ..lena_home.wish, min_rooms: 4 },
}

test "a payer who downsizes has his saving, and his later rent leaves out what he owes"
    with scenarios, test_tabs {
  play(() => {
    (emre, _) = (listed_in_may("emre", emre_downsizing), on_board("lena", lena_in_three_rooms))
    sums = "In all, you pay €1,130 a month today, and would pay €1,030, which is €100 less. That counts the €150 a month that you owe helga until March 2032."
    later =
      "After 2 years, you'd pay €20 a month more than today, leaving out what you owe from before."
    tab = emre.open_tab("/")
    tab.click("3 rooms in Lichtenberg")
    expect tab.has_text(css("main"), "A contribution of €120 a month to you")
    expect tab.texts(css(".in-all")) == [sums] and tab.texts(css(".warning")) == [later]
    question = question_after(tab, "Propose this swap")
    expect question.contains(sums) and question.contains(later) and not question.contains("short")
  })
}

test "a household that both pays and gets a contribution has both counted"
    with scenarios, test_tabs {
  in_lenas_flat = Home {
    flat_number: lena_home.flat_number,
    flat: Flat { ..lena_in_three_rooms.flat, new_rent: 1_020 },
    current_rent: 1_000,
    wish: Wish { aim: :downsize(0), min_rooms: 2, needs_step_free: false },
  }

  jonas_in_two_rooms = Home {
    ..jonas_home,
    flat: Flat { ..jonas_home.flat, rooms: 2, new_rent: 800 },
    wish: Wish { ..jonas_home.wish, aim: :grow(1_100), min_rooms: 3 },
  }

  play(() => {
    emre = listed_in_may("emre", emre_downsizing)
    move_on(agree(emre, on_board("lena", lena_in_three_rooms)), "2027-06-01")
    put_on_board(signed_in("emre"), in_lenas_flat)
    _ = on_board("jonas", jonas_in_two_rooms)
    tab = signed_in("emre").open_tab("/")
    expect tab.texts(css(".match .in-all")) == [
      "In all, you pay €1,030 a month today, and would pay €950, which is €80 less. That counts the €120 a month from lena, which would end, and the €150 a month that you owe helga until March 2032.",
    ]
    expect tab.texts(css("hgroup p"))[0].ends_with("That leaves out your earlier contributions.")
  })
}

// ## The same figures, beside the office's list
// Ann makes a few swaps, and is then offered another. Wherever she's told what she'd pay, that has
// to fit her rents and the office's list of payments.

type Amount = Int where 0 <= it <= 200

// `margin` is the downsizer's saving, and also what the growing household has to spare.
data Deal { is_downsizing: Bool, contribution: Amount, margin: Amount }

fn whole(amount: Int) -> Euros { Euros.units(100 * amount) }

// Lists Ann's home and a newcomer's, who proposes to her. Returns her home and the swap's id.
fn offer(deal: Deal, serial: Int) -> (Home, Text) {
  larger = Home {
    ..with_aim(with_years(helga_home, none), :downsize(whole(deal.margin))),
    flat_number: 10 + serial,
    current_rent: Rent(whole(720 + deal.margin - deal.contribution)),
  }

  smaller = Home {
    ..with_aim(with_years(emre_home, none), :grow(whole(980 + deal.contribution + deal.margin))),
    flat_number: 20 + serial,
  }

  (hers, theirs) = if deal.is_downsizing { (larger, smaller) } else { (smaller, larger) }
  put_on_board(signed_in("ann"), hers)
  (hers, propose_to(on_board("partner-{serial}", theirs), hers))
}

// Each amount in a text, all of which are whole euros here.
fn amounts(text: Str) -> List<Int> {
  text.split_text("€").list()[1..].map(rest => {
    (rest.words().list()[0].replace(",", "").replace(".", "").to_int()) else panic("not an amount")
  })
}

data Truth { today: Int, after: Int, shortfall: Int, has_earlier: Bool }

fn truth_for(deal: Deal, home: Home) -> Truth {
  rows = signed_in("admin").send(Server.payments.list(none)).rows
  pays = rows.filter(it => it.payer.name == "ann").sum(it => it.amount.units) / 100
  gets = rows.filter(it => it.receiver.name == "ann").sum(it => it.amount.units) / 100
  today = home.current_rent.units / 100 + pays - gets
  after = pays + if deal.is_downsizing { 720 - deal.contribution } else { 980 + deal.contribution }
  limit = if deal.is_downsizing {
    today - deal.margin
  } else {
    980 + deal.contribution + deal.margin
  }

  Truth { today, after, shortfall: max(after - limit, 0), has_earlier: pays + gets > 0 }
}

fn check_comparison(shown: Str, truth: Truth) {
  change = truth.after - truth.today
  expect amounts(shown) == if change == 0 { [truth.after] } else { [truth.after, change.abs()] }
  expect shown.contains("more than today") == (change > 0)
}

fn check_costs(tab: BrowserTab, truth: Truth) {
  check_comparison(tab.texts(css(".outcome"))[0], truth)
  expect tab.texts(css(".cost-bars b")).flat_map(it => amounts(it)) == [truth.today, truth.after]
  expect tab.texts(css(".in-all.warning")).flat_map(it => amounts(it))
    == if truth.shortfall > 0 { [truth.shortfall] } else { [] }
  expect (tab.count(css(".in-all")) > 0) == truth.has_earlier
  if truth.has_earlier {
    expect amounts(tab.texts(css(".in-all"))[0])[..2] == [truth.today, truth.after]
  }
}

test "whatever a household pays or gets already, every screen has what it would pay in all" (
  earlier: [Deal; 3],
  next: Deal,
) with scenarios, test_tabs {
  set_time_limit(2m)
  play(() => {
    _ = joined("ann")
    for serial, deal in earlier {
      id = offer(deal, serial).1
      signed_in("ann").send(Server.proposals.accept(id))
      move_on(id, "2027-0{4 + serial}-01")
    }

    (home, id) = offer(next, earlier.size)
    truth = truth_for(next, home)
    tab = signed_in("ann").open_tab("/swaps")
    check_comparison(tab.texts(css(".swap-line small"))[0], truth)
    tab.visit("/board")
    tab.click("Pankow")
    check_costs(tab, truth)
    for address in ["/", "/swaps/{id}"] {
      tab.visit(address)
      check_costs(tab, truth)
    }

    told = tab.texts(css(".in-all")).join(" ")
    expect question_after(tab, "Agree").contains(told)
    tab.click("Yes, I agree")
    tab.visit("/")
    check_costs(tab, truth)
  })
}

// ## When the payer works in the office

const needs_colleague =
  "A colleague has to do this, since that moving day would shorten a contribution that you pay."

// Emre pays Helga until March 2032, and she has agreed a swap with Jonas. Returns both swaps' ids.
fn helga_swaps_again() -> (Text, Text) {
  first = completed_swap()
  join_office("emre")
  (first, second_swap("helga", helga_after_move, "jonas", jonas_home))
}

test "a payer in the office can't approve, move or hand over the swap that ends their payments"
    with scenarios {
  play(() => {
    second = helga_swaps_again().1
    expect approve_swap(second, "2027-12-01", by: signed_in("emre")) fails e
      and e.message == needs_colleague
    approve_swap(second, "2027-12-01")
    go_to("2027-06-01")
    for day in ["2027-06-01", "2027-12-01", "2028-01-01"] {
      expect approve_swap(second, day, by: signed_in("emre")) fails e
        and e.message == needs_colleague
    }

    go_to("2027-12-01")
    expect record_handover(second, by: signed_in("emre")) fails e and e.message == needs_colleague
    record_handover(second)
    expect payments_in("2027-11") == ["emre (1) pays helga (4) 150.00"]
    expect payments_in("2027-12") == ["jonas (2) pays helga (4) 30.00"]
  })
}

test "the page tells a payer in the office that a colleague has to settle their receiver's move"
    with scenarios, test_tabs {
  play(() => {
    second = helga_swaps_again().1
    approve_swap(second, "2027-03-20")
    tab = signed_in("emre").open_tab("/office/swaps/{second}")
    tab.click("Change the day")
    tab.type("Moving day", "2027-06-01")
    tab.click("Approve for that day")
    expect tab.has_text(css("dialog"), needs_colleague)
    tab.click("Cancel")
    tab.click("Record the handover")
    tab.click("Yes, they have")
    expect tab.has_text(css("body"), needs_colleague) and stage_of(second) is :approved
  })
}

test "a payer in the office can settle a move for a day by which their payments end anyway"
    with scenarios {
  (last_month, too_soon, day) =
    each((none, "2032-03-01", "2032-03-02"), (some("2027-08"), "2027-08-01", "2027-08-02"))
  play(() => {
    (first, second) = helga_swaps_again()
    if last_month is some(month) { end_contribution(first, month) }
    expect approve_swap(second, too_soon, by: signed_in("emre")) fails e
      and e.message == needs_colleague
    approve_swap(second, day, by: signed_in("emre"))
    go_to(day)
    record_handover(second, by: signed_in("emre"))
    expect payments_in(day[..7]) == ["emre (1) pays helga (4) 150.00"]
  })
}

test "a payer in the office can decline their receiver's swap, take that back, and settle others"
    with scenarios {
  play(() => {
    (second, emre) = (helga_swaps_again().1, signed_in("emre"))
    decline_swap(second, "Papers missing", by: emre)
    take_back_decline(second, by: emre)
    others = agree(on_board("lena", lena_home), on_board("otto", otto_home))
    approve_swap(others, "2027-03-20", by: signed_in("emre"))
    record_handover(others, by: signed_in("emre"))
  })
}

test "a receiver in the office can decide on their payer's next swap" with scenarios {
  play(() => {
    _ = completed_swap()
    join_office("helga")
    second = second_swap("emre", emre_after_move, "paul", paul_home)
    approve_swap(second, "2027-03-20", by: signed_in("helga"))
    record_handover(second, by: signed_in("helga"))
  })
}
