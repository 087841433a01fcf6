import test_tabs { css }
import server/scenarios
import ../share/homes { Home, Wish }
import ./helpers/accounts { signed_in }
import ./helpers/dates { go_to }
import ./helpers/households { emre_after_move, helga_after_move, helga_home, jonas_home, paul_home }
import ./helpers/member_steps { agree, put_on_board }
import ./helpers/office_steps { approve_swap, end_contribution, move_on }
import ./helpers/stories { agreed_swap_with_no_end, completed_swap, second_swap }
import ./main { play }
import ./second_swaps { growing_helga }

fn notices_for(name: Str, address: Str) -> List<Text> {
  tab = signed_in(name).open_tab(address)
  shown = tab.texts(css(".carry-over"))
  tab.close()
  shown
}

const helga_would_lose = "If you complete another swap, the €150 a month from emre would end. Your matches don't count it, so allow for losing it."
const emre_still_owes = "You still owe helga €150 a month until March 2032, even if you swap again. Your matches don't count it, so allow for paying it too."

test "a receiver's form and the office's page say which contribution a second swap would end"
    with scenarios, test_tabs {
  play(() => {
    _ = completed_swap()
    expect notices_for("helga", "/listing/edit") == [helga_would_lose]
    id = second_swap("helga", helga_after_move, "jonas", jonas_home)
    expect notices_for("helga", "/listing/edit") == [helga_would_lose]

    gets = "From an earlier swap, helga gets €150 a month from emre. Completing this one ends that"
    expect notices_for("admin", "/swaps/{id}") == ["{gets}. The figures below don't count it."]
    approve_swap(id, "2032-03-02")
    expect notices_for("admin", "/swaps/{id}").is_empty()
    approve_swap(id, "2029-09-15")
    expect notices_for("admin", "/swaps/{id}")
      == ["{gets} with September 2029. The figures below don't count it."]
    expect not signed_in("jonas").open_tab("/swaps/{id}").received_text().contains("emre")

    move_on(id, "2029-09-15")
    expect notices_for("admin", "/swaps/{id}").is_empty()
    expect notices_for("helga", "/listing/edit")
      == [helga_would_lose.replace("€150 a month from emre", "€30 a month from jonas")]
  })
}

test "a payer's form and the office's page say what's still owed, and the partner isn't told"
    with scenarios, test_tabs {
  play(() => {
    _ = completed_swap()
    expect notices_for("emre", "/listing/edit") == [emre_still_owes]
    id = second_swap("emre", emre_after_move, "paul", paul_home)
    expect notices_for("admin", "/office/swaps/{id}") == [
      "From an earlier swap, emre still owes helga €150 a month until March 2032. The figures below don't count it.",
    ]

    paul = signed_in("paul")
    tab = paul.open_tab("/swaps/{id}")
    expect tab.has_text(css("main"), "A contribution of €100 a month to you")
    expect not tab.received_text().contains("helga") and not tab.screen().contains("2032")
    expect paul.send(Server.carry_overs.into_swap(id)) fails e and e.kind is :forbidden
    expect paul.send(Server.carry_overs.mine()).is_empty()
  })
}

test "a contribution with no end is owed with no end" with scenarios, test_tabs {
  play(() => {
    move_on(agreed_swap_with_no_end(), "2027-03-20")
    expect notices_for("emre", "/listing/edit")
      == [emre_still_owes.replace("until March 2032", "with no end")]
  })
}

fn effects_for(name: Str) -> List<Effect> {
  signed_in(name).send(Server.carry_overs.mine()).map(it => it.effect)
}

test "nothing is said of a contribution that's over, or that no move could shorten" with scenarios {
  play(() => {
    _ = completed_swap()
    go_to("2032-03-01")
    expect effects_for("helga") == [:ends] and effects_for("emre") == [:still_owed]
    go_to("2032-03-02")
    expect effects_for("helga") == [] and effects_for("emre") == [:still_owed]
    go_to("2032-04-01")
    expect effects_for("helga") == [] and effects_for("emre") == []
  })
}

test "nothing is said of a contribution that was ended before its first month" with scenarios {
  play(() => {
    id = completed_swap()
    end_contribution(id, "2027-03")
    expect effects_for("helga") == [] and effects_for("emre") == []
  })
}

test "if the same two swap back, the office is told just that their contribution ends"
    with scenarios {
  emre_shrinks = Home { ..emre_after_move, wish: Wish { ..helga_home.wish, aim: :downsize(0) } }
  helga_grows = Home { ..growing_helga, wish: Wish { ..growing_helga.wish, min_rooms: 3 } }
  play(() => {
    _ = completed_swap()
    for (name, home) in [("helga", helga_grows), ("emre", emre_shrinks)] {
      put_on_board(signed_in(name), home)
    }

    id = agree(signed_in("emre"), signed_in("helga"))
    expect signed_in("admin").send(Server.carry_overs.into_swap(id)).map(it => it.effect) == [:ends]
  })
}
