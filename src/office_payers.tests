// Someone who works in the office pays a contribution, and its receiver swaps again.
import test_tabs { css }
import server/scenarios
import ./helpers/accounts { join_office, signed_in }
import ./helpers/dates { go_to }
import ./helpers/households {
  emre_after_move, helga_after_move, jonas_home, lena_home, otto_home, paul_home,
}
import ./helpers/member_steps { agree, on_board }
import ./helpers/office_steps {
  approve_swap, decline_swap, end_contribution, record_handover, stage_of, take_back_decline,
}
import ./helpers/screens { payments_in }
import ./helpers/stories { completed_swap, second_swap }
import ./main { play }

pub const needs_colleague =
  "A colleague has to do this, since that moving day would shorten a contribution that you pay."

// Emre pays Helga until March 2032, and she has agreed a swap with Jonas. Returns both swaps' ids.
fn helga_swaps_again() -> (Text, Text) {
  first = completed_swap()
  join_office("emre")
  (first, second_swap("helga", helga_after_move, "jonas", jonas_home))
}

test "a payer in the office can't approve, move or hand over the swap that ends their payments"
    with scenarios {
  play(() => {
    second = helga_swaps_again().1
    expect approve_swap(second, "2027-12-01", by: signed_in("emre")) fails e
      and e.message == needs_colleague
    approve_swap(second, "2027-12-01")
    go_to("2027-06-01")
    for day in ["2027-06-01", "2027-12-01", "2028-01-01"] {
      expect approve_swap(second, day, by: signed_in("emre")) fails e
        and e.message == needs_colleague
    }

    go_to("2027-12-01")
    expect record_handover(second, by: signed_in("emre")) fails e and e.message == needs_colleague
    record_handover(second)
    expect payments_in("2027-11") == ["emre (1) pays helga (4) 150.00"]
    expect payments_in("2027-12") == ["jonas (2) pays helga (4) 30.00"]
  })
}

test "the page tells a payer in the office that a colleague has to settle their receiver's move"
    with scenarios, test_tabs {
  play(() => {
    second = helga_swaps_again().1
    approve_swap(second, "2027-03-20")
    tab = signed_in("emre").open_tab("/office/swaps/{second}")
    tab.click("Change the day")
    tab.type("Moving day", "2027-06-01")
    tab.click("Approve for that day")
    expect tab.has_text(css("dialog"), needs_colleague)
    tab.click("Cancel")
    tab.click("Record the handover")
    tab.click("Yes, they have")
    expect tab.has_text(css("body"), needs_colleague) and stage_of(second) is :approved
  })
}

test "a payer in the office can settle a move for a day by which their payments end anyway"
    with scenarios {
  (last_month, too_soon, day) =
    each((none, "2032-03-01", "2032-03-02"), (some("2027-08"), "2027-08-01", "2027-08-02"))
  play(() => {
    (first, second) = helga_swaps_again()
    if last_month is some(month) { end_contribution(first, month) }
    expect approve_swap(second, too_soon, by: signed_in("emre")) fails e
      and e.message == needs_colleague
    approve_swap(second, day, by: signed_in("emre"))
    go_to(day)
    record_handover(second, by: signed_in("emre"))
    expect payments_in(day[..7]) == ["emre (1) pays helga (4) 150.00"]
  })
}

test "a payer in the office can decline their receiver's swap, take that back, and settle others"
    with scenarios {
  play(() => {
    (second, emre) = (helga_swaps_again().1, signed_in("emre"))
    decline_swap(second, "Papers missing", by: emre)
    take_back_decline(second, by: emre)
    others = agree(on_board("lena", lena_home), on_board("otto", otto_home))
    approve_swap(others, "2027-03-20", by: signed_in("emre"))
    record_handover(others, by: signed_in("emre"))
  })
}

test "a receiver in the office can decide on their payer's next swap" with scenarios {
  play(() => {
    _ = completed_swap()
    join_office("helga")
    second = second_swap("emre", emre_after_move, "paul", paul_home)
    approve_swap(second, "2027-03-20", by: signed_in("helga"))
    record_handover(second, by: signed_in("helga"))
  })
}
