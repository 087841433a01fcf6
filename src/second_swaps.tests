// A household that pays or gets a contribution swaps again.
import test_tabs { css }
import server/scenarios { checkpoint, wait }
import ../share/homes { Home, Wish }
import ../share/months
import ./helpers/accounts { id_of, signed_in }
import ./helpers/dates { month }
import ./helpers/households { emre_after_move, helga_after_move, jonas_home, paul_home, with_aim }
import ./helpers/inboxes { ends_early_subject, inbox }
import ./helpers/office_steps { approve_swap, decline_swap, end_contribution, move_on }
import ./helpers/screens { emre_pays_helga, payments_in }
import ./helpers/stories { completed_swap, second_swap }
import ./main { play }
import ./payments

test "a receiver's next move ends the contribution, and the payer learns no more"
    with scenarios, test_tabs {
  play(() => {
    first = completed_swap()
    second = second_swap("helga", helga_after_move, "jonas", jonas_home)
    since = checkpoint()
    move_on(second, "2029-09-15")
    expect inbox(since, "emre").count(it => it == ends_early_subject) == 1
    expect not inbox(since, "helga").has(ends_early_subject)
      and not inbox(since, "jonas").has(ends_early_subject)

    tab = signed_in("emre").open_tab("/swaps/{first}")
    expect tab.has_text(css(".actual"), "helga has moved again, which ends the contribution.")
    expect tab.texts(css(".actual dd")) == ["April 2027", "September 2029", "30", "€4,500"]
    expect tab.texts(css(".agreed dd")) == ["April 2027", "March 2032", "60", "€9,000"]
    for secret in ["jonas", second, id_of(signed_in("admin"), "jonas"), "spandau", "2029-09-15"] {
      expect not tab.received_text().contains(secret)
    }

    expect payments_in("2029-09") == ["emre (1) pays helga (4) 150.00"]
    expect payments_in("2029-10") == ["jonas (2) pays helga (4) 30.00"]
    october = signed_in("admin").send(Server.payments.list(month("2029-10")))
    expect october.rows[0].last_month == months.of(month("2031-09"))
    expect end_contribution(first, "2029-10") fails e and e.kind is :invalid
  })
}

test "a receiver's next swap ends no contribution unless it's completed" with scenarios {
  play(() => {
    _ = completed_swap()
    second = second_swap("helga", helga_after_move, "jonas", jonas_home)
    approve_swap(second, "2029-09-15")
    expect payments_in("2032-03") == [emre_pays_helga]
    office = signed_in("admin")
    decline_swap(second, "No.")
    expect payments_in("2032-03") == [emre_pays_helga]
  })
}

pub const growing_helga = Home {
  ..helga_after_move,
  wish: Wish { aim: :grow(1_500), min_rooms: 5, needs_step_free: false },
}

const modest_paul = Home { ..paul_home, wish: Wish { ..paul_home.wish, min_rooms: 2 } }

test "a contribution ends even if its receiver's next swap has none, or they pay in it"
    with scenarios {
  (home, other) =
    each((with_aim(helga_after_move, :downsize(0)), jonas_home), (growing_helga, modest_paul))
  play(() => {
    _ = completed_swap()
    since = checkpoint()
    move_on(second_swap("helga", home, "jonas", other), "2029-09-01")
    expect inbox(since, "emre").has(ends_early_subject)
    expect payments_in("2029-08").any(it => it.starts_with("emre"))
    expect not payments_in("2029-09").any(it => it.starts_with("emre"))
  })
}

test "a payer hears nothing of their receiver's move if the contribution ends by then anyway"
    with scenarios, test_tabs {
  (last_month, count, is_told) =
    each(("2029-08", "29", false), ("2029-09", "30", false), ("2029-10", "30", true))
  play(() => {
    first = completed_swap()
    end_contribution(first, last_month)
    wait(5s)
    since = checkpoint()
    move_on(second_swap("helga", helga_after_move, "jonas", jonas_home), "2029-09-15")
    expect inbox(since, "emre").has(ends_early_subject) == is_told
    tab = signed_in("emre").open_tab("/swaps/{first}")
    expect tab.has_text(css(".actual"), "has moved again") == is_told
    expect tab.texts(css(".actual dd"))[2] == count
  })
}

test "a payer who swaps again goes on paying" with scenarios {
  play(() => {
    _ = completed_swap()
    since = checkpoint()
    move_on(second_swap("emre", emre_after_move, "paul", paul_home), "2030-01-01")
    for name in ["emre", "helga"] { expect not inbox(since, name).has(ends_early_subject) }
    expect payments_in("2030-01")
      == ["emre (5) pays paul (1) 100.00", "emre (5) pays helga (2) 150.00"]
    expect signed_in("admin").send(Server.payments.list(none)).total == 250
    expect payments_in("2031-01") == ["emre (5) pays helga (2) 150.00"]
  })
}
