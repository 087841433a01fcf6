// The office ends a contribution early.
import calls
import tasks
import test_tabs { css }
import server/scenarios { checkpoint, last_as_reply, power_loss, start, wait }
import ./helpers/accounts { invited, join_office, set_disabled, signed_in }
import ./helpers/dates { go_to, month }
import ./helpers/households { helga_home, lena_home }
import ./helpers/inboxes { ends_early_subject, inbox }
import ./helpers/member_steps { agree, on_board }
import ./helpers/office_steps { approve_swap, end_contribution, move_on, paid_months }
import ./helpers/screens { emre_pays_helga, payment_figures, payments_in }
import ./helpers/stories { agreed_swap_with_no_end, completed_swap }
import ./main { play }
import ./payments
import ./swaps

const too_late = "Choose a month that's earlier than the last month so far."

test "the office ends a contribution, and both households see that beside what they agreed"
    with scenarios, test_tabs {
  play(() => {
    id = completed_swap()
    go_to("2028-06-10")
    tab = signed_in("admin").open_tab("/office/swaps/{id}")
    tab.click("End early")
    tab.type("Last month", "5")
    tab.type("Reason", "Emre is leaving Berlin.")
    tab.click("End it")
    tab.click("Yes, end it")
    expect tab.is_visible("That month is already over.")

    since = checkpoint()
    tab.type("Last month", "8")
    tab.click("End it")
    expect tab.has_text(css("dialog.confirm"), "End the contribution with August 2028?")
    expect tab.has_text(css("dialog.confirm"), "That makes 17 payments, €2,550 in all.")
    expect payments_in("2028-09") == [emre_pays_helga]
    tab.click("Yes, end it")
    expect tab.count(css("dialog")) == 0

    for name in ["helga", "emre"] { expect inbox(since, name) == [ends_early_subject] }
    for secret in ["Berlin", "August", "2,550"] { expect since.places_reached(secret).is_empty() }
    for name in ["helga", "emre", "admin"] {
      theirs = signed_in(name).open_tab("/swaps/{id}")
      expect theirs.has_text(css(".notice"), "The contribution ends earlier than was agreed")
      expect theirs.has_text(css(".agreed"), "€150 a month for 5 years.")
      expect theirs.texts(css(".agreed dd")) == ["April 2027", "March 2032", "60", "€9,000"]
      expect theirs.has_text(css(".actual"), "The office's reason: Emre is leaving Berlin.")
      expect theirs.texts(css(".actual dd")) == ["April 2027", "August 2028", "17", "€2,550"]
      expect theirs.is_visible("End early") == (name == "admin")
    }

    expect signed_in("helga").open_tab("/swaps").texts(css(".swap-line small"))
      == ["€570 a month, €50 less than today, for 5 years (ended early)"]
  })
}

test "the last month is the current one or later, and earlier than the last so far" with scenarios {
  play(() => {
    id = completed_swap()
    go_to("2028-06-10")
    office = signed_in("admin")
    expect end_contribution(id, "2028-05") fails e and e.message == "That month is already over."
    expect end_contribution(id, "2032-03") fails e and e.message == too_late
    call =
      office.new_call(Server.payments.end_early(paid_months(office, id), month("2028-08"), "Why"))
    expect office.post(call.path, call.body.replace("Why", " ")).status() == 400

    end_contribution(id, "2028-08")
    set_disabled("emre", true)
    power_loss()
    start([])
    expect payments_in("2028-08") == [emre_pays_helga] and payments_in("2028-09").is_empty()
    expect end_contribution(id, "2028-10") fails e and e.message == too_late
    expect end_contribution(id, "2028-08") fails e and e.message == too_late

    // Emre hears of it although he has left.
    wait(5s)
    since = checkpoint()
    end_contribution(id, "2028-06")
    expect payments_in("2028-06") == [emre_pays_helga] and payments_in("2028-07").is_empty()
    expect inbox(since, "emre") == [ends_early_subject]
    expect last_as_reply(since.outgoing_calls("MAIL emre@"))
      .contains("The office can tell you more.")
  })
}

test "if a contribution is ended before its first month, nothing is paid"
    with scenarios, test_tabs {
  play(() => {
    id = completed_swap()
    end_contribution(id, "2027-03")
    expect payments_in("2027-03").is_empty() and payments_in("2027-04").is_empty()
    expect payment_figures("emre", id, "actual") == ["Nothing is paid", "0", "€0"]
    expect not signed_in("admin").open_tab("/swaps/{id}").is_visible("End early")
  })
}

test "a household can't end its own contribution, even if it works in the office" with scenarios {
  name = each("helga", "emre")
  play(() => {
    (id, member) = (completed_swap(), signed_in(name))
    expect end_contribution(id, "2028-08", by: member) fails e and e.kind is :forbidden
    join_office(name)
    expect end_contribution(id, "2028-08", by: signed_in(name)) fails e
      and e.message == "A colleague has to decide on your own swap."
    end_contribution(id, "2028-08")
  })
}

test "there's nothing to end before the handover, or with no contribution" with scenarios {
  play(() => {
    id = agree(on_board("lena", lena_home), on_board("helga", helga_home))
    approve_swap(id, "2027-03-20")
    expect end_contribution(id, "2028-08") fails e
      and e.message == "This swap has to be completed first."
    move_on(id, "2027-03-20")
    expect end_contribution(id, "2028-08") fails e and e.message == "This swap has no contribution."
  })
}

test "of two endings at the same time, just one stands" with scenarios {
  play(() => {
    (id, admin, (clerk, _)) = (completed_swap(), signed_in("admin"), invited("clerk", :staff))
    seen = paid_months(admin, id)
    simulate(only: [], () => {
      (first, second) = tasks.all(
        () => admin.post_call(Server.payments.end_early(seen, month("2028-08"), "Left.")),
        () => clerk.post_call(Server.payments.end_early(seen, month("2028-07"), "Died.")),
      )

      expect (first.status() == 200) != (second.status() == 200)
      schedule = admin.send(Server.swaps.one(id)).schedule else panic("it has a contribution")
      expect (schedule.office_reason, schedule.actual.payment_count())
        == if first.status() == 200 { (some("Left."), some(17)) } else { (some("Died."), some(16)) }
    })
  })
}

// Rows that an earlier release saved have no years, so they're read with the default, as these are.
test "a swap from before there were terms is paid for good, until the office ends it"
    with scenarios {
  play(() => {
    go_to("2027-01-01")
    id = agreed_swap_with_no_end()
    move_on(id, "2027-01-01")
    expect payments_in("2026-12").is_empty()
    for text in ["2027-01", "2060-01"] { expect payments_in(text) == [emre_pays_helga] }
    end_contribution(id, "2059-12")
    expect payments_in("2059-12") == [emre_pays_helga] and payments_in("2060-01").is_empty()
  })
}
