// Taking back a decline, as the office and both households see it.
import test_tabs { css }
import server/scenarios { checkpoint }
import ./helpers/accounts { join_office, signed_in }
import ./helpers/dates { go_to }
import ./helpers/office_steps {
  approve_swap, decline_swap, move_on, position, record_handover, stage_of, take_back_decline,
}
import ./helpers/screens { emre_pays_helga, payment_figures, payments_in }
import ./helpers/stories { agreed_swap }
import ./listings
import ./main { catch_up, play }
import ./proposals
import ./take_backs { has_changed, their_declined_swap, too_late }

const button = "Take back the decline"

test "the office confirms taking back a decline, and the same swap is waiting for it again"
    with scenarios, test_tabs {
  play(() => {
    (id, since) = (their_declined_swap(), checkpoint())
    office = signed_in("admin").open_tab("/office/swaps/{id}")
    office.click(button)
    office.click("Cancel")
    catch_up()
    expect stage_of(id) is :declined and since.outgoing_calls("MAIL helga@").is_empty()

    office.click(button)
    office.click("Yes, take it back")
    expect office.is_visible("Approve") and not office.is_visible(button)
    expect office.texts(css(".history li > div")) == [
      "Proposed by helga",
      "Agreed by emre",
      "Declined by the office",
      "Decline taken back by the office",
    ]

    for (name, other) in [("helga", "emre"), ("emre", "helga")] {
      tab = signed_in(name).open_tab("/swaps/{id}")
      expect tab.is_visible("Waiting for the office") and tab.is_visible("Call it off")
      for text in ["€150", "for 5 years", "€9,000 in all", "{other}straße 7"] {
        expect tab.has_text(css("main"), text)
      }

      expect not tab.received_text().contains("Papers missing")
      expect tab.texts(css(".history li > div"))[2..]
        == ["Declined by the office", "Decline taken back by the office"]
    }

    office.visit("/office")
    expect office.is_visible("Swaps to approve") and office.is_visible("helga and emre")
    expect office.texts(css(".stats dd")) == ["0", "0", "1", "0"]
  })
}

test "a swap that comes back has to be approved afresh, even if it had been approved"
    with scenarios, test_tabs {
  play(() => {
    (_, _, id) = agreed_swap()
    approve_swap(id, "2027-03-20")
    go_to("2027-03-02", at: "10:00")
    decline_swap(id, "Papers missing")
    go_to("2027-03-03", at: "12:00")
    office = signed_in("admin")
    take_back_decline(id)
    expect position(office, id).value.moving_day is none
    for name in ["helga", "emre", "admin"] { expect payment_figures(name, id, "agreed").is_empty() }
    expect record_handover(id) fails e and e.message == "This swap has to be approved first."

    approve_swap(id, "2027-04-02")
    expect payment_figures("emre", id, "agreed") == ["May 2027", "April 2032", "60", "€9,000"]
    move_on(id, "2027-04-02")
    expect payments_in("2027-04").is_empty() and payments_in("2027-05") == [emre_pays_helga]
  })
}

test "after 14 days a new page doesn't offer to take a decline back, and an old one is refused"
    with scenarios, test_tabs {
  play(() => {
    id = their_declined_swap()
    go_to("2027-03-16", at: "09:59")
    office = signed_in("admin")
    earlier = office.open_tab("/office/swaps/{id}")
    earlier.click(button)
    go_to("2027-03-16", at: "10:00")
    earlier.click("Yes, take it back")
    expect earlier.has_text(css("body"), too_late) and stage_of(id) is :declined

    later = office.open_tab("/office/swaps/{id}")
    expect later.has_text(css(".notice"), "Papers missing") and not later.is_visible(button)
  })
}

test "a second decline shows only its own reason, and can be taken back too"
    with scenarios, test_tabs {
  play(() => {
    id = their_declined_swap()
    take_back_decline(id)
    go_to("2027-03-10", at: "10:00")
    decline_swap(id, "Arrears")
    for name in ["helga", "emre"] {
      expect signed_in(name).open_tab("/swaps/{id}").texts(css(".notice"))
        == ["The office has declined this swap. Arrears"]
    }

    go_to("2027-03-20", at: "10:00")
    office = signed_in("admin").open_tab("/office/swaps/{id}")
    office.click(button)
    office.click("Yes, take it back")
    expect office.texts(css(".history li > div")) == [
      "Proposed by helga",
      "Agreed by emre",
      "Declined by the office",
      "Decline taken back by the office",
      "Declined by the office",
      "Decline taken back by the office",
    ]
  })
}

test "taking back isn't offered to a household, even in the office, or for a swap that's called off"
    with scenarios, test_tabs {
  play(() => {
    (id, admin) = (their_declined_swap(), signed_in("admin"))
    join_office("emre")
    for name in ["helga", "emre"] {
      tab = signed_in(name).open_tab("/office/swaps/{id}")
      expect tab.has_text(css(".notice"), "Papers missing") and not tab.is_visible(button)
    }

    take_back_decline(id)
    signed_in("emre").send(Server.proposals.call_off(id))
    office = admin.open_tab("/office/swaps/{id}")
    expect office.is_visible("This swap was called off.") and not office.is_visible(button)
  })
}

test "the page says why a swap can't come back" with scenarios, test_tabs {
  play(() => {
    id = their_declined_swap()
    signed_in("emre").send(Server.listings.set_paused(true))
    office = signed_in("admin").open_tab("/office/swaps/{id}")
    office.click(button)
    office.click("Yes, take it back")
    expect office.has_text(css("body"), has_changed)
  })
}
