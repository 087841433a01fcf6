// The office takes back a decline.
import calls { Edit }
import sim
import tasks
import test_tabs { css }
import server/scenarios { checkpoint, last_as_reply, move_clock, power_loss, start, wait }
import ../share/contacts { Contact }
import ../share/homes { Aim, Flat, Home }
import ../share/months { Years }
import ./exchanges
import ./helpers/accounts { invited, join_office, joined, set_disabled, signed_in }
import ./helpers/dates { go_to }
import ./helpers/households { emre_home, helga_home, lena_home, otto_home, with_aim, with_years }
import ./helpers/inboxes { inbox, taken_back_subject }
import ./helpers/member_steps {
  agree, board_size, change_home, delete_listing, on_board, propose_to, put_on_board, saved_details,
}
import ./helpers/office_steps {
  approve_swap, decline_swap, last_decline, move_on, pass_check, position, record_handover,
  send_listing_back, stage_of, take_back_decline,
}
import ./helpers/screens { emre_pays_helga, payment_figures, payments_in }
import ./helpers/stories { agreed_swap }
import ./listings { Details }
import ./main { catch_up, play }
import ./proposals
import ./swaps

const too_late = "A decline can only be taken back for 14 days."

// Helga proposes on 1 March, after withdrawing as many proposals as given, and Emre agrees. The
// office declines it at 10:00 on 2 March. It's then noon on the 3rd.
fn declined_swap(withdrawn: Int = 0) -> Text {
  (helga, emre) = (on_board("helga", helga_home), on_board("emre", emre_home))
  for _ in 0..withdrawn {
    helga.send(Server.proposals.say_no(propose_to(helga, emre_home)))
  }

  (id, office) = (agree(helga, emre), signed_in("admin"))
  seen = position(office, id)
  go_to("2027-03-02", at: "10:00")
  office.send(Server.exchanges.decline(seen, "Papers missing"))
  wait(5s)
  go_to("2027-03-03", at: "12:00")
  id
}

test "taking back agrees the same swap again, and each household gets one email with no details"
    with scenarios {
  play(() => {
    (id, since) = (declined_swap(), checkpoint())
    expect board_size(signed_in("admin")) == 2
    take_back_decline(id)
    for name in ["helga", "emre"] { expect inbox(since, name) == [taken_back_subject] }
    expect last_as_reply(since.outgoing_calls("MAIL emre@"))
      .contains("https://app.example/swaps/{id}")
    for secret in ["straße", "030 555", "€", "Papers"] {
      expect since.places_reached(secret).is_empty()
    }

    power_loss()
    start([])
    expect board_size(signed_in("admin")) == 0
    for name in ["helga", "emre"] {
      [swap] = signed_in(name).send(Server.swaps.mine())[..] else panic("they have just one swap")
      expect swap.id == id and swap.contribution == 150 and swap.years == 5
      expect swap.office_note == ""
      expect swap.history.map(it => it.stage) == [:proposed, :agreed, :declined, :agreed]
    }
  })
}

test "a decline can be taken back for just 336 hours" with scenarios {
  sim.set_max_delay(0ms)  // so that each call comes at just the time that's set
  (clock, is_in_time) = each(("09:59", true), ("10:00", false))
  play(() => {
    id = declined_swap()
    go_to("2027-03-16", at: "09:00")
    office = signed_in("admin")
    seen = last_decline(office, id)
    go_to("2027-03-16", at: clock)
    if is_in_time {
      office.send(Server.exchanges.take_back(seen))
    } else {
      expect office.send(Server.exchanges.take_back(seen)) fails e and e.message == too_late
    }

    expect stage_of(id) == if is_in_time { :agreed } else { :declined }
  })
}

test "a second decline starts the 14 days anew, and an old screen can't take it back"
    with scenarios {
  play(() => {
    id = declined_swap()
    first = last_decline(signed_in("admin"), id)
    take_back_decline(id)
    go_to("2027-03-10", at: "10:00")
    decline_swap(id, "Arrears")
    for name in ["helga", "emre"] {
      expect signed_in(name).send(Server.swaps.one(id)).office_note == "Arrears"
    }

    expect signed_in("admin").send(Server.exchanges.take_back(first)) fails e
      and e.message.contains("changed since")
    go_to("2027-03-20", at: "10:00")
    take_back_decline(id)
    expect signed_in("emre").send(Server.swaps.one(id)).history.map(it => it.stage)
      == [:proposed, :agreed, :declined, :agreed, :declined, :agreed]
  })
}

test "either household can call off a swap that has come back, and that can't be taken back"
    with scenarios {
  name = each("helga", "emre")
  play(() => {
    id = declined_swap()
    take_back_decline(id)
    signed_in(name).send(Server.proposals.call_off(id))
    expect board_size(signed_in("admin")) == 2
    expect take_back_decline(id) fails e and e.message == "This swap was called off."
  })
}

test "no member takes back a decline, and nobody in the office their own" with scenarios {
  play(() => {
    (id, admin) = (declined_swap(), signed_in("admin"))
    seen = last_decline(admin, id)
    for member in [signed_in("helga"), signed_in("emre"), joined("lena")] {
      expect member.send(Server.exchanges.take_back(seen)) fails e and e.kind is :forbidden
    }

    join_office("emre")
    expect take_back_decline(id, by: signed_in("emre")) fails e
      and e.message == "A colleague has to decide on your own swap."
    take_back_decline(id)
    expect stage_of(id) is :agreed
  })
}

test "when two colleagues take back a decline at the same time, it happens once" with scenarios {
  play(() => {
    (id, admin, (clerk, _)) = (declined_swap(), signed_in("admin"), invited("clerk", :staff))
    (seen, since) = (last_decline(admin, id), checkpoint())
    simulate(only: [], () => {
      (first, second) = tasks.all(
        () => admin.post_call(Server.exchanges.take_back(seen)),
        () => clerk.post_call(Server.exchanges.take_back(seen)),
      )

      expect (first.status(), second.status()) is (200, 400) | (400, 200)
      expect admin.send(Server.swaps.one(id)).history.size == 4
      for name in ["helga", "emre"] { expect inbox(since, name) == [taken_back_subject] }
    })
  })
}

test "taking back isn't a proposal, so the limit neither refuses nor counts it" with scenarios {
  withdrawn = each(1, 2)
  play(() => {
    (id, helga) = (declined_swap(withdrawn), signed_in("helga"))
    take_back_decline(id)
    signed_in("emre").send(Server.proposals.call_off(id))
    if withdrawn == 1 {
      helga.send(Server.proposals.say_no(propose_to(helga, emre_home)))
    }

    expect propose_to(helga, emre_home) fails e and e.message.contains("three times in 30 days")
  })
}

// A decline is saved just as earlier releases saved it, so theirs are read as this one is.
test "a decline from before the server last started can be taken back" with scenarios {
  play(() => {
    id = declined_swap()
    power_loss()
    start([])
    go_to("2027-03-05", at: "10:00")
    take_back_decline(id)
    expect stage_of(id) is :agreed
  })
}

// ## What the households have done meanwhile

const has_changed = "Since the decline, either a listing has changed or left the board, or one household has said no to the other."

type Change = figure | years | rent | paused | deleted | sent_back | disabled

test "taking back is refused once either listing has changed or left the board" with scenarios {
  change = each(Change.all)
  (name, home, aim) =
    each(("helga", helga_home, Aim.downsize(60)), ("emre", emre_home, Aim.grow(1_100)))
  play(() => {
    (id, member) = (declined_swap(), signed_in(name))
    match change {
      :figure => change_home(member, with_aim(home, aim))
      :years => change_home(member, with_years(home, 4))
      :rent => {
        change_home(member, Home { ..home, current_rent: 650 })
        pass_check(name)
      }
      :paused => member.send(Server.listings.set_paused(true))
      :deleted => delete_listing(member)
      :sent_back => send_listing_back(name)
      :disabled => set_disabled(name, true)
    }

    expect take_back_decline(id) fails e and e.message == has_changed
    expect stage_of(id) is :declined
  })
}

test "neither a new phone number nor a change that was undone keeps a swap from coming back"
    with scenarios {
  play(() => {
    (id, helga, emre) = (declined_swap(), signed_in("helga"), signed_in("emre"))
    for is_paused in [true, false] { helga.send(Server.listings.set_paused(is_paused)) }
    for years in [4, 5] { change_home(helga, with_years(helga_home, Years(years))) }

    saved = saved_details(emre)
    changed = Details { ..saved, contact: Contact { ..saved.contact, phone: "030 777" } }
    _ = emre.send(Server.listings.update(Edit.of(saved, changed)))

    take_back_decline(id)
    expect helga.send(Server.swaps.one(id)).grower.reach?.contact.phone == "030 777"
  })
}

const in_another_swap = "One of the flats is now in another agreed swap."

test "taking back is refused for as long as either flat is in another agreed swap" with scenarios {
  like_helgas = Home { ..helga_home, flat_number: 7, flat: Flat { ..helga_home.flat, area: 99 } }

  (name, other_home) = each(("helga", lena_home), ("emre", like_helgas))
  play(() => {
    (id, other) = (declined_swap(), on_board("other", other_home))
    second = agree(signed_in(name), other)
    expect take_back_decline(id) fails e and e.message == in_another_swap

    other.send(Server.proposals.call_off(second))
    take_back_decline(id)
  })
}

test "of a taking back and another agreement at the same time, just one stands" with scenarios {
  play(() => {
    (id, office, lena) = (declined_swap(), signed_in("admin"), on_board("lena", lena_home))
    (second, seen) = (propose_to(signed_in("helga"), lena_home), last_decline(office, id))
    simulate(only: [], () => {
      (taking_back, agreeing) = tasks.all(
        () => office.post_call(Server.exchanges.take_back(seen)),
        () => lena.post_call(Server.proposals.accept(second)),
      )

      stages = (position(office, id).value.stage, position(lena, second).value.stage)
      expect (taking_back.status(), agreeing.status(), stages) is (200, 400, (:agreed, :lapsed))
        | (400, 200, (:declined, :agreed))
    })
  })
}

test "when a swap comes back, both households' open proposals lapse, even one between the two"
    with scenarios {
  play(() => {
    (id, helga, lena) = (declined_swap(), signed_in("helga"), on_board("lena", lena_home))
    _ = on_board("otto", otto_home)
    _ = (propose_to(helga, emre_home), propose_to(lena, helga_home))
    _ = propose_to(lena, otto_home)
    take_back_decline(id)
    expect helga.send(Server.swaps.mine()).map(it => it.stage) == [:lapsed, :lapsed, :agreed]
    expect lena.send(Server.swaps.mine()).map(it => it.stage) == [:proposed, :lapsed]
  })
}

// Were it completed now, Helga's move with Lena would pass for her next, and end its payments.
test "taking back is refused after a later move, even if the same flat is listed again"
    with scenarios {
  play(() => {
    (id, helga, lena) = (declined_swap(), signed_in("helga"), on_board("lena", lena_home))
    move_on(agree(helga, lena), "2027-03-04")
    put_on_board(signed_in("helga"), helga_home)
    expect take_back_decline(id) fails e
      and e.message == "One of the households has completed another swap since."
  })
}

// ## A no since the decline

fn propose_again() -> Text { propose_to(signed_in("helga"), emre_home) }

type No = turned_down | withdrawn | called_off_by_helga | called_off_by_emre

fn try_again_until(no: No) {
  (helga, emre) = (signed_in("helga"), signed_in("emre"))
  match no {
    :turned_down => emre.send(Server.proposals.say_no(propose_again()))
    :withdrawn => helga.send(Server.proposals.say_no(propose_again()))
    :called_off_by_helga => helga.send(Server.proposals.call_off(agree(helga, emre)))
    :called_off_by_emre => emre.send(Server.proposals.call_off(agree(helga, emre)))
  }
}

fn expect_refused(id: Text) {
  expect take_back_decline(id) fails e and e.message == has_changed
  expect stage_of(id) is :declined
}

// A no is saved just as earlier releases saved it, so the restart stands for an upgrade too.
test "after a no, taking back is refused as for a changed listing, and nothing comes of it"
    with scenarios {
  no = each(No.all)
  play(() => {
    id = declined_swap()
    try_again_until(no)
    wait(5s)
    power_loss()
    start([])
    go_to("2027-03-04", at: "12:00")
    since = checkpoint()
    expect_refused(id)
    for name in ["helga", "emre"] {
      expect inbox(since, name).is_empty()
      expect not signed_in(name).post_call(Server.swaps.mine()).contains("straße")
    }

    expect board_size(signed_in("admin")) == 2
  })
}

test "a no keeps a swap from coming back, even if the clock was set back after the decline"
    with scenarios {
  play(() => {
    id = declined_swap()
    move_clock(-48h)
    try_again_until(:turned_down)
    expect_refused(id)
  })
}

type Harmless = withdrawn_before | still_open | lapsed | no_to_another | called_off_by_office

test "only a no between the two since the decline keeps their swap from coming back"
    with scenarios {
  what = each(Harmless.all)
  play(() => {
    id = declined_swap(withdrawn: if what is :withdrawn_before { 1 } else { 0 })
    emre = signed_in("emre")
    match what {
      :withdrawn_before => {}
      :still_open => { _ = propose_again() }
      :lapsed => {
        _ = propose_again()
        for is_paused in [true, false] { emre.send(Server.listings.set_paused(is_paused)) }
      }
      :no_to_another => {
        other = on_board("other", Home { ..helga_home, flat_number: 7 })
        emre.send(Server.proposals.say_no(propose_to(other, emre_home)))
      }
      :called_off_by_office => {
        _ = agree(signed_in("helga"), signed_in("emre"))
        for is_disabled in [true, false] { set_disabled("emre", is_disabled) }

        change_home(signed_in("emre"), emre_home)
        pass_check("emre")
      }
    }

    take_back_decline(id)
    expect stage_of(id) is :agreed
  })
}

test "of two declined swaps either can come back, but not the other once that's called off"
    with scenarios {
  chosen = each(0, 1)
  play(() => {
    ids = [declined_swap(), agree(signed_in("helga"), signed_in("emre"))]
    decline_swap(ids[1], "Still missing")
    take_back_decline(ids[chosen])
    signed_in("emre").send(Server.proposals.call_off(ids[chosen]))
    expect_refused(ids[1 - chosen])
  })
}

test "a swap that they agree after a no can come back, but the earlier one can't" with scenarios {
  play(() => {
    first = declined_swap()
    try_again_until(:withdrawn)
    second = agree(signed_in("helga"), signed_in("emre"))
    decline_swap(second, "Still missing")
    expect_refused(first)
    take_back_decline(second)
  })
}

test "of a taking back and a no at the same time, just one stands" with scenarios {
  play(() => {
    (id, office, emre) = (declined_swap(), signed_in("admin"), signed_in("emre"))
    (second, seen) = (propose_again(), last_decline(office, id))
    simulate(only: [], () => {
      (taking_back, saying_no) = tasks.all(
        () => office.post_call(Server.exchanges.take_back(seen)),
        () => emre.post_call(Server.proposals.say_no(second)),
      )

      stages = (position(emre, id).value.stage, position(emre, second).value.stage)
      expect (taking_back.status(), saying_no.status(), stages) is (200, 400, (:agreed, :lapsed))
        | (400, 200, (:declined, :turned_down))
    })
  })
}

// ## On the page

const button = "Take back the decline"

test "the office confirms taking back a decline, and the same swap is waiting for it again"
    with scenarios, test_tabs {
  play(() => {
    (id, since) = (declined_swap(), checkpoint())
    office = signed_in("admin").open_tab("/office/swaps/{id}")
    office.click(button)
    office.click("Cancel")
    catch_up()
    expect stage_of(id) is :declined and since.outgoing_calls("MAIL helga@").is_empty()

    office.click(button)
    office.click("Yes, take it back")
    expect office.is_visible("Approve") and not office.is_visible(button)
    expect office.texts(css(".history li > div")) == [
      "Proposed by helga",
      "Agreed by emre",
      "Declined by the office",
      "Decline taken back by the office",
    ]

    for (name, other) in [("helga", "emre"), ("emre", "helga")] {
      tab = signed_in(name).open_tab("/swaps/{id}")
      expect tab.is_visible("Waiting for the office") and tab.is_visible("Call it off")
      for text in ["€150", "for 5 years", "€9,000 in all", "{other}straße 7"] {
        expect tab.has_text(css("main"), text)
      }

      expect not tab.received_text().contains("Papers missing")
      expect tab.texts(css(".history li > div"))[2..]
        == ["Declined by the office", "Decline taken back by the office"]
    }

    office.visit("/office")
    expect office.is_visible("Swaps to approve") and office.is_visible("helga and emre")
    expect office.texts(css(".stats dd")) == ["0", "0", "1", "0"]
  })
}

test "a swap that comes back has to be approved afresh, even if it had been approved"
    with scenarios, test_tabs {
  play(() => {
    (_, _, id) = agreed_swap()
    approve_swap(id, "2027-03-20")
    go_to("2027-03-02", at: "10:00")
    decline_swap(id, "Papers missing")
    go_to("2027-03-03", at: "12:00")
    office = signed_in("admin")
    take_back_decline(id)
    expect position(office, id).value.moving_day is none
    for name in ["helga", "emre", "admin"] { expect payment_figures(name, id, "agreed").is_empty() }
    expect record_handover(id) fails e and e.message == "This swap has to be approved first."

    approve_swap(id, "2027-04-02")
    expect payment_figures("emre", id, "agreed") == ["May 2027", "April 2032", "60", "€9,000"]
    move_on(id, "2027-04-02")
    expect payments_in("2027-04").is_empty() and payments_in("2027-05") == [emre_pays_helga]
  })
}

test "after 14 days a new page doesn't offer to take a decline back, and an old one is refused"
    with scenarios, test_tabs {
  play(() => {
    id = declined_swap()
    go_to("2027-03-16", at: "09:59")
    office = signed_in("admin")
    earlier = office.open_tab("/office/swaps/{id}")
    earlier.click(button)
    go_to("2027-03-16", at: "10:00")
    earlier.click("Yes, take it back")
    expect earlier.has_text(css("body"), too_late) and stage_of(id) is :declined

    later = office.open_tab("/office/swaps/{id}")
    expect later.has_text(css(".notice"), "Papers missing") and not later.is_visible(button)
  })
}

test "a second decline shows only its own reason, and can be taken back too"
    with scenarios, test_tabs {
  play(() => {
    id = declined_swap()
    take_back_decline(id)
    go_to("2027-03-10", at: "10:00")
    decline_swap(id, "Arrears")
    for name in ["helga", "emre"] {
      expect signed_in(name).open_tab("/swaps/{id}").texts(css(".notice"))
        == ["The office has declined this swap. Arrears"]
    }

    go_to("2027-03-20", at: "10:00")
    office = signed_in("admin").open_tab("/office/swaps/{id}")
    office.click(button)
    office.click("Yes, take it back")
    expect office.texts(css(".history li > div")) == [
      "Proposed by helga",
      "Agreed by emre",
      "Declined by the office",
      "Decline taken back by the office",
      "Declined by the office",
      "Decline taken back by the office",
    ]
  })
}

test "taking back isn't offered to a household, even in the office, or for a swap that's called off"
    with scenarios, test_tabs {
  play(() => {
    (id, admin) = (declined_swap(), signed_in("admin"))
    join_office("emre")
    for name in ["helga", "emre"] {
      tab = signed_in(name).open_tab("/office/swaps/{id}")
      expect tab.has_text(css(".notice"), "Papers missing") and not tab.is_visible(button)
    }

    take_back_decline(id)
    signed_in("emre").send(Server.proposals.call_off(id))
    office = admin.open_tab("/office/swaps/{id}")
    expect office.is_visible("This swap was called off.") and not office.is_visible(button)
  })
}

test "the page says why a swap can't come back" with scenarios, test_tabs {
  play(() => {
    id = declined_swap()
    signed_in("emre").send(Server.listings.set_paused(true))
    office = signed_in("admin").open_tab("/office/swaps/{id}")
    office.click(button)
    office.click("Yes, take it back")
    expect office.has_text(css("body"), has_changed)
  })
}
