import tasks
import test_tabs { css }
import server/scenarios { checkpoint, move_clock, power_loss, start, stored_rows, wait }
import ./helpers/accounts { invited, set_disabled, signed_in }
import ./helpers/dates { date }
import ./helpers/households { emre_home, helga_home }
import ./helpers/inboxes { inbox }
import ./helpers/member_steps { agree, listed, on_board, propose_to, put_on_board }
import ./helpers/office_steps { approve_swap, pass_check, position, record_handover }
import ./helpers/stories { agreed_swap }
import ./main { play }
import ./proposals

test "only the office decides on a swap, and only once both households have agreed" with scenarios {
  play(() => {
    (helga, emre) = (on_board("helga", helga_home), on_board("emre", emre_home))
    (id, office) = (propose_to(emre, helga_home), signed_in("admin"))
    expect office.send(Server.exchanges.list()).is_empty()
    expect office.send(Server.exchanges.approve(position(emre, id), date("2027-03-20"))) fails e
      and e.kind is :not_found

    helga.send(Server.proposals.accept(id))
    seen = position(helga, id)
    expect helga.send(Server.exchanges.approve(seen, date("2027-03-20"))) fails e
      and e.kind is :forbidden
    expect office.send(Server.exchanges.complete(seen)) fails e
      and e.message == "This swap has to be approved first."
    office.send(Server.exchanges.approve(seen, date("2027-03-20")))
    power_loss()
    start([])
    expect position(emre, id).value
      == Position { id, stage: :approved, moving_day: date("2027-03-20") }
    expect emre.send(Server.proposals.call_off(id)) fails e and e.kind is :forbidden
  })
}

test "someone in the office is just a household in their own swap" with scenarios {
  play(() => {
    (helga, (clerk, _)) = (on_board("helga", helga_home), invited("clerk", :staff))
    put_on_board(clerk, emre_home)
    id = agree(clerk, helga)
    expect approve_swap(id, "2027-03-20", by: clerk) fails e
      and e.message == "A colleague has to decide on your own swap."
    expect clerk.send(Server.swaps.one(id)).downsizer.costs is none
  })
}

test "a moving day goes by Berlin's clock" with scenarios {
  play(() => {
    (_, _, id) = agreed_swap()
    approve_swap(id, "2027-03-02")
    move_clock(13h + 30m)
    expect record_handover(id) fails e and e.message == "The moving day hasn't come yet."

    // It's now 00:30 on the 2nd in Berlin, and still the 1st in UTC.
    move_clock(1h)
    expect approve_swap(id, "2027-03-01") fails e and e.message == "That day has already passed."
    record_handover(id)
  })
}

fn approvals(id: Str) -> Int {
  history = signed_in("emre").open_tab("/swaps/{id}").texts(css(".history li > div"))
  history.count(it => it == "Approved by the office")
}

test "approving a swap for the same day again does nothing, and for another day is a new step"
    with scenarios, test_tabs {
  play(() => {
    (helga, _, id) = agreed_swap()
    approve_swap(id, "2027-03-20")
    wait(5s)
    (history, since) = (helga.send(Server.swaps.one(id)).history, checkpoint())
    approve_swap(id, "2027-03-20")
    expect helga.send(Server.swaps.one(id)).history == history and approvals(id) == 1
    for name in ["helga", "emre"] { expect inbox(since, name).is_empty() }

    approve_swap(id, "2027-03-25")
    expect approvals(id) == 2
    for name in ["helga", "emre"] {
      expect inbox(since, name) == ["The office has set your moving day"]
    }
  })
}

test "a handover deletes both listings, and each can list their new flat" with scenarios {
  play(() => {
    (helga, emre, id) = agreed_swap()
    approve_swap(id, "2027-03-01")
    record_handover(id)
    expect stored_rows("listings").is_empty() and stored_rows("contacts").is_empty()

    // The finished swap doesn't show the address that Emre lists next.
    put_on_board(emre, helga_home)
    record = helga.send(Server.swaps.one(id))
    expect record.contribution == 150 and record.grower.reach is none
  })
}

test "a flat in an approved swap can't be listed by another account" with scenarios {
  play(() => {
    (_, _, id) = agreed_swap()
    approve_swap(id, "2027-03-20")
    set_disabled("helga", true)
    _ = listed("hans", helga_home)
    expect pass_check("hans") fails e and e.message == "Flat 1 is in an agreed swap."
  })
}

test "a decision made on an old screen is refused" with scenarios {
  play(() => {
    ((_, _, id), office) = (agreed_swap(), signed_in("admin"))
    stale = position(office, id)
    invited("clerk", :staff).0.send(Server.exchanges.approve(stale, date("2027-03-20")))
    expect office.send(Server.exchanges.decline(stale, "No.")) fails e
      and e.message.contains("changed since")
  })
}

test "of an approval and a calling off at the same time, just one stands" with scenarios {
  play(() => {
    ((helga, _, id), office) = (agreed_swap(), signed_in("admin"))
    seen = position(office, id)
    simulate(only: [], () => {
      (approval, calling_off) = tasks.all(
        () => office.post_call(Server.exchanges.approve(seen, date("2027-03-20"))),
        () => helga.post_call(Server.proposals.call_off(id)),
      )

      outcome = (approval.status(), calling_off.status(), position(helga, id).value.stage)
      expect outcome is (200, 403, :approved) | (400, 200, :called_off)
    })
  })
}
