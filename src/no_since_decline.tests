// A swap doesn't come back once either household has said no to the other.
import tasks
import server/scenarios { checkpoint, move_clock, power_loss, start, wait }
import ../share/homes { Home }
import ./exchanges
import ./helpers/accounts { set_disabled, signed_in }
import ./helpers/dates { go_to }
import ./helpers/households { emre_home, helga_home }
import ./helpers/inboxes { inbox }
import ./helpers/member_steps { agree, board_size, change_home, on_board, propose_to }
import ./helpers/office_steps {
  decline_swap, last_decline, pass_check, position, stage_of, take_back_decline,
}
import ./listings
import ./main { play }
import ./proposals
import ./swaps
import ./take_backs { has_changed, their_declined_swap }

fn propose_again() -> Text { propose_to(signed_in("helga"), emre_home) }

type No = turned_down | withdrawn | called_off_by_helga | called_off_by_emre

fn try_again_until(no: No) {
  match no {
    :turned_down => signed_in("emre").send(Server.proposals.say_no(propose_again()))
    :withdrawn => signed_in("helga").send(Server.proposals.say_no(propose_again()))
    :called_off_by_helga => signed_in("helga")
      .send(Server.proposals.call_off(agree(signed_in("helga"), signed_in("emre"))))
    :called_off_by_emre => signed_in("emre")
      .send(Server.proposals.call_off(agree(signed_in("helga"), signed_in("emre"))))
  }
}

fn expect_refused(id: Text) {
  expect take_back_decline(id) fails e and e.message == has_changed
  expect stage_of(id) is :declined
}

// A no is saved just as earlier releases saved it, so the restart stands for an upgrade too.
test "after a no, taking back is refused as for a changed listing, and nothing comes of it"
    with scenarios {
  no = each(No.all)
  play(() => {
    id = their_declined_swap()
    try_again_until(no)
    wait(5s)
    power_loss()
    start([])
    go_to("2027-03-04", at: "12:00")
    since = checkpoint()
    expect_refused(id)
    for name in ["helga", "emre"] {
      expect inbox(since, name).is_empty()
      expect not signed_in(name).post_call(Server.swaps.mine()).contains("straße")
    }

    expect board_size(signed_in("admin")) == 2
  })
}

test "a no keeps a swap from coming back, even if the clock was set back after the decline"
    with scenarios {
  play(() => {
    id = their_declined_swap()
    move_clock(-48h)
    try_again_until(:turned_down)
    expect_refused(id)
  })
}

type Harmless = withdrawn_before | still_open | lapsed | no_to_another | called_off_by_office

test "only a no between the two since the decline keeps their swap from coming back"
    with scenarios {
  what = each(Harmless.all)
  play(() => {
    id = their_declined_swap(withdrawn: if what is :withdrawn_before { 1 } else { 0 })
    emre = signed_in("emre")
    match what {
      :withdrawn_before => {}
      :still_open => { _ = propose_again() }
      :lapsed => {
        _ = propose_again()
        for is_paused in [true, false] { emre.send(Server.listings.set_paused(is_paused)) }
      }
      :no_to_another => {
        other = on_board("other", Home { ..helga_home, flat_number: 7 })
        emre.send(Server.proposals.say_no(propose_to(other, emre_home)))
      }
      :called_off_by_office => {
        _ = agree(signed_in("helga"), signed_in("emre"))
        for is_disabled in [true, false] { set_disabled("emre", is_disabled) }

        change_home(signed_in("emre"), emre_home)
        pass_check("emre")
      }
    }

    take_back_decline(id)
    expect stage_of(id) is :agreed
  })
}

test "of two declined swaps either can come back, but not the other once that's called off"
    with scenarios {
  chosen = each(0, 1)
  play(() => {
    ids = [their_declined_swap(), agree(signed_in("helga"), signed_in("emre"))]
    decline_swap(ids[1], "Still missing")
    take_back_decline(ids[chosen])
    signed_in("emre").send(Server.proposals.call_off(ids[chosen]))
    expect_refused(ids[1 - chosen])
  })
}

test "a swap that they agree after a no can come back, but the earlier one can't" with scenarios {
  play(() => {
    first = their_declined_swap()
    try_again_until(:withdrawn)
    second = agree(signed_in("helga"), signed_in("emre"))
    decline_swap(second, "Still missing")
    expect_refused(first)
    take_back_decline(second)
  })
}

test "of a taking back and a no at the same time, just one stands" with scenarios {
  play(() => {
    (id, office, emre) = (their_declined_swap(), signed_in("admin"), signed_in("emre"))
    (second, seen) = (propose_again(), last_decline(office, id))
    simulate(only: [], () => {
      (taking_back, saying_no) = tasks.all(
        () => office.post_call(Server.exchanges.take_back(seen)),
        () => emre.post_call(Server.proposals.say_no(second)),
      )

      stages = (position(emre, id).value.stage, position(emre, second).value.stage)
      expect (taking_back.status(), saying_no.status(), stages) is (200, 400, (:agreed, :lapsed))
        | (400, 200, (:declined, :turned_down))
    })
  })
}
