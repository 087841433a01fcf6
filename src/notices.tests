import server/scenarios { checkpoint, last_as_reply, set_peer, wait }
import ./helpers/households { emre_home, helga_home, lena_home, marta_home, otto_home, yusuf_home }
import ./helpers/inboxes { inbox }
import ./helpers/member_steps { listed, on_board, propose_to }
import ./helpers/office_steps { approve_swap, pass_check, send_listing_back }
import ./helpers/stories { agreed_swap }
import ./main { play }
import ./proposals

test "a checked listing is announced to its owner, and to those it matches" with scenarios {
  play(() => {
    _ = (on_board("yusuf", yusuf_home), on_board("lena", lena_home), listed("otto", otto_home))
    wait(5s)
    since = checkpoint()
    pass_check("otto")
    expect inbox(since, "otto") == ["Your flat is on the board"]
    expect inbox(since, "lena") == ["A new flat matches yours"]
    expect inbox(since, "yusuf").is_empty()

    send_listing_back("yusuf")
    expect inbox(since, "yusuf") == ["The office has sent your listing back"]
  })
}

test "each household hears what others do to its swap, and no details" with scenarios {
  play(() => {
    (marta, yusuf) = (on_board("marta", marta_home), on_board("yusuf", yusuf_home))
    lena = on_board("lena", lena_home)
    wait(5s)
    since = checkpoint()
    (id, _) = (propose_to(marta, yusuf_home), propose_to(lena, marta_home))
    expect inbox(since, "yusuf") == ["A household would like to swap with you"]
    expect last_as_reply(since.outgoing_calls("MAIL yusuf@example.com"))
      .contains("https://app.example/swaps/{id}")

    yusuf.send(Server.proposals.accept(id))
    wait(5s)  // so that the emails about that have gone before they're out of date
    approve_swap(id, "2027-03-20")
    expect inbox(since, "lena") == ["A proposal has lapsed"]
    expect inbox(since, "yusuf")
      == ["A household would like to swap with you", "The office has set your moving day"]
    expect inbox(since, "marta").has("You've both agreed to your swap")
    for secret in ["straße", "030 555", "160.50"] { expect since.places_reached(secret).is_empty() }
  })
}

test "an email waits while the relay is down" with scenarios {
  play(() => {
    (helga, _, id) = agreed_swap()
    wait(5s)
    set_peer("smtp", :down)
    helga.send(Server.proposals.call_off(id))
    wait(1m)
    since = checkpoint()
    set_peer("smtp", :ok)
    wait(10m)
    expect inbox(since, "emre") == ["Your swap was called off"]
  })
}

test "the office gets one reminder a morning, while something is waiting" with scenarios {
  play(() => {
    _ = (listed("helga", helga_home), listed("emre", emre_home))
    since = checkpoint()
    wait(24h)
    expect inbox(since, "admin") == ["Something is waiting for the office"]
    expect inbox(since, "helga").is_empty()

    for name in ["helga", "emre"] { pass_check(name) }

    wait(24h)
    expect inbox(since, "admin").size == 1
  })
}

test "the office is reminded of a swap to approve, and of a handover on its day" with scenarios {
  play(() => {
    ((_, _, id), since) = (agreed_swap(), checkpoint())
    wait(24h)
    expect inbox(since, "admin").size == 1
    approve_swap(id, "2027-03-04")
    wait(24h)
    expect inbox(since, "admin").size == 1
    wait(24h)
    expect inbox(since, "admin").size == 2
  })
}
