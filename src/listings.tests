import server/scenarios { anonymous, kill, start, stored_rows }
import ./helpers/accounts { joined }
import ./helpers/households { details, emre_home, helga_home }
import ./helpers/member_steps { listed }
import ./main { play }

test "a listing is saved once, even if it's sent again after the server is killed" with scenarios {
  play(() => {
    helga = joined("helga")
    same_call = helga.with_header("idempotency-key", "k1")
    same_call.send(Server.listings.create(details("helga", helga_home)))
    kill()
    start([])
    same_call.send(Server.listings.create(details("helga", helga_home)))
    expect helga.send(Server.listings.mine())?.details == details("helga", helga_home)
    expect helga.send(Server.listings.create(details("helga", emre_home))) fails e
      and e.message == "You've already listed your flat."
    expect anonymous().send(Server.listings.mine()) fails e and e.kind is :signed_out
  })
}

test "a form that's out of date doesn't undo a newer save" with scenarios {
  play(() => {
    (helga, first) = (listed("helga", helga_home), details("helga", helga_home))
    raised = details("helga", Home { ..helga_home, current_rent: 640 })
    _ = helga.send(Server.listings.update(Edit.of(first, raised)))
    expect helga.send(Server.listings.update(Edit.of(first, details("h", helga_home)))) fails e
      and e.kind is :invalid
    expect helga.send(Server.listings.mine())?.details == raised
  })
}

test "deleting a listing deletes its address" with scenarios {
  play(() => {
    helga = listed("helga", helga_home)
    expect stored_rows("contacts").size == 1
    helga.send(Server.listings.delete(Seen.of(details("helga", helga_home))))
    expect stored_rows("contacts").is_empty() and stored_rows("listings").is_empty()
  })
}
