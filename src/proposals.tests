import tasks
import server/scenarios { kill, start, stored_rows }
import ./helpers/accounts { set_disabled, signed_in }
import ./helpers/households { emre_home, helga_home, lena_home, otto_home, with_aim, yusuf_home }
import ./helpers/member_steps {
  agree, board_size, change_home, delete_listing, offer_of, on_board, propose_to, saved_details,
}
import ./helpers/office_steps { approve_swap, decline_swap, pass_check, send_listing_back }
import ./helpers/stories { agreed_swap }
import ./listings
import ./main { play }
import ./swaps

test "an agreed swap takes both flats off the board, and ends their other proposals"
    with scenarios {
  play(() => {
    (helga, emre) = (on_board("helga", helga_home), on_board("emre", emre_home))
    (lena, _) = (on_board("lena", lena_home), on_board("otto", otto_home))
    (with_emre, with_lena) = (propose_to(emre, helga_home), propose_to(lena, helga_home))
    stale = offer_of(lena, helga_home)
    expect board_size(lena) == 3

    helga.send(Server.proposals.accept(with_emre))
    kill()
    start([])
    expect board_size(lena) == 1
    expect helga.send(Server.proposals.accept(with_lena)) fails e and e.message.contains("lapsed")
    expect lena.send(Server.proposals.propose(stale)) fails e
      and e.message == "That flat isn't on the board any more."
    expect propose_to(helga, lena_home) fails e
      and e.message == "Your flat is already in an agreed swap."
  })
}

test "only the household that was asked can agree" with scenarios {
  play(() => {
    (_, emre) = (on_board("helga", helga_home), on_board("emre", emre_home))
    id = propose_to(emre, helga_home)
    expect emre.send(Server.proposals.accept(id)) fails e and e.kind is :forbidden
    for outsider in [on_board("lena", lena_home), signed_in("admin")] {
      expect outsider.send(Server.proposals.accept(id)) fails e and e.kind is :not_found
    }

    // Proposing twice isn't a second yes.
    expect propose_to(emre, helga_home) == id
    expect board_size(signed_in("admin")) == 3
  })
}

test "nobody proposes a figure that they haven't seen, or one of their own" with scenarios {
  play(() => {
    (helga, emre) = (on_board("helga", helga_home), on_board("emre", emre_home))
    seen = offer_of(emre, helga_home)
    free = Offer { ..seen.value, prospect: :matches(emre_home.costs_in(helga_home.flat, 0, none)) }
    expect emre.send(Server.proposals.propose(Seen.of(free))) fails e and e.kind is :invalid

    change_home(helga, Home { ..helga_home, current_rent: 600 })
    pass_check("helga")
    expect emre.send(Server.proposals.propose(seen)) fails e and e.message.contains("changed since")
  })
}

test "a swap that would break a budget can't be proposed by either side" with scenarios {
  play(() => {
    (otto, yusuf) = (on_board("otto", otto_home), on_board("yusuf", yusuf_home))
    expect propose_to(otto, yusuf_home) fails e
      and e.message == "That flat isn't a match for yours."
    expect propose_to(yusuf, otto_home) fails e
      and e.message == "That flat isn't a match for yours."
  })
}

test "two households that propose to each other at once have agreed" with scenarios {
  play(() => {
    members = [on_board("helga", helga_home), on_board("emre", emre_home)]
    offers = [offer_of(members[0], emre_home), offer_of(members[1], helga_home)]
    simulate(only: [], () => {
      ids = tasks.map_index(2, i => members[i].send(Server.proposals.propose(offers[i])))
      expect ids[0] == ids[1]
    })

    expect stored_rows("swaps").size == 1 and board_size(signed_in("admin")) == 0
  })
}

test "of two households that accept the same flat at once, only one gets it" with scenarios {
  play(() => {
    helga = on_board("helga", helga_home)
    families = [on_board("emre", emre_home), on_board("lena", lena_home)]
    ids = [propose_to(helga, emre_home), propose_to(helga, lena_home)]
    simulate(only: [], () => {
      replies = tasks.map_index(2, i => families[i].post_call(Server.proposals.accept(ids[i])))
      expect replies.map(reply => reply.status()).sorted() == [200, 400]
    })

    expect board_size(signed_in("admin")) == 1
  })
}

// ## Stepping back

test "a proposal lapses when a listing changes or leaves the board" with scenarios {
  how = each("changed", "new budget", "paused", "deleted", "sent back", "disabled")
  play(() => {
    (helga, emre) = (on_board("helga", helga_home), on_board("emre", emre_home))
    id = propose_to(emre, helga_home)
    match how {
      "changed" => change_home(emre, Home { ..emre_home, current_rent: 691 })
      "new budget" => change_home(emre, with_aim(emre_home, :grow(1_251)))
      "paused" => emre.send(Server.listings.set_paused(true))
      "deleted" => delete_listing(emre)
      "sent back" => send_listing_back("emre")
      else => set_disabled("emre", true)
    }

    expect helga.send(Server.proposals.accept(id)) fails e and e.message.contains("lapsed")
  })
}

test "a new phone number doesn't end a proposal" with scenarios {
  play(() => {
    (helga, emre) = (on_board("helga", helga_home), on_board("emre", emre_home))
    (id, saved) = (propose_to(emre, helga_home), saved_details(emre))
    var changed = copy saved
    changed.contact.phone = "0176 555 0101"
    _ = emre.send(Server.listings.update(calls.Edit.of(saved, changed)))
    helga.send(Server.proposals.accept(id))
  })
}

test "a listing is fixed while it's in an agreed swap, and free once that's called off"
    with scenarios {
  play(() => {
    (helga, emre, id) = agreed_swap()
    fixed = "Your listing can't change while it's in an agreed swap."
    dearer = Home { ..helga_home, current_rent: 640 }
    expect change_home(helga, dearer) fails e and e.message == fixed
    expect helga.send(Server.listings.set_paused(true)) fails e and e.message == fixed
    expect delete_listing(emre) fails e and e.message == fixed
    expect send_listing_back("emre") fails e and e.message.contains("decline the swap first")

    emre.send(Server.proposals.call_off(id))
    change_home(helga, dearer)
    pass_check("helga")
    expect board_size(emre) == 1
  })
}

test "an address and a phone number are fixed from an agreement until the swap is over"
    with scenarios {
  (is_approved, part) = (each(false, true), each("street", "postcode", "phone"))
  play(() => {
    (helga, emre, id) = agreed_swap()
    if is_approved { approve_swap(id, "2027-03-20") }

    saved = saved_details(helga)
    var changed = copy saved
    match part {
      "street" => changed.contact.street = "Elsewhere 1"
      "postcode" => changed.contact.postcode = 10115
      else => changed.contact.phone = "0176 555 0101"
    }

    saving = Server.listings.update(calls.Edit.of(saved, changed))
    expect helga.send(saving) fails e
      and e.message == "Your listing can't change while it's in an agreed swap."
    expect emre.send(Server.swaps.one(id)).downsizer.reach?.contact == saved.contact

    decline_swap(id, "No.")
    expect helga.send(saving) == changed
  })
}

test "withdrawing too late doesn't undo an agreement unawares" with scenarios {
  play(() => {
    (_, emre, id) = agreed_swap()
    expect emre.send(Server.proposals.say_no(id)) fails e
      and e.message.starts_with("Both households have agreed")
  })
}

test "after a no, only the household that said it can ask again" with scenarios {
  play(() => {
    (helga, emre) = (on_board("helga", helga_home), on_board("emre", emre_home))
    helga.send(Server.proposals.say_no(propose_to(emre, helga_home)))
    expect propose_to(emre, helga_home) fails e
      and e.message == "That household has already turned this swap down."
    id = propose_to(helga, emre_home)
    expect offer_of(emre, helga_home).value.prospect is :matches(_)
    emre.send(Server.proposals.accept(id))
  })
}

test "a no ends when the listing changes, and isn't passed on to another account" with scenarios {
  is_new_account = each(false, true)
  play(() => {
    (helga, emre) = (on_board("helga", helga_home), on_board("emre", emre_home))
    helga.send(Server.proposals.say_no(propose_to(emre, helga_home)))
    expect offer_of(emre, helga_home).value.prospect is :turned_down
    if is_new_account {
      delete_listing(helga)
      _ = on_board("hans", helga_home)
    } else {
      change_home(helga, Home { ..helga_home, current_rent: 630 })
      pass_check("helga")
    }

    expect offer_of(emre, helga_home).value.prospect is :matches(_)
    _ = propose_to(emre, helga_home)
  })
}

test "a no doesn't come back once the household that said it has proposed" with scenarios {
  play(() => {
    (helga, emre) = (on_board("helga", helga_home), on_board("emre", emre_home))
    helga.send(Server.proposals.say_no(propose_to(emre, helga_home)))
    change_home(emre, with_aim(emre_home, :grow(1_251)))
    _ = propose_to(helga, emre_home)

    // Emre corrects his budget, which ends Helga's proposal, so he has to make one himself.
    change_home(emre, emre_home)
    expect offer_of(emre, helga_home).value.prospect is :matches(_)
    _ = agree(emre, helga)
  })
}

test "disabling an account frees the household that had agreed with it" with scenarios {
  play(() => {
    (helga, _, id) = agreed_swap()
    set_disabled("emre", true)
    expect helga.send(Server.proposals.call_off(id)) fails e
      and e.message == "This swap was called off."
    expect board_size(helga) == 0 and board_size(signed_in("admin")) == 1
  })
}
