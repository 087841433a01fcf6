import server/scenarios { TestClient }
import ./helpers/accounts { signed_in }
import ./helpers/households { details, emre_home, helga_home, lena_home, marta_home, yusuf_home }
import ./helpers/member_steps { agree, on_board, propose_to }
import ./main { play }
import ./proposals

// Whether a swap's reply has this text anywhere in it.
fn is_told(viewer: TestClient, id: Str, text: Str) -> Bool {
  viewer.post_call(Server.swaps.one(id)).contains(text)
    or viewer.post_call(Server.swaps.mine()).contains(text)
}

test "an address appears once both have agreed, and goes if the swap is called off" with scenarios {
  play(() => {
    (helga, emre) = (on_board("helga", helga_home), on_board("emre", emre_home))
    (lena, office) = (on_board("lena", lena_home), signed_in("admin"))
    (id, lapsing) = (propose_to(emre, helga_home), propose_to(lena, helga_home))
    expect not is_told(emre, id, "helga") and not is_told(helga, id, "emre")
    expect office.send(Server.swaps.one(id)) fails e and e.kind is :not_found

    helga.send(Server.proposals.accept(id))
    for viewer in [copy helga, copy emre, copy office] {
      swap = viewer.send(Server.swaps.one(id))
      expect swap.downsizer.reach
        == Reach { email: "helga@example.com", contact: details("helga", helga_home).contact }
      expect swap.grower.reach?.contact == details("emre", emre_home).contact
    }

    expect lena.send(Server.swaps.one(id)) fails e and e.kind is :not_found
    expect not is_told(lena, lapsing, "helga") and not is_told(helga, lapsing, "lena")

    emre.send(Server.proposals.call_off(id))
    for viewer in [helga, emre, office] {
      expect not is_told(viewer, id, "straße") and not is_told(viewer, id, "030 555")
    }
  })
}

test "a household sees its own costs, and the office sees both" with scenarios {
  play(() => {
    (marta, yusuf) = (on_board("marta", marta_home), on_board("yusuf", yusuf_home))
    id = agree(yusuf, marta)
    seen = [marta, yusuf, signed_in("admin")].map(viewer => {
      swap = viewer.send(Server.swaps.one(id))
      (swap.downsizer.costs?.monthly(), swap.grower.costs?.monthly())
    })

    expect seen == [(some(560), none), (none, some(1_140.50)), (some(560), some(1_140.50))]
  })
}
