import server/scenarios { anonymous, kill, start }
import ./account { joined }
import ./households { emre_home, helga_home }
import ./main { play }

test "a listing is saved once, even if it's sent again after the server is killed" with scenarios {
  play(() => {
    helga = joined("helga")
    same_call = helga.with_header("idempotency-key", "k1")
    same_call.send(Server.listings.create(helga_home))
    kill()
    start([])
    same_call.send(Server.listings.create(helga_home))
    expect helga.send(Server.listings.mine()) == helga_home
    expect helga.send(Server.listings.create(emre_home)) fails e
      and e.message == "You've already listed your flat."
    expect anonymous().send(Server.listings.mine()) fails e and e.kind is :signed_out
  })
}
