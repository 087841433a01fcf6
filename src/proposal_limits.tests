// How often one account may propose.
import time
import server/scenarios { TestClient, checkpoint, move_clock, wait }
import ./account { signed_in }
import ./households { on_board, round_emre, round_helga }
import ./main { play }
import ./proposals { propose_to }
import ./swaps

// Moves the clock to that time in Berlin, in the January after the scene begins.
fn set_january(day: Int, clock: Str) {
  moment = time.parse("2028-01-{day.zero_pad(2)}T{clock}:00+01:00") else panic("not a time")
  move_clock(Duration.from_ms(moment.ms() - checkpoint().at))
}

// Emre proposes to Helga at 10:00 on 1, 2 and 3 January, and withdraws each time. It's then the
// 4th.
fn after_three_proposals() -> (TestClient, TestClient) {
  set_january(1, "09:00")
  (helga, emre) = (on_board("helga", round_helga), on_board("emre", round_emre))
  for day in 1..=3 {
    set_january(day, "10:00")
    emre.send(Server.proposals.say_no(propose_to(emre, round_helga)))
    wait(5s)
  }

  set_january(4, "10:00")
  (helga, emre)
}

test "a fourth proposal to one household is refused, and they hear nothing of it" with scenarios {
  play(() => {
    ((helga, emre), since) = (after_three_proposals(), checkpoint())
    expect propose_to(emre, round_helga) fails e and e.message.contains("31 January")
    wait(5s)
    expect since.outgoing_calls("MAIL helga@example.com").is_empty()
    expect helga.send(Server.swaps.mine()).size == 3
  })
}
