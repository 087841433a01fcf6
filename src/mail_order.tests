// The order of someone's emails, when the relay is down.
import server/scenarios { Checkpoint, checkpoint, kill, last_as_reply, set_peer, start, wait }
import ./account { signed_in }
import ./checks { entry_of }
import ./early_ends { end_with, ends_early }
import ./households { emre_home, listed, pass_check }
import ./main { play }
import ./schedules { approve, move_on }
import ./take_backs { decline_with, take_back_as, their_agreement }

pub const declined = "The office has declined your swap"
pub const taken_back = "The office has taken back its decline of your swap"

// The subjects of someone's emails, in the order that they went out.
pub fn inbox(since: Checkpoint, name: Str) -> List<Text> {
  since.outgoing_calls("MAIL {name}@example.com").map(it => last_as_reply([it]).header("subject"))
}

// Takes two steps a minute apart while mail is down, and then waits for all that's queued.
fn during_outage(restarts: Bool = false, first: fn(), second: fn()) -> Checkpoint {
  wait(5s)
  since = checkpoint()
  set_peer("smtp", :down)
  first()
  wait(1m)
  second()
  if restarts {
    kill()
    start([])
  }

  set_peer("smtp", :ok)
  wait(30m)
  since
}

test "after an outage, the last email says that the decline was taken back" with scenarios {
  restarts = each(false, true)
  play(() => {
    id = their_agreement()
    since = during_outage(
      restarts: restarts,
      () => decline_with(id, "Papers missing"),
      () => take_back_as(signed_in("admin"), id),
    )
    for name in ["helga", "emre"] { expect inbox(since, name).last() == taken_back }
  })
}

test "or that an approved swap was declined" with scenarios {
  restarts = each(false, true)
  play(() => {
    id = their_agreement()
    since = during_outage(
      restarts: restarts,
      () => approve(id, "2027-03-20"),
      () => decline_with(id, "Papers missing"),
    )
    for name in ["helga", "emre"] { expect inbox(since, name).last() == declined }
  })
}

test "or that a completed swap's contribution ends early" with scenarios {
  play(() => {
    id = their_agreement()
    since = during_outage(
      () => move_on(id, "2027-03-01"),
      () => end_with(signed_in("admin"), id, "2027-08"),
    )
    for name in ["helga", "emre"] { expect inbox(since, name).last() == ends_early }
  })
}

test "or that a listing was sent back" with scenarios {
  play(() => {
    _ = listed("emre", emre_home)
    since = during_outage(
      () => pass_check("emre"),
      () => signed_in("admin").send(Server.checks.send_back(entry_of("emre"), "Wrong rent.")),
    )
    expect inbox(since, "emre").last() == "The office has sent your listing back"
  })
}
