// The order of someone's emails, when the relay is down.
import server/scenarios { Checkpoint, checkpoint, kill, set_peer, start, wait }
import ../share/stages { Stage }
import ./helpers/accounts { signed_in }
import ./helpers/households { emre_home }
import ./helpers/inboxes { declined_subject, ends_early_subject, inbox, taken_back_subject }
import ./helpers/member_steps { listed }
import ./helpers/office_steps {
  approve_swap, decline_swap, end_contribution, move_on, pass_check, record_handover,
  send_listing_back, stage_of, take_back_decline,
}
import ./helpers/stories { agreed_swap }
import ./main { play }
import ./proposals

// Takes two steps a minute apart while mail is down, and then waits for all that's queued.
fn during_outage(restarts: Bool = false, first: fn(), second: fn()) -> Checkpoint {
  wait(5s)
  since = checkpoint()
  set_peer("smtp", :down)
  first()
  wait(1m)
  second()
  if restarts {
    kill()
    start([])
  }

  set_peer("smtp", :ok)
  wait(30m)
  since
}

test "after an outage, the last email says that the decline was taken back" with scenarios {
  restarts = each(false, true)
  play(() => {
    (_, _, id) = agreed_swap()
    since = during_outage(
      restarts: restarts,
      () => decline_swap(id, "Papers missing"),
      () => take_back_decline(id),
    )
    for name in ["helga", "emre"] { expect inbox(since, name).last() == taken_back_subject }
  })
}

test "after an outage, the last email says that an approved swap was declined" with scenarios {
  restarts = each(false, true)
  play(() => {
    (_, _, id) = agreed_swap()
    since = during_outage(
      restarts: restarts,
      () => approve_swap(id, "2027-03-20"),
      () => decline_swap(id, "Papers missing"),
    )
    for name in ["helga", "emre"] { expect inbox(since, name).last() == declined_subject }
  })
}

test "after an outage, the last email says that a completed swap's contribution ends early"
    with scenarios {
  play(() => {
    (_, _, id) = agreed_swap()
    since = during_outage(() => move_on(id, "2027-03-01"), () => end_contribution(id, "2027-08"))
    for name in ["helga", "emre"] { expect inbox(since, name).last() == ends_early_subject }
  })
}

test "after an outage, the last email says that a checked listing was sent back" with scenarios {
  play(() => {
    _ = listed("emre", emre_home)
    since = during_outage(() => pass_check("emre"), () => send_listing_back("emre"))
    expect inbox(since, "emre").last() == "The office has sent your listing back"
  })
}

// ## Any steps, with any outages

type Deed = approve | decline | take_back | complete | end_early | call_off
type Relay = up | down
type Seconds = Int where 1 <= it <= 100

// The relay is set before the deed, and the pause and any restart come after it.
data Turn { relay: Relay, deed: Deed, pause: Seconds, restarts: Bool }

table subject_for(deed: Deed) -> Str {
  :approve   => "The office has set your moving day"
  :decline   => declined_subject
  :take_back => taken_back_subject
  :complete  => "Your swap is complete"
  :end_early => ends_early_subject
  :call_off  => "Your swap was called off"
}

// Most deeds would be refused at most stages, so one that would be gives way to one that wouldn't.
table possible(stage: Stage, deed: Deed) -> Deed {
  :declined  | _                                   => :take_back
  :completed | _                                   => :end_early
  :approved  | :complete or :end_early             => :complete
  :agreed    | :call_off                           => :call_off
  :agreed    | :approve or :complete or :end_early => :approve
  _          | _                                   => :decline
}

fn take_step(deed: Deed, id: Text, serial: Int) {
  office = signed_in("admin")
  match deed {
    :approve => approve_swap(id, "2027-03-01")
    :decline => decline_swap(id, "No.")
    :take_back => take_back_decline(id)
    :complete => record_handover(id)
    :end_early => end_contribution(id, "2030-0{9 - serial}")
    :call_off => signed_in("emre").send(Server.proposals.call_off(id))
  }
}

fn is_in_order(mails: [Text], events: [Text]) -> Bool {
  first = mails.first() else return true
  events.find(first) is some(at) and is_in_order(mails[1..], events[at + 1..])
}

test "whenever mail is down, Helga's emails come in the order of events, and end with the last" (
  turns: [Turn; 5],
) with scenarios {
  set_time_limit(2m)
  play(() => {
    (_, _, id) = agreed_swap()
    wait(5s)
    since = checkpoint()
    var events = List<Text>()
    for serial, turn in turns {
      if stage_of(id) is :called_off { break }
      deed = possible(stage_of(id), turn.deed)
      set_peer("smtp", if turn.relay is :up { :ok } else { :down }, optional: true)
      take_step(deed, id, serial)
      events.push(subject_for(deed))
      wait(1s * turn.pause)
      if turn.restarts {
        kill()
        start([])
      }
    }

    set_peer("smtp", :ok, optional: true)
    wait(30m)
    mails = inbox(since, "helga")
    expect is_in_order(mails, events) and mails.last() == events.last()
    if turns.all(it => it.relay is :up) { expect mails == events }
  })
}
