// Who gets which email, and in what order.
import net
import streams
import tasks
import server/scenarios { Checkpoint, checkpoint, kill, last_as_reply, set_peer, start, wait }
import ../share/homes { Home }
import ../share/stages { Stage }
import ./helpers/accounts { signed_in }
import ./helpers/households { emre_home, helga_home, lena_home, marta_home, otto_home, yusuf_home }
import ./helpers/inboxes { declined_subject, ends_early_subject, inbox, taken_back_subject }
import ./helpers/member_steps { change_home, listed, on_board, propose_to }
import ./helpers/office_steps {
  approve_swap, decline_swap, end_contribution, move_on, pass_check, record_handover,
  send_listing_back, stage_of, take_back_decline,
}
import ./helpers/stories { agreed_swap, completed_swap }
import ./main { play, play_beside }
import ./proposals

test "a checked listing is announced to its owner, and to those it matches" with scenarios {
  play(() => {
    _ = (on_board("yusuf", yusuf_home), on_board("lena", lena_home), listed("otto", otto_home))
    wait(5s)
    since = checkpoint()
    pass_check("otto")
    expect inbox(since, "otto") == ["Your flat is on the board"]
    expect inbox(since, "lena") == ["A new flat matches yours"]
    expect inbox(since, "yusuf").is_empty()

    send_listing_back("yusuf")
    expect inbox(since, "yusuf") == ["The office has sent your listing back"]
  })
}

test "each household hears what others do to its swap, and no details" with scenarios {
  play(() => {
    (marta, yusuf) = (on_board("marta", marta_home), on_board("yusuf", yusuf_home))
    lena = on_board("lena", lena_home)
    wait(5s)
    since = checkpoint()
    (id, _) = (propose_to(marta, yusuf_home), propose_to(lena, marta_home))
    expect inbox(since, "yusuf") == ["A household would like to swap with you"]
    expect last_as_reply(since.outgoing_calls("MAIL yusuf@example.com"))
      .contains("https://app.example/swaps/{id}")

    yusuf.send(Server.proposals.accept(id))
    wait(5s)  // so that the emails about that have gone before they're out of date
    approve_swap(id, "2027-03-20")
    expect inbox(since, "lena") == ["A proposal has lapsed"]
    expect inbox(since, "yusuf")
      == ["A household would like to swap with you", "The office has set your moving day"]
    expect inbox(since, "marta").has("You've both agreed to your swap")
    for secret in ["straße", "030 555", "160.50"] { expect since.places_reached(secret).is_empty() }
  })
}

test "the office gets one reminder a morning, while something is waiting" with scenarios {
  play(() => {
    _ = (listed("helga", helga_home), listed("emre", emre_home))
    since = checkpoint()
    wait(24h)
    expect inbox(since, "admin") == ["Something is waiting for the office"]
    expect inbox(since, "helga").is_empty()

    for name in ["helga", "emre"] { pass_check(name) }

    wait(24h)
    expect inbox(since, "admin").size == 1
  })
}

test "the office is reminded of a swap to approve, and of a handover on its day" with scenarios {
  play(() => {
    ((_, _, id), since) = (agreed_swap(), checkpoint())
    wait(24h)
    expect inbox(since, "admin").size == 1
    approve_swap(id, "2027-03-04")
    wait(24h)
    expect inbox(since, "admin").size == 1
    wait(24h)
    expect inbox(since, "admin").size == 2
  })
}

// ## While the relay is down

test "an email waits while the relay is down" with scenarios {
  play(() => {
    (helga, _, id) = agreed_swap()
    wait(5s)
    set_peer("smtp", :down)
    helga.send(Server.proposals.call_off(id))
    wait(1m)
    since = checkpoint()
    set_peer("smtp", :ok)
    wait(10m)
    expect inbox(since, "emre") == ["Your swap was called off"]
  })
}

// Takes two steps a minute apart while mail is down, and then waits for all that's queued.
fn during_outage(restarts: Bool = false, first: fn(), second: fn()) -> Checkpoint {
  wait(5s)
  since = checkpoint()
  set_peer("smtp", :down)
  first()
  wait(1m)
  second()
  if restarts {
    kill()
    start([])
  }

  set_peer("smtp", :ok)
  wait(30m)
  since
}

test "after an outage, the last email says that the decline was taken back" with scenarios {
  restarts = each(false, true)
  play(() => {
    (_, _, id) = agreed_swap()
    since = during_outage(
      restarts: restarts,
      () => decline_swap(id, "Papers missing"),
      () => take_back_decline(id),
    )
    for name in ["helga", "emre"] { expect inbox(since, name).last() == taken_back_subject }
  })
}

test "after an outage, the last email says that an approved swap was declined" with scenarios {
  restarts = each(false, true)
  play(() => {
    (_, _, id) = agreed_swap()
    since = during_outage(
      restarts: restarts,
      () => approve_swap(id, "2027-03-20"),
      () => decline_swap(id, "Papers missing"),
    )
    for name in ["helga", "emre"] { expect inbox(since, name).last() == declined_subject }
  })
}

test "after an outage, the last email says that a completed swap's contribution ends early"
    with scenarios {
  play(() => {
    (_, _, id) = agreed_swap()
    since = during_outage(() => move_on(id, "2027-03-01"), () => end_contribution(id, "2027-08"))
    for name in ["helga", "emre"] { expect inbox(since, name).last() == ends_early_subject }
  })
}

test "after an outage, the last email says that a checked listing was sent back" with scenarios {
  play(() => {
    _ = listed("emre", emre_home)
    since = during_outage(() => pass_check("emre"), () => send_listing_back("emre"))
    expect inbox(since, "emre").last() == "The office has sent your listing back"
  })
}

test "after an outage, both households get an email for each early end" with scenarios {
  play(() => {
    id = completed_swap()
    since =
      during_outage(() => end_contribution(id, "2028-08"), () => end_contribution(id, "2028-06"))
    for name in ["helga", "emre"] {
      expect inbox(since, name) == [ends_early_subject, ends_early_subject]
    }
  })
}

test "after an outage, nobody is told that a flat is on the board if it needs a new check"
    with scenarios {
  play(() => {
    emre = listed("emre", emre_home)
    since = during_outage(
      () => pass_check("emre"),
      () => change_home(emre, Home { ..emre_home, current_rent: 700 }),
    )
    expect inbox(since, "emre").is_empty()
  })
}

// ## Any steps, with any outages

type Deed = approve | decline | take_back | complete | end_early | call_off
type Relay = up | down
type Seconds = Int where 1 <= it <= 100

// The relay is set before the deed, and the pause and any restart come after it.
data Turn { relay: Relay, deed: Deed, pause: Seconds, restarts: Bool }

table subject_for(deed: Deed) -> Str {
  :approve   => "The office has set your moving day"
  :decline   => declined_subject
  :take_back => taken_back_subject
  :complete  => "Your swap is complete"
  :end_early => ends_early_subject
  :call_off  => "Your swap was called off"
}

// Most deeds would be refused at most stages, so one that would be gives way to one that wouldn't.
table possible(stage: Stage, deed: Deed) -> Deed {
  :declined  | _                                   => :take_back
  :completed | _                                   => :end_early
  :approved  | :complete or :end_early             => :complete
  :agreed    | :call_off                           => :call_off
  :agreed    | :approve or :complete or :end_early => :approve
  _          | _                                   => :decline
}

fn take_step(deed: Deed, id: Text, serial: Int) {
  office = signed_in("admin")
  match deed {
    :approve => approve_swap(id, "2027-03-01")
    :decline => decline_swap(id, "No.")
    :take_back => take_back_decline(id)
    :complete => record_handover(id)
    :end_early => end_contribution(id, "2030-0{9 - serial}")
    :call_off => signed_in("emre").send(Server.proposals.call_off(id))
  }
}

fn is_in_order(mails: [Text], events: [Text]) -> Bool {
  first = mails.first() else return true
  events.find(first) is some(at) and is_in_order(mails[1..], events[at + 1..])
}

test "whenever mail is down, Helga's emails come in the order of events, and end with the last" (
  turns: [Turn; 5],
) with scenarios {
  set_time_limit(2m)
  play(() => {
    (_, _, id) = agreed_swap()
    wait(5s)
    since = checkpoint()
    var events = List<Text>()
    for serial, turn in turns {
      if stage_of(id) is :called_off { break }
      deed = possible(stage_of(id), turn.deed)
      set_peer("smtp", if turn.relay is :up { :ok } else { :down }, optional: true)
      take_step(deed, id, serial)
      events.push(subject_for(deed))
      wait(1s * turn.pause)
      if turn.restarts {
        kill()
        start([])
      }
    }

    set_peer("smtp", :ok, optional: true)
    wait(30m)
    mails = inbox(since, "helga")
    expect is_in_order(mails, events) and mails.last() == events.last()
    if turns.all(it => it.relay is :up) { expect mails == events }
  })
}

// ## With a fussy relay
// A scene's own relay treats all mail alike. This one is slow to take a decline, puts off all of
// Lena's mail, since her mailbox is full, and hangs on Otto's.

port Delivery {
  deliver(name: Text, subject: Text)
  subjects(name: Text) -> List<Text>
}

shared type Mailboxes { mails: List<(Text, Text)> = [] }

Mailboxes is Delivery {
  fn deliver(edit self, name: Text, subject: Text) { @mails.push((name, subject)) }
  fn subjects(edit self, name: Text) -> List<Text> {
    @mails.filter(it => it.0 == name).map(it => it.1)
  }
}

fn relay() {
  listener = net.listen("127.0.0.1", 2525) catch e { panic("{e}") }
  tasks.workers(
    () => listener.next_client(),
    client => {
      _ = take_mail(client) catch _ {}
    },
  )
}

fn take_mail(client: net.Conn) {
  var lines = streams.LineReader.new_fail_fast(max_line_bytes: 1000)
  var name = "", subject = "", is_in_mail = false
  client.add("220 Hello\r\n")
  while client.next_line(edit lines) {
    line = lines.line().utf8_lossy()
    if is_in_mail {
      if line.strip_prefix("Subject: ") is some(words) { subject = words }
      if line != "." { continue }
      if subject == declined_subject { _ = tasks.sleep(20s) }
      Delivery.deliver(name, subject)
    }

    if line.strip_prefix("RCPT TO:<") is some(address) { name = address.cut('@').0 }
    if name == "otto" { _ = tasks.sleep(1h) }
    is_in_mail = line == "DATA"
    client.add(match line {
      "DATA" => "354 Go on\r\n"
      "RCPT TO:<lena@example.com>" => "452 4.2.2 Mailbox full\r\n"
      else => "250 OK\r\n"
    })
  }
}

fn switch_to_relay() {
  wait(5s)
  start(["SMTP=127.0.0.1:2525"])
}

test "an email that the relay is slow to take isn't overtaken"
    with scenarios, Delivery = Mailboxes {} {
  play_beside(relay, () => {
    (_, _, id) = agreed_swap()
    switch_to_relay()
    decline_swap(id, "Papers missing")
    wait(1s)
    take_back_decline(id)
    wait(1m)
    for name in ["helga", "emre"] {
      expect Delivery.subjects(name) == [declined_subject, taken_back_subject]
    }
  })
}

test "one person's undeliverable mail holds up nobody else's"
    with scenarios, Delivery = Mailboxes {} {
  pause = each(0s, 10s, 90s, 200s, 1h)
  play_beside(relay, () => {
    (_, _, id) = agreed_swap()
    (lena, otto) = (on_board("lena", lena_home), on_board("otto", otto_home))
    switch_to_relay()
    for _ in 0..3 {
      otto.send(Server.proposals.say_no(propose_to(otto, lena_home)))
      lena.send(Server.proposals.say_no(propose_to(lena, otto_home)))
    }

    wait(pause)
    signed_in("helga").send(Server.proposals.call_off(id))
    wait(2s)
    expect Delivery.subjects("emre") == ["Your swap was called off"]
    expect Delivery.subjects("lena").is_empty() and Delivery.subjects("otto").is_empty()
  })
}
