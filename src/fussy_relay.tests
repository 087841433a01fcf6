// A scene's own relay treats all mail alike. This one is slow to take a decline, puts off all of
// Lena's mail, since her mailbox is full, and hangs on Otto's.
import net
import streams
import tasks
import server/scenarios { start, wait }
import ./helpers/accounts { signed_in }
import ./helpers/households { lena_home, otto_home }
import ./helpers/inboxes { declined_subject, inbox, taken_back_subject }
import ./helpers/member_steps { on_board, propose_to }
import ./helpers/office_steps { decline_swap, take_back_decline }
import ./helpers/stories { agreed_swap }
import ./main { play_beside }
import ./proposals

port Delivery {
  deliver(name: Text, subject: Text)
  inbox(name: Text) -> List<Text>
}

shared type Mailboxes { mails: List<(Text, Text)> = [] }

Mailboxes is Delivery {
  fn deliver(edit self, name: Text, subject: Text) { @mails.push((name, subject)) }
  fn inbox(edit self, name: Text) -> List<Text> {
    @mails.filter(it => it.0 == name).map(it => it.1)
  }
}

with Delivery = Mailboxes {}

fn relay() {
  listener = net.listen("127.0.0.1", 2525) catch e { panic("{e}") }
  tasks.workers(
    () => listener.next_client(),
    client => {
      _ = take_mail(client) catch _ {}
    },
  )
}

fn take_mail(client: net.Conn) {
  var lines = streams.LineReader.new_fail_fast(max_line_bytes: 1000)
  var name = "", subject = "", is_in_mail = false
  client.add("220 Hello\r\n")
  while client.next_line(edit lines) {
    line = lines.line().utf8_lossy()
    if is_in_mail {
      if line.strip_prefix("Subject: ") is some(words) { subject = words }
      if line != "." { continue }
      if subject == declined_subject { _ = tasks.sleep(20s) }
      Delivery.deliver(name, subject)
    }

    if line.strip_prefix("RCPT TO:<") is some(address) { name = address.cut('@').0 }
    if name == "otto" { _ = tasks.sleep(1h) }
    is_in_mail = line == "DATA"
    client.add(match line {
      "DATA" => "354 Go on\r\n"
      "RCPT TO:<lena@example.com>" => "452 4.2.2 Mailbox full\r\n"
      else => "250 OK\r\n"
    })
  }
}

fn switch_to_relay() {
  wait(5s)
  start(["SMTP=127.0.0.1:2525"])
}

test "an email that the relay is slow to take isn't overtaken" with scenarios {
  play_beside(relay, () => {
    (_, _, id) = agreed_swap()
    switch_to_relay()
    decline_swap(id, "Papers missing")
    wait(1s)
    take_back_decline(id)
    wait(1m)
    for name in ["helga", "emre"] {
      expect Delivery.inbox(name) == [declined_subject, taken_back_subject]
    }
  })
}

test "one person's undeliverable mail holds up nobody else's" with scenarios {
  pause = each(0s, 10s, 90s, 200s, 1h)
  play_beside(relay, () => {
    (_, _, id) = agreed_swap()
    (lena, otto) = (on_board("lena", lena_home), on_board("otto", otto_home))
    switch_to_relay()
    for _ in 0..3 {
      otto.send(Server.proposals.say_no(propose_to(otto, lena_home)))
      lena.send(Server.proposals.say_no(propose_to(lena, otto_home)))
    }

    wait(pause)
    signed_in("helga").send(Server.proposals.call_off(id))
    wait(2s)
    expect Delivery.inbox("emre") == ["Your swap was called off"]
    expect Delivery.inbox("lena").is_empty() and Delivery.inbox("otto").is_empty()
  })
}
