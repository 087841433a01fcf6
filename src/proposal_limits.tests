// How often one account may propose.
import calls { Edit, Seen }
import sim
import tasks
import test_tabs { css }
import time
import server/backend
import server/saved_state
import server/scenarios { TestClient, checkpoint, move_clock, wait }
import ../share/homes { Flat, Home }
import ../share/money { Euros, Rent }
import ./berlin
import ./board
import ./helpers/accounts { signed_in }
import ./helpers/dates { go_to }
import ./helpers/households { add_listing, emre_home, helga_home, with_aim }
import ./helpers/member_steps {
  change_home, delete_listing, offer_of, on_board, propose_to, put_on_board,
}
import ./listings { Details }
import ./main { play }
import ./proposals
import ./state { State }
import ./swap_rows { Party, Step, Swap, Terms }
import ./swaps

// Emre proposes to Helga at 10:00 on 1, 2 and 3 January, and withdraws each time. It's then the
// 4th.
fn after_three_proposals() -> (TestClient, TestClient) {
  go_to("2028-01-01", at: "09:00")
  (helga, emre) = (on_board("helga", helga_home), on_board("emre", emre_home))
  for day in 1..=3 {
    go_to("2028-01-0{day}", at: "10:00")
    emre.send(Server.proposals.say_no(propose_to(emre, helga_home)))
    wait(5s)
  }

  go_to("2028-01-04", at: "10:00")
  (helga, emre)
}

// Another home that matches Emre's.
fn downsizer(serial: Int) -> Home {
  Home {
    ..helga_home,
    flat_number: 100 + serial,
    flat: Flat { ..helga_home.flat, area: 100 + serial },
  }
}

test "a fourth proposal to one household is refused, and they hear nothing of it" with scenarios {
  play(() => {
    ((helga, emre), since) = (after_three_proposals(), checkpoint())
    expect propose_to(emre, helga_home) fails e and e.message.contains("31 January")
    wait(5s)
    expect since.outgoing_calls("MAIL helga@example.com").is_empty()
    expect helga.send(Server.swaps.mine()).size == 3
  })
}

test "the limit of three proposals outlasts editing and relisting, and ends after just 720 hours"
    with scenarios {
  sim.set_max_delay(0ms)  // so that each call comes at just the time that's set
  play(() => {
    (_, emre) = after_three_proposals()
    refusal = "You can propose to one household three times in 30 days. You may ask them again on 31 January, after 10:00."
    change_home(emre, with_aim(emre_home, :grow(1_250.01)))
    expect propose_to(emre, helga_home) fails e and e.message == refusal

    delete_listing(emre)
    put_on_board(emre, emre_home)
    expect propose_to(emre, helga_home) fails e and e.message == refusal

    go_to("2028-01-31", at: "09:59")
    returning = signed_in("emre")
    expect propose_to(returning, helga_home) fails e and e.message == refusal
    go_to("2028-01-31", at: "10:00")
    _ = propose_to(returning, helga_home)
  })
}

test "someone who has asked three times can ask another household, and can agree" with scenarios {
  is_proposed_back = each(false, true)
  play(() => {
    (helga, emre) = after_three_proposals()
    _ = on_board("otto", downsizer(0))
    _ = propose_to(emre, downsizer(0))

    id = propose_to(helga, emre_home)
    if is_proposed_back {
      expect propose_to(emre, helga_home) == id
    } else {
      emre.send(Server.proposals.accept(id))
    }

    swap = helga.send(Server.swaps.one(id))
    expect swap.stage is :agreed and swap.contribution == 150
  })
}

test "the page says when a household that has asked three times may ask again"
    with scenarios, test_tabs {
  play(() => {
    tab = after_three_proposals().1.open_tab("/")
    tab.click("4 rooms in Pankow")
    tab.click("Propose this swap")
    tab.click("Yes, I agree")
    expect tab.has_text(css("body"), "You may ask them again on 31 January, after 10:00.")
  })
}

test "proposing and withdrawing from several tabs at once still makes only three" with scenarios {
  play(() => {
    (helga, emre) = (on_board("helga", helga_home), on_board("emre", emre_home))
    seen = offer_of(emre, helga_home)
    simulate(only: [], () => {
      _ = tasks.map_index(3, _ => {
        for _ in 0..3 {
          id = emre.send(Server.proposals.propose(seen)) catch refusal {
            expect refusal.message.contains("three times in 30 days")
            continue
          }

          _ = emre.post_call(Server.proposals.say_no(id))
        }
      })
    })

    expect helga.send(Server.swaps.mine()).size == 3
  })
}

test "a household can make 20 proposals in 24 hours" with scenarios {
  play(() => {
    emre = on_board("emre", emre_home)
    for serial in 0..7 { _ = on_board("downsizer-{serial}", downsizer(serial)) }
    for serial in 0..20 {
      emre.send(Server.proposals.say_no(propose_to(emre, downsizer(serial / 3))))
    }

    move_clock(23h)
    expect propose_to(emre, downsizer(0)) fails e and e.message.contains("again on 31 March")
    expect propose_to(emre, downsizer(6)) fails e and e.message.contains("go on tomorrow")
    move_clock(1h)
    _ = propose_to(emre, downsizer(6))
  })
}

// ## Beside a plain list of who asked when

type Ending = withdrawn | turned_down | lapsed | accepted | proposed_back

// These often add up to 720 hours, or to a millisecond either side.
table Gap         | length: Duration {
  instant         | 1ms
  day             | 24h
  almost_ten_days | 240h - 1ms
  ten_days        | 240h
}

type EarlierCount = Int where 0 <= it <= 5

fn may_ask(asked_at: [Moment], now: Moment) -> Bool { asked_at.count(at => now < at + 720h) < 3 }

// Emre has proposed at these times, as often as an earlier release let him.
fn with_earlier_proposals(times: [Moment]) -> State {
  var db = State {}
  downsizer = Party { member_id: "helga", home: helga_home }
  grower = Party { member_id: "emre", home: emre_home }
  add_listing(edit db, downsizer)
  add_listing(edit db, grower)
  for serial, at in times {
    db.swaps.insert(serial.zero_pad(6), Swap {
      terms: Terms { downsizer, grower, contribution: 150 },
      proposer_id: "emre",
      stage: :withdrawn,
      history: [Step { stage: :proposed, at, by_id: "emre" }],
    })
  }

  db
}

fn ask(edit db: State, me: Str, other: Str, now: Moment) -> Text {
  var tx = saved_state.fake_tx(me, now)
  user = backend.fake_user(me)
  proposals.propose(user, edit db, edit tx, Seen.of(board.one(user, db, other)))
}

fn end_swap(edit db: State, id: Text, me: Str, other: Str, now: Moment, ending: Ending) {
  actor = if ending is :withdrawn { me } else { other }
  var tx = saved_state.fake_tx(actor, now)
  user = backend.fake_user(actor)
  match ending {
    :withdrawn | :turned_down => proposals.say_no(user, edit db, edit tx, id)
    :lapsed => {}
    :accepted => proposals.accept(user, edit db, edit tx, id)
    :proposed_back => { expect ask(edit db, other, me, now) == id }
  }

  if ending is :accepted | :proposed_back { proposals.call_off(user, edit db, edit tx, id) }
}

// This makes an open proposal lapse, and gets past a no.
fn set_emres_budget(edit db: State, now: Moment, budget: Rent) {
  var tx = saved_state.fake_tx("emre", now)
  emre = backend.fake_user("emre")
  saved = listings.mine(emre, db)?.details else panic("he has a listing")
  changed = Details { ..saved, home: with_aim(saved.home, :grow(budget)) }
  _ = listings.update(emre, edit db, edit tx, Edit.of(saved, changed))
}

test "in any order, just a fourth in 720 hours is refused, and told the first day that's allowed" (
  earlier: EarlierCount,
  steps: [(Bool, Gap, Ending); 14],
) {
  // Midnight in Berlin, which is the day before in UTC. The clocks go forward on 28 March.
  var now = time.parse("2027-03-01T00:00:00+01:00") else panic("not a time")
  var asked_at = [List.filled_by(earlier, i => now - 24h * (earlier - i)), List<Moment>()]
  var db = with_earlier_proposals(asked_at[0])
  for serial, (is_helga, gap, ending) in steps {
    (who, me, other) = if is_helga { (1, "helga", "emre") } else { (0, "emre", "helga") }
    now += gap.length
    if may_ask(asked_at[who], now) {
      id = ask(edit db, me, other, now)
      asked_at[who].push(now)
      end_swap(edit db, id, me, other, now, ending)
      set_emres_budget(edit db, now, Rent(1_251 + Euros.units(serial)))
    } else {
      ends = asked_at[who].map(at => at + 720h)
      day = berlin.date(ends.filter(at => may_ask(asked_at[who], at)).min() else panic("never"))
      expect ask(edit db, me, other, now) fails calls.CallError(e)
        and e.message.contains(" {day.day} {time.month_names[day.month - 1]}")
    }
  }

  expect db.swaps.size() == asked_at[0].size + asked_at[1].size
}
