// Ann makes a few swaps, and is then offered another. Wherever she's told what she'd pay, that has
// to fit her rents and the office's list of payments.
import test_tabs { BrowserTab, css }
import server/scenarios
import ../share/homes { Home }
import ../share/money { Euros, Rent }
import ./helpers/accounts { joined, signed_in }
import ./helpers/households { emre_home, helga_home, with_aim, with_years }
import ./helpers/member_steps { on_board, propose_to, put_on_board }
import ./helpers/office_steps { move_on }
import ./helpers/screens { question_after }
import ./main { play }
import ./payments
import ./proposals

type Amount = Int where 0 <= it <= 200

// `margin` is the downsizer's saving, and also what the growing household has to spare.
data Deal { is_downsizing: Bool, contribution: Amount, margin: Amount }

fn whole(amount: Int) -> Euros { Euros.units(100 * amount) }

// Lists Ann's home and a newcomer's, who proposes to her. Returns her home and the swap's id.
fn offer(deal: Deal, serial: Int) -> (Home, Text) {
  larger = Home {
    ..with_aim(with_years(helga_home, none), :downsize(whole(deal.margin))),
    flat_number: 10 + serial,
    current_rent: Rent(whole(720 + deal.margin - deal.contribution)),
  }

  smaller = Home {
    ..with_aim(with_years(emre_home, none), :grow(whole(980 + deal.contribution + deal.margin))),
    flat_number: 20 + serial,
  }

  (hers, theirs) = if deal.is_downsizing { (larger, smaller) } else { (smaller, larger) }
  put_on_board(signed_in("ann"), hers)
  (hers, propose_to(on_board("partner-{serial}", theirs), hers))
}

// Each amount in a text, all of which are whole euros here.
fn amounts(text: Str) -> List<Int> {
  text.split_text("€").list()[1..].map(rest => {
    (rest.words().list()[0].replace(",", "").replace(".", "").to_int()) else panic("not an amount")
  })
}

data Truth { today: Int, after: Int, shortfall: Int, has_earlier: Bool }

fn truth_for(deal: Deal, home: Home) -> Truth {
  rows = signed_in("admin").send(Server.payments.list(none)).rows
  pays = rows.filter(it => it.payer.name == "ann").sum(it => it.amount.units) / 100
  gets = rows.filter(it => it.receiver.name == "ann").sum(it => it.amount.units) / 100
  today = home.current_rent.units / 100 + pays - gets
  after = pays + if deal.is_downsizing { 720 - deal.contribution } else { 980 + deal.contribution }
  limit = if deal.is_downsizing {
    today - deal.margin
  } else {
    980 + deal.contribution + deal.margin
  }

  Truth { today, after, shortfall: max(after - limit, 0), has_earlier: pays + gets > 0 }
}

fn check_comparison(shown: Str, truth: Truth) {
  change = truth.after - truth.today
  expect amounts(shown) == if change == 0 { [truth.after] } else { [truth.after, change.abs()] }
  expect shown.contains("more than today") == (change > 0)
}

fn check_costs(tab: BrowserTab, truth: Truth) {
  check_comparison(tab.texts(css(".outcome"))[0], truth)
  expect tab.texts(css(".cost-bars b")).flat_map(it => amounts(it)) == [truth.today, truth.after]
  expect tab.texts(css(".in-all.warning")).flat_map(it => amounts(it))
    == if truth.shortfall > 0 { [truth.shortfall] } else { [] }
  expect (tab.count(css(".in-all")) > 0) == truth.has_earlier
  if truth.has_earlier {
    expect amounts(tab.texts(css(".in-all"))[0])[..2] == [truth.today, truth.after]
  }
}

test "whatever a household pays or gets already, every screen has what it would pay in all" (
  earlier: [Deal; 3],
  next: Deal,
) with scenarios, test_tabs {
  set_time_limit(2m)
  play(() => {
    _ = joined("ann")
    for serial, deal in earlier {
      id = offer(deal, serial).1
      signed_in("ann").send(Server.proposals.accept(id))
      move_on(id, "2027-0{4 + serial}-01")
    }

    (home, id) = offer(next, earlier.size)
    truth = truth_for(next, home)
    tab = signed_in("ann").open_tab("/swaps")
    check_comparison(tab.texts(css(".swap-line small"))[0], truth)
    tab.visit("/board")
    tab.click("Pankow")
    check_costs(tab, truth)
    for address in ["/", "/swaps/{id}"] {
      tab.visit(address)
      check_costs(tab, truth)
    }

    told = tab.texts(css(".in-all")).join(" ")
    expect question_after(tab, "Agree").contains(told)
    tab.click("Yes, I agree")
    tab.visit("/")
    check_costs(tab, truth)
  })
}
