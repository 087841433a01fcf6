import test_tabs { css }
import server/scenarios { anonymous, move_clock }
import ../share/homes { Flat, Home }
import ./helpers/accounts { signed_in }
import ./helpers/dates { go_to, month }
import ./helpers/households { emre_home, helga_home, lena_home, with_years }
import ./helpers/member_steps { agree, on_board }
import ./helpers/office_steps { approve_swap, move_on }
import ./helpers/screens { emre_pays_helga, payments_in }
import ./helpers/stories { agreed_swap, completed_swap }
import ./main { play }

test "a swap is listed once it's completed, for just the months of its term" with scenarios {
  (moving_day, before, first, last, after) = each(
    ("2027-03-20", "2027-03", "2027-04", "2032-03", "2032-04"),
    ("2027-04-01", "2027-03", "2027-04", "2032-03", "2032-04"),
    ("2027-04-02", "2027-04", "2027-05", "2032-04", "2032-05"),
  )

  play(() => {
    (_, _, id) = agreed_swap()
    approve_swap(id, moving_day)
    expect payments_in(first).is_empty()
    move_on(id, moving_day)
    expect payments_in(first) == [emre_pays_helga] and payments_in(last) == [emre_pays_helga]
    expect payments_in(before).is_empty() and payments_in(after).is_empty()
  })
}

test "a swap with no contribution is in no list" with scenarios {
  play(() => {
    move_on(
      agree(on_board("lena", with_years(lena_home, 1)), on_board("helga", helga_home)),
      "2027-03-20",
    )
    for text in ["2027-03", "2027-04", "2028-04"] { expect payments_in(text).is_empty() }
  })
}

test "the current month is Berlin's" with scenarios {
  play(() => {
    _ = completed_swap()
    go_to("2027-03-31")
    move_clock(12h + 30m)
    expect signed_in("admin").send(Server.payments.list(none)).month == month("2027-03")

    // It's now 00:30 on 1 April in Berlin, and still March in UTC.
    move_clock(1h)
    current = signed_in("admin").send(Server.payments.list(none))
    expect current.month == month("2027-04") and current.total == 150
  })
}

fn numbered(home: Home, flat_number: Int) -> Home { Home { ..home, flat_number } }

// Neither the order of the swaps, nor that of the names or of the numbers as text, gives this one.
test "the office reads a month's payments in order, and downloads them" with scenarios, test_tabs {
  play(() => {
    ann = on_board("ann", with_years(numbered(helga_home, 1_000), none))
    bo = on_board("bo", with_years(numbered(emre_home, 3), none))
    move_on(agree(bo, ann), "2027-03-02")
    dearer = Home { ..emre_home, flat_number: 7, flat: Flat { ..emre_home.flat, new_rent: 720.50 } }

    move_on(agree(on_board("di", dearer), on_board("cy", numbered(helga_home, 20))), "2027-03-03")
    _ = completed_swap()

    tab = signed_in("admin").open_tab("/office")
    tab.click("Payments")
    expect tab.texts(css("h2")) == ["March 2027"]
      and (tab.value("Month"), tab.value("Year")) == ("3", "2027")
    expect tab.is_visible("Nobody pays a contribution in this month.")
    tab.type("Month", "4")
    tab.click("Show")
    tab.reload()
    expect tab.texts(css("tbody tr")) == [
      "emre 1 helga 2 €150 March 2032",
      "di 20 cy 7 €150.50 March 2032",
      "bo 1000 ann 3 €150 No end",
    ]
    expect tab.is_visible("3 payments, €450.50 in all")

    tab.click("Download as CSV")
    [file] = tab.downloads() else panic("one file is downloaded")
    expect file.name == "payments-2027-04.csv" and file.body.starts_with("\u{feff}")
    expect file.text().lines() == [
      "Payer,Payer's flat,Receiver,Receiver's flat,Amount in euros,Last month",
      "emre,1,helga,2,150.00,2032-03",
      "di,20,cy,7,150.50,2032-03",
      "bo,1000,ann,3,150.00,No end",
    ]

    tab.click("di")
    expect tab.texts(css("h1")) == ["cy and di"]
  })
}

test "no name runs as a formula" {
  name = each("=1+1", "+A1", "-A1", "@SUM(A1)", "\t=1+1", " =1+1", "Bo,=1+1", "Bo\n=1+1", "Bo;=1+1")
  person = Identity { name, flat_number: 1 }
  text =
    as_csv([Payment { id: "", payer: person, receiver: person, amount: 150, last_month: none }])
  cells = text.replace("\"", "").replace(";", ",").replace("\n", ",").split(',').list()
  expect cells.count(cell => cell.contains("'") and not cell.contains("'s flat")) == 2
  expect cells.all(cell => cell.trim().bytes.first() is not some('=' | '+' | '-' | '@'))
}

test "only the office gets the list or its download" with scenarios {
  play(() => {
    _ = completed_swap()
    for (outsider, status) in [(signed_in("emre"), 403), (anonymous(), 401)] {
      expect outsider.post_call(Server.payments.list(month("2027-04"))).status() == status
      expect outsider.post_call(Server.payments.sheet(month("2027-04"))).status() == status
    }
  })
}
