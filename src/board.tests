import test_tabs { BrowserTab, css }
import server/scenarios
import ../share/homes { Flat, Home, Rooms, Wish }
import ../share/money { Euros, Rent }
import ./helpers/accounts { joined, signed_in }
import ./helpers/households {
  emre_home, helga_home, lena_home, marta_home, otto_home, with_aim, with_years, yusuf_home,
}
import ./helpers/member_steps { listed, on_board }
import ./listings
import ./main { play }

fn bar_widths(tab: BrowserTab) -> List<Text> {
  ["today", "rent", "contribution"].map(bar => tab.attribute(css(".bar.{bar}"), "style") else "")
}

test "only the office and members with a checked listing see the board" with scenarios {
  play(() => {
    (helga, _) = (on_board("helga", helga_home), on_board("emre", emre_home))
    id = (helga.send(Server.board.list()) else [])[0].id
    for stranger in [joined("nosy"), listed("lena", lena_home)] {
      expect stranger.send(Server.board.list()) is none
      expect stranger.send(Server.board.one(id)) fails e and e.kind is :not_found
    }

    offers = signed_in("admin").send(Server.board.list()) else []
    expect offers.map(offer => offer.prospect) == [:unknown, :unknown]
  })
}

test "a paused or unchecked listing isn't on the board" with scenarios {
  play(() => {
    (helga, emre) = (on_board("helga", helga_home), on_board("emre", emre_home))
    _ = listed("lena", lena_home)
    some([offer]) = helga.send(Server.board.list()) else panic("only Emre's is on the board")
    emre.send(Server.listings.set_paused(true))
    expect helga.send(Server.board.list())?.size == 0
    expect helga.send(Server.board.one(offer.id)) fails e and e.kind is :not_found
  })
}

test "a downsizer's matches come cheapest first, with what each costs" with scenarios, test_tabs {
  play(() => {
    marta = on_board("marta", marta_home)
    tab = marta.open_tab("/")
    expect tab.has_text(css(".empty"), "Nothing matches yet.")
    expect tab.is_visible(
      "Smaller flats in which you'd pay at most €560 a month, while any contribution runs."
    )
    _ = (on_board("yusuf", yusuf_home), on_board("lena", lena_home), on_board("otto", otto_home))
    tab.reload()
    expect tab.texts(css(".match h2")) == ["2.5 rooms in Lichtenberg", "2 rooms in Neukölln"]
    expect tab.texts(css(".outcome"))
      == ["€540 a month, €70 less than today", "€560 a month, €50 less than today"]
    expect tab.texts(css(".key")) == ["€540 rent", "€720.50 rent", "− €160.50 contribution"]

    tab.click("2 rooms in Neukölln")
    expect tab.has_text(css("main"), "A contribution of €160.50 a month to you")

    // Of the longer bar's €720.50, today's rent is 84.7%, and the two parts 77.7% and 22.3%.
    expect bar_widths(tab) == ["width: 84%;", "width: 77%;", "width: 22%;"]
  })
}

test "a growing household sees why each flat is or isn't a match" with scenarios, test_tabs {
  play(() => {
    _ = (on_board("marta", marta_home), on_board("lena", lena_home), on_board("otto", otto_home))
    tab = on_board("yusuf", yusuf_home).open_tab("/")
    expect tab.texts(css(".outcome")) == ["€1,140.50 a month, €485.50 more than today"]
    expect tab.has_text(css("hgroup"), "you'd pay at most €1,234 a month")

    // Of €1,140.50, today's rent is 57.4%, the new one 85.9% and the contribution 14.1%.
    expect bar_widths(tab) == ["width: 57%;", "width: 85%;", "width: 14%;"]

    // Otto needs 720.50 - (700 - 100) = €120.50, on top of a rent of €1,150.
    tab.click("Board")
    expect tab.texts(css("tbody tr")) == [
      "Pankow 4 96 No €980 less space A match at €1,140.50",
      "Mitte 3.5 88 Yes €1,150 less space €36.50 over your budget",
      "Lichtenberg 2.5 61 No €540 more space Looking for the same as you",
    ]
  })
}

// ## The board's two orders

fn like_helgas(rooms: Rooms, new_rent: Rent) -> Home {
  Home { ..helga_home, flat: Flat { ..helga_home.flat, rooms, new_rent } }
}

fn rooms_shown(tab: BrowserTab) -> List<Text> { tab.texts(css("tbody td:nth-child(2)")) }

test "the board opens with the nearest misses after the matches, and “For you” has its own order"
    with scenarios, test_tabs {
  play(() => {
    for i, home in [
      like_helgas(5, 800),
      like_helgas(3, 980),
      like_helgas(4.5, 1_120),
      like_helgas(2.5, 700),
      with_years(like_helgas(4, 980), 20),
      Home { ..like_helgas(3.5, 900), wish: Wish { ..emre_home.wish, min_rooms: 4 } },
    ] {
      _ = on_board("owner-{i}", Home { ..home, flat_number: 10 + i })
    }

    emre = on_board("emre", emre_home)
    tab = emre.open_tab("/board")
    expect rooms_shown(tab) == ["3", "5", "4", "4.5", "2.5", "3.5"]
    tab.click("For you")
    expect rooms_shown(tab) == ["5", "3", "4.5", "2.5", "3.5", "4"]

    // Someone may have kept this address.
    expect tab.address() == "/board?sort=fit"
    expect rooms_shown(emre.open_tab("/board?sort=fit")) == rooms_shown(tab)
  })
}

// Puts a flat like Helga's on the board. Emre would pay its rent and €150, with no end.
fn add_flat(number: Int, new_rent: Rent, rooms: Rooms = 4) {
  home = Home { ..like_helgas(rooms, new_rent), flat_number: 10 + number }
  _ = on_board("owner-{number}", with_years(home, none))
}

// He can spend €1,250.
const emre_with_no_end = with_years(emre_home, none)

fn for_you(tab: BrowserTab) -> List<Text> { tab.texts(css("tbody td:last-child")) }

test "“For you” sorts matches by cost, then flats over budget by how far, and then the rest"
    with scenarios, test_tabs {
  play(() => {
    add_flat(0, 700, rooms: 2.5)
    for i, rent in [Rent(1_120), 1_090, 1_200, 800, 1_105, 980] { add_flat(i + 1, rent) }
    tab = on_board("emre", emre_with_no_end).open_tab("/board")
    in_order: List<Text> = [
      "A match at €950", "A match at €1,130", "A match at €1,240", "€5 over your budget",
      "€20 over your budget", "€100 over your budget", "Fewer rooms than you need",
    ]

    tab.click("For you")
    expect for_you(tab) == in_order
    tab.click("For you")
    expect for_you(tab) == in_order.reversed()

    tab.type(css("input[type=search]"), "over your budget")
    scenarios.wait(1s)
    expect for_you(tab) == in_order[3..6].reversed()

    // Of these three rows, only the place that one is sorted by has a 3 in it.
    tab.type(css("input[type=search]"), "budget 3")
    scenarios.wait(1s)
    expect tab.count(css("tbody .row-link")) == 0
  })
}

type Cents = Int where 5_000 <= it <= 300_000

// The amount in a cell, in cents.
fn cents_in(cell: Str) -> Int {
  digits = cell.cut_text("€").1?.words().list()[0].replace(",", "") else panic("it has no amount")
  (Euros.read(digits) else panic("that's no amount")).units
}

// The budget is drawn too, so that a shortfall can be more than what a match costs.
test "for any rents and budget, “For you” sorts by cost, and a second press reverses that" (
  flats: [(Cents, Bool); 6],
  budget: Cents,
) with scenarios, test_tabs {
  set_time_limit(2m)
  play(() => {
    for i, (rent, is_small) in flats {
      add_flat(i, Rent(Euros.units(rent)), rooms: if is_small { 2.5 } else { 4 })
    }

    emre = on_board("emre", with_aim(emre_with_no_end, :grow(Rent(Euros.units(budget)))))
    tab = emre.open_tab("/board")
    tab.click("For you")
    (cells, rows) = (for_you(tab), tab.texts(css("tbody tr")))
    prices = flats.filter(it => not it.1).map(it => it.0 + 15_000).sorted()
    expect cells[..prices.size].map(it => (it.starts_with("A match"), cents_in(it)))
      == prices.map(it => if it <= budget { (true, it) } else { (false, it - budget) })
    expect cells.size == flats.size

    tab.click("For you")
    expect tab.texts(css("tbody tr")) == rows.reversed()
  })
}
