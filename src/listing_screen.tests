import test_tabs { BrowserTab, css }
import server/scenarios
import ./helpers/accounts { joined }
import ./helpers/households { emre_home, helga_home, marta_home }
import ./helpers/member_steps { listed, on_board }
import ./helpers/screens { addresses }
import ./listings
import ./main { play }

fn fill_in_listing(tab: BrowserTab) {
  tab.click("Less space")
  for (label, text) in [
    ("District", "pankow"),
    ("Rooms", "3.5"),
    ("Size in m²", "96"),
    ("Floor (0 is the ground floor)", "3"),
    ("Your current rent", "610.40"),
    ("Rent for a new occupant", "980"),
    ("Fewest rooms you'd take", "2"),
    ("Saving you need", "50"),
    ("Street and house number", "Florastraße 12"),
    ("Postcode", "13187"),
    ("Flat number on your lease", "1041"),
  ] {
    tab.type(label, text)
  }
}

test "a member lists their flat, and reads it back" with scenarios, test_tabs {
  play(() => {
    tab = joined("ann").open_tab("/")
    tab.click("List your flat")
    fill_in_listing(tab)
    tab.click("It has a balcony")
    tab.click("I need a step-free flat")
    expect tab.is_visible("You'd pay at most €560.40 a month, while any contribution runs.")
    tab.click("Send to the office")

    expect tab.is_visible("3.5 rooms in Pankow")
    expect tab.texts(css(".facts .badge")) == ["96 m²", "Floor 3", "Balcony"]
    expect tab.texts(css("dd")) == [
      "€980",
      "No end",
      "€610.40",
      "€50",
      "At least 2 rooms, step-free",
      "1041",
      "Florastraße 12, 13187 Berlin",
    ]
  })
}

test "the listing form says what's wrong, and saves nothing" with scenarios, test_tabs {
  (label, text, message) = each(
    ("Saving you need", "610.41", "The saving can't be more than your current rent."),
    ("Fewest rooms you'd take", "3.5", "To get less space, ask for fewer rooms than you have now."),
    ("Your current rent", "1.25", "Enter an amount from €50 to €20,000."),
    ("Postcode", "80331", "Enter a Berlin postcode."),
  )

  play(() => {
    ann = joined("ann")
    tab = ann.open_tab("/listing/edit")
    fill_in_listing(tab)
    tab.type(label, text)
    tab.click("Send to the office")
    expect tab.has_text(css("form"), message)
    expect ann.send(Server.listings.mine()) is none
  })
}

test "a member changes their listing, and then deletes it" with scenarios, test_tabs {
  play(() => {
    tab = listed("marta", marta_home).open_tab("/listing")
    tab.click("Change")
    tab.click("More space")
    tab.type("Most you can spend", "1300")
    tab.type("Fewest rooms you'd take", "5")
    tab.click("Save")
    expect tab.texts(css("dd"))[1..5] == ["€610", "€1,300", "No end", "At least 5 rooms"]

    tab.click("Delete")
    tab.click("Delete it")
    expect tab.is_visible("Start with your flat")
  })
}

test "the form says which changes send a checked listing back to the office"
    with scenarios, test_tabs {
  is_paused = each(false, true)
  play(() => {
    emre = on_board("emre", emre_home)
    emre.send(Server.listings.set_paused(is_paused))
    tab = emre.open_tab("/listing/edit")
    for words in [
      "take your listing off the board until the office has checked it again",
      "the district, rooms, size, floor, step-free access, balcony, either rent or the flat number",
      "Your description, what you need, your address and your phone number need no check.",
    ] {
      expect tab.has_text(css(".alert"), words)
    }

    tab.type("Rent for a new occupant", "300")
    tab.click("Save")
    expect tab.has_text(css(".alert"), "The office is checking your listing.")
    tab.click("Change")
    expect tab.count(css(".alert")) == 0
  })
}

const warning = "Another household can work your figure out from its matches, so give one that you'd be content with."

test "the form warns that a saving or a budget can be worked out" with scenarios, test_tabs {
  aim = each("Less space", "More space")
  play(() => {
    tab = joined("helga").open_tab("/listing/edit")
    tab.click(aim)
    expect tab.has_text(css("form"), "Other members aren't shown your saving or your budget.")
    expect tab.has_text(css("form"), warning)
  })
}

test "each screen that has a member's saving or budget warns that it can be worked out"
    with scenarios, test_tabs {
  (home, label) = each((helga_home, "Saving you need"), (emre_home, "Most you can spend"))
  play(() => {
    tab = on_board("ann", home).open_tab("/")
    var with_figure = List<Text>(), with_warning = List<Text>()
    for address in addresses {
      tab.visit(address)
      if tab.has_text(css("main"), label) { with_figure.push(address) }
      if tab.has_text(css("main"), warning) { with_warning.push(address) }
    }

    expect with_figure.has("/listing/edit")
    expect with_warning == with_figure
  })
}
