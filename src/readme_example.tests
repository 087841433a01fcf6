// The example in README.md, as a newcomer would type it in one browser. Keep the two alike.
import test_tabs { BrowserTab, css, open_tab }
import server/scenarios { checkpoint }
import ./helpers/accounts { mailed_code, sign_in_by_form }
import ./main { play }

const helgas_answers: [(Str, Str)] = [
  ("Rooms", "4"),
  ("Size in m²", "96"),
  ("Your current rent", "620"),
  ("Rent for a new occupant", "980"),
  ("Fewest rooms you'd take", "2"),
  ("Saving you need", "50"),
  ("How long you need the saving", "5"),
  ("Street and house number", "Florastraße 1"),
  ("Flat number on your lease", "1"),
]

const emres_answers: [(Str, Str)] = [
  ("Rooms", "2"),
  ("Size in m²", "54"),
  ("Your current rent", "690"),
  ("Rent for a new occupant", "720"),
  ("Fewest rooms you'd take", "3"),
  ("Most you can spend", "1250"),
  ("Longest you'd pay", "10"),
  ("Street and house number", "Florastraße 2"),
  ("Flat number on your lease", "2"),
]

fn join_by_form(tab: BrowserTab, name: Str) {
  since = checkpoint()
  tab.click("Create an account")
  tab.type("Email", "{name.lower_ascii()}@example.com")
  tab.type("Name", name)
  tab.type("Password", "a-password")
  tab.click("Join")
  tab.type("Code", mailed_code(name, since))
  tab.click("Join")
}

fn list_by_form(tab: BrowserTab, aim: Str, answers: [(Str, Str)]) {
  tab.click("List your flat")
  tab.click(aim)
  tab.type("District", "pankow")
  tab.type("Floor (0 is the ground floor)", "1")
  tab.type("Postcode", "13187")
  for (label, text) in answers { tab.type(label, text) }
  tab.click("Send to the office")
}

fn switch_to(tab: BrowserTab, name: Str) {
  tab.click("Sign out")
  sign_in_by_form(tab, name, "a-password")
}

test "the example in README.md ends in an approved swap at €150" with scenarios, test_tabs {
  play(() => {
    tab = open_tab("/")
    join_by_form(tab, "Helga")
    list_by_form(tab, "Less space", helgas_answers)
    tab.click("Sign out")
    join_by_form(tab, "Emre")
    list_by_form(tab, "More space", emres_answers)

    switch_to(tab, "admin")
    tab.click("Put Helga's flat on the board")
    tab.click("Put Emre's flat on the board")

    switch_to(tab, "emre")
    tab.click("4 rooms in Pankow")
    expect tab.texts(css(".cost-bars b")) == ["€690", "€1,130"]
    tab.click("Propose this swap")
    expect tab.has_text(css("dialog"), "Agree to pay €150 a month on top of a rent of €980?")
    tab.click("Yes, I agree")

    switch_to(tab, "helga")
    tab.click("2 rooms in Pankow")
    expect tab.texts(css(".cost-bars b")) == ["€620", "€570"]
    tab.click("Agree")
    tab.click("Yes, I agree")
    expect tab.has_text(css(".household"), "Florastraße 2, 13187 Berlin")

    switch_to(tab, "admin")
    tab.click("Helga and Emre")
    tab.click("Approve")
    tab.type("Moving day", "2027-03-01")
    tab.click("Approve for that day")
    expect tab.has_text(css("main"), "The office has approved this swap.")
    expect tab.texts(css(".payment")) == ["The contribution is €150 a month, from Emre to Helga."]
    expect tab.has_text(css("main"), "€9,000") and tab.is_visible("Record the handover")
  })
}
