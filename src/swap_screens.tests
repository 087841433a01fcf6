import test_tabs { css }
import server/scenarios
import ./helpers/households { change_home, emre_home, helga_home, lena_home, on_board, with_aim }
import ./listings
import ./main { catch_up, play }
import ./proposals { agreed_swap, propose_to }
import ./swaps

test "two households agree, and only then see each other's address" with scenarios, test_tabs {
  play(() => {
    helga = on_board("helga", helga_home).open_tab("/")
    emre = on_board("emre", emre_home).open_tab("/")
    emre.click("4 rooms in Pankow")
    emre.click("Propose this swap")
    expect emre.has_text(css("dialog"), "Agree to pay €160.50 a month on top of a rent of €980?")
    emre.click("Yes, I agree")
    expect emre.is_visible("Waiting for their answer")

    catch_up()
    expect helga.texts(css("nav .badge")) == ["1"]
    expect helga.texts(css(".match-foot")) == ["Waiting for your answer"]
    helga.click("2 rooms in Neukölln")
    expect helga.texts(css(".household dd")) == ["€720.50", "Shown once you both agree"]
    expect not helga.received_text().contains("emre") and not emre.received_text().contains("helga")

    helga.click("Agree")
    expect helga.has_text(css("dialog"), "Agree to get €160.50 a month towards a rent of €720.50?")
    helga.click("Yes, I agree")
    catch_up()
    expect helga.texts(css(".household dd")) == [
      "€720.50",
      "emre",
      "2217",
      "emrestraße 7, 13187 Berlin",
      "emre@example.com",
      "030 555 emre",
    ]
    expect emre.has_text(css(".household"), "helgastraße 7, 13187 Berlin")
    expect emre.texts(css(".cost-bars b")) == ["€655", "€1,140.50"]
    expect emre.texts(css(".progress .done")) == ["Proposed", "Agreed"]
    expect emre.texts(css(".history li > div")) == ["Proposed by you", "Agreed by helga"]
  })
}

test "a figure that changes on the screen isn't proposed unread" with scenarios, test_tabs {
  play(() => {
    (helga, emre) = (on_board("helga", helga_home), on_board("emre", emre_home))
    tab = emre.open_tab("/")
    tab.click("4 rooms in Pankow")
    tab.click("Propose this swap")
    change_home(helga, with_aim(helga_home, :downsize(100)))
    catch_up()
    tab.click("Yes, I agree")
    expect tab.has_text(css("body"), "has changed since")
    expect tab.has_text(css("main"), "A contribution of €210.50 a month from you")
    expect emre.send(Server.swaps.mine()).is_empty()
  })
}

test "a proposal whose reply is lost is made once" with scenarios, test_tabs {
  play(() => {
    (helga, tab) = (on_board("helga", helga_home), on_board("emre", emre_home).open_tab("/"))
    tab.click("4 rooms in Pankow")
    tab.click("Propose this swap")
    tab.set_network(:lost_reply(1))
    tab.click("Yes, I agree")
    scenarios.wait(30s)
    expect tab.is_visible("Waiting for their answer")
    expect helga.send(Server.swaps.mine()).size == 1
  })
}

test "a member's swaps are listed with how each stands" with scenarios, test_tabs {
  play(() => {
    helga = on_board("helga", helga_home)
    tab = helga.open_tab("/swaps")
    expect tab.has_text(css(".empty"), "No swap is under way.")
    (emre, _) = (on_board("emre", emre_home), on_board("lena", lena_home))
    _ = (propose_to(emre, helga_home), propose_to(helga, lena_home))
    catch_up()
    expect tab.texts(css(".swap-line .badge"))
      == ["Waiting for their answer", "Waiting for your answer"]

    tab.click("2 rooms in Neukölln")
    tab.click("No, thank you")
    tab.back()
    tab.click("2.5 rooms in Lichtenberg")
    tab.click("Withdraw")
    tab.back()
    expect tab.texts(css(".swap-line .badge")) == ["Withdrawn", "Turned down"]

    theirs = emre.open_tab("/board")
    theirs.click("Pankow")
    expect theirs.is_visible("They said no.") and not theirs.is_visible("Propose this swap")
  })
}

test "calling a swap off hides the address, and brings the matches back" with scenarios, test_tabs {
  play(() => {
    tab = agreed_swap().0.open_tab("/listing")
    expect not tab.is_visible("Change") and not tab.is_visible("Delete")
    tab.click("Go to your swap")
    tab.click("Call it off")
    tab.click("Yes, call it off")
    expect tab.count(css(".match")) == 1
    tab.click("My swaps")
    expect tab.texts(css(".swap-line small")) == ["€560 a month, €50 less than today"]
    tab.click("2 rooms in Neukölln")
    expect tab.is_visible("This swap was called off.") and not tab.screen().contains("straße")
  })
}

test "a proposal comes before a cheaper match, and a lapse names nobody" with scenarios, test_tabs {
  play(() => {
    (helga, emre) = (on_board("helga", helga_home), on_board("emre", emre_home))
    lena = on_board("lena", lena_home)
    id = propose_to(emre, helga_home)
    expect helga.open_tab("/").texts(css(".match h2"))
      == ["2 rooms in Neukölln", "2.5 rooms in Lichtenberg"]

    lena.send(Server.proposals.accept(propose_to(helga, lena_home)))
    expect emre.open_tab("/swaps/{id}").texts(css(".history li > div"))
      == ["Proposed by you", "Lapsed"]
  })
}

test "someone in an agreed swap isn't offered a second" with scenarios, test_tabs {
  play(() => {
    (helga, _) = (agreed_swap().0, on_board("lena", lena_home))
    tab = helga.open_tab("/board")
    tab.click("Lichtenberg")
    expect tab.is_visible("You can propose a swap only while your own flat is on the board.")
    expect not tab.is_visible("Propose this swap")
  })
}

test "a flat that leaves the board as it's being read says so inside the usual frame"
    with scenarios, test_tabs {
  play(() => {
    (helga, tab) = (on_board("helga", helga_home), on_board("emre", emre_home).open_tab("/"))
    tab.click("4 rooms in Pankow")
    helga.send(Server.listings.set_paused(true))
    catch_up()
    expect tab.texts(css("h1")) == ["That flat isn't on the board any more."]
    expect tab.count(css(".brand")) == 1 and tab.count(css("main")) == 1
  })
}
