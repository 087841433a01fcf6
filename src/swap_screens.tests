import test_tabs { css }
import server/scenarios
import ./helpers/households { lena_home, marta_home, with_aim, yusuf_home }
import ./helpers/member_steps { agree, change_home, on_board, propose_to }
import ./helpers/stories { agreed_swap }
import ./listings
import ./main { catch_up, play }
import ./swaps

test "two households agree, and only then see each other's address" with scenarios, test_tabs {
  play(() => {
    marta = on_board("marta", marta_home).open_tab("/")
    yusuf = on_board("yusuf", yusuf_home).open_tab("/")
    yusuf.click("4 rooms in Pankow")
    yusuf.click("Propose this swap")
    expect yusuf.has_text(css("dialog"), "Agree to pay €160.50 a month on top of a rent of €980?")
    yusuf.click("Yes, I agree")
    expect yusuf.is_visible("Waiting for their answer")

    catch_up()
    expect marta.texts(css("nav .badge")) == ["1"]
    expect marta.texts(css(".match-foot")) == ["Waiting for your answer"]
    marta.click("2 rooms in Neukölln")
    expect marta.texts(css(".household dd")) == ["€720.50", "Shown once you both agree"]
    expect not marta.received_text().contains("yusuf")
      and not yusuf.received_text().contains("marta")

    marta.click("Agree")
    expect marta.has_text(css("dialog"), "Agree to get €160.50 a month towards a rent of €720.50?")
    marta.click("Yes, I agree")
    catch_up()
    expect marta.texts(css(".household dd")) == [
      "€720.50",
      "yusuf",
      "2217",
      "yusufstraße 7, 13187 Berlin",
      "yusuf@example.com",
      "030 555 yusuf",
    ]
    expect yusuf.has_text(css(".household"), "martastraße 7, 13187 Berlin")
    expect yusuf.texts(css(".cost-bars b")) == ["€655", "€1,140.50"]
    expect yusuf.texts(css(".progress .done")) == ["Proposed", "Agreed"]
    expect yusuf.texts(css(".history li > div")) == ["Proposed by you", "Agreed by marta"]
  })
}

test "a figure that changes on the screen isn't proposed unread" with scenarios, test_tabs {
  play(() => {
    (marta, yusuf) = (on_board("marta", marta_home), on_board("yusuf", yusuf_home))
    tab = yusuf.open_tab("/")
    tab.click("4 rooms in Pankow")
    tab.click("Propose this swap")
    change_home(marta, with_aim(marta_home, :downsize(100)))
    catch_up()
    tab.click("Yes, I agree")
    expect tab.has_text(css("body"), "has changed since")
    expect tab.has_text(css("main"), "A contribution of €210.50 a month from you")
    expect yusuf.send(Server.swaps.mine()).is_empty()
  })
}

test "a proposal whose reply is lost is made once" with scenarios, test_tabs {
  play(() => {
    (marta, tab) = (on_board("marta", marta_home), on_board("yusuf", yusuf_home).open_tab("/"))
    tab.click("4 rooms in Pankow")
    tab.click("Propose this swap")
    tab.set_network(:lost_reply(1))
    tab.click("Yes, I agree")
    scenarios.wait(30s)
    expect tab.is_visible("Waiting for their answer")
    expect marta.send(Server.swaps.mine()).size == 1
  })
}

test "a member's swaps are listed with how each stands" with scenarios, test_tabs {
  play(() => {
    marta = on_board("marta", marta_home)
    tab = marta.open_tab("/swaps")
    expect tab.has_text(css(".empty"), "No swap is under way.")
    (yusuf, _) = (on_board("yusuf", yusuf_home), on_board("lena", lena_home))
    _ = (propose_to(yusuf, marta_home), propose_to(marta, lena_home))
    catch_up()
    expect tab.texts(css(".swap-line .badge"))
      == ["Waiting for their answer", "Waiting for your answer"]

    tab.click("2 rooms in Neukölln")
    tab.click("No, thank you")
    tab.back()
    tab.click("2.5 rooms in Lichtenberg")
    tab.click("Withdraw")
    tab.back()
    expect tab.texts(css(".swap-line .badge")) == ["Withdrawn", "Turned down"]

    theirs = yusuf.open_tab("/board")
    theirs.click("Pankow")
    expect theirs.is_visible("They said no.") and not theirs.is_visible("Propose this swap")
  })
}

test "calling a swap off hides the address, and brings the matches back" with scenarios, test_tabs {
  play(() => {
    marta = on_board("marta", marta_home)
    _ = agree(on_board("yusuf", yusuf_home), marta)
    tab = marta.open_tab("/listing")
    expect not tab.is_visible("Change") and not tab.is_visible("Delete")
    tab.click("Go to your swap")
    tab.click("Call it off")
    tab.click("Yes, call it off")
    expect tab.count(css(".match")) == 1
    tab.click("My swaps")
    expect tab.texts(css(".swap-line small")) == ["€560 a month, €50 less than today"]
    tab.click("2 rooms in Neukölln")
    expect tab.is_visible("This swap was called off.") and not tab.screen().contains("straße")
  })
}

test "a proposal comes before a cheaper match, and a lapse names nobody" with scenarios, test_tabs {
  play(() => {
    (marta, yusuf) = (on_board("marta", marta_home), on_board("yusuf", yusuf_home))
    lena = on_board("lena", lena_home)
    id = propose_to(yusuf, marta_home)
    expect marta.open_tab("/").texts(css(".match h2"))
      == ["2 rooms in Neukölln", "2.5 rooms in Lichtenberg"]

    _ = agree(marta, lena)
    expect yusuf.open_tab("/swaps/{id}").texts(css(".history li > div"))
      == ["Proposed by you", "Lapsed"]
  })
}

test "someone in an agreed swap isn't offered a second" with scenarios, test_tabs {
  play(() => {
    (member, _) = (agreed_swap().0, on_board("lena", lena_home))
    tab = member.open_tab("/board")
    tab.click("Lichtenberg")
    expect tab.is_visible("You can propose a swap only while your own flat is on the board.")
    expect not tab.is_visible("Propose this swap")
  })
}

test "a flat that leaves the board as it's being read says so inside the usual frame"
    with scenarios, test_tabs {
  play(() => {
    (marta, tab) = (on_board("marta", marta_home), on_board("yusuf", yusuf_home).open_tab("/"))
    tab.click("4 rooms in Pankow")
    marta.send(Server.listings.set_paused(true))
    catch_up()
    expect tab.texts(css("h1")) == ["That flat isn't on the board any more."]
    expect tab.count(css(".brand")) == 1 and tab.count(css("main")) == 1
  })
}
