import test_tabs { css, open_tab }
import server/scenarios
import ./main { play }

test "the example follows the saving, until that breaks the budget" with scenarios, test_tabs {
  play(() => {
    tab = open_tab("/")
    expect tab.texts(css(".cost-bars b")) == ["€610", "€560", "€655", "€1,140"]
    expect tab.texts(css(".key"))
      == ["€720 rent", "− €160 contribution", "€980 rent", "+ €160 contribution"]

    tab.type("Helga's saving", "160")
    expect tab.texts(css(".cost-bars b")) == ["€610", "€450", "€655", "€1,250"]
    tab.type("Helga's saving", "170")
    expect tab.count(css(".cost-bars")) == 0
    expect tab.has_text(css(".example .alert"), "That would take €280 a month")
  })
}
