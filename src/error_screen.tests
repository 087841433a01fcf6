import test_tabs { css }
import server/scenarios { anonymous }
import ./helpers/accounts { joined, signed_in }
import ./helpers/screens { addresses }
import ./main { play }

test "whoever opens whatever address gets one logo, one main region and one heading"
    with scenarios, test_tabs {
  who = each("a visitor", "a member", "the office")
  play(() => {
    client = match who {
      "a visitor" => anonymous()
      "a member" => joined("ann")
      else => signed_in("admin")
    }

    tab = client.open_tab("/")
    misdrawn = addresses.filter(address => {
      tab.visit(address)
      [".brand", "main", "h1"].any(part => tab.count(css(part)) != 1)
    })

    expect misdrawn == []
  })
}
