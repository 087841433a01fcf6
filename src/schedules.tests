import test_tabs
import server/scenarios
import ./helpers/accounts { signed_in }
import ./helpers/households { helga_home, lena_home }
import ./helpers/member_steps { agree, on_board }
import ./helpers/office_steps { approve_swap, decline_swap }
import ./helpers/screens { payment_figures }
import ./helpers/stories { agreed_swap, agreed_swap_with_no_end }
import ./main { play }

test "once a swap is approved, both households and the office see its months"
    with scenarios, test_tabs {
  play(() => {
    (_, _, id) = agreed_swap()
    expect payment_figures("emre", id, "agreed").is_empty()
    for (moving_day, first, last) in [
      ("2027-03-20", "April 2027", "March 2032"),
      ("2027-04-01", "April 2027", "March 2032"),
      ("2027-04-02", "May 2027", "April 2032"),
      ("9999-12-31", "January 10000", "December 10004"),
    ] {
      approve_swap(id, moving_day)
      for viewer in ["helga", "emre", "admin"] {
        expect payment_figures(viewer, id, "agreed") == [first, last, "60", "€9,000"]
      }
    }

    office = signed_in("admin")
    decline_swap(id, "No.")
    expect payment_figures("emre", id, "agreed").is_empty()
  })
}

test "a contribution with no end has a first month, and no last" with scenarios, test_tabs {
  play(() => {
    id = agreed_swap_with_no_end()
    approve_swap(id, "2027-03-20")
    expect payment_figures("emre", id, "agreed") == ["April 2027", "No end"]
  })
}

test "a swap with no contribution has no months" with scenarios, test_tabs {
  play(() => {
    id = agree(on_board("lena", lena_home), on_board("helga", helga_home))
    approve_swap(id, "2027-03-20")
    expect not signed_in("lena").open_tab("/swaps/{id}").is_visible("Payments")
  })
}
