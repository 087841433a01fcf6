// How far a swap has got when a test begins.
import server/scenarios { TestClient }
import ../../share/homes { Home }
import ./accounts { signed_in }
import ./households { emre_home, helga_home, with_years }
import ./member_steps { agree, on_board, put_on_board }
import ./office_steps { move_on }

// Helga and Emre, and the id of the swap that he has proposed and she has agreed to.
pub fn agreed_swap() -> (TestClient, TestClient, Text) {
  (helga, emre) = (on_board("helga", helga_home), on_board("emre", emre_home))
  id = agree(emre, helga)
  (helga, emre, id)
}

// The same swap, but Helga needs her saving with no end, and Emre would pay it. Returns its id.
pub fn agreed_swap_with_no_end() -> Text {
  helga = on_board("helga", with_years(helga_home, none))
  agree(on_board("emre", with_years(emre_home, none)), helga)
}

// Helga and Emre move on 20 March, so he pays her €150 a month from April 2027 to March 2032.
// Returns their swap's id.
pub fn completed_swap() -> Text {
  (_, _, id) = agreed_swap()
  move_on(id, "2027-03-20")
  id
}

// Someone who has moved lists their new flat, and agrees a swap with a new member. Returns its id.
pub fn second_swap(name: Str, home: Home, partner: Str, partners_home: Home) -> Text {
  member = signed_in(name)
  put_on_board(member, home)
  agree(on_board(partner, partners_home), member)
}
