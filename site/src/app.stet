// The page. Each screen is a view with an address, in one of the files that's imported here.
import calls { CallError }
import site
import ./layout { Shell }
import ./account_screen
import ./board_screen
import ./home_screen
import ./listing_form
import ./listing_screen
import ./offer_screen
import ./office_screen
import ./people_screen
import ./reset_screens
import ./swap_screen
import ./welcome { Welcome }

const config = site.Config {}

// This takes a screen's place if there's no such address, or if a query that the screen awaits is
// refused. A visitor is refused the shell too, so the welcome is drawn outside it.
view ErrorPage(error: CallError) at else in Shell {
  // If a session has just ended, the layout is already offering a sign-in.
  if error.kind is :signed_out and not Server.session_ended {
    <Welcome/>
  } else {
    <h1>{error.message}</h1>
    <p><a class="button" href="/">"Back to the start"</a></p>
  }
}
