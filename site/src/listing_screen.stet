// A member's own listing.
import ../../src/listings
import ./layout { Layout }

view ListingScreen() at "/" in Layout {
  live mine = await Server.listings.mine()

  <h1>"Your listing"</h1>
  if @mine is some(home) {
    <p>"{home.flat.rooms} rooms in {home.flat.district.title}"</p>
  } else {
    <p class="empty">"You haven't listed your flat yet."</p>
  }
  <button on.click={Server.sign_out("/")}>"Sign out"</button>
}
