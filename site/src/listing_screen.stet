// A member's own listing.
import ../../src/listings
import ./layout { Shell }

view ListingScreen() at "/" in Shell {
  live mine = await Server.listings.mine()

  <h1>"Your listing"</h1>
  if @mine is some(home) {
    <p>"{home.flat.rooms} rooms in {home.flat.district.title}"</p>
  } else {
    <p class="empty">"You haven't listed your flat yet."</p>
  }
}
