// The first screen after signing in.
import ./layout { Shell }
import ./listing_screen { Invitation }

view HomeScreen() at "/" in Shell { <Invitation/> }
