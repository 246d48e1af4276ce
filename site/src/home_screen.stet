// A customer's first screen.
import ./layout { Shell }

view HomeScreen() at "/" in Shell { <h1>"What's giving you trouble?"</h1> }
