// The first screen: what each person needs to know this week.
import ../../src/ship
import ./layout { Shell }
import ./ship_banner { ShipBanner }

view HomeScreen() at "/" in Shell {
  live voyage = await Server.ship.voyage()

  <title>"This week"</title>
  <h1>"This week"</h1>
  if @voyage is some(voyage) { <ShipBanner voyage={voyage}/> }
}
