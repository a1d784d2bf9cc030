// The first screen: what each person needs to know this week.
import ../../src/sheet
import ../../src/ship
import ./layout { Shell }
import ./ship_banner { ShipBanner }
import ./supply_table { FlyInAlert, SupplyTable }
import ./words

view HomeScreen() at "/" in Shell {
  live voyage = await Server.ship.voyage()
  live outlooks = await Server.sheet.all()

  <title>"This week"</title>
  <hgroup>
    <h1>"This week"</h1>
    if @voyage is some(voyage) { <p>{words.week_of(voyage.today)}</p> }
  </hgroup>
  if @voyage is some(voyage) { <ShipBanner voyage={voyage}/> }
  <FlyInAlert outlooks={@outlooks}/>
  <section>
    <header>
      <h2>"The mine's supplies"</h2>
    </header>
    <SupplyTable outlooks={@outlooks}/>
  </section>
}
