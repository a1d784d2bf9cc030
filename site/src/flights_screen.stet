// Every flight, whether it's still expected or not.
import ../../src/account
import ../../src/flights
import ./flight_list { FlightList, OverdueAlert }
import ./layout { Shell }

view FlightsScreen() at "/flights" in Shell {
  live booked = await Server.flights.booked(none)
  live closed = await Server.flights.closed(none)
  live is_planner = await Server.account.is_planner()

  <title>"Flights"</title>
  <header>
    <hgroup>
      <h1>"Flights"</h1>
      <p>"A booked flight counts toward essentials, from the Monday after its date."</p>
    </hgroup>
    if @is_planner {
      <a class="button primary" href="/new-flight">"Book a flight"</a>
    }
  </header>
  <OverdueAlert flights={@booked}/>
  if @booked.is_empty() {
    <p class="empty">"No flight is booked."</p>
  } else {
    <FlightList flights={@booked} is_planner={@is_planner}/>
  }
  if not @closed.is_empty() {
    <section>
      <h2>"Landed and cancelled"</h2>
      <FlightList flights={@closed} is_planner={@is_planner}/>
    </section>
  }
}
