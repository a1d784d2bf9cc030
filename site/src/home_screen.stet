// The first screen: what each person needs to know this week.
import ../../src/account
import ../../src/flights
import ../../src/sheet
import ../../src/ship
import ./allowance_cards { DepartmentAllowances }
import ./common/words
import ./first_steps { FirstSteps }
import ./flight_list { OverdueAlert }
import ./fly_in_alert { FlyInAlert }
import ./layout { Shell }
import ./ship_banner { ShipBanner }
import ./supply_table { SupplyTable }

view HomeScreen() at "/" in Shell {
  live voyage = await Server.ship.voyage()
  live outlooks = await Server.sheet.all()
  live booked = await Server.flights.booked(none)
  live is_planner = await Server.account.is_planner()
  live departments = await Server.sheet.departments()
  live headed = @departments.filter(department => department.is_mine)

  <title>"This week"</title>
  <hgroup>
    <h1>"This week"</h1>
    if @voyage is some(voyage) { <p>{words.week_of(voyage.today)}</p> }
  </hgroup>
  if @voyage is some(voyage) { <ShipBanner voyage={voyage}/> }
  if @is_planner and (@voyage is none or @outlooks.is_empty()) {
    <FirstSteps has_date={@voyage is not none} has_supplies={not @outlooks.is_empty()}/>
  }
  <OverdueAlert flights={@booked}/>
  <FlyInAlert outlooks={@outlooks} flights={@booked} is_planner={@is_planner}/>
  for department in @headed {
    <DepartmentAllowances department={department} outlooks={@outlooks}/>
  }
  if @headed.is_empty() and not @is_planner {
    <p class="empty">"You don't head a department yet. Ask the planner to add you to yours."</p>
  }
  <section>
    <header>
      <h2>"The mine's supplies"</h2>
      if @is_planner { <a class="button" href="/new-supply">"Add a supply"</a> }
    </header>
    <SupplyTable outlooks={@outlooks}/>
  </section>
}
