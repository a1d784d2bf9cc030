// The whole week's sheet, with a row for each supply and a column for each department. It's made to
// be printed, and pinned up at the store.
import extra/data_table
import ../../src/account
import ../../src/flights
import ../../src/sheet { DepartmentName, Outlook }
import ../../src/ship
import ./allowance_cards { share_of }
import ./flight_list { OverdueAlert }
import ./fly_in_alert { FlyInAlert }
import ./layout { Shell }
import ./words

view SheetScreen() at "/sheet" in Shell {
  live voyage = await Server.ship.voyage()
  live outlooks = await Server.sheet.all()
  live booked = await Server.flights.booked(none)
  live departments = await Server.sheet.departments()
  live is_planner = await Server.account.is_planner()
  live columns = columns_for(@departments)
  live table =
    data_table.table(@outlooks, it => it.id, @columns, default_sort: "name", is_paged: false)

  <title>"Ration sheet"</title>
  <hgroup>
    <h1>"Ration sheet"</h1>
    if @voyage is some(voyage) {
      <p>
        "Allowances for {words.week_of(voyage.today)}, with the ship due on {words.short_date(voyage.due)}."
      </p>
    }
  </hgroup>
  <data_table.Table
    table={@table}
    label="Allowances"
    class="ration-sheet pin-first"
    empty="There are no supplies yet."
    cards={false}
    cell={Cell}
  />
  if @outlooks.any(supply => supply.standing is :short | :awaiting_ship) {
    <p class="muted">"An allowance in red is less than that department's essential use."</p>
  }
  <OverdueAlert flights={@booked}/>
  <FlyInAlert outlooks={@outlooks} flights={@booked} is_planner={@is_planner}/>
}

// A department's column is named by its id.
fn columns_for(departments: [DepartmentName]) -> List<data_table.Column> {
  var columns: List<data_table.Column> = [data_table.column("name", "Supply")]
  for department in departments {
    columns.push(data_table.column(department.id, department.name, numeric: true, has_data: false))
  }

  columns.push(data_table.column("allowed", "Whole mine", sortable: false))
  columns
}

view Cell(supply: Outlook, field: Text) {
  if field == "name" {
    <a href="/supplies/{supply.id}">{supply.name}</a>
    <small class="muted note">{supply.unit}</small>
  } else if field == "allowed" {
    <strong>{supply.allowed.with_commas()}</strong>
    <small class="muted note">"{supply.shares.sum(share => share.left).with_commas()} left"</small>
  } else if share_of(supply, field) is some(share) {
    <strong class.danger={share.allowance < share.essential}>
      {share.allowance.with_commas()}
    </strong>
    if share.drawn > share.allowance {
      <small class="warning note">"{(share.drawn - share.allowance).with_commas()} over"</small>
    } else {
      <small class="muted note">"{share.left.with_commas()} left"</small>
    }
  } else {
    <span class="muted">"–"</span>
  }
}
