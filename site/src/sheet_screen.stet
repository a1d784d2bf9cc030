// The whole week's sheet, with a row for each supply and a column for each department. It's made to
// be printed, and pinned up at the store.
import browser
import extra/data_table { Column, Query }
import ../../src/account
import ../../src/flights
import ../../src/sheet { DepartmentName, Outlook }
import ../../src/ship
import ./common/lookups { share_of }
import ./common/words
import ./flight_list { OverdueAlert }
import ./fly_in_alert { FlyInAlert }
import ./layout { Shell }

// Upright A4 has room for this many columns of the largest figures, beside the supplies' names.
const columns_on_paper = 5

view SheetScreen() at "/sheet" in Shell {
  live voyage = await Server.ship.voyage()
  live outlooks = await Server.sheet.all()
  live booked = await Server.flights.booked(none)
  live departments = await Server.sheet.departments()
  live is_planner = await Server.account.is_planner()
  live columns = columns_for(@departments)
  live table =
    data_table.table(@outlooks, it => it.id, @columns, default_sort: "name", is_paged: false)
  var has_printed = Window.matches_media("print")
  live is_divided =
    @has_printed and @columns.size > 1 + columns_on_paper and not @outlooks.is_empty()

  // The parts for paper have every row, so they aren't drawn until they're first needed.
  fn watch_for_printing() {
    window.on_beforeprint(_ => @has_printed = true)
    window.match_media("print").on_change(_ => @has_printed = true)
  }

  <title>"Ration sheet"</title>
  <hgroup on.mount={watch_for_printing()}>
    <h1>"Ration sheet"</h1>
    if @voyage is some(voyage) {
      <p>
        "Allowances for {words.week_of(voyage.today)}, with the ship due on {words.short_date(voyage.due)}."
      </p>
    }
  </hgroup>
  <data_table.Table
    table={@table}
    label="Allowances"
    class="ration-sheet pin-first"
    class.screen-only={@is_divided}
    empty="There are no supplies yet."
    cards={false}
    cell={Cell}
  />
  if @is_divided {
    for i, part in @columns[1..].chunks(columns_on_paper) key i {
      <PrintedPart outlooks={@outlooks} columns={@columns[..1] + part} query={@table.shown_query}/>
    }
  }
  if @outlooks.any(supply => supply.standing is :short | :awaiting_ship) {
    <p class="muted">"An allowance in red is less than that department's essential use."</p>
  }
  <OverdueAlert flights={@booked}/>
  <FlyInAlert outlooks={@outlooks} flights={@booked} is_planner={@is_planner}/>
}

// Paper can't be scrolled, so a wide sheet is printed as several tables, each with every supply.
view PrintedPart(outlooks: List<Outlook>, columns: [Column], query: Query) {
  live table =
    data_table.table(outlooks, it => it.id, columns, query, default_sort: "name", is_paged: false)

  <data_table.Table table={@table} label="Allowances" class="ration-sheet paper-only" cards={false}>
    // The usual body would print blank, since it draws no rows for a table that wasn't on screen.
    view body() {
      for index, row in @table.page key row.id {
        <data_table.TableRow table={@table} index={index} row={row} cell={Cell}/>
      }
    }
  </data_table.Table>
}

// A department's column is named by its id.
fn columns_for(departments: [DepartmentName]) -> List<Column> {
  var columns: List<Column> = [data_table.column("name", "Supply", cell_class: "wrap")]
  for department in departments {
    columns.push(data_table.column(department.id, department.name, numeric: true, has_data: false))
  }

  columns.push(data_table.column("allowed", "Whole mine", sortable: false))
  columns
}

view Cell(supply: Outlook, field: Text) {
  if field == "name" {
    <a href="/supplies/{supply.id}">{supply.name}</a>
    <small class="muted note">{supply.unit}</small>
  } else if field == "allowed" {
    <strong>{supply.allowed.with_commas()}</strong>
    <small class="muted note">"{supply.shares.sum(share => share.left).with_commas()} left"</small>
  } else if share_of(supply, field) is some(share) {
    <strong class.danger={share.allowance < share.essential}>
      {share.allowance.with_commas()}
    </strong>
    if share.drawn > share.allowance {
      <small class="warning note">"{(share.drawn - share.allowance).with_commas()} over"</small>
    } else {
      <small class="muted note">"{share.left.with_commas()} left"</small>
    }
  } else {
    <span class="muted">"–"</span>
  }
}
