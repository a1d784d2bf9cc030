// One supply: how it stands, and how it's divided.
import extra/data_table
import ../../src/account
import ../../src/flights
import ../../src/sheet { Outlook, Share }
import ../../src/ship
import ./common/standings { StandingBadge }
import ./flight_list { FlightList, OverdueAlert }
import ./fly_in_alert { FlyInAlert }
import ./layout { Shell }
import ./runway_chart { RunwayChart }
import ./stock_forms { RemoveButton, StockButtons }

view SupplyScreen(id: Text) at "/supplies/{id}" in Shell {
  live supply = await Server.sheet.one(id)
  live voyage = await Server.ship.voyage()
  live booked = await Server.flights.booked(id)
  live closed = await Server.flights.closed(id)
  live is_planner = await Server.account.is_planner()

  <title>{@supply.name}</title>
  <header>
    <h1>"{@supply.name} " <StandingBadge standing={@supply.standing}/></h1>
    if @is_planner { <StockButtons supply={@supply} flights={@booked}/> }
  </header>
  <OverdueAlert flights={@booked}/>
  <FlyInAlert outlooks={[@supply]} flights={@booked} is_planner={@is_planner}/>
  <dl class="stats">
    <Figure label="In stock" count={@supply.stock} unit={@supply.unit}/>
    <Figure label="Essential use" count={@supply.essential} unit="{@supply.unit} a week"/>
    <Figure label="Allowed" count={@supply.allowed} unit="{@supply.unit} a week"/>
    <Figure label="Normal use" count={@supply.normal} unit="{@supply.unit} a week"/>
  </dl>
  <section>
    <h2>"How it's divided this week"</h2>
    <p class="muted explanation">{explanation(@supply)}</p>
    <ShareTable supply={@supply}/>
  </section>
  if @voyage is some(voyage)
      and not voyage.is_overdue
      and voyage.weeks > 0
      and @supply.standing is not :unplanned {
    <RunwayChart supply={@supply} flights={@booked} weeks_to_cover={voyage.weeks}/>
  }
  if not @booked.is_empty() or not @closed.is_empty() {
    <section>
      <h2>"Its flights"</h2>
      <FlightList flights={@booked + @closed} is_planner={@is_planner}/>
    </section>
  }
  <div class="row">
    <a href="/ledger?filter=supply:{id}">"See its draws and deliveries in the ledger"</a>
    if @is_planner { <RemoveButton supply={@supply}/> }
  </div>
}

view Figure(label: Str, count: Int, unit: Str) {
  <div><dt>{label}</dt><dd class="figure">{count.with_commas()}</dd><dd>{unit}</dd></div>
}

fn explanation(supply: Outlook) -> Text {
  remainder = (supply.allowed - supply.essential).with_commas()
  match supply.standing {
    :short | :awaiting_ship => "Until more is delivered or due in time, each department gets the same fraction of its essential use."
    :relies_on_flight =>
      "Each department gets its essential use, which relies on a flight landing as booked."
    :essentials_only => "Each department gets its essential use, and no more."
    :rationed => "Essential use is covered first. The other {remainder} a week are shared in proportion to further need."
    :plenty => "There's enough for every department's normal use until the ship arrives."
    :unplanned => "Allowances begin once the ship has a date and a department has a weekly use."
  }
}

view ShareTable(supply: Outlook) {
  live columns = [
    data_table.column("department", "Department", cell_class: "wrap"),
    data_table.column("essential", "Essential"),
    data_table.column("normal", "Normal"),
    data_table.column("allowance", "Allowance", cell_class: "key-figure"),
    data_table.column("drawn", "Drawn"),
    data_table.column("left", "Left"),
  ]
  live table =
    data_table.table(supply.shares, share => share.department_id, @columns, is_paged: false)

  <data_table.Table
    table={@table}
    label="Shares"
    class="shares"
    empty="No department uses this."
    cell={ShareCell}
  />
}

view ShareCell(share: Share, field: Text) {
  match field {
    "department" => "{share.department}"
    "essential" => "{share.essential.with_commas()}"
    "normal" => "{share.normal.with_commas()}"
    "allowance" => "{share.allowance.with_commas()}"
    "drawn" => <span class.warning={share.drawn > share.allowance}>
      {share.drawn.with_commas()}
    </span>
    else => "{share.left.with_commas()}"
  }
}
