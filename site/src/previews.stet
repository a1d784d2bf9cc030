// What a new date for the ship, or a change to the flights, would do to each supply, before the
// planner commits to it.
import fields
import time { Date }
import extra/data_table
import ../../src/flights { Plan }
import ../../src/sheet { Outlook, Standing }
import ./common/standings { StandingBadge }
import ./common/words

pub view SlipPreview(due: Date) {
  live proposed = Server.sheet.if_ship_due(due)

  <h3>"If the ship came on {words.long_date(due)}"</h3>
  <PreviewTable proposed={@proposed}/>
}

// With no `id` the flight is a new one, and with no `plan` it's cancelled.
pub view FlightPreview(id: Text?, plan: Plan?) {
  live proposed = Server.flights.preview(id, plan)

  <PreviewTable proposed={@proposed}/>
}

view PreviewTable(proposed: List<Outlook>?) {
  live current = Server.sheet.all()
  live columns = [
    data_table.column("name", "Supply", cell_class: "wrap"),
    data_table.column("standing", "Would be", cell_class: "card-top"),
    data_table.column("allowed", "Allowed a week", sortable: false, numeric: true),
    data_table.column(
      "to_fly_in",
      "To be flown in",
      sortable: false,
      numeric: true,
      cell_class: "wrap",
    ),
  ]
  live table = data_table.table(
    compare(@current, proposed),
    row => row.id,
    @columns,
    default_sort: "standing",
    is_paged: false,
  )

  <data_table.Table
    table={@table}
    label="Preview"
    class="preview"
    empty="There are no supplies yet."
  >
    view cell(row, field) {
      if field == "standing" {
        <StandingBadge standing={row.standing}/>
      } else {
        "{@table.cell_text(row, field)}"
      }
    }
  </data_table.Table>
}

data Row { id: Text, name: Text, standing: Standing, allowed: Text, to_fly_in: Text }

Row is fields.Fields

// Returns none until both have loaded.
fn compare(current: List<Outlook>?, proposed: List<Outlook>?) -> List<Row>? {
  (befores, afters) = (try current, try proposed)
  afters.filter_map(after => {
    before = try befores.first_where(it => it.id == after.id)
    some(Row {
      id: after.id,
      name: "{after.name} ({after.unit})",
      standing: after.standing,
      allowed: words.from_to(before.allowed, after.allowed),
      to_fly_in: words.from_to(before.to_fly_in, after.to_fly_in) + words.needed(after.needed_by),
    })
  })
}
