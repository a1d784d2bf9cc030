// Every supply at a glance, with the most urgent first.
import fields
import extra/data_table
import ../../src/sheet { Outlook, Standing }
import ./common/standings { StandingBadge, tone }
import ./common/words

pub view SupplyTable(outlooks: List<Outlook>) {
  live columns = [
    data_table.column("name", "Supply", cell_class: "wrap"),
    data_table.column("standing", "Standing", cell_class: "card-top"),
    data_table.column("stock", "In stock"),
    data_table.column("weeks_at_normal", "At normal use"),
    data_table.column("percent", "Allowed, of normal"),
  ]
  live table = data_table.table(
    outlooks.map(row_of),
    row => row.id,
    @columns,
    default_sort: "standing",
    is_paged: false,
  )

  <data_table.Table
    table={@table}
    label="Supplies"
    class="supplies"
    empty="There are no supplies yet."
  >
    view cell(row, field) {
      match field {
        "name" => <a class="row-link" href="/supplies/{row.id}">{row.name}</a>
        "standing" => <StandingBadge standing={row.standing}/>
        "stock" => <span class="amount">{words.amount(row.stock, row.unit)}</span>
        "weeks_at_normal" => if row.weeks_at_normal is some(count) {
          "{words.weeks(count)}"
        } else {
          "–"
        }
        else => <RationGauge percent={row.percent} standing={row.standing}/>
      }
    }
  </data_table.Table>
}

data Row {
  id: Text,
  name: Text,
  unit: Text,
  standing: Standing,
  stock: Int,
  weeks_at_normal: Int?,
  percent: Int?,
}

Row is fields.Fields

fn row_of(outlook: Outlook) -> Row {
  Outlook { id, name, unit, standing, stock, normal, allowed, .. } = outlook
  percent = if standing is :unplanned { none } else { some(100 * allowed / normal) }
  Row { id, name, unit, standing, stock, weeks_at_normal: outlook.runway.at_normal, percent }
}

view RationGauge(percent: Int?, standing: Standing) {
  if percent is some(filled) {
    <span class="gauge">
      <span class="bar"><span class="fill-{tone(standing)}" style.width="{filled}%"></span></span>
      <span>"{filled}%"</span>
    </span>
  } else {
    "–"
  }
}
