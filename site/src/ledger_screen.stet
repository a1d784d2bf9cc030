// The ledger, where a mistaken draw can also be undone.
import extra/data_table { FilterOption, Query }
import widgets/dialog
import ../../src/draws
import ../../src/ledger { Line }
import ../../src/sheet
import ./common/words
import ./layout { Shell }

view LedgerScreen(
  edit search: Text = "",
  edit filter: Text = "",
  edit page: Int = 1,
  edit page_size: Int = 25,
) at "/ledger" in Shell {
  live found = await Server.ledger.page(Query {
    search: @search,
    filter: @filter,
    page: @page,
    page_size: @page_size,
  })

  live supplies = await Server.sheet.all()
  live departments = await Server.sheet.departments()
  live query = Query { search: @search, filter: @filter, page: @page, page_size: @page_size }
  live columns = columns_with(
    @supplies.map(it => FilterOption { value: it.id, label: it.name }),
    @departments.map(it => FilterOption { value: it.id, label: it.name }),
  )
  live table = data_table.table(
    @found.rows,
    line => line.id,
    @columns,
    @query,
    server_total: @found.total,
    is_loading: @found.query != @query,
    on.query: (@search, @filter, @page, @page_size) =
      (value.search, value.filter, value.page, value.page_size),
  )

  <title>"Ledger"</title>
  <header>
    <hgroup>
      <h1>"Ledger"</h1>
      <p>
        "All that has gone in or out of the store. A mistaken draw can be undone in its own week."
      </p>
    </hgroup>
  </header>
  <div class="row">
    <data_table.Search table={@table}/>
    <data_table.Filter table={@table} field="supply"/>
    <data_table.Filter table={@table} field="department"/>
  </div>
  <data_table.Table
    table={@table}
    label="Entries"
    class="ledger"
    empty="Nothing has been recorded yet."
    cell={Cell}
  />
  <data_table.Footer table={@table}/>
}

fn columns_with(supplies: [FilterOption], departments: [FilterOption]) -> List<data_table.Column> {
  [
    data_table.column("supply", "Supply", sortable: false, options: supplies),
    data_table.column("change", "Change", sortable: false, cell_class: "card-top"),
    data_table.column("event", "What", sortable: false, cell_class: "wrap"),
    data_table.column("department", "Department", sortable: false, options: departments),
    data_table.column("author", "Recorded by", sortable: false),
    data_table.column("day", "Date", sortable: false),
    data_table.actions_column("Actions", width: 88),
  ]
}

view Cell(line: Line, field: Text) {
  match field {
    "supply" => "{line.supply}"
    "change" => <span class="amount" class.success={line.change > 0} class.undone={line.is_undone}>
      {signed(line)}
    </span>
    "event" => <div>{line.event} <small class="muted note">{line.note}</small></div>
    "department" => "{line.department}"
    "author" => "{line.author}"
    "day" => "{words.short_date(line.day)} {line.day.year}"
    else => if line.may_undo { <UndoButton line={line}/> }
  }
}

fn signed(line: Line) -> Text {
  if line.change == 0 { return "No change" }
  "{if line.change > 0 { "+" } else { "−" }}{words.amount(line.change.abs(), line.unit)}"
}

view UndoButton(line: Line) {
  live question = "Undo the draw of {words.amount(-line.change, line.unit)} of {line.supply}"

  <button
    class="small"
    aria-label={@question}
    on.click={
      detail = "It goes back into stock, and no longer counts against {line.department}."
      if await dialog.confirm("{@question}?", detail: detail, accept: "Undo it") {
        await Server.draws.undo(line.id)
      }
    }
  >
    "Undo"
  </button>
}
