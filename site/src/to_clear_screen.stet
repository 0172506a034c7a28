// The clerks' list of trays that have been kept long enough.
import extra/data_table { column, Query }
import ../../src/airport
import ../../src/to_clear { DueTray }
import ./layout { Shell }
import ./thing_icons { ThingChips }
import ./times

view ToClearScreen(edit page: Int = 1, edit page_size: Int = 25) at "/to-clear" in Shell {
  live query = Query { page: @page, page_size: @page_size }
  live found = await Server.to_clear.page(Query { page: @page, page_size: @page_size })
  live about = await Server.airport.about()
  live columns = [
    column("number", "Tray", sortable: false),
    column("shelf", "Shelf", sortable: false),
    column("found", "Found", sortable: false),
    column("left", "What's left", sortable: false, cell_class: "wrap"),
    column("wanted_by", "Wanted by", sortable: false, cell_class: "wrap"),
  ]
  live table = data_table.table(
    @found.rows,
    tray => "{tray.number}",
    @columns,
    @query,
    server_total: @found.total,
    is_loading: @found.query != @query,
    on.query: (@page, @page_size) = (value.page, value.page_size),
  )

  <title>"To clear"</title>
  <hgroup>
    <h1>"To clear"</h1>
    <p>
      "These have been kept for {@about.holding_days.with_noun("day", "days")}. A tray has to stay while a claim wants it."
    </p>
  </hgroup>
  <data_table.Table table={@table} label="Trays to clear" empty="No trays are due.">
    view cell(tray, field) { <DueCell tray={tray} field={field}/> }
  </data_table.Table>
  <data_table.Footer table={@table}/>
}

view DueCell(tray: DueTray, field: Str) {
  match field {
    "number" => <a class="tray-link" href="/trays/{tray.number}">"Tray {tray.number}"</a>
    "shelf" => "{tray.shelf}"
    "found" => "{times.full(tray.found)}"
    "left" => <ThingChips things={tray.left}/>
    else => if not tray.wanted_by.is_empty() {
      <span class="chips wanted">
        for number in tray.wanted_by {
          <a class="badge warning" href="/desk/{number}">"Claim {number}"</a>
        }
      </span>
    }
  }
}
