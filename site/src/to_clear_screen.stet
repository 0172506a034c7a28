// The clerks' list of trays that have been kept long enough.
import extra/data_table { column, Query }
import ../../src/airport
import ../../src/disposing { Lot }
import ../../src/to_clear { DueTray }
import ./dispose_dialog { DisposeButton }
import ./layout { Shell }
import ./thing_icons { ThingChips }
import ./times

view ToClearScreen(edit page: Int = 1, edit page_size: Int = 25) at "/to-clear" in Shell {
  // The Query is built twice, since an awaited call can use only the screen's parameters.
  live query = Query { page: @page, page_size: @page_size }
  live found = await Server.to_clear.page(Query { page: @page, page_size: @page_size })
  live about = await Server.airport.about()
  live columns = [
    column("number", "Tray", sortable: false),
    column("shelf", "Shelf", sortable: false),
    column("found", "Found", sortable: false),
    column("left", "What's left", sortable: false, cell_class: "wrap"),
    column("wanted_by", "Wanted by", sortable: false, cell_class: "wrap"),
  ]
  live table = data_table.table(
    @found.rows,
    tray => "{tray.number}",
    @columns,
    @query,
    server_total: @found.total,
    is_loading: @found.query != @query,
    on.query: (@page, @page_size) = (value.page, value.page_size),
  )

  <title>"To clear"</title>
  <hgroup>
    <h1>"To clear"</h1>
    <p>
      "These have been kept for {@about.holding_days.with_noun("day", "days")}. A tray has to stay while a claim wants it."
    </p>
  </hgroup>
  <DueTrays table={@table} query={@found.query} key="{@found.query.page} {@found.query.page_size}"/>
  <data_table.Footer table={@table}/>
}

// The table's own selection silently drops a row that leaves the page. A ticked tray that has left
// has to be refused by name, so the ticks are kept here.
view DueTrays(table: data_table.table<DueTray>, query: Query) {
  var ticked = List<Lot>()

  fn is_ticked(tray: DueTray) -> Bool { @ticked.any(it => it.tray_number == tray.number) }

  fn tick(tray: DueTray, is_on: Bool) {
    @ticked.retain(it => it.tray_number != tray.number)
    if is_on { @ticked.push(lot_of(tray)) }
  }

  live unticked = table.records.filter(tray => tray.wanted_by.is_empty() and not is_ticked(tray))

  <data_table.Table
    table={table}
    label="Trays to clear"
    empty="No trays are due."
    class="due-trays"
  >
    view cell(tray, field) {
      <DueCell tray={tray} field={field} is_ticked={is_ticked(tray)} on.tick={tick(tray, value)}/>
    }
  </data_table.Table>
  <div class="dispose-bar floating">
    if not @unticked.is_empty() {
      <button on.click={@ticked.extend(@unticked.map(lot_of))}>"Tick all unwanted"</button>
    }
    <DisposeButton
      lots={@ticked}
      is_offered={not table.records.is_empty()}
      on.confirm={
        await Server.disposing.clear(@ticked, value)
        @ticked.clear()
      }
      on.refuse={
        latest = await Server.to_clear.page(query)
        @ticked = latest.rows.filter(it => is_ticked(it)).map(lot_of)
      }
    />
  </div>
}

fn lot_of(tray: DueTray) -> Lot { Lot { tray_number: tray.number, objects: tray.left } }

view DueCell(tray: DueTray, field: Str, is_ticked: Bool, on.tick: Bool) {
  match field {
    "number" => <span class="ticking">
      <label>
        <input
          type="checkbox"
          aria-label="Tick tray {tray.number}"
          checked={is_ticked}
          on.change={on.tick(checked)}
        />
      </label>
      <a class="tray-link" href="/trays/{tray.number}">"Tray {tray.number}"</a>
    </span>
    "shelf" => "{tray.shelf}"
    "found" => "{times.full(tray.found)}"
    "left" => <ThingChips things={tray.left}/>
    else => if not tray.wanted_by.is_empty() {
      <span class="chips wanted">
        for number in tray.wanted_by {
          <a class="badge warning" href="/desk/{number}">"Claim {number}"</a>
        }
      </span>
    }
  }
}
