// The staff's list of trays.
import icons { Icon }
import extra/data_table { column, FilterOption, Query }
import ../../src/tray_list { Holding, ListedTray }
import ./layout { Shell }
import ./thing_icons { ThingChips }
import ./times

view TraysScreen(
  edit search: Text = "",
  edit filter: Text = "",
  edit sort: Text = "",
  edit page: Int = 1,
  edit page_size: Int = 25,
) at "/trays" in Shell {
  // The Query is built twice, since an awaited call can use only the screen's parameters.
  live query = Query {
    search: @search,
    filter: @filter,
    sort: @sort,
    page: @page,
    page_size: @page_size,
  }

  live found = await Server.tray_list.page(Query {
    search: @search,
    filter: @filter,
    sort: @sort,
    page: @page,
    page_size: @page_size,
  })

  live columns = [
    column("number", "Tray"),
    column("objects", "Contents", sortable: false, cell_class: "wrap"),
    column("found", "Found"),
    column("lane", "Lane"),
    column("shelf", "Shelf"),
    column(
      "holding",
      "Status",
      sortable: false,
      options: Holding.all.map(it => FilterOption { value: it.name, label: holding_label(it) }),
      cell_class: "card-top",
    ),
  ]
  live table = data_table.table(
    @found.rows,
    tray => "{tray.number}",
    @columns,
    @query,
    default_sort: "-found",
    server_total: @found.total,
    is_loading: @found.query != @query,
    on.query: (@search, @filter, @sort, @page, @page_size) = value.parts(),
  )

  <title>"Trays"</title>
  <header>
    <hgroup><h1>"Trays"</h1><p>"Only staff can see these."</p></hgroup>
    <a class="button primary" href="/trays/new"><Icon name={icons.plus}/>"Log a new tray"</a>
  </header>
  <div class="row">
    <data_table.Search table={@table} label="Search trays"/>
    <data_table.Filter table={@table} field="holding"/>
  </div>
  <data_table.Table table={@table} label="Trays" empty="No trays have been logged yet.">
    view cell(tray, field) { <TrayCell tray={tray} field={field}/> }
  </data_table.Table>
  <data_table.Footer table={@table}/>
}

view TrayCell(tray: ListedTray, field: Str) {
  match field {
    "number" => <a class="row-link" href="/trays/{tray.number}">"Tray {tray.number}"</a>
    "objects" => <ThingChips things={tray.objects} gone={tray.gone_ids}/>
    "found" => "{times.full(tray.found)}"
    "lane" => "{tray.lane}"
    "shelf" => "{tray.shelf}"
    else => <span class="badge" class.success={tray.holding is :returned}>
      {holding_label(tray.holding)}
    </span>
  }
}

table holding_label(holding: Holding) -> Str {
  :held          => "Held"
  :part_returned => "Partly returned"
  :returned      => "All returned"
  :cleared       => "Cleared"
}
