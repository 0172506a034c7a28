// The clerks' list of claims.
import icons { Icon }
import locale
import extra/data_table { column, Query }
import widgets/tabs
import ../../src/queue { ListedClaim, Pile, Queue }
import ./layout { Shell }
import ./receipt { StageBadge }
import ./thing_icons { ThingChips }
import ./tray_match { Score }

view QueueScreen(
  edit pile: Pile = :to_match,
  edit search: Text = "",
  edit sort: Text = "",
  edit page: Int = 1,
  edit page_size: Int = 25,
) at "/desk" in Shell {
  // The Query is built twice, since an awaited call can use only the screen's parameters.
  live query = Query { search: @search, sort: @sort, page: @page, page_size: @page_size }
  live found = await Server.queue.page(@pile, Query {
    search: @search,
    sort: @sort,
    page: @page,
    page_size: @page_size,
  })

  live columns = [
    column("traveler", "Traveler"),
    column("missing", "Still missing", sortable: false, cell_class: "wrap"),
    column("period", "Passed through"),
    column("best_match", "Best tray"),
    column("stage", "Stage", sortable: false, cell_class: "card-top"),
  ]
  live table = data_table.table(
    @found.page.rows,
    listed => "{listed.number}",
    @columns,
    @query,
    default_sort: if @pile is :to_match { "-best_match" } else { "" },
    server_total: @found.page.total,
    is_loading: @found.page.query != @query,
    on.query: (@search, @sort, @page, @page_size) =
      (value.search, value.sort, value.page, value.page_size),
  )

  <title>"Claims"</title>
  <header>
    <h1>"Claims"</h1>
    <a class="button primary" href="/desk/new"><Icon name={icons.plus}/>"Take a claim"</a>
  </header>
  <div class="queue-bar">
    <tabs.Tabs
      id="piles"
      aria-label="Claims"
      items={Pile.all}
      selected={@pile}
      on.select={(@pile, @search, @sort, @page) = (value, "", "", 1)}
    >
      view label(item) { "{pile_label(item, @found)}" }
    </tabs.Tabs>
    <data_table.Search table={@table} label="Name or claim number"/>
  </div>
  <tabs.Panel id="piles" class="stack">
    if not @search.is_blank() {
      <p class="muted">"Searching every claim, whatever its stage."</p>
    }
    <data_table.Table table={@table} label="Claims" empty="There are no claims here.">
      view cell(listed, field) { <ClaimCell listed={listed} field={field}/> }
    </data_table.Table>
    <data_table.Footer table={@table}/>
  </tabs.Panel>
}

fn pile_label(pile: Pile, found: Queue) -> Text {
  match pile {
    :to_match => "To match ({found.to_match})"
    :to_collect => "To collect ({found.to_collect})"
    :finished => "Finished"
  }
}

view ClaimCell(listed: ListedClaim, field: Str) {
  match field {
    "traveler" => <div class="two-lines">
      <a class="row-link" href="/desk/{listed.number}">{listed.traveler}</a>
      <small>"Claim {listed.number}"</small>
    </div>
    "missing" => <ThingChips things={listed.missing}/>
    "period" => <div class="two-lines">
      {locale.date(listed.period.date)}
      <small>"{locale.time(listed.period.from)} to {locale.time(listed.period.until)}"</small>
    </div>
    "best_match" => if listed.best_match > 0 {
      <Score count={listed.best_match} out_of={listed.missing.size}/>
    } else if listed.stage is :searching | :part_returned {
      <span class="muted">"None yet"</span>
    }
    else => <div class="two-lines">
      <StageBadge stage={listed.stage}/>
      if listed.is_unanswered { <small>"Traveler wrote"</small> }
    </div>
  }
}
