// The clerks' list of claims, a page at a time.
import fields
import text_search
import extra/data_table { Query, ServerPage }
import server/backend { Staff }
import ../share/reports { Period }
import ../share/stages { Stage }
import ../share/things { Thing }
import ./access
import ./expected
import ./progress
import ./searching
import ./state { Claim, State }

pub type Pile = to_match | to_collect | finished

pub data ListedClaim {
  number: Int,
  traveler: Text,
  period: Period,
  stage: Stage,
  is_unanswered: Bool,
  missing: List<Thing>,
  best_match: Int,  // the most of `missing` that a suggested tray accounts for
}

pub ListedClaim is fields.Fields

pub data Queue { page: ServerPage<ListedClaim>, to_match: Int, to_collect: Int }

// A search covers every pile, since whoever is at the counter doesn't know which one they're in.
export query page(staff: Staff, db: State, pile: Pile, query: Query) -> Queue {
  // Each row's count is the best that any suggested tray has, as on the claim's own screen.
  claim if succeeds {
    every row in result.page.rows { has_missing_lines_and_best_score(db, row) }
  }

  clerk = access.clerk(staff)
  words = query.search_words()
  trays = searching.candidates_for_open_claims(db, staff, clerk)
  var rows = List<ListedClaim>(), to_match = 0, to_collect = 0
  for row in db.claims.all() {
    invariant every it in rows { has_missing_lines_and_best_score(db, it) }

    (number, stored) = (row.key(), row.value())
    saved = access.open_claim(clerk, stored)
    stage = progress.stage(db, number, saved)
    if pile_of(stage) is :to_match { to_match += 1 }
    if pile_of(stage) is :to_collect { to_collect += 1 }

    is_wanted = if words.is_empty() {
      pile_of(stage) == pile
    } else {
      has_words(number, saved, words)
    }

    if not is_wanted { continue }
    search = searching.search_for(db, number, saved)
    rows.push(ListedClaim {
      number,
      traveler: saved.traveler,
      period: saved.report.period,
      stage,
      is_unanswered: stage.is_open and saved.notes.last() is some(note) and note.clerk_id is none,
      missing: search.lines,
      best_match: if stage.is_open { searching.best_match(db, number, search, trays) } else { 0 },
    })
  }

  sort(edit rows, query.order(if pile is :to_match { "-best_match" } else { "-number" }))
  prove every it in rows { has_missing_lines_and_best_score(db, it) }
  sent = query.page_of(rows)
  prove every it in sent.rows { rows.has(it) }
  Queue { page: sent, to_match, to_collect }
}

table pile_of(stage: Stage) -> Pile {
  :searching or :part_returned        => :to_match
  :ready                              => :to_collect
  :completed or :closed or :withdrawn => :finished
}

fn has_words(number: Int, saved: Claim, words: [Text]) -> Bool {
  text = "claim {number} {saved.traveler} {saved.contact}"
  words.all(word => text_search.contains(text, word))
}

// The rows come in by number. Among equal matches, whoever has waited longest is first.
fn sort(edit rows: List<ListedClaim>, order: data_table.Sort) {
  claim is_permutation(rows, old rows)

  match order.field {
    "best_match" => rows.sort_by(row => (row.best_match, -row.number))
    "traveler" => rows.sort_by(row => text_search.fold(row.traveler))
    "period" => rows.sort_by(row => row.period.start().reading())
    else => {}
  }

  if order.is_descending { rows.reverse() }
}

spec fn has_missing_lines_and_best_score(db: State, row: ListedClaim) -> Bool {
  opaque
  row.missing == expected.missing_lines(db, row.number)
    and expected.is_best_score(db, row.number, row.best_match)
}
