// The clerks' list of trays that have been kept long enough, a page at a time.
import fields
import extra/data_table { Query, ServerPage }
import server/backend { Now, Staff }
import ../share/checkpoint { ClockTime }
import ../share/things { Thing }
import ./access
import ./airport
import ./expected
import ./searching
import ./state { State }
import ./wanting

pub data DueTray {
  number: Int,
  shelf: Text,
  found: ClockTime,
  left: List<Thing>,
  wanted_by: List<Int>,  // the numbers of claims
}

pub DueTray is fields.Fields

export query page(staff: Staff, now: Now, db: State, query: Query) -> ServerPage<DueTray> {
  claim if succeeds {
    every row in result.rows {
      every number: Int {
        row.wanted_by.has(number) == expected.wants(db, number, row.number)
      }
    }
  }

  clerk = access.clerk(staff)
  today = airport.clock(db, now).date
  var rows = List<DueTray>()
  for row in db.trays.all() {
    (number, stored) = (row.key(), row.value())
    tray = access.open_tray(staff, stored)
    if not db.airport.is_due(tray.found.date, today) { continue }
    left = db.left_in(number, tray)
    if left.is_empty() { continue }
    rows.push(DueTray { number, shelf: tray.shelf, found: tray.found, left, wanted_by: [] })
  }

  rows.sort_by(row => (row.found.reading(), row.number))

  // Only the trays that are sent are compared with the claims.
  var sent = query.page_of(rows)
  open = wanting.open_claims(db, clerk)
  for edit row in sent.rows {
    row.wanted_by = wanting.wanted_by(db, open, searching.saved_candidate(db, staff, row.number))
  }

  sent
}
