// What a clerk sees of one claim: what the traveler said, and the trays that may be theirs.
import server/backend { Staff }
import ../share/checkpoint { ClockTime }
import ../share/reports { Report }
import ../share/things { Thing }
import ./access
import ./pairing { exact_count, Pair }
import ./ranking { Search, Suggestion }
import ./ranking
import ./searching
import ./state { State }

// An object that's in a tray, and the line that it may answer. With no line, it's a companion that
// the traveler hasn't mentioned.
pub data Comparison { object: Thing, line: Thing?, is_exact: Bool }

pub data TrayMatch {
  key number: Int,
  lane: Int,
  found: ClockTime,
  shelf: Text,
  is_late: Bool,
  is_other_lane: Bool,
  accounted_for: Int,
  comparisons: List<Comparison>,
  absent: List<Thing>,  // the lines that nothing in this tray may answer
}

pub data Review {
  number: Int,
  traveler: Text,
  contact: Text,
  report: Report,
  filed: ClockTime,
  corrections: Int,
  missing_count: Int,
  suggested: List<TrayMatch>,
  suggested_count: Int,
}

// `limit` is the most suggestions to send.
export query one(staff: Staff, db: State, number: Int, limit: Int) -> Review {
  saved = access.any_claim(db, access.clerk(staff), number)
  search = searching.search_for(saved)
  trays = searching.candidates_since(db, staff, search.period.start().reading())
  ranked = ranking.rank(search, trays)
  Review {
    number,
    traveler: saved.traveler,
    contact: saved.contact,
    report: saved.report,
    filed: saved.filed,
    corrections: saved.corrections,
    missing_count: search.lines.size,
    suggested: ranked[..limit.clamp(0, ranked.size)].map(it => tray_match(db, staff, search, it)),
    suggested_count: ranked.size,
  }
}

fn tray_match(db: State, staff: Staff, search: Search, suggestion: Suggestion) -> TrayMatch {
  Suggestion { number, pairs, is_late, is_other_lane, .. } = suggestion
  tray = access.tray(db, staff, number)
  objects = searching.candidate(number, tray).objects
  TrayMatch {
    number,
    lane: tray.lane,
    found: tray.found,
    shelf: tray.shelf,
    is_late,
    is_other_lane,
    accounted_for: exact_count(pairs),
    comparisons: compare(search.lines, objects, pairs),
    absent: search.lines.filter(line => not pairs.any(pair => pair.line_id == line.id)),
  }
}

// Exact matches come first, and companions last.
fn compare(lines: [Thing], objects: [Thing], pairs: [Pair]) -> List<Comparison> {
  comparisons = objects.map(object => {
    pair = pairs.first_where(it => it.object_id == object.id)
    line = lines.first_where(it => it.id == pair?.line_id)
    Comparison { object, line, is_exact: pair?.is_exact else false }
  })

  comparisons.sorted_by(it => (not it.is_exact, it.line is none))
}
