// One tray set beside one claim, object by object.
import server/backend { Staff }
import ../share/checkpoint { ClockTime }
import ../share/things { Thing }
import ./access
import ./pairing { exact_count, Pair }
import ./ranking { Fit, Search }
import ./searching
import ./state { State }

// An object that's in a tray, and the line that it may answer. With no line, it's a companion that
// the traveler hasn't mentioned.
pub data Comparison { object: Thing, line: Thing?, is_exact: Bool }

pub data TrayMatch {
  key number: Int,
  lane: Int,
  found: ClockTime,
  shelf: Text,
  is_late: Bool,
  is_other_lane: Bool,
  accounted_for: Int,
  comparisons: List<Comparison>,
  absent: List<Thing>,      // the lines that nothing in this tray may answer
  other_claims: List<Int>,  // those that it has been verified for
}

pub fn tray_match(
  db: State,
  staff: Staff,
  claim_number: Int,
  search: Search,
  number: Int,
) -> TrayMatch {
  tray = access.tray(db, staff, number)
  candidate = searching.candidate(db, number, tray, owner: claim_number)
  Fit { pairs, is_late, is_other_lane, .. } = ranking.compare(search, candidate)
  verified_for = db.verifications.all_with_key(it => it.tray, number).keys().map(key => key.0)
  TrayMatch {
    number,
    lane: tray.lane,
    found: tray.found,
    shelf: tray.shelf,
    is_late,
    is_other_lane,
    accounted_for: exact_count(pairs),
    comparisons: compare(search.lines, candidate.objects, pairs),
    absent: search.lines.filter(line => not pairs.any(pair => pair.line_id == line.id)),
    other_claims: verified_for.filter(other => other != claim_number),
  }
}

// Exact matches come first, and companions last.
fn compare(lines: [Thing], objects: [Thing], pairs: [Pair]) -> List<Comparison> {
  comparisons = objects.map(object => {
    pair = pairs.first_where(it => it.object_id == object.id)
    line = lines.first_where(it => it.id == pair?.line_id)
    Comparison { object, line, is_exact: pair?.is_exact else false }
  })

  comparisons.sorted_by(it => (not it.is_exact, it.line is none))
}
