// One tray set beside one claim, object by object.
part proofs/comparing

import server/backend { Staff }
import ../share/checkpoint { ClockTime }
import ../share/things { Thing }
import ./access
import ./expected
import ./pairing { exact_count, have_own_ids, Pair }
import ./ranking { Fit, Search }
import ./searching
import ./state { State }

// An object that's in a tray, and the line that it may answer. With no line, it's a companion that
// the traveler hasn't mentioned.
pub data Comparison { object: Thing, line: Thing?, is_exact: Bool }

pub data TrayMatch {
  key number: Int,
  lane: Int,
  found: ClockTime,
  shelf: Text,
  is_late: Bool,
  is_other_lane: Bool,
  was_ruled_out: Bool,
  accounted_for: Int,
  comparisons: List<Comparison>,
  absent: List<Thing>,      // the lines that nothing in this tray may answer
  other_claims: List<Int>,  // those that it has been verified for
}

pub fn tray_match(
  db: State,
  staff: Staff,
  claim_number: Int,
  search: Search,
  number: Int,
) -> TrayMatch {
  proved require searching.is_search_for(db, claim_number, search)
  claim succeeds == (db.trays.row(number) is not none)
  claim if succeeds {
    result.number == number and pairs_just_the_free_objects(db, claim_number, result)
  }

  claim if succeeds and db.verifications.row((claim_number, number)) is none {
    has_full_score_and_any_ruling(db, claim_number, result)
  }

  tray = access.tray(db, staff, number)
  candidate = searching.candidate(db, number, tray, owner: claim_number)
  Fit { pairs, is_late, is_other_lane, .. } = ranking.compare(search, candidate)
  verified_for = db.verifications.all_with_key(it => it.tray, number).keys().map(key => key.0)
  TrayMatch {
    number,
    lane: tray.lane,
    found: tray.found,
    shelf: tray.shelf,
    is_late,
    is_other_lane,
    was_ruled_out: db.ruled_out.has((claim_number, number)),
    accounted_for: exact_count(pairs),
    comparisons: compare(search.lines, candidate.objects, pairs),
    absent: search.lines.filter(line => not pairs.any(pair => pair.line_id == line.id)),
    other_claims: verified_for.filter(other => other != claim_number),
  }
}

// Exact matches come first, and companions last.
fn compare(lines: [Thing], objects: [Thing], pairs: [Pair]) -> List<Comparison> {
  proved require have_own_ids(lines, objects)
    and pairing.are_one_to_one(pairs)
    and pairing.are_from(pairs, lines, objects)
  claim are_paired_fairly(result, lines)
  claim every it in result { objects.has(it.object) }
  claim every object in objects {
    any it in result { it.object == object }
  }

  claim result.count(it => it.is_exact) == exact_count(pairs)

  comparisons = objects.map(object => {
    pair = pairs.first_where(it => it.object_id == object.id)
    line = lines.first_where(it => it.id == pair?.line_id)
    Comparison { object, line, is_exact: pair?.is_exact else false }
  })

  proof exact_pairs_are_counted(objects, pairs)
  prove every i in 0..objects.size { comparisons[i].is_exact == has_exact_pair(pairs, objects[i]) }
  comparisons.sorted_by(it => (not it.is_exact, it.line is none))
}

// True of every tray that a clerk is sent for a claim. It has the saved time, offers nothing that's
// gone or is someone else's, hides nothing else, and its count is the number of exact matches that
// it shows.
pub spec fn pairs_just_the_free_objects(db: State, claim_number: Int, shown: TrayMatch) -> Bool {
  tray = expected.saved_tray(db, shown.number) else return false
  shown.found == tray.found
    and are_paired_fairly(shown.comparisons, expected.missing_lines(db, claim_number))
    and shown.accounted_for == shown.comparisons.count(it => it.is_exact)
    and (every it in shown.comparisons {
      tray.objects.has(it.object)
        and expected.is_free_for(db, claim_number, shown.number, it.object.id)
    })
    and every object in tray.objects {
      if expected.is_free_for(db, claim_number, shown.number, object.id) {
        any it in shown.comparisons { it.object == object }
      }
    }
}

// True of a suggestion too. It misses no match, and tells of any ruling.
pub spec fn has_full_score_and_any_ruling(db: State, claim_number: Int, shown: TrayMatch) -> Bool {
  shown.accounted_for == expected.score(db, claim_number, shown.number)
    and shown.was_ruled_out == (db.ruled_out.row((claim_number, shown.number)) is not none)
}

// No object or line comes twice, and a match is only called exact if its kind and color are.
spec fn are_paired_fairly(comparisons: [Comparison], lines: [Thing]) -> Bool {
  (every it in comparisons {
    if it.line is some(line) {
      lines.has(line)
        and line.kind == it.object.kind
        and it.is_exact == (line.color == it.object.color)
    } else {
      not it.is_exact
    }
  })
    and every i in 0..comparisons.size {
      every j in 0..i { have_nothing_in_common(comparisons[i], comparisons[j]) }
    }
}

spec fn have_nothing_in_common(a: Comparison, b: Comparison) -> Bool {
  a.object.id != b.object.id and (a.line is none or a.line?.id != b.line?.id)
}
