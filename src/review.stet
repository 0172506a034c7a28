// What a clerk sees of one claim: what the traveler said, and the trays that may be theirs.
import server/backend { Staff }
import ../share/checkpoint { ClockTime }
import ../share/reports { Method, Report }
import ../share/stages { Stage }
import ../share/things { Thing }
import ./access
import ./account
import ./pairing { exact_count, Pair }
import ./progress
import ./ranking { Fit, Search }
import ./ranking
import ./receipts { Returned }
import ./searching
import ./state { State }

// An object that's in a tray, and the line that it may answer. With no line, it's a companion that
// the traveler hasn't mentioned.
pub data Comparison { object: Thing, line: Thing?, is_exact: Bool }

pub data TrayMatch {
  key number: Int,
  lane: Int,
  found: ClockTime,
  shelf: Text,
  is_late: Bool,
  is_other_lane: Bool,
  accounted_for: Int,
  comparisons: List<Comparison>,
  absent: List<Thing>,      // the lines that nothing in this tray may answer
  other_claims: List<Int>,  // those that it has been verified for
}

pub data VerifiedTray {
  tray: TrayMatch,
  proof: Thing,
  method: Method,
  clerk: Text,
  at: ClockTime,
  has_handed_over: Bool,
}

pub data Review {
  number: Int,
  traveler: Text,
  contact: Text,
  report: Report,
  filed: ClockTime,
  corrections: Int,
  stage: Stage,
  missing: List<Thing>,
  returned: List<Returned>,
  may_decide: Bool,
  verified: List<VerifiedTray>,
  suggested: List<TrayMatch>,
  suggested_count: Int,
}

// `limit` is the most suggestions to send.
export query one(staff: Staff, db: State, number: Int, limit: Int) -> Review {
  clerk = access.clerk(staff)
  saved = access.any_claim(db, clerk, number)
  search = searching.search_for(db, number, saved)
  ranked = if saved.status is :open { searching.suggestions(db, staff, number, search) } else { [] }
  Review {
    number,
    traveler: saved.traveler,
    contact: saved.contact,
    report: saved.report,
    filed: saved.filed,
    corrections: saved.corrections,
    stage: progress.stage(db, number, saved),
    missing: search.lines,
    returned: receipts.for_claim(db, number),
    may_decide: access.may_decide(db, clerk, number),
    verified: verified_trays(db, staff, number, search),
    suggested: ranked[..limit.clamp(0, ranked.size)].map(
      it => tray_match(db, staff, number, search, it.number)
    ),
    suggested_count: ranked.size,
  }
}

fn verified_trays(
  db: State,
  staff: Staff,
  claim_number: Int,
  search: Search,
) -> List<VerifiedTray> {
  db.verifications.all().under(claim_number).to_list().map((((_, number), verification)) => {
    proof = access.tray(db, staff, number).objects
        .first_where(it => it.id == verification.object_id)
      else panic("a verified object stays in its tray's record")

    VerifiedTray {
      tray: tray_match(db, staff, claim_number, search, number),
      proof,
      method: verification.method,
      clerk: account.name_of(db, verification.clerk_id),
      at: verification.at,
      has_handed_over: db.has_handed_over(claim_number, number),
    }
  })
}

fn tray_match(
  db: State,
  staff: Staff,
  claim_number: Int,
  search: Search,
  number: Int,
) -> TrayMatch {
  tray = access.tray(db, staff, number)
  candidate = searching.candidate(db, number, tray, owner: claim_number)
  Fit { pairs, is_late, is_other_lane, .. } = ranking.compare(search, candidate)
  verified_for = db.verifications.all_with_key(it => it.tray, number).keys().map(key => key.0)
  TrayMatch {
    number,
    lane: tray.lane,
    found: tray.found,
    shelf: tray.shelf,
    is_late,
    is_other_lane,
    accounted_for: exact_count(pairs),
    comparisons: compare(search.lines, candidate.objects, pairs),
    absent: search.lines.filter(line => not pairs.any(pair => pair.line_id == line.id)),
    other_claims: verified_for.filter(other => other != claim_number),
  }
}

// Exact matches come first, and companions last.
fn compare(lines: [Thing], objects: [Thing], pairs: [Pair]) -> List<Comparison> {
  comparisons = objects.map(object => {
    pair = pairs.first_where(it => it.object_id == object.id)
    line = lines.first_where(it => it.id == pair?.line_id)
    Comparison { object, line, is_exact: pair?.is_exact else false }
  })

  comparisons.sorted_by(it => (not it.is_exact, it.line is none))
}
