// What a clerk sees of one claim: what the traveler said, and the trays that may be theirs.
import server/backend { Staff }
import ../share/checkpoint { ClockTime }
import ../share/reports { Method, Report }
import ../share/stages { Stage }
import ../share/things { Thing }
import ./access
import ./account
import ./comparing { tray_match, TrayMatch }
import ./conversation { Said }
import ./progress
import ./ranking { Search }
import ./receipts { Returned }
import ./searching
import ./state { State }

pub data VerifiedTray {
  tray: TrayMatch,
  proof: Thing,
  method: Method,
  clerk: Text,
  at: ClockTime,
  has_handed_over: Bool,
}

pub data Review {
  number: Int,
  traveler: Text,
  contact: Text,
  is_walk_in: Bool,
  report: Report,
  filed: ClockTime,
  corrections: Int,
  stage: Stage,
  missing: List<Thing>,
  returned: List<Returned>,
  messages: List<Said>,
  may_decide: Bool,
  verified: List<VerifiedTray>,
  suggested: List<TrayMatch>,
  suggested_count: Int,
  ruled_out: List<Int>,
}

// `limit` is the most suggestions to send.
export query one(staff: Staff, db: State, number: Int, limit: Int) -> Review {
  clerk = access.clerk(staff)
  saved = access.any_claim(db, clerk, number)
  search = searching.search_for(db, number, saved)
  ranked = if saved.status is :open { searching.suggestions(db, staff, number, search) } else { [] }
  ruled_out = db.ruled_out.all().under(number).keys().map(key => key.1)
  Review {
    number,
    traveler: saved.traveler,
    contact: saved.contact,
    is_walk_in: access.is_walk_in(db, number),
    report: saved.report,
    filed: saved.filed,
    corrections: saved.corrections,
    stage: progress.stage(db, number, saved),
    missing: search.lines,
    returned: receipts.for_claim(db, number),
    messages: conversation.shown(db, saved),
    may_decide: access.may_decide(db, clerk, number),
    verified: verified_trays(db, staff, number, search),
    suggested: ranked[..limit.clamp(0, ranked.size)].map(
      it => tray_match(db, staff, number, search, it.number)
    ),
    suggested_count: ranked.size,
    ruled_out: ruled_out.filter(tray_number => db.trays.has(tray_number)),
  }
}

fn verified_trays(
  db: State,
  staff: Staff,
  claim_number: Int,
  search: Search,
) -> List<VerifiedTray> {
  db.verifications.all().under(claim_number).to_list().map((((_, number), verification)) => {
    proof = access.tray(db, staff, number).objects
        .first_where(it => it.id == verification.object_id)
      else panic("a verified object stays in its tray's record")

    VerifiedTray {
      tray: tray_match(db, staff, claim_number, search, number),
      proof,
      method: verification.method,
      clerk: account.name_of(db, verification.clerk_id),
      at: verification.at,
      has_handed_over: db.has_handed_over(claim_number, number),
    }
  })
}
