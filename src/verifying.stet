// A clerk verifies one distinctive object, which ties its whole tray to a claim. The routes for
// rulings are here too.
import calls { Seen }
import server/backend { Now, Staff, Tx }
import ../share/reports { Method, Report }
import ../share/ruling_scope { RulingScope }
import ../share/things { Look, looks_accounted_for, Thing }
import ./access
import ./airport
import ./expected
import ./notices
import ./progress
import ./ranking
import ./rulings
import ./searching
import ./secrecy
import ./state { State, Verification }

// What the clerk compared. If either side has changed since, they have to look again.
pub data Evidence { report: Report, object: Thing }

export mutation verify(
  staff: Staff,
  now: Now,
  edit db: State,
  edit tx: Tx,
  claim_number: Int,
  tray_number: Int,
  seen: Seen<Evidence>,
  method: Method,
) {
  claim secrecy.only_its_traveler_can_tell(old db, db, claim_number)
  claim if succeeds {
    db.verifications.row((claim_number, tray_number))?.matched is some(looks) and every look: Look {
      looks.count(it => it == look) == expected.score_in(old db, claim_number, tray_number, look)
    }
  }

  saved = access.claim_to_decide(db, tx, claim_number)
  progress.check_open(claim_number, saved)
  tray = access.tray(db, staff, tray_number)
  object = tray.objects.first_where(it => it.id == seen.value.object.id)
    else fail calls.invalid("That object is no longer listed in tray {tray_number}.")
  seen.check_unchanged(Evidence { report: saved.report, object })
  check_can_prove(db, claim_number, tray_number, object)

  search = searching.search_for(db, claim_number, saved)
  candidate = searching.candidate(db, tray_number, tray)
  if rulings.is_ruled_out(db, claim_number, search, candidate) {
    fail calls.invalid("Tray {tray_number} has been ruled out for this claim. Restore it first.")
  }

  if ranking.is_too_early(tray.found.reading(), saved.report.period) {
    fail calls.invalid("Tray {tray_number} was found before the traveler passed through.")
  }

  if ranking.suggest(search, candidate) is none {
    fail calls.invalid("Tray {tray_number} isn't suggested for this claim.")
  }

  db.verifications.insert((claim_number, tray_number), Verification {
    object_id: object.id,
    method,
    clerk_id: tx.user_id,
    at: airport.clock(db, now),
    matched: looks_accounted_for(search.lines, candidate.objects),
  })

  notices.line_up(edit db, edit tx, claim_number, :found)
}

fn check_can_prove(db: State, claim_number: Int, tray_number: Int, object: Thing) {
  if db.verifications.has((claim_number, tray_number)) {
    fail calls.invalid("Tray {tray_number} has already been verified for this claim.")
  }

  match db.fate_of(tray_number, object.id) {
    :free => {}
    :verified(other) => fail calls.invalid("That object has been verified for claim {other}.")
    :returned(release) =>
      fail calls.invalid("That object has been returned, to claim {release.claim_number}.")
    :disposed(_) => fail calls.invalid("That object has been disposed of.")
  }

  if not object.is_distinctive() {
    fail calls.invalid("Choose an object that has a detail which only its owner would know.")
  }
}

// `object_id` is the object that the clerk saw as verified, so a newer verification isn't undone.
export mutation undo(
  _: Staff,
  edit db: State,
  edit tx: Tx,
  claim_number: Int,
  tray_number: Int,
  object_id: Int,
) {
  claim secrecy.only_its_traveler_can_tell(old db, db, claim_number)

  saved = access.claim_to_decide(db, tx, claim_number)
  if db.verifications.get((claim_number, tray_number))?.object_id != object_id {
    fail calls.invalid("Another clerk has already undone that verification.")
  }

  if db.has_handed_over(claim_number, tray_number) {
    fail calls.invalid("Things have been returned from this tray, so that can't be undone.")
  }

  db.verifications.remove((claim_number, tray_number))
  progress.complete_if_done(edit db, claim_number, saved)
  notices.line_up(edit db, edit tx, claim_number, :not_found)
}

// These two belong to rulings.stet. A route is named after its file, so they're exported from here,
// where a page that was opened before an upgrade will look for them.

export mutation rule_out(
  staff: Staff,
  edit db: State,
  edit tx: Tx,
  claim_number: Int,
  tray_number: Int,
  seen: Seen<RulingScope>,
) {
  claim secrecy.no_traveler_can_tell(old db, db)
  claim if succeeds {
    rulings.hides_just_what_was_seen(old db, db, claim_number, tray_number, seen.value)
  }

  rulings.rule_out(staff, edit db, tx, claim_number, tray_number, seen)
}

export mutation restore(
  _: Staff,
  edit db: State,
  edit tx: Tx,
  claim_number: Int,
  tray_number: Int,
) {
  claim secrecy.no_traveler_can_tell(old db, db)

  rulings.restore(edit db, tx, claim_number, tray_number)
}
