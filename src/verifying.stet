// A clerk verifies one distinctive object, which ties its whole tray to a claim, or else rules
// the tray out.
import calls { Seen }
import server/backend { Now, Staff, Tx }
import ../share/reports { Method, Report }
import ../share/things { Look, matches, matching_objects, Sighting, Thing }
import ./access
import ./airport
import ./expected
import ./notices
import ./progress
import ./ranking
import ./searching
import ./secrecy
import ./state { Ruling, State, Verification }

// What the clerk compared. If either side has changed since, they have to look again.
pub data Evidence { report: Report, object: Thing }

export mutation verify(
  staff: Staff,
  now: Now,
  edit db: State,
  edit tx: Tx,
  claim_number: Int,
  tray_number: Int,
  seen: Seen<Evidence>,
  method: Method,
) {
  claim secrecy.only_its_traveler_can_tell(old db, db, claim_number)
  claim if succeeds {
    db.verifications.row((claim_number, tray_number))?.matched is some(looks) and every look: Look {
      looks.count(it => it == look) == expected.score_in(old db, claim_number, tray_number, look)
    }
  }

  saved = access.claim_to_decide(db, tx, claim_number)
  progress.check_open(claim_number, saved)
  tray = access.tray(db, staff, tray_number)
  object = tray.objects.first_where(it => it.id == seen.value.object.id)
    else fail calls.invalid("That object is no longer listed in tray {tray_number}.")
  seen.check_unchanged(Evidence { report: saved.report, object })
  check_can_prove(db, claim_number, tray_number, object)

  search = searching.search_for(db, claim_number, saved)
  candidate = searching.candidate(db, tray_number, tray)
  if searching.is_ruled_out(db, claim_number, search, candidate) {
    fail calls.invalid("Tray {tray_number} has been ruled out for this claim. Restore it first.")
  }

  if ranking.is_too_early(tray.found.reading(), saved.report.period) {
    fail calls.invalid("Tray {tray_number} was found before the traveler passed through.")
  }

  if ranking.suggest(search, candidate) is none {
    fail calls.invalid("Tray {tray_number} isn't suggested for this claim.")
  }

  db.verifications.insert((claim_number, tray_number), Verification {
    object_id: object.id,
    method,
    clerk_id: tx.user_id,
    at: airport.clock(db, now),
    matched: matches(search.lines, candidate.objects),
  })

  notices.send(edit db, edit tx, claim_number, :found)
}

fn check_can_prove(db: State, claim_number: Int, tray_number: Int, object: Thing) {
  if db.verifications.has((claim_number, tray_number)) {
    fail calls.invalid("Tray {tray_number} has already been verified for this claim.")
  }

  if db.releases.get((tray_number, object.id)) is some(release) {
    fail calls.invalid("That object has been returned, to claim {release.claim_number}.")
  }

  if db.disposals.has((tray_number, object.id)) {
    fail calls.invalid("That object has been disposed of.")
  }

  if db.verified_for(tray_number, object.id) is some(other) {
    fail calls.invalid("That object has been verified for claim {other}.")
  }

  if not object.is_distinctive() {
    fail calls.invalid("Choose an object that has a detail which only its owner would know.")
  }
}

// `object_id` is the object that the clerk saw as verified, so a newer verification isn't undone.
export mutation undo(
  _: Staff,
  edit db: State,
  edit tx: Tx,
  claim_number: Int,
  tray_number: Int,
  object_id: Int,
) {
  claim secrecy.only_its_traveler_can_tell(old db, db, claim_number)

  saved = access.claim_to_decide(db, tx, claim_number)
  if db.verifications.get((claim_number, tray_number))?.object_id != object_id {
    fail calls.invalid("Another clerk has already undone that verification.")
  }

  if db.has_handed_over(claim_number, tray_number) {
    fail calls.invalid("Things have been returned from this tray, so that can't be undone.")
  }

  db.verifications.remove((claim_number, tray_number))
  progress.complete_if_done(edit db, claim_number, saved)
  notices.send(edit db, edit tx, claim_number, :not_found)
}

// What a clerk rules out: the lines that a tray accounts for, and each object that's like one.
pub data Matches { covered: List<Look>, shown: List<Sighting> }

// Stops a tray from being suggested for a claim, while it has no match that it hasn't now. `seen`
// has the matches that the clerk was shown, so that a newer one isn't ruled out with them.
export mutation rule_out(
  staff: Staff,
  edit db: State,
  edit tx: Tx,
  claim_number: Int,
  tray_number: Int,
  seen: Seen<Matches>,
) {
  claim secrecy.no_traveler_can_tell(old db, db)
  claim if succeeds {
    db.ruled_out.row((claim_number, tray_number))?.covered is some(looks) and every look: Look {
      looks.count(it => it == look) == expected.score_in(old db, claim_number, tray_number, look)
    }
  }

  claim if succeeds {
    db.ruled_out.row((claim_number, tray_number))?.shown == seen.value.shown
      and expected.is_ruled_out(db, claim_number, tray_number)
  }

  // Whatever happens later, this ruling hides only matches that a clerk is shown now.
  claim if succeeds {
    every later: State {
      if later.ruled_out.row((claim_number, tray_number))
            == db.ruled_out.row((claim_number, tray_number))
          and expected.is_ruled_out(later, claim_number, tray_number) {
        expected.has_no_new_match(old db, later, claim_number, tray_number)
      }
    }
  }

  saved = access.claim_to_decide(db, tx, claim_number)
  progress.check_open(claim_number, saved)
  candidate = searching.saved_candidate(db, staff, tray_number)
  if db.verifications.has((claim_number, tray_number)) {
    fail calls.invalid("Tray {tray_number} has just been verified for this claim.")
  }

  lines = searching.search_for(db, claim_number, saved).lines
  (covered, shown) = (matches(lines, candidate.objects), matching_objects(lines, candidate.objects))
  seen.check_unchanged(Matches { covered, shown })
  db.ruled_out.put((claim_number, tray_number), Ruling { clerk_id: tx.user_id, covered, shown })
}

export mutation restore(
  _: Staff,
  edit db: State,
  edit tx: Tx,
  claim_number: Int,
  tray_number: Int,
) {
  claim secrecy.no_traveler_can_tell(old db, db)

  progress.check_open(claim_number, access.claim_to_decide(db, tx, claim_number))
  db.ruled_out.remove((claim_number, tray_number))
}
