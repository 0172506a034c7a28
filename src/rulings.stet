// A ruling is a clerk's "Not theirs", which hides a tray from one claim until it has something new
// for them. This makes and removes rulings, and says which still hold.
import calls { Seen }
import server/backend { Staff, Tx }
import ../share/ruling_scope { matching_objects, RulingScope, Sighting }
import ../share/things { Look, looks_accounted_for, Thing }
import ./access
import ./expected
import ./progress
import ./ranking { Candidate, Search }
import ./searching { is_as_saved, is_search_for }
import ./state { Ruling, State }

// Stops a tray from being suggested for a claim, while it has no match that it hasn't now. `seen`
// has the matches that the clerk was shown, so that a newer one isn't ruled out with them.
pub fn rule_out(
  staff: Staff,
  edit db: State,
  tx: Tx,
  claim_number: Int,
  tray_number: Int,
  seen: Seen<RulingScope>,
) {
  saved = access.claim_to_decide(db, tx, claim_number)
  progress.check_open(claim_number, saved)
  candidate = searching.saved_candidate(db, staff, tray_number)
  if db.verifications.has((claim_number, tray_number)) {
    fail calls.invalid("Tray {tray_number} has just been verified for this claim.")
  }

  scope = RulingScope.of(searching.search_for(db, claim_number, saved).lines, candidate.objects)
  seen.check_unchanged(scope)
  RulingScope { covered, shown } = scope
  db.ruled_out.put((claim_number, tray_number), Ruling { clerk_id: tx.user_id, covered, shown })
}

// What ruling a tray out promises.
pub spec fn hides_just_what_was_seen(
  before: State,
  after: State,
  claim_number: Int,
  tray_number: Int,
  seen: RulingScope,
) -> Bool {
  saved = after.ruled_out.row((claim_number, tray_number))
  covers_its_matches = saved?.covered is some(looks) and every look: Look {
    looks.count(it => it == look) == expected.score_in(before, claim_number, tray_number, look)
  }

  hides_the_tray =
    saved?.shown == seen.shown and expected.is_ruled_out(after, claim_number, tray_number)

  // Whatever happens later, this ruling hides only matches that a clerk is shown now.
  hides_nothing_new = every later: State {
    if later.ruled_out.row((claim_number, tray_number)) == saved
        and expected.is_ruled_out(later, claim_number, tray_number) {
      expected.has_no_new_match(before, later, claim_number, tray_number)
    }
  }

  covers_its_matches and hides_the_tray and hides_nothing_new
}

pub fn restore(edit db: State, tx: Tx, claim_number: Int, tray_number: Int) {
  progress.check_open(claim_number, access.claim_to_decide(db, tx, claim_number))
  db.ruled_out.remove((claim_number, tray_number))
}

// A ruling holds only while the tray accounts for nothing beyond what it covers, and has no match
// that the clerk wasn't shown.
pub fn is_ruled_out(db: State, claim_number: Int, search: Search, tray: Candidate) -> Bool {
  claim if is_search_for(db, claim_number, search) and is_as_saved(db, tray) {
    result == expected.is_ruled_out(db, claim_number, tray.number)
  }

  ruling = db.ruled_out.get((claim_number, tray.number)) else return false
  covered = ruling.covered else return true
  if not are_covered(search.lines, tray.objects, covered) { return false }
  shown = ruling.shown else return true
  were_shown(search.lines, tray.objects, shown)
}

fn are_covered(lines: [Thing], objects: [Thing], covered: [Look]) -> Bool {
  claim result == every look: Look {
    min(lines.count(it => it.has_look(look)), objects.count(it => it.has_look(look)))
      <= covered.count(it => it == look)
  }

  looks = looks_accounted_for(lines, objects)
  looks.all(look => looks.count(it => it == look) <= covered.count(it => it == look))
}

fn were_shown(lines: [Thing], objects: [Thing], shown: [Sighting]) -> Bool {
  claim result == expected.names_each_match(shown, lines, objects)

  matching_objects(lines, objects).all(it => shown.has(it))
}

// The trays that a ruling is keeping from the suggestions.
pub fn ruled_out_trays(db: State, staff: Staff, claim_number: Int, search: Search) -> List<Int> {
  db.ruled_out.all().under(claim_number).keys().map(key => key.1).filter(number => {
    db.trays.has(number)
      and not db.verifications.has((claim_number, number))
      and is_ruled_out(db, claim_number, search, searching.saved_candidate(db, staff, number))
  })
}
