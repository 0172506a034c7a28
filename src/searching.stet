// Turns saved trays and claims into what ranking.stet compares.
import server/backend { Staff }
import ./access
import ./ranking { Candidate, Search }
import ./state { Claim, State, Tray }

pub fn search_for(saved: Claim) -> Search {
  Search { period: saved.report.period, lane: saved.report.lane, lines: saved.report.lines }
}

// Leaves out the objects that are verified as someone's, unless that's the claim numbered `owner`.
pub fn candidate(db: State, number: Int, tray: Tray, owner: Int? = none) -> Candidate {
  objects = tray.objects.filter(object => {
    verified_for = db.verified_for(number, object.id)
    verified_for is none or verified_for == owner
  })

  Candidate { number, found: tray.found.reading(), lane: tray.lane, objects }
}

pub fn candidates_since(db: State, staff: Staff, start: Moment) -> List<Candidate> {
  numbers = db.trays.all_by(it => it.found).from(start).keys()
  numbers.map(number => candidate(db, number, access.tray(db, staff, number)))
}

// Whether a tray is still to be judged for a claim.
pub fn is_undecided(db: State, claim_number: Int, tray_number: Int) -> Bool {
  not db.verifications.has((claim_number, tray_number))
}
