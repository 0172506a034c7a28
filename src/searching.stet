// Turns saved trays and claims into what ranking.stet compares.
import server/backend { Staff }
import ./access
import ./ranking { Candidate, Search }
import ./state { Claim, State, Tray }

pub fn search_for(saved: Claim) -> Search {
  Search { period: saved.report.period, lane: saved.report.lane, lines: saved.report.lines }
}

pub fn candidate(number: Int, tray: Tray) -> Candidate {
  Candidate { number, found: tray.found.reading(), lane: tray.lane, objects: tray.objects }
}

pub fn candidates_since(db: State, staff: Staff, start: Moment) -> List<Candidate> {
  numbers = db.trays.all_by(it => it.found).from(start).keys()
  numbers.map(number => candidate(number, access.tray(db, staff, number)))
}
