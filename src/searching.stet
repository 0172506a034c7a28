// Turns saved trays and claims into what ranking.stet compares.
import server/backend { Staff }
import ./access
import ./access { Clerk }
import ./pairing { exact_count }
import ./ranking { Candidate, Fit, Search }
import ./state { Claim, State, Tray }

pub fn search_for(db: State, number: Int, saved: Claim) -> Search {
  lines = saved.report.lines.filter(line => not db.is_line_satisfied(number, line.id))
  Search { period: saved.report.period, lane: saved.report.lane, lines }
}

// Has the objects that nobody is known to own. If the tray is verified for the claim numbered
// `owner`, that object comes before them, so that it gets its line ahead of any that looks like it.
pub fn candidate(db: State, number: Int, tray: Tray, owner: Int? = none) -> Candidate {
  proof = tray.objects.filter(object => {
    owner is not none
      and db.verified_for(number, object.id) == owner
      and not db.releases.has((number, object.id))
  })

  objects = proof + tray.objects.filter(object => db.belongs_to(number, object.id) is none)
  Candidate { number, found: tray.found.reading(), lane: tray.lane, objects }
}

// The trays that a clerk should look at for a claim, with the best first.
pub fn suggestions(db: State, staff: Staff, claim_number: Int, search: Search) -> List<Fit> {
  trays = candidates_since(db, staff, search.period.start().reading())
  ranking.rank(search, trays).filter(fit => is_undecided(db, claim_number, fit.number))
}

// How many lines the first of a claim's suggestions accounts for. The queue asks this of every open
// claim, so it skips the trays that can't beat the best so far.
pub fn best_match(db: State, claim_number: Int, search: Search, trays: [Candidate]) -> Int {
  var best = 0
  for tray in trays {
    if min(tray.objects.size, search.lines.size) <= best { continue }
    fit = ranking.suggest(search, tray) else continue
    count = exact_count(fit.pairs)
    if count > best and is_undecided(db, claim_number, tray.number) { best = count }
  }

  best
}

pub fn candidates_for_open_claims(db: State, staff: Staff, clerk: Clerk) -> List<Candidate> {
  starts = db.claims.all_by(it => it.open_by_owner).values().map(stored => {
    access.open_claim(clerk, stored).report.period.start().reading()
  })

  earliest = starts.min() else return []
  candidates_since(db, staff, earliest)
}

fn candidates_since(db: State, staff: Staff, start: Moment) -> List<Candidate> {
  numbers = db.trays.all_by(it => it.found).from(start).keys()
  numbers.map(number => candidate(db, number, access.tray(db, staff, number)))
}

// Whether a tray is still to be judged for a claim.
fn is_undecided(db: State, claim_number: Int, tray_number: Int) -> Bool {
  key = (claim_number, tray_number)
  not db.verifications.has(key) and not db.ruled_out.has(key)
}
