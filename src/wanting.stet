// Which open claims want a tray. While any does, nothing in it can be disposed of.
import ./access { Clerk }
import ./ranking { Candidate, Search }
import ./searching
import ./state { State }

pub data OpenClaim { number: Int, search: Search }

// Gives the lowest number first.
pub fn open_claims(db: State, clerk: Clerk) -> List<OpenClaim> {
  db.claims.all_by(it => it.open_by_owner).keys().sorted().map(number => {
    OpenClaim {
      number,
      search: searching.search_for(db, number, access.any_claim(db, clerk, number)),
    }
  })
}

pub fn wanted_by(db: State, open: [OpenClaim], tray: Candidate) -> List<Int> {
  open.filter(it => wants(db, it.number, it.search, tray)).map(it => it.number)
}

fn wants(db: State, claim_number: Int, search: Search, tray: Candidate) -> Bool {
  db.verifications.has((claim_number, tray.number))
    or (not ranking.is_late(tray.found, search.period)
      and ranking.suggest(search, tray) is not none
      and not searching.is_ruled_out(db, claim_number, search, tray))
}
