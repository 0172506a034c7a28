// Which open claims want a tray. While any does, nothing in it can be disposed of.
import ./access { Clerk }
import ./expected
import ./ranking { Candidate, Search }
import ./rulings
import ./searching
import ./state { State }

pub data OpenClaim { number: Int, search: Search }

// Gives the lowest number first.
pub fn open_claims(db: State, clerk: Clerk) -> List<OpenClaim> {
  claim if succeeds { are_all_open(db, result) }

  open_numbers(db).map(number => open_claim(db, clerk, number))
}

fn open_claim(db: State, clerk: Clerk, number: Int) -> OpenClaim {
  claim succeeds == (db.claims.row(number) is not none)
  claim if succeeds {
    result.number == number and searching.is_search_for(db, number, result.search)
  }

  OpenClaim {
    number,
    search: searching.search_for(db, number, access.any_claim(db, clerk, number)),
  }
}

fn open_numbers(db: State) -> List<Int> {
  claim every number: Int { result.has(number) == expected.is_open(db, number) }

  keys = db.claims.all_by(it => it.open_by_owner).keys()
  prove every number: Int { keys.has(number) == expected.is_open(db, number) }
  keys.sorted()
}

pub fn wanted_by(db: State, open: [OpenClaim], tray: Candidate) -> List<Int> {
  proved require are_all_open(db, open) and searching.is_as_saved(db, tray)
  claim every number: Int {
    result.has(number) == expected.wants(db, number, tray.number)
  }

  var numbers = List<Int>()
  for at, it in open {
    invariant every number in numbers { expected.wants(db, number, tray.number) }
    invariant every earlier in open[..at] {
      if expected.wants(db, earlier.number, tray.number) { numbers.has(earlier.number) }
    }

    if wants(db, it.number, it.search, tray) { numbers.push(it.number) }
  }

  numbers
}

fn wants(db: State, claim_number: Int, search: Search, tray: Candidate) -> Bool {
  proved require expected.is_open(db, claim_number)
    and searching.is_search_for(db, claim_number, search)
  proved require searching.is_as_saved(db, tray)
  claim result == expected.wants(db, claim_number, tray.number)

  db.verifications.has((claim_number, tray.number))
    or (not ranking.is_late(tray.found, search.period)
      and ranking.suggest(search, tray) is not none
      and not rulings.is_ruled_out(db, claim_number, search, tray))
}

// It has just the open claims, each as it's saved.
pub spec fn are_all_open(db: State, open: [OpenClaim]) -> Bool {
  (every it in open {
    expected.is_open(db, it.number) and searching.is_search_for(db, it.number, it.search)
  })
    and every number: Int {
      if expected.is_open(db, number) {
        any it in open { it.number == number }
      }
    }
}
