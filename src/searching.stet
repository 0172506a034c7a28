// Finds a claim's suggestions, or just the best one's count for the queue. It turns the saved trays
// and claims into what ranking.stet compares, and leaves out the trays that a clerk has decided.
import server/backend { Staff }
import ../share/things { Thing }
import ./access
import ./access { Clerk }
import ./expected { may_suggest, score }
import ./pairing { by_counting, exact_count, have_own_ids }
import ./ranking { Candidate, Fit, Search }
import ./rulings
import ./state { Claim, State, Tray }

pub fn search_for(db: State, number: Int, saved: Claim) -> Search {
  claim if expected.saved_claim(db, number) == saved { is_search_for(db, number, result) }

  lines = saved.report.lines.filter(line => not db.is_line_satisfied(number, line.id))
  Search { period: saved.report.period, lane: saved.report.lane, lines }
}

// Has the objects that are still here, and that nobody is known to own. If the tray is verified for
// the claim numbered `owner`, that object comes before them, so that it gets its line ahead of any
// that looks like it.
pub fn candidate(db: State, number: Int, tray: Tray, owner: Int? = none) -> Candidate {
  spec has_proof =
    owner is some(claim_number) and db.verifications.row((claim_number, number)) is not none
  claim result.number == number and result.objects.all_distinct(it => it.id)
  claim if owner is some(claim_number) {
    every it in result.objects {
      tray.objects.has(it) and expected.is_free_for(db, claim_number, number, it.id)
    }
  }

  claim if owner is some(claim_number) {
    every it in tray.objects {
      if expected.is_free_for(db, claim_number, number, it.id) { result.objects.has(it) }
    }
  }

  claim if expected.saved_tray(db, number) == tray and not has_proof { is_as_saved(db, result) }

  var verified = List<Thing>(), free = List<Thing>()
  for at, object in tray.objects {
    invariant free == tray.objects[..at].filter(it => expected.is_free(db, number, it.id))
    invariant if owner is some(claim_number) {
      every it in verified {
        tray.objects.has(it) and expected.is_free_for(db, claim_number, number, it.id)
      }
    }

    invariant if owner is some(claim_number) {
      every it in tray.objects[..at] {
        if expected.is_free_for(db, claim_number, number, it.id) {
          verified.has(it) or free.has(it)
        }
      }
    }

    invariant has_proof or verified.is_empty()
    invariant (verified + free).all_distinct(it => it.id)
    invariant every it in verified + free {
      any i in 0..at { tray.objects[i].id == it.id }
    }

    prove expected.is_free(db, number, object.id) == db.is_free(number, object.id)
    if db.is_gone(number, object.id) { continue }
    match db.verified_for(number, object.id) {
      none => free.push(object)
      some(claim_number) => if claim_number == owner { verified.push(object) }
    }
  }

  Candidate { number, found: tray.found.reading(), lane: tray.lane, objects: verified + free }
}

// The trays that a clerk should look at for a claim, with the best first.
pub fn suggestions(db: State, staff: Staff, claim_number: Int, search: Search) -> List<Fit> {
  proved require is_search_for(db, claim_number, search) and expected.is_open(db, claim_number)
  claim succeeds and is_ranking(db, claim_number, result)

  var trays = candidates_since(db, staff, search.period.start().reading())
  trays.retain(tray => is_undecided(db, claim_number, search, tray))
  ranked = ranking.rank(search, trays)
  prove every tray in trays { have_own_ids(search.lines, tray.objects) }
  prove every tray in trays {
    by_counting(search.lines, tray.objects) == score(db, claim_number, tray.number)
  }

  prove every tray in trays {
    by_counting(search.lines, tray.objects) == 0
      or pairing.have_look_in_common(search.lines, tray.objects)
  } by {
    pairing.counting_needs_a_look_in_common(search.lines, tray.objects)
  }

  prove every fit in ranked {
    exact_count(fit.pairs) == score(db, claim_number, fit.number)
  }

  prove every number: Int {
    if may_suggest(db, claim_number, number) and score(db, claim_number, number) > 0 {
      any fit in ranked { fit.number == number }
    }
  }

  ranked
}

// How many lines the first of a claim's suggestions accounts for. The queue asks this of every open
// claim, so it skips the trays that can't beat the best so far.
pub fn best_match(db: State, claim_number: Int, search: Search, trays: [Candidate]) -> Int {
  proved require is_search_for(db, claim_number, search) and expected.is_open(db, claim_number)
  proved require cover_open_claims(db, trays)
  claim expected.is_best_score(db, claim_number, result)

  var best = 0
  for at, tray in trays {
    invariant best == 0 or any number: Int {
      may_suggest(db, claim_number, number) and score(db, claim_number, number) == best
    }

    invariant every it in trays[..at] {
      if may_suggest(db, claim_number, it.number) { score(db, claim_number, it.number) <= best }
    }

    proof pairing.counting_is_bounded(search.lines, tray.objects)
    if min(tray.objects.size, search.lines.size) <= best { continue }
    fit = ranking.suggest(search, tray) else continue
    count = exact_count(fit.pairs)
    if count > best and is_undecided(db, claim_number, search, tray) { best = count }
  }

  best
}

pub fn candidates_for_open_claims(db: State, staff: Staff, clerk: Clerk) -> List<Candidate> {
  claim succeeds and cover_open_claims(db, result)

  earliest = open_starts(db, clerk).min() else return []
  candidates_since(db, staff, earliest)
}

fn open_starts(db: State, clerk: Clerk) -> List<Moment> {
  claim every number: Int {
    if expected.is_open(db, number)
        and expected.saved_claim(db, number)?.report.period is some(period) {
      result.has(period.date.at(period.from))
    }
  }

  rows = db.claims.all_by(it => it.open_by_owner).values()
  prove every number: Int {
    if expected.is_open(db, number) and db.claims.row(number) is some(stored) { rows.has(stored) }
  }

  rows.map(stored => access.open_claim(clerk, stored).report.period.start().reading())
}

fn candidates_since(db: State, staff: Staff, start: Moment) -> List<Candidate> {
  claim succeeds and result.all_distinct(it => it.number)
  claim succeeds and every tray in result { is_as_saved(db, tray) }
  claim succeeds and every number: Int {
    if expected.is_found_since(db, number, start) {
      any tray in result { tray.number == number }
    }
  }

  numbers_since(db, start).map(number => saved_candidate(db, staff, number))
}

fn numbers_since(db: State, start: Moment) -> List<Int> {
  claim result.all_distinct(it => it)
  claim every number in result { db.trays.row(number) is not none }
  claim every number: Int {
    if expected.is_found_since(db, number, start) { result.has(number) }
  }

  keys = db.trays.all_by(it => it.found).from(start).keys()
  prove every number: Int {
    if expected.is_found_since(db, number, start) { keys.has(number) }
  } by {
    is_indexed_by_time(db, number)
  }

  // A walk gives a row once for each of its keys in the index, and a proof can't tell that's one.
  Set.of(keys).into_list()
}

pub fn saved_candidate(db: State, staff: Staff, number: Int) -> Candidate {
  claim succeeds == (db.trays.row(number) is not none)
  claim if succeeds { result.number == number and is_as_saved(db, result) }

  candidate(db, number, access.tray(db, staff, number))
}

// Whether a tray is still to be judged for a claim.
fn is_undecided(db: State, claim_number: Int, search: Search, tray: Candidate) -> Bool {
  not db.verifications.has((claim_number, tray.number))
    and not rulings.is_ruled_out(db, claim_number, search, tray)
}

// It has each tray that may be suggested and accounts for something, once, with the best first.
pub spec fn is_ranking(db: State, claim_number: Int, ranked: [Fit]) -> Bool {
  ranked.all_distinct(it => it.number)
    and (every fit in ranked { may_suggest(db, claim_number, fit.number) })
    and (every i in 0..ranked.size {
      every j in 0..i {
        score(db, claim_number, ranked[j].number) >= score(db, claim_number, ranked[i].number)
      }
    })
    and every number: Int {
      if may_suggest(db, claim_number, number) and score(db, claim_number, number) > 0 {
        any fit in ranked { fit.number == number }
      }
    }
}

// It has the claim's time range, and just the lines that are still missing.
pub spec fn is_search_for(db: State, number: Int, search: Search) -> Bool {
  expected.saved_claim(db, number)?.report.period == search.period
    and search.lines == expected.missing_lines(db, number)
    and search.lines.all_distinct(it => it.id)
}

// It has its tray's time, and just the objects that are free.
pub spec fn is_as_saved(db: State, it: Candidate) -> Bool {
  expected.saved_tray(db, it.number) is some(tray)
    and it.found == tray.found.date.at(tray.found.time)
    and it.objects == expected.free_objects(db, it.number)
    and it.objects.all_distinct(object => object.id)
}

proof fn is_indexed_by_time(db: State, number: Int) {
  claim if expected.saved_tray(db, number) is some(tray) {
    db.trays.rows_with(it => it.found, tray.found.date.at(tray.found.time)).has(number)
  }
}

// They're as saved, and include each tray that may be suggested for any claim.
pub spec fn cover_open_claims(db: State, trays: [Candidate]) -> Bool {
  (every tray in trays { is_as_saved(db, tray) }) and every claim_number: Int {
    every number: Int {
      if may_suggest(db, claim_number, number) {
        any tray in trays { tray.number == number }
      }
    }
  }
}
