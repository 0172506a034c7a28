// What a clerk sees of one claim: what the traveler said, and the trays that may be theirs.
import server/backend { Staff }
import ../share/checkpoint { ClockTime }
import ../share/reports { Method, Report }
import ../share/stages { Stage }
import ../share/things { Thing }
import ./access
import ./account
import ./comparing { tray_match, TrayMatch }
import ./conversation { Said }
import ./expected { may_suggest, score }
import ./no_longer_here { DisposedObject }
import ./progress
import ./ranking { Fit, Search }
import ./receipts { Returned }
import ./rulings
import ./searching
import ./state { State }

pub data VerifiedTray {
  tray: TrayMatch,
  proof: Thing,
  method: Method,
  clerk: Text,
  at: ClockTime,
  has_handed_over: Bool,
}

pub data Review {
  number: Int,
  traveler: Text,
  contact: Text,
  is_walk_in: Bool,
  report: Report,
  filed: ClockTime,
  corrections: Int,
  stage: Stage,
  missing: List<Thing>,
  returned: List<Returned>,
  messages: List<Said>,
  may_decide: Bool,
  verified: List<VerifiedTray>,
  suggested: List<TrayMatch>,
  suggested_count: Int,
  ruled_out: List<Int>,
  no_longer_here: List<DisposedObject>,
}

// `limit` is the most suggestions to send.
export query one(staff: Staff, db: State, number: Int, limit: Int) -> Review {
  claim if succeeds { result.missing == expected.missing_lines(db, number) }
  claim if succeeds { are_verified(db, number, result.verified) }
  claim if succeeds { are_best(db, number, limit, result.suggested) }

  // So the first has the count that's in the queue.
  claim if succeeds and limit > 0 {
    expected.is_best_score(db, number, result.suggested.first()?.accounted_for else 0)
  }

  clerk = access.clerk(staff)
  saved = access.any_claim(db, clerk, number)
  search = searching.search_for(db, number, saved)
  ranked = if saved.status is :open { searching.suggestions(db, staff, number, search) } else { [] }
  Review {
    number,
    traveler: saved.traveler,
    contact: saved.contact,
    is_walk_in: access.is_walk_in(db, number),
    report: saved.report,
    filed: saved.filed,
    corrections: saved.corrections,
    stage: progress.stage(db, number, saved),
    missing: search.lines,
    returned: receipts.for_claim(db, number),
    messages: conversation.shown(db, saved),
    may_decide: access.may_decide(db, clerk, number),
    verified: verified_trays(db, staff, number, search),
    suggested: best_suggestions(db, staff, number, search, ranked, limit),
    suggested_count: ranked.size,
    ruled_out: rulings.ruled_out_trays(db, staff, number, search),
    no_longer_here: if saved.status is :open {
      no_longer_here.for_search(db, staff, search)
    } else {
      []
    },
  }
}

fn best_suggestions(
  db: State,
  staff: Staff,
  claim_number: Int,
  search: Search,
  ranked: [Fit],
  limit: Int,
) -> List<TrayMatch> {
  proved require searching.is_search_for(db, claim_number, search)
    and searching.is_ranking(db, claim_number, ranked)
  claim succeeds and are_best(db, claim_number, limit, result)

  ranked[..limit.clamp(0, ranked.size)].map(
    it => tray_match(db, staff, claim_number, search, it.number)
  )
}

fn verified_trays(
  db: State,
  staff: Staff,
  claim_number: Int,
  search: Search,
) -> List<VerifiedTray> {
  proved require searching.is_search_for(db, claim_number, search)
  claim if succeeds { are_verified(db, claim_number, result) }

  keys = db.verifications.all().under(claim_number).keys()
  prove every number: Int {
    keys.has((claim_number, number)) == (db.verifications.row((claim_number, number)) is not none)
  }

  keys.map(key => verified_tray(db, staff, claim_number, search, key.1))
}

fn verified_tray(
  db: State,
  staff: Staff,
  claim_number: Int,
  search: Search,
  number: Int,
) -> VerifiedTray {
  proved require searching.is_search_for(db, claim_number, search)
  claim if succeeds {
    result.tray.number == number
      and comparing.pairs_just_the_free_objects(db, claim_number, result.tray)
  }

  verification = db.verifications.get((claim_number, number)) else panic("its key was just read")
  proof = access.tray(db, staff, number).objects.first_where(it => it.id == verification.object_id)
    else panic("a verified object stays in its tray's record")

  VerifiedTray {
    tray: tray_match(db, staff, claim_number, search, number),
    proof,
    method: verification.method,
    clerk: account.name_of(db, verification.clerk_id),
    at: verification.at,
    has_handed_over: db.has_handed_over(claim_number, number),
  }
}

// No verified tray is left out, and each is paired one to one and shows all of its free companions.
spec fn are_verified(db: State, claim_number: Int, sent: [VerifiedTray]) -> Bool {
  (every it in sent {
    comparing.pairs_just_the_free_objects(db, claim_number, it.tray)
  })
    and every number: Int {
      if db.verifications.row((claim_number, number)) is not none {
        any it in sent { it.tray.number == number }
      }
    }
}

// What's promised of the suggestions that a clerk is sent.
spec fn are_best(db: State, claim_number: Int, limit: Int, sent: [TrayMatch]) -> Bool {
  // None was found too early or has been decided, and each is paired one to one.
  are_allowed = every it in sent {
    may_suggest(db, claim_number, it.number)
      and comparing.pairs_just_the_free_objects(db, claim_number, it)
      and comparing.has_full_score_and_any_ruling(db, claim_number, it)
  }

  // None comes twice, or below one that accounts for less.
  are_in_order = every i in 0..sent.size {
    every j in 0..i {
      sent[j].number != sent[i].number and sent[j].accounted_for >= sent[i].accounted_for
    }
  }

  // A tray that accounts for anything is only left out if the list is full of trays that are as
  // good.
  miss_none = every number: Int {
    if may_suggest(db, claim_number, number) and score(db, claim_number, number) > 0 {
      (any it in sent { it.number == number })
        or (sent.size >= limit
          and every it in sent { it.accounted_for >= score(db, claim_number, number) })
    }
  }

  are_allowed and are_in_order and miss_none
}
