// Proves that no reply tells a traveler about the trays, or about anyone else's claim. Nothing
// calls this code. There are two halves:
// - Each route that a traveler can use answers the same in any two stores that look alike to them.
// - The desk's work leaves the store looking alike. Each of its mutations claims that itself.
part proofs/secrecy

import calls { Edit, Seen }
import server/backend { Now, Tx, User }
import ../share/reports { Report }
import ../share/stages { Stage }
import ./account
import ./airport
import ./claims
import ./conversation
import ./expected
import ./progress
import ./receipts
import ./state { Claim, State }
import ./waiting

// The two differ only in what this traveler isn't meant to know: the trays, what's been ruled out
// or disposed of, and other people's claims, with whatever was verified for those or released to
// them. Of a tray that's verified for their own claim, they may know what it then accounted for.
pub spec fn look_alike(a: State, b: State, user_id: Str) -> Bool {
  identical(a.airport, b.airport)
    and identical(a.names, b.names)
    and a.last_claim_number == b.last_claim_number
    and (every number: Int {
      if is_anothers(a, number, user_id) {
        is_anothers(b, number, user_id)
      } else {
        identical(a.claims.row(number), b.claims.row(number)) and have_same_progress(a, b, number)
      }
    })
}

pub spec fn no_traveler_can_tell(before: State, after: State) -> Bool {
  every user_id: Text { look_alike(before, after, user_id) }
}

pub spec fn only_its_traveler_can_tell(before: State, after: State, claim_number: Int) -> Bool {
  every user_id: Text {
    if before.claims.row(claim_number)?.owner != user_id { look_alike(before, after, user_id) }
  }
}

spec fn is_anothers(db: State, number: Int, user_id: Str) -> Bool {
  db.claims.row(number) is some(stored) and stored.owner != user_id
}

spec fn have_same_progress(a: State, b: State, number: Int) -> Bool {
  (every tray: Int {
    a.verifications.row((number, tray))?.matched == b.verifications.row((number, tray))?.matched
  })
    and every key: (Int, Int) {
      if a.releases.row(key)?.claim_number == number
          or b.releases.row(key)?.claim_number == number {
        identical(a.releases.row(key), b.releases.row(key))
      }
    }
}

type Outcome<T, E> = replied(T) | refused(E)

fn outcome<T, E>(call: fn() -> T fails E) -> Outcome<T, E> {
  :replied(call() catch failure { return :refused(failure) })
}

// ## Queries

pub fn opening_tells_nothing(a: State, b: State, user: User, number: Int) -> ProofOnly<Bool>
    fails nothing {
  proved require look_alike(a, b, user.id)
  claim result

  (in_a, in_b) =
    (outcome(() => claims.one(user, a, number)), outcome(() => claims.one(user, b, number)))
  proof same_claim(a, b, user.id, number)
  proof_only(identical(in_a, in_b))
}

pub fn listing_tells_nothing(a: State, b: State, user: User) -> ProofOnly<Bool> fails nothing {
  proved require look_alike(a, b, user.id)
  claim result

  // `mine` claims that it never refuses.
  in_a = claims.mine(user, a) catch _ { return proof_only(false) }
  in_b = claims.mine(user, b) catch _ { return proof_only(false) }
  proof same_members_sorted(
    claims.own_numbers(a, user),
    claims.own_numbers(b, user),
    (x, y) => x > y,
  )
  prove in_a.size == in_b.size
  prove every i in 0..in_a.size { identical(in_a[i], in_b[i]) } by {
    prove in_a[i].number == in_b[i].number
    prove not is_anothers(a, in_a[i].number, user.id)
    prove identical(a.claims.row(in_a[i].number), b.claims.row(in_a[i].number))
    same_claim(a, b, user.id, in_a[i].number)
  }

  proof_only(identical(in_a, in_b))
}

pub fn other_queries_tell_nothing(a: State, b: State, user: User, now: Now) -> ProofOnly<Bool>
    fails nothing {
  proved require look_alike(a, b, user.id)
  claim result

  in_a = outcome(
    () => (
      account.me(user, a),
      airport.about(user, a),
      airport.is_set_up(user, a),
      airport.time_now(user, now, a),
    )
  )
  in_b = outcome(
    () => (
      account.me(user, b),
      airport.about(user, b),
      airport.is_set_up(user, b),
      airport.time_now(user, now, b),
    )
  )
  proof_only(identical(in_a, in_b))
}

// ## Mutations

// Each of these also leaves the two looking alike, so no series of calls can tell them apart.
pub fn filing_tells_nothing(
  edit a: State,
  edit b: State,
  user: User,
  now: Now,
  edit tx: Tx,
  report: Report,
) -> ProofOnly<Bool> fails nothing {
  proved require look_alike(a, b, user.id)
  claim result

  proof same_members_sorted(
    claims.open_numbers(a, user),
    claims.open_numbers(b, user),
    (x, y) => x < y,
  )
  proof same_claim_count(a, b, user.id)
  in_a = outcome(() => claims.file(user, now, edit a, edit tx, report))
  in_b = outcome(() => claims.file(user, now, edit b, edit tx, report))
  prove identical(in_a, in_b)
  proof_only(identical(in_a, in_b) and look_alike(a, b, user.id))
}

pub fn correcting_tells_nothing(
  edit a: State,
  edit b: State,
  user: User,
  now: Now,
  number: Int,
  change: Edit<Report>,
) -> ProofOnly<Bool> fails nothing {
  proved require look_alike(a, b, user.id)
  claim result

  prove if not is_anothers(a, number, user.id) {
    expected.has_verified_tray(a, number) == expected.has_verified_tray(b, number)
  }

  in_a = outcome(() => claims.correct(user, now, edit a, number, change))
  in_b = outcome(() => claims.correct(user, now, edit b, number, change))
  prove identical(in_a, in_b)
  proof_only(identical(in_a, in_b) and look_alike(a, b, user.id))
}

pub fn withdrawing_tells_nothing(
  edit a: State,
  edit b: State,
  user: User,
  number: Int,
  seen: Seen<Stage>,
) -> ProofOnly<Bool> fails nothing {
  proved require look_alike(a, b, user.id)
  claim result

  proof if not is_anothers(a, number, user.id) and expected.saved_claim(a, number) is some(saved) {
    same_stage(a, b, number, saved)
    prove every tray: Int {
      expected.has_had_any(a, number, tray) == expected.has_had_any(b, number, tray)
    }
  }

  in_a = outcome(() => claims.withdraw(user, edit a, number, seen))
  in_b = outcome(() => claims.withdraw(user, edit b, number, seen))
  prove identical(in_a, in_b)
  proof_only(identical(in_a, in_b) and look_alike(a, b, user.id))
}

pub fn writing_tells_nothing(
  edit a: State,
  edit b: State,
  user: User,
  now: Now,
  number: Int,
  text: conversation.MessageText,
) -> ProofOnly<Bool> fails nothing {
  proved require look_alike(a, b, user.id)
  claim result

  in_a = outcome(() => conversation.write_to_desk(user, now, edit a, number, text))
  in_b = outcome(() => conversation.write_to_desk(user, now, edit b, number, text))
  proof_only(identical(in_a, in_b) and look_alike(a, b, user.id))
}
