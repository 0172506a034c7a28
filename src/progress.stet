// How a claim begins, changes and ends, whether its traveler or a clerk is at the keyboard.
import calls
import server/private_rows { Private }
import ../share/reports { Report }
import ../share/stages { Stage }
import ./airport
import ./expected
import ./state { Claim, Name, State, Status }

// Returns the claim's number.
pub fn begin(
  edit db: State,
  now: Moment,
  owner: Str,
  traveler: Name,
  contact: Str,
  report: Report,
) -> Int {
  airport.check_not_future(db, report.period.start(), now)
  filed = Claim { traveler, contact, report, filed: airport.clock(db, now) }
  db.last_claim_number += 1
  db.claims.insert(db.last_claim_number, Private(owner, filed))
  db.last_claim_number
}

pub fn reword(edit db: State, now: Moment, number: Int, saved: Claim, report: Report) {
  if report == saved.report { return }

  check_open(number, saved)
  if db.is_claim_verified(number) {
    fail calls.invalid("The desk has matched this claim, so it can't be changed now.")
  }

  airport.check_not_future(db, report.period.start(), now)
  db.save_claim(number, Claim { ..saved, report, corrections: saved.corrections + 1 })
}

pub fn stage(db: State, number: Int, saved: Claim) -> Stage {
  claim (result is :ready) == (saved.status is :open and expected.has_tray_waiting(db, number))
  claim (result is :searching)
    == (saved.status is :open and not expected.has_verified_tray(db, number))

  match saved.status {
    :open if not uncollected_trays(db, number).is_empty() => :ready
    :open if db.is_claim_verified(number) => :part_returned
    :open => :searching
    :completed => :completed
    :closed => :closed
    :withdrawn => :withdrawn
  }
}

// The keys of a claim's verifications that nothing has been released by yet.
pub fn uncollected_trays(db: State, number: Int) -> List<(Int, Int)> {
  claim result.is_empty() != expected.has_tray_waiting(db, number)
  claim every key: (Int, Int) {
    result.has(key)
      == (key.0 == number
        and db.verifications.row(key) is not none
        and not expected.has_had_any(db, number, key.1))
  }

  claim result.strictly_sorted((a, b) => a < b)

  keys = db.verifications.all().under(number).keys()
  prove every tray: Int {
    keys.has((number, tray)) == (db.verifications.row((number, tray)) is not none)
  }

  prove every key in keys { key.0 == number }
  keys.filter(key => not db.has_handed_over(key.0, key.1))
}

pub fn check_not_ended(number: Int, saved: Claim) {
  if saved.status is :closed { fail calls.invalid("Claim {number} has been closed.") }
  if saved.status is :withdrawn { fail calls.invalid("Claim {number} has been withdrawn.") }
}

pub fn check_open(number: Int, saved: Claim) {
  check_not_ended(number, saved)
  if saved.status is :completed {
    fail calls.invalid("Everything on claim {number} has been returned.")
  }
}

// Takes a claim off the desk's list once there's nothing left to find or collect.
pub fn complete_if_done(edit db: State, number: Int, saved: Claim) {
  is_done = saved.report.lines.all(line => db.is_line_satisfied(number, line.id))
    and uncollected_trays(db, number).is_empty()
  if is_done { db.save_claim(number, Claim { ..saved, status: :completed }) }
}

// A verified tray that nothing was collected from becomes free for other claims.
pub fn end(edit db: State, number: Int, saved: Claim, status: Status) {
  claim if succeeds {
    every key: (Int, Int) {
      db.verifications.row(key)
        == if key.0 == number and not expected.has_had_any(old db, number, key.1) {
          none
        } else {
          (old db).verifications.row(key)
        }
    }
  }

  check_open(number, saved)
  spec earlier = db.verifications
  keys = db.verifications.keys_in(:under(number))
  for done, key in keys {
    // All that the loop does is remove this claim's unused verifications.
    invariant every other: (Int, Int) {
      db.verifications.row(other) == earlier.row(other)
        or (db.verifications.row(other) is none
          and other.0 == number
          and not db.has_handed_over(other.0, other.1))
    }

    // It misses none of them.
    invariant every other in keys[..done] {
      db.verifications.row(other) is none or db.has_handed_over(other.0, other.1)
    }

    if not db.has_handed_over(key.0, key.1) { db.verifications.remove(key) }
  }

  db.save_claim(number, Claim { ..saved, status })
}
