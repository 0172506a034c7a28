// A clerk records which things in a verified tray went back to the traveler.
import calls
import server/backend { Now, Staff, Tx }
import ../share/things { Thing }
import ./access
import ./airport
import ./progress
import ./secrecy
import ./state { Claim, Release, State, Tray }

// An object as the clerk saw it, and the line of the claim that it satisfies. A companion has none.
pub data Pick { object: Thing, line_id: Int? }

// Either all of the picks are released, or none are.
export mutation release(
  staff: Staff,
  now: Now,
  edit db: State,
  edit tx: Tx,
  claim_number: Int,
  tray_number: Int,
  picks: List<Pick>,
) {
  claim secrecy.only_its_traveler_can_tell(old db, db, claim_number)

  saved = access.claim_to_decide(db, tx, claim_number)
  progress.check_not_ended(claim_number, saved)
  tray = access.tray(db, staff, tray_number)
  verification = db.verifications.get((claim_number, tray_number))
    else fail calls.invalid("Verify one distinctive object in tray {tray_number} first.")

  if picks.is_empty() { fail calls.invalid("Tick the things that you're returning.") }

  at = airport.clock(db, now)
  spec earlier = db.releases
  for pick in picks {
    // All that the loop does is add releases that have passed the checks.
    invariant every key: (Int, Int) {
      db.releases.row(key) == earlier.row(key)
        or (earlier.row(key) is none
          and db.releases.row(key) is some(added)
          and key.0 == tray_number
          and added.claim_number == claim_number
          and (db.verified_for(key.0, key.1) else claim_number) == claim_number
          and is_of(added, key.1, tray.objects, saved.report.lines))
    }

    // No other release is for a line that it has satisfied.
    invariant every key: (Int, Int) {
      every other: (Int, Int) {
        if earlier.row(key) is none and db.releases.row(key)?.line_id is some(id) and other != key {
          not (db.releases.row(other) is some(rival) and rival.satisfies(claim_number, id))
        }
      }
    }

    Pick { object, line_id } = pick
    check_object(db, claim_number, tray_number, tray, object)
    if line_id is some(id) { check_line(db, claim_number, saved, id, object) }
    db.releases.insert((tray_number, object.id), Release {
      claim_number,
      line_id,
      kind: object.kind,
      color: object.color,
      clerk_id: tx.user_id,
      at,
    })
  }

  if db.releases.get((tray_number, verification.object_id))?.claim_number != claim_number {
    fail calls.invalid("Return the verified object too. If it isn't theirs, undo the verification.")
  }

  progress.complete_if_done(edit db, claim_number, saved)
}

fn check_object(db: State, claim_number: Int, tray_number: Int, tray: Tray, object: Thing) {
  if not tray.objects.has(object) {
    fail calls.invalid("Tray {tray_number} has been corrected since you saw it. Check it again.")
  }

  match db.fate_of(tray_number, object.id) {
    :verified(other) if other != claim_number =>
      fail calls.invalid("{object.name()} has been verified for claim {other}.")
    :free | :verified(_) => {}
    :returned(earlier) => fail calls.invalid(
      "{object.name()} has already been returned, to claim {earlier.claim_number}."
    )
    :disposed(_) => fail calls.invalid("{object.name()} has been disposed of.")
  }
}

fn check_line(db: State, claim_number: Int, saved: Claim, line_id: Int, object: Thing) {
  line = saved.report.lines.first_where(it => it.id == line_id and it.kind == object.kind)
    else fail calls.invalid("{object.name()} can only count as a line of the same kind.")

  if db.is_line_satisfied(claim_number, line_id) {
    fail calls.invalid("Only one object can count as their line “{line.name()}”.")
  }
}

spec fn is_of(added: Release, object_id: Int, objects: [Thing], lines: [Thing]) -> Bool {
  objects.any(it => it.id == object_id and it.kind == added.kind and it.color == added.color)
    and (added.line_id is none or lines.any(it => it.id == added.line_id and it.kind == added.kind))
}
