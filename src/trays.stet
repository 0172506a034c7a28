// Logging the trays that are left at the checkpoint, and correcting them.
import calls { Edit, Seen }
import server/backend { Now, Staff }
import server/private_rows { Private }
import ../share/checkpoint { ClockTime, Lane }
import ../share/destinations { Destination }
import ../share/things { Things }
import ./access
import ./account
import ./airport
import ./secrecy
import ./state { desk_owner, Disposal, Release, Shelf, State, Tray }

// If `found` is none, the tray was found just now. The server fills that in, since a form that has
// been open all shift would give too early a time, and hide the tray from its owner's claim.
pub data TrayDetails { lane: Lane, found: ClockTime? = none, shelf: Shelf = "", objects: Things }

// The claim that an object has been verified for or released to. `at` is when that was.
pub data Owner { object_id: Int, claim_number: Int, is_released: Bool, clerk: Text, at: ClockTime }

// Where an object went that nobody had claimed, and who recorded that.
pub data Disposed {
  object_id: Int,
  destination: Destination,
  reference: Text,
  clerk: Text,
  at: ClockTime,
}

pub data TrayRecord {
  number: Int,
  details: TrayDetails,
  officer: Text,
  owners: List<Owner>,
  disposed: List<Disposed>,
  may_dispose: Bool,
}

// Returns the number for the tray's tag.
export mutation log(staff: Staff, now: Now, edit db: State, details: TrayDetails) -> Int {
  claim secrecy.no_traveler_can_tell(old db, db)

  airport.check_set_up(db)
  TrayDetails { lane, found, shelf, objects } = details
  tray = Tray { lane, found: time_found(db, found, now), shelf, objects, officer_id: staff.id }
  db.last_tray_number += 1
  db.trays.insert(db.last_tray_number, Private(desk_owner, tray))
  db.last_tray_number
}

export query one(staff: Staff, db: State, number: Int) -> TrayRecord {
  tray = access.tray(db, staff, number)
  owners = tray.objects.filter_map(object => owner_of(db, number, object.id))
  TrayRecord {
    number,
    details: details_of(tray),
    officer: account.name_of(db, tray.officer_id),
    owners,
    disposed: tray.objects.filter_map(object => disposal_of(db, number, object.id)),
    may_dispose: access.may_dispose(staff),
  }
}

fn owner_of(db: State, number: Int, object_id: Int) -> Owner? {
  match db.fate_of(number, object_id) {
    :free | :disposed(_) => none
    :verified(claim_number) => {
      verification = try db.verifications.get((claim_number, number))
      clerk = account.name_of(db, verification.clerk_id)
      Owner { object_id, claim_number, is_released: false, clerk, at: verification.at }
    }
    :returned(Release { claim_number, clerk_id, at, .. }) => Owner {
      object_id,
      claim_number,
      is_released: true,
      clerk: account.name_of(db, clerk_id),
      at,
    }
  }
}

pub fn disposal_of(db: State, number: Int, object_id: Int) -> Disposed? {
  Disposal { destination, reference, clerk_id, at } = try db.disposals.get((number, object_id))
  Disposed { object_id, destination, reference, clerk: account.name_of(db, clerk_id), at }
}

export mutation correct(
  staff: Staff,
  now: Now,
  edit db: State,
  number: Int,
  change: Edit<TrayDetails>,
) -> TrayDetails {
  claim secrecy.no_traveler_can_tell(old db, db)

  saved = access.tray(db, staff, number)
  TrayDetails { lane, found, shelf, objects } = change.over(details_of(saved))

  // A time that's left alone isn't tested again, since the airport's clock may have gone back.
  found_at = if found == saved.found { saved.found } else { time_found(db, found, now) }
  corrected = Tray { ..saved, lane, found: found_at, shelf, objects }
  check_keeps_records(db, number, saved, corrected)
  db.trays.put(number, Private(desk_owner, corrected))
  details_of(corrected)
}

// A verification, a return and a disposal each rest on their object and on its tray's time.
fn check_keeps_records(db: State, number: Int, saved: Tray, corrected: Tray) {
  claim if succeeds and (db.is_tray_verified(number) or db.has_disposals(number)) {
    corrected.found == saved.found
  }

  claim if succeeds {
    every object in saved.objects {
      corrected.objects.has(object)
        or (db.belongs_to(number, object.id) is none
          and db.disposals.row((number, object.id)) is none)
    }
  }

  if corrected.found != saved.found {
    check_has_no_records(db, number, "its time can't be changed")
  }

  // If several can't be changed, one that has an owner is named first.
  changed = saved.objects.filter(object => not corrected.objects.has(object))
  for object in changed {
    if db.belongs_to(number, object.id) is some(claim_number) {
      fail calls.invalid("{object.name()} belongs to claim {claim_number}, so it can't be changed.")
    }
  }

  if changed.first_where(it => db.fate_of(number, it.id) is :disposed(_)) is some(object) {
    fail calls.invalid("{object.name()} has been disposed of, so it can't be changed.")
  }
}

// `consequence` ends the refusal.
fn check_has_no_records(db: State, number: Int, consequence: Str) {
  if db.is_tray_verified(number) {
    fail calls.invalid("This tray has been verified for a claim, so {consequence}.")
  }

  if db.has_disposals(number) {
    fail calls.invalid("Things in this tray have been disposed of, so {consequence}.")
  }
}

export mutation delete(staff: Staff, edit db: State, number: Int, seen: Seen<TrayDetails>) {
  claim secrecy.no_traveler_can_tell(old db, db)

  seen.check_unchanged(details_of(access.tray(db, staff, number)))
  check_has_no_records(db, number, "it can't be deleted")
  db.trays.remove(number)
}

fn details_of(tray: Tray) -> TrayDetails {
  TrayDetails { lane: tray.lane, found: tray.found, shelf: tray.shelf, objects: tray.objects }
}

fn time_found(db: State, entered: ClockTime?, now: Moment) -> ClockTime {
  found = entered else return airport.clock(db, now)
  airport.check_not_future(db, found, now)
  found
}
