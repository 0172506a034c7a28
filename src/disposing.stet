// A clerk records that things which nobody has claimed have left the desk.
import calls
import server/backend { Now, Staff, Tx }
import ../share/checkpoint { ClockTime }
import ../share/destinations { Destination, Dispatch }
import ../share/things { Thing }
import ./access { Clerk }
import ./airport
import ./searching
import ./secrecy
import ./state { Disposal, State }
import ./wanting { OpenClaim }

// Objects from one tray, as the clerk saw them.
pub data Lot { tray_number: Int, objects: List<Thing> }

// Disposes of some of a tray's objects. Either all of them go, or none do.
export mutation dispose(
  staff: Staff,
  now: Now,
  edit db: State,
  edit tx: Tx,
  lot: Lot,
  dispatch: Dispatch,
) {
  claim secrecy.no_traveler_can_tell(old db, db)

  clerk = access.acting_clerk(tx)
  tray = access.tray(db, staff, lot.tray_number)
  changed = lot.objects.filter(object => not tray.objects.has(object))
  if not changed.is_empty() {
    names = changed.map(object => object.name()).join(", ")
    fail calls.invalid(
      "Tray {lot.tray_number} has been corrected since you ticked {names}. Check it again."
    )
  }

  send_away(staff, now, edit db, clerk, [lot], dispatch)
}

// Disposes of all that's left in several trays, which is what each lot has to hold. Either all of
// them go, or none do.
export mutation clear(
  staff: Staff,
  now: Now,
  edit db: State,
  edit tx: Tx,
  lots: List<Lot>,
  dispatch: Dispatch,
) {
  claim secrecy.no_traveler_can_tell(old db, db)

  clerk = access.acting_clerk(tx)
  if lots.is_empty() { fail calls.invalid("Tick the trays that you're clearing.") }

  // Each one is named, since the page then takes the clerk to have been told of every change.
  changed = lots.filter(lot => not is_all_that_is_left(db, staff, lot))
  if not changed.is_empty() {
    names = changed.map(lot => "tray {lot.tray_number}").join(", ")
    fail calls.invalid("What's left in {names} has changed since you ticked it. Check it again.")
  }

  send_away(staff, now, edit db, clerk, lots, dispatch)
}

fn is_all_that_is_left(db: State, staff: Staff, lot: Lot) -> Bool {
  stored = db.trays.get(lot.tray_number) else return false
  lot.objects == db.left_in(lot.tray_number, access.open_tray(staff, stored))
}

fn send_away(
  staff: Staff,
  now: Moment,
  edit db: State,
  clerk: Clerk,
  lots: [Lot],
  dispatch: Dispatch,
) {
  Dispatch { destination, reference } = dispatch
  (at, open) = (airport.clock(db, now), wanting.open_claims(db, clerk))
  for lot in lots { check_may_go(db, staff, open, lot, destination, at) }

  disposal = Disposal { destination, reference, clerk_id: clerk.id, at }
  for lot in lots {
    for object in lot.objects { db.disposals.put((lot.tray_number, object.id), disposal) }
  }
}

fn check_may_go(
  db: State,
  staff: Staff,
  open: [OpenClaim],
  lot: Lot,
  destination: Destination,
  at: ClockTime,
) {
  number = lot.tray_number
  tray = access.tray(db, staff, number)
  if lot.objects.is_empty() {
    fail calls.invalid("Tick the things that you're disposing of.")
  }

  claims = wanting.wanted_by(db, open, searching.candidate(db, number, tray))
  if not claims.is_empty() {
    fail calls.invalid("Tray {number} is wanted by {claims.map(it => "claim {it}").join(", ")}.")
  }

  if destination is not :police and not db.airport.is_due(tray.found.date, at.date) {
    fail calls.invalid("Tray {number} isn't due yet, so its things can only go to the police.")
  }

  for object in lot.objects { check_object(db, number, object, destination) }
}

fn check_object(db: State, number: Int, object: Thing, destination: Destination) {
  named = "{object.name()} in tray {number}"
  if db.disposals.has((number, object.id)) {
    fail calls.invalid("{named} has already been disposed of.")
  }

  if db.releases.get((number, object.id)) is some(release) {
    fail calls.invalid("{named} has been returned, to claim {release.claim_number}.")
  }

  if db.verified_for(number, object.id) is some(claim_number) {
    fail calls.invalid("{named} has been verified for claim {claim_number}.")
  }

  if object.kind is :document and destination is not :police {
    fail calls.invalid("{named} can only go to the police.")
  }
}
