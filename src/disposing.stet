// A clerk records that things which nobody has claimed have left the desk.
import calls
import server/backend { Now, Staff, Tx }
import ../share/destinations { Destination, Dispatch }
import ../share/things { Thing }
import ./access { Clerk }
import ./airport
import ./expected
import ./searching
import ./secrecy
import ./state { Disposal, State }
import ./wanting { OpenClaim }

// Objects from one tray, as the clerk saw them.
pub data Lot { tray_number: Int, objects: List<Thing> }

// Disposes of some of a tray's objects. Either all of them go, or none do.
export mutation dispose(
  staff: Staff,
  now: Now,
  edit db: State,
  edit tx: Tx,
  lot: Lot,
  dispatch: Dispatch,
) {
  claim secrecy.no_traveler_can_tell(old db, db)

  clerk = access.acting_clerk(tx)
  tray = access.tray(db, staff, lot.tray_number)
  changed = lot.objects.filter(object => not tray.objects.has(object))
  if not changed.is_empty() {
    names = changed.map(object => object.name()).join(", ")
    fail calls.invalid(
      "Tray {lot.tray_number} has been corrected since you ticked {names}. Check it again."
    )
  }

  send_away(staff, now, edit db, clerk, [lot], dispatch)
}

// Disposes of all that's left in several trays, which is what each lot has to hold. Either all of
// them go, or none do.
export mutation clear(
  staff: Staff,
  now: Now,
  edit db: State,
  edit tx: Tx,
  lots: List<Lot>,
  dispatch: Dispatch,
) {
  claim secrecy.no_traveler_can_tell(old db, db)

  clerk = access.acting_clerk(tx)
  if lots.is_empty() { fail calls.invalid("Tick the trays that you're clearing.") }

  // Each one is named, since the page then takes the clerk to have been told of every change.
  changed = lots.filter(lot => not is_all_that_is_left(db, staff, lot))
  if not changed.is_empty() {
    names = changed.map(lot => "tray {lot.tray_number}").join(", ")
    fail calls.invalid("What's left in {names} has changed since you ticked it. Check it again.")
  }

  send_away(staff, now, edit db, clerk, lots, dispatch)
}

fn is_all_that_is_left(db: State, staff: Staff, lot: Lot) -> Bool {
  claim if result { is_as_seen(db, lot) }

  stored = db.trays.get(lot.tray_number) else return false
  lot.objects == db.left_in(lot.tray_number, access.open_tray(staff, stored))
}

fn send_away(
  staff: Staff,
  now: Moment,
  edit db: State,
  clerk: Clerk,
  lots: [Lot],
  dispatch: Dispatch,
) {
  proved require every lot in lots { is_as_seen(db, lot) }
  claim identical(db, State { ..old db, disposals: db.disposals })
  claim every key: (Int, Int) {
    db.disposals.row(key) == (old db).disposals.row(key)
      or (db.disposals.row(key) is some(added)
        and added.clerk_id == clerk.id
        and may_go(old db, key, added))
  }

  Dispatch { destination, reference } = dispatch
  (at, open) = (airport.clock(db, now), wanting.open_claims(db, clerk))
  disposal = Disposal { destination, reference, clerk_id: clerk.id, at }
  keys = lots.flat_map(lot => checked_keys(db, staff, open, lot, disposal))
  prove every key in keys { may_go(db, key, disposal) }

  spec earlier = db.disposals
  for key in keys {
    invariant every other: (Int, Int) {
      db.disposals.row(other) == earlier.row(other)
        or (keys.has(other) and db.disposals.row(other) == disposal)
    }

    db.disposals.put(key, disposal)
  }
}

// Gives the key to save each object's disposal under, or else refuses the lot.
fn checked_keys(
  db: State,
  staff: Staff,
  open: [OpenClaim],
  lot: Lot,
  disposal: Disposal,
) -> List<(Int, Int)> {
  proved require wanting.are_all_open(db, open)
  proved require is_as_seen(db, lot)
  claim if succeeds {
    every key in result { may_go(db, key, disposal) }
  }

  (number, destination) = (lot.tray_number, disposal.destination)
  tray = access.tray(db, staff, number)
  if lot.objects.is_empty() {
    fail calls.invalid("Tick the things that you're disposing of.")
  }

  claims = wanting.wanted_by(db, open, searching.candidate(db, number, tray))
  if not claims.is_empty() {
    fail calls.invalid("Tray {number} is wanted by {claims.map(it => "claim {it}").join(", ")}.")
  }

  if destination is not :police and not db.airport.is_due(tray.found.date, disposal.at.date) {
    fail calls.invalid("Tray {number} isn't due yet, so its things can only go to the police.")
  }

  for at, object in lot.objects {
    invariant every it in lot.objects[..at] { may_go(db, (number, it.id), disposal) }

    check_object(db, number, object, destination)
  }

  lot.objects.map(object => (number, object.id))
}

fn check_object(db: State, number: Int, object: Thing, destination: Destination) {
  claim if succeeds {
    expected.is_free(db, number, object.id)
      and (destination is :police or object.kind is not :document)
  }

  named = "{object.name()} in tray {number}"
  match db.fate_of(number, object.id) {
    :free => {}
    :verified(owner) => fail calls.invalid("{named} has been verified for claim {owner}.")
    :returned(release) =>
      fail calls.invalid("{named} has been returned, to claim {release.claim_number}.")
    :disposed(_) => fail calls.invalid("{named} has already been disposed of.")
  }

  if object.kind is :document and destination is not :police {
    fail calls.invalid("{named} can only go to the police.")
  }
}

spec fn is_as_seen(db: State, lot: Lot) -> Bool {
  expected.saved_tray(db, lot.tray_number) is some(tray)
    and every object in lot.objects { tray.objects.has(object) }
}

spec fn may_go(db: State, key: (Int, Int), disposal: Disposal) -> Bool {
  tray = expected.saved_tray(db, key.0) else return false
  expected.is_unwanted(db, key.0)
    and expected.is_free(db, key.0, key.1)
    and tray.objects.any(object => {
      object.id == key.1
        and (disposal.destination is :police
          or (db.airport.is_due(tray.found.date, disposal.at.date)
            and object.kind is not :document))
    })
}
