// Logging the trays that are left at the checkpoint.
import server/backend { Now, Staff }
import server/private_rows { Private }
import ../share/checkpoint { ClockTime, Lane }
import ../share/things { Things }
import ./airport
import ./state { desk_owner, Shelf, State, Tray }

// If `found` is none, the tray was found just now. The server fills that in, since a form that has
// been open all shift would give too early a time, and hide the tray from its owner's claim.
pub data TrayDetails { lane: Lane, found: ClockTime? = none, shelf: Shelf = "", objects: Things }

// Returns the number for the tray's tag.
export mutation log(staff: Staff, now: Now, edit db: State, details: TrayDetails) -> Int {
  TrayDetails { lane, found, shelf, objects } = details
  tray = Tray { lane, found: time_found(db, found, now), shelf, objects, officer_id: staff.id }
  db.last_tray_number += 1
  db.trays.insert(db.last_tray_number, Private(desk_owner, tray))
  db.last_tray_number
}

fn time_found(db: State, entered: ClockTime?, now: Moment) -> ClockTime {
  found = entered else return airport.clock(db, now)
  airport.check_not_future(db, found, now)
  found
}
