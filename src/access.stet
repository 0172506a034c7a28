// Who may see and do what. Queries and mutations get their rows from these functions, and don't
// test the user themselves.
import calls
import server/backend { Staff }
import server/private_rows { Private }
import ./roles { Role }
import ./state { State, Tray }

pub fn check_admin(staff: Staff) {
  if staff.role < Role.admin.rank() { fail calls.forbidden("Only an admin can do that.") }
}

// ## Trays

// This is the only way for an export to look inside a tray, and no traveler can have a `Staff`.
pub fn open_tray(_staff: Staff, stored: Private<Tray>) -> read Tray {
  from stored

  stored.read(private_rows.read_as(stored.owner)) else panic("it's read as its owner")
}

pub fn tray(db: State, staff: Staff, number: Int) -> Tray {
  stored = db.trays.get(number) else fail calls.not_found("There's no tray {number}.")
  open_tray(staff, stored)
}
