// Who may see and do what. Queries and mutations get their rows from these functions, and don't
// test the user themselves.
import calls
import server/backend { Staff, Tx, User }
import server/private_rows { Private }
import ./roles { Role }
import ./state { Claim, desk_owner, State, Tray }

pub fn check_admin(staff: Staff) {
  if staff.role < Role.admin.rank() { fail calls.forbidden("Only an admin can do that.") }
}

// A clerk or an admin. Only this module can make one.
pub check Clerk { pub readonly id: Text }

pub fn clerk(staff: Staff) -> Clerk {
  claim succeeds == (staff.role >= Role.clerk.rank())

  clerk_with(staff.id, staff.role)
}

// The clerk who is making this change. It goes by the Tx, since that's who the rules are about.
pub fn acting_clerk(tx: Tx) -> Clerk { clerk_with(tx.user_id, tx.role) }

pub fn may_dispose(staff: Staff) -> Bool { staff.role >= Role.clerk.rank() }

fn clerk_with(id: Str, rank: Int) -> Clerk {
  if rank < Role.clerk.rank() { fail calls.forbidden("Only a clerk can do that.") }
  Clerk { id }
}

// Staff can read each object's detail, so their own word would prove nothing.
pub fn check_traveler(user: User) {
  if user.role != Role.traveler.rank() {
    fail calls.forbidden("Staff can't write their own claims. Ask a clerk to take yours.")
  }
}

// The rules go by who a change is for, and a reply goes to its caller. The server makes each change
// for whoever called, and with this no proof has to take its word for that.
pub fn check_own_change(user: User, tx: Tx) {
  if tx.user_id != user.id { fail calls.forbidden("You can only do that for yourself.") }
}

// ## Trays

// This is the only way for an export to look inside a tray, and no traveler can have a `Staff`.
pub fn open_tray(_staff: Staff, stored: Private<Tray>) -> read Tray {
  from stored

  stored.read(private_rows.read_as(stored.owner)) else panic("it's read as its owner")
}

pub fn tray(db: State, staff: Staff, number: Int) -> Tray {
  stored = db.trays.get(number) else fail calls.not_found("There's no tray {number}.")
  open_tray(staff, stored)
}

// ## Claims

// Returns none if the claim is someone else's.
pub fn open_own_claim(user: User, stored: Private<Claim>) -> read Claim? {
  from stored

  claim if result is not none { stored.owner == user.id }

  stored.read(private_rows.read_as(user.id))
}

// Someone else's claim gets the same refusal as one that doesn't exist.
pub fn own_claim(db: State, user: User, number: Int) -> Claim {
  if db.claims.get(number) is some(stored) and open_own_claim(user, stored) is some(own) {
    return own
  }

  fail calls.not_found("You have no claim with that number.")
}

pub fn open_claim(_clerk: Clerk, stored: Private<Claim>) -> read Claim {
  from stored

  stored.read(private_rows.read_as(stored.owner)) else panic("it's read as its owner")
}

pub fn any_claim(db: State, at_desk: Clerk, number: Int) -> Claim {
  stored = db.claims.get(number) else fail calls.not_found("There's no claim {number}.")
  open_claim(at_desk, stored)
}

pub fn may_decide(db: State, at_desk: Clerk, number: Int) -> Bool {
  db.claims.get(number)?.owner != at_desk.id
}

// A claim that the clerk who is making this change may verify, or release things to.
pub fn claim_to_decide(db: State, tx: Tx, number: Int) -> Claim {
  at_desk = acting_clerk(tx)
  if not may_decide(db, at_desk, number) {
    fail calls.forbidden("Another clerk has to handle your own claim.")
  }

  any_claim(db, at_desk, number)
}

pub fn is_walk_in(db: State, number: Int) -> Bool { db.claims.get(number)?.owner == desk_owner }

// A claim that a clerk may reword, since a clerk wrote it down.
pub fn walk_in_claim(db: State, at_desk: Clerk, number: Int) -> Claim {
  saved = any_claim(db, at_desk, number)
  if not is_walk_in(db, number) {
    fail calls.forbidden("Only its traveler can change this claim.")
  }

  saved
}
