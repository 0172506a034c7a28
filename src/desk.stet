// What a clerk does to a claim as a whole.
import calls { Edit, Seen }
import server/backend { Now, Staff, Tx }
import ../share/reports { Report }
import ../share/stages { Stage }
import ./access
import ./notices
import ./progress
import ./secrecy
import ./state { Claim, desk_owner, Name, State }

pub type Contact = Text where it.char_count() <= 200, "Keep that to 200 characters."

// A claim by someone who has no account. It belongs to the desk.
pub data WalkIn { traveler: Name, contact: Contact = "", report: Report }

// Returns the claim's number.
export mutation take_claim(staff: Staff, now: Now, edit db: State, walk_in: WalkIn) -> Int {
  _ = access.clerk(staff)
  progress.begin(edit db, now, desk_owner, walk_in.traveler, walk_in.contact, walk_in.report)
}

export mutation correct(
  staff: Staff,
  now: Now,
  edit db: State,
  number: Int,
  change: Edit<Report>,
) -> Report {
  saved = access.walk_in_claim(db, access.clerk(staff), number)
  report = change.over(saved.report)
  progress.reword(edit db, now, number, saved, report)
  report
}

// Stops looking for whatever is still missing.
export mutation close(_: Staff, edit db: State, edit tx: Tx, number: Int, seen: Seen<Stage>) {
  claim secrecy.only_its_traveler_can_tell(old db, db, number)

  saved = access.claim_to_decide(db, tx, number)
  seen.check_unchanged(progress.stage(db, number, saved))
  progress.end(edit db, number, saved, :closed)
  notices.line_up(edit db, edit tx, number, :closed)
}

export mutation reopen(_: Staff, edit db: State, edit tx: Tx, number: Int) {
  claim secrecy.only_its_traveler_can_tell(old db, db, number)

  saved = access.claim_to_decide(db, tx, number)
  if saved.status is not (:closed | :withdrawn) {
    fail calls.invalid("Claim {number} isn't closed.")
  }

  reopened = Claim { ..saved, status: :open }
  db.save_claim(number, reopened)
  progress.complete_if_done(edit db, number, reopened)
}
