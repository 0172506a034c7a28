// What a clerk does to a claim as a whole.
import calls { Seen }
import server/backend { Staff, Tx }
import ../share/stages { Stage }
import ./access
import ./notices
import ./progress
import ./state { Claim, State }

// Stops looking for whatever is still missing.
export mutation close(staff: Staff, edit db: State, edit tx: Tx, number: Int, seen: Seen<Stage>) {
  saved = access.claim_to_decide(db, access.clerk(staff), number)
  seen.check_unchanged(progress.stage(db, number, saved))
  progress.end(edit db, number, saved, :closed)
  notices.send(db, edit tx, number, :closed)
}

export mutation reopen(staff: Staff, edit db: State, number: Int) {
  saved = access.claim_to_decide(db, access.clerk(staff), number)
  if saved.status is not (:closed | :withdrawn) {
    fail calls.invalid("Claim {number} isn't closed.")
  }

  reopened = Claim { ..saved, status: :open }
  db.save_claim(number, reopened)
  progress.complete_if_done(edit db, number, reopened)
}
