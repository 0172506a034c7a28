// The rules that every change to the saved data has to obey. The mutations refuse first, in words
// for the person, so these are for the day that one of them has a bug.
import server/private_rows { Private }
import server/saved_state { Tx }
import ./roles { Role }
import ./state { State, Verification }

pub fn for_airport(before: State, after: State, edit tx: Tx) {
  by_admin = after.airport == before.airport or tx.role >= Role.admin.rank()
  tx.guard_rule("only an admin can set up the airport", by_admin)
}

pub fn for_names(before: State, after: State, edit tx: Tx) {
  only_own_name = after.names.all_changes(before.names, (id, _, _) => id == tx.user_id)
  tx.guard_rule(
    "only an admin can set someone else's name",
    only_own_name or tx.role >= Role.admin.rank(),
  )
}

pub fn for_trays(before: State, after: State, edit tx: Tx) {
  by_staff = after.trays.all_changes(before.trays, (_, _, _) => tx.role >= Role.officer.rank())
  tx.guard_rule("only staff can log or change a tray", by_staff)
}

pub fn for_claims(before: State, after: State, edit tx: Tx) {
  by_owner = after.claims.all_changes(before.claims, (_, old_row, new_row) => {
    new_row?.owner == tx.user_id and (old_row is none or old_row?.owner == tx.user_id)
  })

  tx.guard_rule("only its traveler can file or change a claim", by_owner)
}

pub fn for_verifications(before: State, after: State, edit tx: Tx) {
  by_other_clerk = after.verifications.all_changes(before.verifications, (key, _, _) => {
    tx.role >= Role.clerk.rank() and before.claims.get(key.0)?.owner != tx.user_id
  })

  tx.guard_rule("only a clerk verifies, and never for their own claim", by_other_clerk)

  are_sound = after.verifications.all_changes(before.verifications, (key, _, new_row) => {
    verification = new_row else return true
    is_sound(after, key.0, key.1, verification)
  })

  tx.guard_rule("a verified object is distinctive, and wasn't found too early", are_sound)
}

fn is_sound(db: State, claim_number: Int, tray_number: Int, verification: Verification) -> Bool {
  stored_claim = db.claims.get(claim_number) else return false
  stored_tray = db.trays.get(tray_number) else return false
  (period, tray) = (inside(stored_claim).report.period, inside(stored_tray))
  tray.found.reading() >= period.start().reading()
    and tray.objects.any(it => it.id == verification.object_id and it.is_distinctive())
}

// What a verification rested on doesn't change afterward.
pub fn for_evidence(before: State, after: State, edit tx: Tx) {
  reports_stay = after.claims.all_changes(before.claims, (number, old_row, new_row) => {
    (some(was), some(now)) = (old_row, new_row) else return true
    not before.is_claim_verified(number) or inside(now).report == inside(was).report
  })

  tx.guard_rule("a verified claim isn't reworded", reports_stay)

  trays_stay = after.trays.all_changes(before.trays, (number, old_row, new_row) => {
    was = old_row else return true
    if not before.is_tray_verified(number) { return true }
    now = new_row else return false
    inside(now).found == inside(was).found and inside(was).objects.all(object => {
      before.verified_for(number, object.id) is none or inside(now).objects.has(object)
    })
  })

  tx.guard_rule("a verified tray keeps its time and its verified objects", trays_stay)
}

// The rules answer nobody, so they may look inside any row. This isn't public, so no export can.
fn inside<T>(stored: Private<T>) -> read T {
  from stored

  stored.read(private_rows.read_as(stored.owner)) else panic("it's read as its owner")
}
