// The rules that every change to the saved data has to obey. The mutations refuse first, in words
// for the person, so these are for the day that one of them has a bug.
import server/private_rows { Private }
import server/saved_state { Tx }
import ./roles { Role }
import ./state { desk_owner, Release, State, Verification }

pub fn for_airport(before: State, after: State, edit tx: Tx) {
  by_admin = after.airport == before.airport or tx.role >= Role.admin.rank()
  tx.guard_rule("only an admin can set up the airport", by_admin)
}

pub fn for_names(before: State, after: State, edit tx: Tx) {
  only_own_name = after.names.all_changes(before.names, (id, _, _) => id == tx.user_id)
  tx.guard_rule(
    "only an admin can set someone else's name",
    only_own_name or tx.role >= Role.admin.rank(),
  )
}

pub fn for_trays(before: State, after: State, edit tx: Tx) {
  by_staff = after.trays.all_changes(before.trays, (_, _, _) => tx.role >= Role.officer.rank())
  tx.guard_rule("only staff can log or change a tray", by_staff)
}

pub fn for_claims(before: State, after: State, edit tx: Tx) {
  is_clerk = tx.role >= Role.clerk.rank()
  own_words = after.claims.all_changes(before.claims, (_, old_row, new_row) => {
    now = new_row else return false
    is_author = now.owner == tx.user_id or (is_clerk and now.owner == desk_owner)
    was = old_row else return is_author
    now.owner == was.owner
      and (is_author or (is_clerk and inside(now).report == inside(was).report))
  })

  tx.guard_rule("only its author words a claim, and only they or a clerk change it", own_words)
}

pub fn for_verifications(before: State, after: State, edit tx: Tx) {
  // A traveler who withdraws their claim gives up its verifications.
  by_other_clerk = after.verifications.all_changes(before.verifications, (key, _, new_row) => {
    if before.claims.get(key.0)?.owner == tx.user_id {
      new_row is none
    } else {
      tx.role >= Role.clerk.rank()
    }
  })

  tx.guard_rule("only a clerk verifies, and never for their own claim", by_other_clerk)

  ruled_by_clerk =
    after.ruled_out.all_changes(before.ruled_out, (_, _, _) => tx.role >= Role.clerk.rank())
  tx.guard_rule("only a clerk rules a tray out", ruled_by_clerk)

  are_sound = after.verifications.all_changes(before.verifications, (key, _, new_row) => {
    verification = new_row else return true
    is_sound(after, key.0, key.1, verification)
  })

  tx.guard_rule(
    "a verified object is distinctive, is still here, and wasn't found too early",
    are_sound,
  )
}

fn is_sound(db: State, claim_number: Int, tray_number: Int, verification: Verification) -> Bool {
  stored_claim = db.claims.get(claim_number) else return false
  stored_tray = db.trays.get(tray_number) else return false
  (period, tray) = (inside(stored_claim).report.period, inside(stored_tray))
  tray.found.reading() >= period.start().reading()
    and not db.releases.has((tray_number, verification.object_id))
    and tray.objects.any(it => it.id == verification.object_id and it.is_distinctive())
}

// What a verification rested on doesn't change afterward.
pub fn for_evidence(before: State, after: State, edit tx: Tx) {
  reports_stay = after.claims.all_changes(before.claims, (number, old_row, new_row) => {
    (some(was), some(now)) = (old_row, new_row) else return true
    not before.is_claim_verified(number) or inside(now).report == inside(was).report
  })

  tx.guard_rule("a verified claim isn't reworded", reports_stay)

  trays_stay = after.trays.all_changes(before.trays, (number, old_row, new_row) => {
    was = old_row else return true
    if not before.is_tray_verified(number) { return true }
    now = new_row else return false
    inside(now).found == inside(was).found and inside(was).objects.all(object => {
      before.belongs_to(number, object.id) is none or inside(now).objects.has(object)
    })
  })

  tx.guard_rule("a verified tray keeps its time, and the objects that have an owner", trays_stay)

  verifications_stay = after.verifications.all_changes(before.verifications, (key, _, _) => {
    not before.has_handed_over(key.0, key.1)
  })

  tx.guard_rule("a verification stays once something has been released by it", verifications_stay)
}

pub fn for_releases(before: State, after: State, edit tx: Tx) {
  // An object's release is saved under the object, so this is what stops a second one.
  are_final = after.releases.all_old_rows(before.releases, _ => false)
  tx.guard_rule("no object is released to two claims", are_final)

  by_other_clerk = after.releases.all_new_values(
    before.releases,
    it => it.claim_number,
    number => {
      tx.role >= Role.clerk.rank() and before.claims.get(number)?.owner != tx.user_id
    },
  )
  tx.guard_rule("only a clerk releases, and never to their own claim", by_other_clerk)

  are_verified = after.releases.all_changes(before.releases, (key, _, new_row) => {
    number = new_row?.claim_number else return true
    before.verifications.has((number, key.0))
      and (before.verified_for(key.0, key.1) else number) == number
  })

  tx.guard_rule(
    "a release is from a verified tray, and not of another's verified object",
    are_verified,
  )

  are_real = after.releases.all_changes(before.releases, (key, _, new_row) => {
    release = new_row else return true
    is_real(before, key.0, key.1, release)
  })

  tx.guard_rule("a release is of an object in the tray, for a line of its kind or none", are_real)
}

fn is_real(db: State, tray_number: Int, object_id: Int, release: Release) -> Bool {
  stored_claim = db.claims.get(release.claim_number) else return false
  stored_tray = db.trays.get(tray_number) else return false
  (lines, objects) = (inside(stored_claim).report.lines, inside(stored_tray).objects)
  objects.any(it => it.id == object_id and it.kind == release.kind and it.color == release.color)
    and (release.line_id is none
      or lines.any(it => it.id == release.line_id and it.kind == release.kind))
}

// The rules answer nobody, so they may look inside any row. This isn't public, so no export can.
fn inside<T>(stored: Private<T>) -> read T {
  from stored

  stored.read(private_rows.read_as(stored.owner)) else panic("it's read as its owner")
}
