// The rules that every change to the saved data has to obey. The mutations refuse first, in words
// for the person, so these are for the day that one of them has a bug.
import server/saved_state { Tx }
import ./roles { Role }
import ./state { State }

pub fn for_airport(before: State, after: State, edit tx: Tx) {
  by_admin = after.airport == before.airport or tx.role >= Role.admin.rank()
  tx.guard_rule("only an admin can set up the airport", by_admin)
}

pub fn for_names(before: State, after: State, edit tx: Tx) {
  only_own_name = after.names.all_changes(before.names, (id, _, _) => id == tx.user_id)
  tx.guard_rule(
    "only an admin can set someone else's name",
    only_own_name or tx.role >= Role.admin.rank(),
  )
}

pub fn for_trays(before: State, after: State, edit tx: Tx) {
  by_staff = after.trays.all_changes(before.trays, (_, _, _) => tx.role >= Role.officer.rank())
  tx.guard_rule("only staff can log or change a tray", by_staff)
}

pub fn for_claims(before: State, after: State, edit tx: Tx) {
  by_owner = after.claims.all_changes(before.claims, (_, old_row, new_row) => {
    new_row?.owner == tx.user_id and (old_row is none or old_row?.owner == tx.user_id)
  })

  tx.guard_rule("only its traveler can file or change a claim", by_owner)
}
