// What a traveler is told is waiting for them. It's made from what each verification saved, and
// never from a tray, so nothing that's later done to a tray shows in it.
import ../share/things { first_with, Look }
import ./progress
import ./searching
import ./state { Claim, State }

pub fn for_claim(db: State, number: Int, saved: Claim) -> List<Look> {
  first_with(searching.search_for(db, number, saved).lines, held_for(db, number))
}

// What all of a claim's waiting trays accounted for.
fn held_for(db: State, number: Int) -> List<Look> {
  progress.uncollected_trays(db, number).flat_map(key => {
    db.verifications.get(key)?.matched else panic("its key was just read")
  })
}
