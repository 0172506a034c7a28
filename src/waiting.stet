// What a traveler is told is waiting for them. It's made from what each verification saved, and
// never from a tray, so nothing that's later done to a tray shows in it.
import ../share/things { by_place, first_with, Look }
import ./expected
import ./progress
import ./searching
import ./state { Claim, State }

pub fn for_claim(db: State, number: Int, saved: Claim) -> List<Look> {
  claim if expected.saved_claim(db, number) == saved {
    lists_just_what_is_waiting(db, number, result)
  }

  first_with(searching.search_for(db, number, saved).lines, held_for(db, number))
}

// What all of a claim's waiting trays accounted for.
fn held_for(db: State, number: Int) -> List<Look> {
  claim result == as_saved(db, progress.uncollected_trays(db, number))

  progress.uncollected_trays(db, number).flat_map(key => {
    db.verifications.get(key)?.matched else panic("its key was just read")
  })
}

pub spec fn lists_just_what_is_waiting(db: State, number: Int, listed: [Look]) -> Bool {
  listed == by_place(
    expected.missing_lines(db, number),
    as_saved(db, progress.uncollected_trays(db, number)),
  ) and does_no_harm(db, number, listed)
}

pub spec fn as_saved(db: State, keys: [(Int, Int)]) -> [Look] {
  keys.flat_map(key => db.verifications.row(key)?.matched else [])
}

// Nobody is told of a thing that they aren't missing, or of one thing twice, or of anything while
// no tray is waiting.
spec fn does_no_harm(db: State, number: Int, listed: [Look]) -> Bool {
  (listed.is_empty() or expected.has_tray_waiting(db, number)) and every look: Look {
    listed.count(it => it == look) <= expected.missing_lines(db, number)
      .count(it => it.kind == look.kind and it.color == look.color)
  }
}
