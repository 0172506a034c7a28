// The record of what has gone back to a traveler.
import ../share/checkpoint { ClockTime }
import ../share/things { Thing }
import ./account
import ./state { Release, State }

// The object has no detail, and its id is only its place on the receipt, so this says nothing about
// a tray that the traveler doesn't know already.
pub data Returned { object: Thing, line_id: Int?, clerk: Text, at: ClockTime }

pub fn for_claim(db: State, number: Int) -> List<Returned> {
  // It has only what they were given, and no object's detail.
  claim every it in result {
    it.object.detail == "" and any key: (Int, Int) {
      db.releases.row(key) is some(release)
        and release.claim_number == number
        and release.kind == it.object.kind
        and release.color == it.object.color
    }
  }

  receipt(db, releases_to(db, number))
}

pub fn releases_to(db: State, number: Int) -> List<Release> {
  keys_of_releases(db, number).map(key => db.releases.get(key) else panic("it's in the index"))
}

pub fn keys_of_releases(db: State, number: Int) -> List<(Int, Int)> {
  claim every key: (Int, Int) {
    result.has(key) == (db.releases.row(key)?.claim_number == number)
  }

  claim result.strictly_sorted((a, b) => a < b)

  db.releases.all_with_key(it => it.claimed_by, number).keys()
}

fn receipt(db: State, releases: [Release]) -> List<Returned> {
  in_order = releases.sorted_by(it => (it.at.reading(), it.line_id is none))
  List.filled_by(in_order.size, id => Returned {
    object: Thing { id, kind: in_order[id].kind, color: in_order[id].color },
    line_id: in_order[id].line_id,
    clerk: account.name_of(db, in_order[id].clerk_id),
    at: in_order[id].at,
  })
}
