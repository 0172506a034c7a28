// The record of what has gone back to a traveler.
import ../share/checkpoint { ClockTime }
import ../share/things { Thing }
import ./account
import ./state { State }

// The object has no detail, and its id is only its place on the receipt, so this says nothing about
// a tray that the traveler doesn't know already.
pub data Returned { object: Thing, line_id: Int?, clerk: Text, at: ClockTime }

pub fn for_claim(db: State, number: Int) -> List<Returned> {
  releases = db.releases.all_with_key(it => it.claimed_by, number).values()
  in_order = releases.sorted_by(it => (it.at.reading(), it.line_id is none))
  List.filled_by(in_order.size, id => Returned {
    object: Thing { id, kind: in_order[id].kind, color: in_order[id].color },
    line_id: in_order[id].line_id,
    clerk: account.name_of(db, in_order[id].clerk_id),
    at: in_order[id].at,
  })
}
