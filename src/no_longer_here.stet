// The disposed objects that may have been a traveler's, so that a clerk can say where they went.
import server/backend { Staff }
import ../share/things { Thing }
import ./access
import ./ranking { Search }
import ./state { State }
import ./trays { Disposed }

pub data DisposedObject { tray_number: Int, object: Thing, disposed: Disposed }

// Gives the earliest found first. The index has trays of the same time in the order of their
// numbers.
pub fn for_search(db: State, staff: Staff, search: Search) -> List<DisposedObject> {
  var listed = List<DisposedObject>()
  for row in db.trays.all_by(it => it.found).from(search.period.start().reading()) {
    (tray_number, stored) = (row.key(), row.value())
    tray = access.open_tray(staff, stored)
    if ranking.is_late(tray.found.reading(), search.period) { break }
    for object in tray.objects {
      if not search.lines.any(line => line.kind == object.kind) { continue }
      disposed = trays.disposal_of(db, tray_number, object.id) else continue
      listed.push(DisposedObject { tray_number, object, disposed })
    }
  }

  listed
}
