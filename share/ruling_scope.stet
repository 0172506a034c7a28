// What a ruling applies to. The page works it out from what the clerk is shown, and the server from
// what's saved. src/rulings.stet has the rest.
import ./things { Look, looks_accounted_for, Thing }

// The lines that a tray accounts for, and each object that's like one.
pub data RulingScope { covered: List<Look>, shown: List<Sighting> }

pub fn RulingScope.of(lines: [Thing], objects: [Thing]) -> RulingScope {
  RulingScope {
    covered: looks_accounted_for(lines, objects),
    shown: matching_objects(lines, objects),
  }
}

// One object in a tray. Rewording its detail leaves it the same, and changing its look doesn't.
pub data Sighting { object_id: Int, look: Look }

fn sighting_of(object: Thing) -> Sighting { Sighting { object_id: object.id, look: object.look() } }

// Each object that has the kind and color of a line, even if there are more of them than lines.
// They're in order of id, so the page and the server make the same list.
pub fn matching_objects(lines: [Thing], objects: [Thing]) -> List<Sighting> {
  claim every object in objects {
    if any line in lines { line.kind == object.kind and line.color == object.color } {
      result.has(sighting_of(object))
    }
  }

  claim every it in result {
    any object in objects {
      it == sighting_of(object)
        and any line in lines { line.kind == object.kind and line.color == object.color }
    }
  }

  objects
    .filter(object => lines.any(line => line.has_look(object.look())))
    .map(it => sighting_of(it))
    .sorted_by(it => it.object_id)
}
