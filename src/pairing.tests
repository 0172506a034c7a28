import ../share/things { Color, Kind }
import ./helpers { numbered }
import ./samples { black_belt, brown_belt, white_charger }

test "one charger doesn't answer two lines, and two chargers don't answer one" {
  expect pair_up(numbered([white_charger, white_charger]), numbered([white_charger])).size == 1
  expect pair_up(numbered([white_charger]), numbered([white_charger, white_charger])).size == 1
}

test "a line in another color doesn't take the object that a later line matches exactly" {
  lines = numbered([brown_belt, black_belt])
  expect pair_up(lines, numbered([black_belt]))
    == [Pair { line_id: 2, object_id: 1, is_exact: true }]
}

// There are only four looks, so that most lists have several things that are alike.
fn with_looks(looks: [(Bool, Bool)]) -> List<Thing> {
  List.filled_by(looks.size, id => Thing {
    id,
    kind: if looks[id].0 { :belt } else { :hat },
    color: if looks[id].1 { :black } else { :red },
  })
}

test "it makes as many pairs as counting says there can be" (
  wanted: List<(Bool, Bool)>,
  found: List<(Bool, Bool)>,
) {
  (lines, objects) = (with_looks(wanted), with_looks(found))
  var most_exact = 0, most = 0
  for kind in [Kind.belt, Kind.hat] {
    most += min(lines.count(it => it.kind == kind), objects.count(it => it.kind == kind))
    for color in [Color.black, Color.red] {
      most_exact += min(
        lines.count(it => it.kind == kind and it.color == color),
        objects.count(it => it.kind == kind and it.color == color),
      )
    }
  }

  pairs = pair_up(lines, objects)
  expect pairs.size == most and exact_count(pairs) == most_exact
}
