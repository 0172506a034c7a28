// Which object in a tray answers which line of a claim.
part proofs/pairing

import ../share/things { Thing }

// If a pair isn't exact, the kind is the same and the color isn't. That's a hint for the clerk, and
// doesn't count as accounting for the line.
pub data Pair { line_id: Int, object_id: Int, is_exact: Bool }

// Pairs as many lines as it can exactly, and then as many of the rest as it can by kind alone.
// Taking the first free object is enough for that, since objects that look alike can be swapped.
pub fn pair_up(lines: [Thing], objects: [Thing]) -> List<Pair> {
  // One object satisfies only one line, and one line takes only one object.
  claim are_one_to_one(result)

  // An exact pair is a line and an object that have the same kind and color.
  claim are_from(result, lines, objects)

  // No line goes without an exact pair while an object just like it does too.
  claim every line in lines {
    every object in objects {
      if line.kind == object.kind and line.color == object.color {
        any pair in result { pair.is_exact and pair.uses_either(line, object) }
      }
    }
  }

  // It pairs something if any object is of a line's kind.
  claim result.is_empty() != have_kind_in_common(lines, objects)

  // It makes as many exact pairs as counting says there can be.
  claim if have_own_ids(lines, objects) { exact_count(result) == by_counting(lines, objects) }

  var pairs = List<Pair>()
  add_pairs(edit pairs, lines, objects, is_exact: true)
  add_pairs(edit pairs, lines, objects, is_exact: false)
  pairs
}

fn add_pairs(edit pairs: List<Pair>, lines: [Thing], objects: [Thing], is_exact: Bool) {
  claim (old pairs).size <= pairs.size
  claim every i in 0..(old pairs).size { pairs[i] == (old pairs)[i] }
  claim every i in (old pairs).size..pairs.size { pairs[i].is_exact == is_exact }
  claim every line in lines { is_settled(pairs, line, objects, is_exact) }
  claim if is_exact and (old pairs).is_empty() and have_own_ids(lines, objects) {
    pairs.size == by_counting(lines, objects)
  }

  for at, line in lines {
    // While it's making exact pairs, it has as many as counting gives for the lines so far.
    invariant if is_exact and (old pairs).is_empty() and have_own_ids(lines, objects) {
      is_counted(pairs, lines[..at], objects)
    }

    free = objects.first_where(object => {
      fits(line, object, is_exact) and not pairs.any(pair => pair.uses_either(line, object))
    })

    proof if is_exact and (old pairs).is_empty() and have_own_ids(lines, objects) {
      if free is some(object) {
        paired_line_counts(pairs, lines[..at], line, objects, object)
      } else {
        unpaired_line_counts(pairs, lines[..at], line, objects)
      }
    }

    if free is some(object) {
      pairs.push(Pair { line_id: line.id, object_id: object.id, is_exact })
    }
  }
}

fn fits(line: Thing, object: Thing, is_exact: Bool) -> Bool {
  line.kind == object.kind and (line.color == object.color) == is_exact
}

// Either the line is in a pair, or each object that would fit it is.
spec fn is_settled(pairs: [Pair], line: Thing, objects: [Thing], is_exact: Bool) -> Bool {
  every object in objects {
    if fits(line, object, is_exact) {
      any pair in pairs { pair.uses_either(line, object) }
    }
  }
}

fn Pair.uses_either(self, line: Thing, object: Thing) -> Bool {
  @line_id == line.id or @object_id == object.id
}

pub fn exact_count(pairs: [Pair]) -> Size { pairs.count(pair => pair.is_exact) }

pub spec fn are_one_to_one(pairs: [Pair]) -> Bool {
  every i in 0..pairs.size {
    every j in 0..i {
      pairs[i].line_id != pairs[j].line_id and pairs[i].object_id != pairs[j].object_id
    }
  }
}

pub spec fn are_from(pairs: [Pair], lines: [Thing], objects: [Thing]) -> Bool {
  every pair in pairs {
    any line in lines {
      any object in objects {
        pair.line_id == line.id
          and pair.object_id == object.id
          and line.kind == object.kind
          and pair.is_exact == (line.color == object.color)
      }
    }
  }
}

pub spec fn have_kind_in_common(lines: [Thing], objects: [Thing]) -> Bool {
  any line in lines {
    any object in objects { line.kind == object.kind }
  }
}

pub spec fn have_look_in_common(lines: [Thing], objects: [Thing]) -> Bool {
  any line in lines {
    any object in objects { line.kind == object.kind and line.color == object.color }
  }
}

pub spec fn have_own_ids(lines: [Thing], objects: [Thing]) -> Bool {
  lines.all_distinct(it => it.id) and objects.all_distinct(it => it.id)
}

pub spec fn are_alike(a: Thing, b: Thing) -> Bool { a.kind == b.kind and a.color == b.color }

spec fn count_like(things: [Thing], sample: Thing) -> Int {
  things.count(it => are_alike(it, sample))
}

// How many lines the objects account for, worked out with no pairing: a claim's third black belt is
// accounted for if there are at least three black belts.
pub spec fn by_counting(lines: [Thing], objects: [Thing]) -> Int {
  claim 0 <= result <= lines.size

  last = lines.last() else return 0
  by_counting(lines[..lines.size - 1], objects)
    + Int(count_like(lines, last) <= count_like(objects, last))
}
