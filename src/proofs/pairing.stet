// Why taking the first free object makes as many pairs as counting does.
part of pairing

spec fn spare_like(pairs: [Pair], objects: [Thing], sample: Thing) -> Int {
  objects.count(it => are_alike(it, sample) and not pairs.any(pair => pair.object_id == it.id))
}

spec fn is_counted(pairs: [Pair], done: [Thing], objects: [Thing]) -> Bool {
  pairs.size == by_counting(done, objects)
    and every pair in pairs {
      any line in done { line.id == pair.line_id }
    }
    and every sample: Thing {
      spare_like(pairs, objects, sample)
        == max(0, count_like(objects, sample) - count_like(done, sample))
    }
}

proof fn paired_line_counts(
  pairs: [Pair],
  done: [Thing],
  line: Thing,
  objects: [Thing],
  object: Thing,
) {
  require is_counted(pairs, done, objects), objects.all_distinct(it => it.id)
  require objects.has(object), are_alike(line, object)
  require not pairs.any(pair => pair.object_id == object.id)
  claim is_counted(
    pairs + [Pair { line_id: line.id, object_id: object.id, is_exact: true }],
    done + [line],
    objects,
  )

  more = pairs + [Pair { line_id: line.id, object_id: object.id, is_exact: true }]
  prove every sample: Thing {
    spare_like(more, objects, sample)
      == spare_like(pairs, objects, sample) - Int(are_alike(object, sample))
  }
}

proof fn unpaired_line_counts(pairs: [Pair], done: [Thing], line: Thing, objects: [Thing]) {
  require is_counted(pairs, done, objects)
  require every object in objects {
    if are_alike(line, object) { pairs.any(pair => pair.object_id == object.id) }
  }

  claim is_counted(pairs, done + [line], objects)

  prove every sample: Thing {
    if are_alike(line, sample) { spare_like(pairs, objects, sample) == 0 }
  }
}

pub proof fn counting_needs_a_look_in_common(lines: [Thing], objects: [Thing]) {
  claim by_counting(lines, objects) == 0 or have_look_in_common(lines, objects)

  if lines.size > 0 {
    counting_needs_a_look_in_common(lines[..lines.size - 1], objects)
  }
}

pub proof fn counting_is_bounded(lines: [Thing], objects: [Thing]) {
  claim by_counting(lines, objects) <= objects.size

  if objects.last() is some(last) {
    earlier = objects[..objects.size - 1]
    counting_is_bounded(lines, earlier)
    one_more_object(lines, earlier, last)
  } else if lines.size > 0 {
    counting_is_bounded(lines[..lines.size - 1], objects)
  }
}

proof fn one_more_object(lines: [Thing], objects: [Thing], object: Thing) {
  claim by_counting(lines, objects + [object])
    == by_counting(lines, objects) + Int(count_like(objects, object) < count_like(lines, object))

  last = lines.last() else return
  earlier = lines[..lines.size - 1]
  one_more_object(earlier, objects, object)
  prove count_like(objects + [object], last)
    == count_like(objects, last) + Int(are_alike(object, last))
  prove count_like(lines, object) == count_like(earlier, object) + Int(are_alike(object, last))
  prove if are_alike(object, last) {
    count_like(lines, object) == count_like(lines, last)
      and count_like(objects, object) == count_like(objects, last)
  }
}
