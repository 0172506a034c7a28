// Why taking the first free object makes as many pairs as counting does.
part of pairing

spec fn spare_like(pairs: [Pair], objects: [Thing], sample: Thing) -> Int {
  objects.count(it => are_alike(it, sample) and not pairs.any(pair => pair.object_id == it.id))
}

spec fn is_counted(pairs: [Pair], done: [Thing], objects: [Thing]) -> Bool {
  pairs.size == by_counting(done, objects)
    and every pair in pairs {
      any line in done { line.id == pair.line_id }
    }
    and every sample: Thing {
      spare_like(pairs, objects, sample)
        == max(0, count_like(objects, sample) - count_like(done, sample))
    }
}

proof fn paired_line_counts(
  pairs: [Pair],
  done: [Thing],
  line: Thing,
  objects: [Thing],
  object: Thing,
) {
  require is_counted(pairs, done, objects), objects.all_distinct(it => it.id)
  require objects.has(object), are_alike(line, object)
  require not pairs.any(pair => pair.object_id == object.id)
  claim is_counted(
    pairs + [Pair { line_id: line.id, object_id: object.id, is_exact: true }],
    done + [line],
    objects,
  )

  more = pairs + [Pair { line_id: line.id, object_id: object.id, is_exact: true }]
  at = objects.find(object) else return
  prove every sample: Thing {
    spare_like(more, objects, sample)
      == spare_like(pairs, objects, sample) - Int(are_alike(object, sample))
  } by {
    count_differs_at(
      objects,
      at,
      it => are_alike(it, sample) and not more.any(pair => pair.object_id == it.id),
      it => are_alike(it, sample) and not pairs.any(pair => pair.object_id == it.id),
    )
  }

  prove every sample: Thing {
    count_like(done + [line], sample) == count_like(done, sample) + Int(are_alike(line, sample))
  }

  prove every sample: Thing {
    if are_alike(line, sample) { spare_like(pairs, objects, sample) > 0 }
  }

  prove count_like(done, line) < count_like(objects, line)
  prove (done + [line])[..done.size] == done
  prove more.size == by_counting(done + [line], objects)
}

proof fn unpaired_line_counts(pairs: [Pair], done: [Thing], line: Thing, objects: [Thing]) {
  require is_counted(pairs, done, objects)
  require every object in objects {
    if are_alike(line, object) { pairs.any(pair => pair.object_id == object.id) }
  }

  claim is_counted(pairs, done + [line], objects)

  prove every sample: Thing {
    count_like(done + [line], sample) == count_like(done, sample) + Int(are_alike(line, sample))
  }

  prove every sample: Thing {
    if are_alike(line, sample) { spare_like(pairs, objects, sample) == 0 }
  }

  prove count_like(done, line) >= count_like(objects, line)
  prove (done + [line])[..done.size] == done
  prove pairs.size == by_counting(done + [line], objects)
}
