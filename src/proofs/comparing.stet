// Why a tray's count is the same by its pairs as by its objects.
part of comparing

spec fn has_exact_pair(pairs: [Pair], object: Thing) -> Bool {
  pairs.any(pair => pair.is_exact and pair.object_id == object.id)
}

proof fn exact_pairs_are_counted(objects: [Thing], pairs: [Pair]) {
  require objects.all_distinct(it => it.id), pairing.are_one_to_one(pairs)
  require every pair in pairs {
    any object in objects { object.id == pair.object_id }
  }

  claim objects.count(it => has_exact_pair(pairs, it)) == pairs.count(it => it.is_exact)

  last = pairs.last() else return
  earlier = pairs[..pairs.size - 1]
  exact_pairs_are_counted(objects, earlier)
  at = objects.find_where(it => it.id == last.object_id) else return
  count_differs_at(objects, at, it => has_exact_pair(pairs, it), it => has_exact_pair(earlier, it))
}
