// Why one of a traveler's claims is shown the same way in two stores that look alike to them.
part of secrecy

proof fn same_stage(a: State, b: State, number: Int, saved: Claim) {
  require have_same_progress(a, b, number)
  claim progress.stage(a, number, saved) == progress.stage(b, number, saved)
}

proof fn same_receipt(a: State, b: State, number: Int) {
  require have_same_progress(a, b, number), identical(a.names, b.names)
  claim identical(receipts.for_claim(a, number), receipts.for_claim(b, number))

  same_members_sorted(
    receipts.keys_of_releases(a, number),
    receipts.keys_of_releases(b, number),
    (x, y) => x < y,
  )
  prove identical(receipts.releases_to(a, number), receipts.releases_to(b, number))
}

proof fn same_waiting(a: State, b: State, number: Int, saved: Claim) {
  require have_same_progress(a, b, number)
  require expected.saved_claim(a, number) == saved, expected.saved_claim(b, number) == saved
  claim identical(waiting.for_claim(a, number, saved), waiting.for_claim(b, number, saved))

  keys = progress.uncollected_trays(a, number)
  prove every tray: Int {
    expected.has_had_any(a, number, tray) == expected.has_had_any(b, number, tray)
  }

  same_members_sorted(keys, progress.uncollected_trays(b, number), (x, y) => x < y)
  flat_map_same(
    keys,
    key => a.verifications.row(key)?.matched else [],
    keys,
    key => b.verifications.row(key)?.matched else [],
  )
  prove waiting.as_saved(a, keys) == waiting.as_saved(b, keys)
  prove every line_id: Int {
    expected.is_missing(a, number, line_id) == expected.is_missing(b, number, line_id)
  }

  filter_same(
    saved.report.lines,
    line => expected.is_missing(a, number, line.id),
    line => expected.is_missing(b, number, line.id),
  )
  prove expected.missing_lines(a, number) == expected.missing_lines(b, number)
}

proof fn same_claim(a: State, b: State, user_id: Str, number: Int) {
  require look_alike(a, b, user_id)
  claim if not is_anothers(a, number, user_id) and expected.saved_claim(a, number) is some(saved) {
    identical(claims.shown(a, number, saved), claims.shown(b, number, saved))
  }

  if not is_anothers(a, number, user_id) and expected.saved_claim(a, number) is some(saved) {
    same_receipt(a, b, number)
    same_waiting(a, b, number, saved)
  }
}

proof fn same_claim_count(a: State, b: State, user_id: Text) {
  require look_alike(a, b, user_id)
  claim a.claims.count_by(it => it.owner, user_id) == b.claims.count_by(it => it.owner, user_id)

  (in_a, in_b) =
    (a.claims.rows_with(it => it.owner, user_id), b.claims.rows_with(it => it.owner, user_id))

  prove every number: Int { identical(in_a.get(number), in_b.get(number)) }
  prove in_a.size() == in_b.size()
}
