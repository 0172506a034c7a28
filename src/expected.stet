// How a claim stands, and what each tray has for it, worked out from the saved rows alone. Only
// claims use this. It shares no index or helper with the code that they judge, and has to stay so.
import server/private_rows { Private }
import ../share/ruling_scope { Sighting }
import ../share/things { Look, Thing }
import ./pairing { are_alike, by_counting }
import ./state { State }

spec fn inside<T>(stored: Private<T>) -> T? { stored.read(private_rows.read_as(stored.owner)) }

pub spec fn saved_claim(db: State, number: Int) -> state.Claim? {
  inside(try db.claims.row(number))
}

pub spec fn saved_tray(db: State, number: Int) -> state.Tray? { inside(try db.trays.row(number)) }

pub spec fn is_missing(db: State, claim_number: Int, line_id: Int) -> Bool {
  not any key: (Int, Int) {
    db.releases.row(key) is some(release)
      and release.claim_number == claim_number
      and release.line_id == line_id
  }
}

pub spec fn missing_lines(db: State, claim_number: Int) -> [Thing] {
  saved = saved_claim(db, claim_number) else return []
  saved.report.lines.filter(line => is_missing(db, claim_number, line.id))
}

// It has been neither returned nor disposed of.
pub spec fn is_here(db: State, tray_number: Int, object_id: Int) -> Bool {
  db.releases.row((tray_number, object_id)) is none
    and db.disposals.row((tray_number, object_id)) is none
}

pub spec fn is_free(db: State, tray_number: Int, object_id: Int) -> Bool {
  is_here(db, tray_number, object_id) and every claim_number: Int {
    db.verifications.row((claim_number, tray_number))?.object_id != object_id
  }
}

// It's still here, and isn't verified for any other claim.
pub spec fn is_free_for(db: State, claim_number: Int, tray_number: Int, object_id: Int) -> Bool {
  is_here(db, tray_number, object_id) and every other: Int {
    other == claim_number or db.verifications.row((other, tray_number))?.object_id != object_id
  }
}

// The objects that are still here, and aren't verified as someone's.
pub spec fn free_objects(db: State, tray_number: Int) -> [Thing] {
  tray = saved_tray(db, tray_number) else return []
  tray.objects.filter(object => is_free(db, tray_number, object.id))
}

// How many of a claim's missing things a tray accounts for.
pub spec fn score(db: State, claim_number: Int, tray_number: Int) -> Int {
  by_counting(missing_lines(db, claim_number), free_objects(db, tray_number))
}

pub spec fn is_open(db: State, claim_number: Int) -> Bool {
  saved_claim(db, claim_number)?.status == state.Status.open
}

pub spec fn is_found_since(db: State, tray_number: Int, start: Moment) -> Bool {
  saved_tray(db, tray_number) is some(tray) and tray.found.date.at(tray.found.time) >= start
}

// How many missing things of one kind and color a tray accounts for.
pub spec fn score_in(db: State, claim_number: Int, tray_number: Int, look: Look) -> Int {
  min(
    missing_lines(db, claim_number).count(it => it.kind == look.kind and it.color == look.color),
    free_objects(db, tray_number).count(it => it.kind == look.kind and it.color == look.color),
  )
}

// There's a ruling, the tray accounts for nothing beyond what that covers, and the ruling names
// each free object that's like a missing thing.
pub spec fn is_ruled_out(db: State, claim_number: Int, tray_number: Int) -> Bool {
  ruling = db.ruled_out.row((claim_number, tray_number)) else return false
  covered = ruling.covered else return true
  (every look: Look {
    score_in(db, claim_number, tray_number, look) <= covered.count(it => it == look)
  })
    and if ruling.shown is some(shown) {
      names_each_match(shown, missing_lines(db, claim_number), free_objects(db, tray_number))
    }
}

pub spec fn names_each_match(shown: [Sighting], lines: [Thing], objects: [Thing]) -> Bool {
  every object in objects {
    if any line in lines { are_alike(line, object) } {
      shown.has(Sighting {
        object_id: object.id,
        look: Look { kind: object.kind, color: object.color },
      })
    }
  }
}

// Each free object that's like a missing thing was free earlier too, with that kind and color.
pub spec fn has_no_new_match(
  earlier: State,
  db: State,
  claim_number: Int,
  tray_number: Int,
) -> Bool {
  every object in free_objects(db, tray_number) {
    if any line in missing_lines(db, claim_number) { are_alike(line, object) } {
      any was in free_objects(earlier, tray_number) {
        was.id == object.id and are_alike(was, object)
      }
    }
  }
}

// The claim is open, the tray wasn't found before its time range, and it's neither verified nor
// ruled out for the claim.
pub spec fn may_suggest(db: State, claim_number: Int, tray_number: Int) -> Bool {
  period = saved_claim(db, claim_number)?.report.period else return false
  is_open(db, claim_number)
    and is_found_since(db, tray_number, period.date.at(period.from))
    and db.verifications.row((claim_number, tray_number)) is none
    and not is_ruled_out(db, claim_number, tray_number)
}

// `count` is the most that any tray which may be suggested accounts for, or 0 if there's none.
pub spec fn is_best_score(db: State, claim_number: Int, count: Int) -> Bool {
  (count == 0 or any number: Int {
    may_suggest(db, claim_number, number) and score(db, claim_number, number) == count
  })
    and every number: Int {
      if may_suggest(db, claim_number, number) { score(db, claim_number, number) <= count }
    }
}

// Something in the tray has been released to the claim.
pub spec fn has_had_any(db: State, claim_number: Int, tray_number: Int) -> Bool {
  any key: (Int, Int) {
    key.0 == tray_number and db.releases.row(key)?.claim_number == claim_number
  }
}

// A tray is verified for the claim, and they've had nothing from it yet.
pub spec fn has_tray_waiting(db: State, claim_number: Int) -> Bool {
  any number: Int {
    db.verifications.row((claim_number, number)) is not none
      and not has_had_any(db, claim_number, number)
  }
}

pub spec fn has_verified_tray(db: State, claim_number: Int) -> Bool {
  any number: Int { db.verifications.row((claim_number, number)) is not none }
}

// It was found neither before the claim's time range, nor over an hour after it.
pub spec fn is_on_time(db: State, claim_number: Int, tray_number: Int) -> Bool {
  period = saved_claim(db, claim_number)?.report.period else return false
  found = saved_tray(db, tray_number)?.found else return false
  period.date.at(period.from) <= found.date.at(found.time) <= period.date.at(period.until) + 1h
}

// The claim is open, and the tray is either verified for it, or is on time, isn't ruled out, and
// has a free object of a kind that's missing, in any color.
pub spec fn wants(db: State, claim_number: Int, tray_number: Int) -> Bool {
  has_missing_kind = any line in missing_lines(db, claim_number) {
    any object in free_objects(db, tray_number) { line.kind == object.kind }
  }

  is_open(db, claim_number)
    and (db.verifications.row((claim_number, tray_number)) is not none
      or (is_on_time(db, claim_number, tray_number)
        and not is_ruled_out(db, claim_number, tray_number)
        and has_missing_kind))
}

pub spec fn is_unwanted(db: State, tray_number: Int) -> Bool {
  every claim_number: Int { not wants(db, claim_number, tray_number) }
}
