// What each of the rules in `State.rules` tests. A rule is given the data before and after a
// change, and looks only at the rows that differ.
import server/private_rows { Private }
import server/saved_state { Tx }
import ../share/things { Look }
import ./expected
import ./roles { Role }
import ./state { Claim, desk_owner, State }

// ## Who may make a change

pub fn admin_sets_up(before: State, after: State, tx: Tx) -> Bool {
  tx.role >= Role.admin.rank()
    or (after.airport == before.airport
      and after.names.all_changes(before.names, (id, _, _) => id == tx.user_id))
}

pub fn staff_log_trays(before: State, after: State, tx: Tx) -> Bool {
  after.trays.all_changes(before.trays, (_, _, _) => tx.role >= Role.officer.rank())
}

pub fn authors_word_claims(before: State, after: State, tx: Tx) -> Bool {
  after.claims.all_changes(before.claims, (_, old_row, new_row) => {
    now = new_row else return false
    is_author = now.owner == tx.user_id or (is_clerk(tx) and now.owner == desk_owner)
    was = old_row else return is_author
    now.owner == was.owner
      and (is_author or (is_clerk(tx) and inside(now).report == inside(was).report))
  })
}

// A traveler who withdraws their claim gives up its verifications. Owners are read after the
// change, since it may have filed the claim too.
pub fn other_clerks_decide(before: State, after: State, tx: Tx) -> Bool {
  after.verifications.all_changes(before.verifications, (key, _, new_row) => {
    if is_own(after, tx, key.0) { new_row is none } else { is_clerk(tx) }
  })
    and after.ruled_out.all_changes(before.ruled_out, (key, _, _) => {
      is_clerk(tx) and not is_own(after, tx, key.0)
    })
    and after.releases.all_new_values(
      before.releases,
      it => it.claim_number,
      number => { is_clerk(tx) and not is_own(after, tx, number) },
    )
}

fn is_clerk(tx: Tx) -> Bool { tx.role >= Role.clerk.rank() }

fn is_own(db: State, tx: Tx, claim_number: Int) -> Bool {
  db.claims.get(claim_number)?.owner == tx.user_id
}

// ## What one account may save

// Anyone can join, and a claim is never removed. Each of its parts has a size limit in its type,
// so this bounds all that a traveler can store.
pub fn accounts_are_bounded(before: State, after: State) -> Bool {
  after.claims.all_changes(before.claims, (_, old_row, new_row) => {
    now = new_row else return true
    was = old_row
      else return now.owner == desk_owner
        or (inside(now).notes.is_empty() and after.claims.count_by(it => it.owner, now.owner) <= 30)
    traveler_notes(now) <= max(50, traveler_notes(was))
  })
}

fn traveler_notes(stored: Private<Claim>) -> Int {
  inside(stored).notes.count(note => note.clerk_id is none)
}

// ## Logging trays

// By any other clock, a tray could look too early for its owner's claim.
pub fn trays_wait_for_zone(before: State, after: State) -> Bool {
  after.trays.all_changes(before.trays, (_, old_row, _) => {
    old_row is not none or before.airport.time_zone is not none
  })
}

// ## Ruling out

// Anything more would hide a match that nobody has judged.
pub fn rulings_cover_only_matches(before: State, after: State) -> Bool {
  after.ruled_out.all_changes(before.ruled_out, (key, _, new_row) => {
    ruling = new_row else return true
    covered = ruling.covered else return false
    covered.all(look => covered.count(it => it == look) <= accounted_for(before, key, look))
  })
}

// A clerk isn't shown an object that's gone or is someone else's.
pub fn rulings_name_free_objects(before: State, after: State) -> Bool {
  after.ruled_out.all_changes(before.ruled_out, (key, _, new_row) => {
    ruling = new_row else return true
    shown = ruling.shown else return false
    stored = before.trays.get(key.1) else return false
    shown.all(it => {
      before.is_free(key.1, it.object_id)
        and inside(stored).objects
          .any(object => object.id == it.object_id and object.has_look(it.look))
    })
  })
}

fn accounted_for(db: State, key: (Int, Int), look: Look) -> Int {
  claim result == expected.score_in(db, key.0, key.1, look)

  (some(stored_claim), some(stored_tray)) =
    (db.claims.get(key.0), db.trays.get(key.1)) else return 0
  missing = inside(stored_claim).report.lines.filter(it => not db.is_line_satisfied(key.0, it.id))
  free = inside(stored_tray).objects.filter(it => db.is_free(key.1, it.id))
  prove missing == expected.missing_lines(db, key.0)
  prove free == expected.free_objects(db, key.1)
  min(missing.count(it => it.has_look(look)), free.count(it => it.has_look(look)))
}

// ## Verifying

pub fn verifications_are_sound(before: State, after: State) -> Bool {
  after.verifications.all_changes(before.verifications, (key, _, new_row) => {
    object_id = new_row?.object_id else return true
    stored_claim = after.claims.get(key.0) else return false
    stored_tray = after.trays.get(key.1) else return false
    (period, tray) = (inside(stored_claim).report.period, inside(stored_tray))
    tray.found.date.at(tray.found.time) >= period.date.at(period.from)
      and not after.releases.has((key.1, object_id))
      and tray.objects.any(it => it.id == object_id and not it.detail.is_blank())
  })
}

// Anything more would bring a traveler back for something that isn't there.
pub fn verifications_list_only_matches(before: State, after: State) -> Bool {
  after.verifications.all_changes(before.verifications, (key, _, new_row) => {
    matched = new_row?.matched else return true
    matched.all(look => matched.count(it => it == look) <= accounted_for(before, key, look))
  })
}

// This doesn't use the unique index that the mutations ask, so it would notice a slip in that too.
pub fn objects_prove_one_claim(before: State, after: State) -> Bool {
  after.verifications.all_changes(before.verifications, (key, _, new_row) => {
    object_id = new_row?.object_id else return true
    after.verifications.all_with_key(it => it.tray, key.1).keys().all(other => {
      other == key or after.verifications.get(other)?.object_id != object_id
    })
  })
}

pub fn verified_claims_stay(before: State, after: State) -> Bool {
  after.claims.all_changes(before.claims, (number, old_row, new_row) => {
    (some(was), some(now)) = (old_row, new_row) else return true
    not before.is_claim_verified(number) or inside(now).report == inside(was).report
  })
}

pub fn verified_trays_stay(before: State, after: State) -> Bool {
  after.trays.all_changes(before.trays, (number, old_row, new_row) => {
    was = old_row else return true
    if not before.is_tray_verified(number) { return true }
    now = new_row else return false
    inside(now).found == inside(was).found and inside(was).objects.all(object => {
      before.belongs_to(number, object.id) is none or inside(now).objects.has(object)
    })
  })
}

pub fn used_verifications_stay(before: State, after: State) -> Bool {
  after.verifications.all_changes(before.verifications, (key, old_row, _) => {
    old_row is none or not after.has_handed_over(key.0, key.1)
  })
}

// ## Releasing

// An object's release is saved under the object, so a second one would have to replace the first.
pub fn releases_are_final(before: State, after: State) -> Bool {
  after.releases.all_old_rows(before.releases, _ => false)
}

pub fn releases_are_verified(before: State, after: State) -> Bool {
  after.releases.all_changes(before.releases, (key, _, new_row) => {
    number = new_row?.claim_number else return true
    before.verifications.has((number, key.0))
      and (before.verified_for(key.0, key.1) else number) == number
  })
}

// A verification can't be undone once it's been used, so an object that it left at the desk would
// be held for good, even if it turned out to be someone else's.
pub fn verified_objects_go_first(before: State, after: State) -> Bool {
  after.releases.all_changes(before.releases, (key, _, new_row) => {
    number = new_row?.claim_number else return true
    verification = after.verifications.get((number, key.0)) else return false
    after.releases.get((key.0, verification.object_id))?.claim_number == number
  })
}

pub fn releases_are_real(before: State, after: State) -> Bool {
  after.releases.all_changes(before.releases, (key, _, new_row) => {
    release = new_row else return true
    stored_claim = before.claims.get(release.claim_number) else return false
    stored_tray = before.trays.get(key.0) else return false
    (lines, objects) = (inside(stored_claim).report.lines, inside(stored_tray).objects)
    objects.any(it => it.id == key.1 and it.kind == release.kind and it.color == release.color)
      and (release.line_id is none
        or lines.any(it => it.id == release.line_id and it.kind == release.kind))
  })
}

// As in `objects_prove_one_claim`, this doesn't go by the unique index.
pub fn lines_take_one_object(before: State, after: State) -> Bool {
  after.releases.all_changes(before.releases, (key, _, new_row) => {
    release = new_row else return true
    line_id = release.line_id else return true
    has_no_rival(after, key, release.claim_number, line_id)
  })
}

fn has_no_rival(db: State, key: (Int, Int), claim_number: Int, line_id: Int) -> Bool {
  claim result == every other: (Int, Int) {
    other == key
      or not (db.releases.row(other) is some(rival) and rival.satisfies(claim_number, line_id))
  }

  db.releases
    .all_with_key(it => it.claimed_by, claim_number)
    .keys()
    .all(other => { other == key or db.releases.get(other)?.line_id != line_id })
}

// ## Disposing

pub fn clerks_dispose(before: State, after: State, tx: Tx) -> Bool {
  after.disposals.all_changes(before.disposals, (_, _, new_row) => {
    is_clerk(tx) and new_row?.clerk_id == tx.user_id
  })
}

pub fn disposals_are_final(before: State, after: State) -> Bool {
  after.disposals.all_old_rows(before.disposals, _ => false)
}

pub fn objects_leave_once(before: State, after: State) -> Bool {
  after.disposals.all_changes(
    before.disposals,
    (key, _, _) => after.belongs_to(key.0, key.1) is none,
  )
    and after.releases.all_changes(before.releases, (key, _, _) => not after.disposals.has(key))
    and after.verifications.all_changes(before.verifications, (key, _, new_row) => {
      object_id = new_row?.object_id else return true
      not after.disposals.has((key.1, object_id))
    })
}

pub fn disposals_are_allowed(before: State, after: State) -> Bool {
  after.disposals.all_changes(before.disposals, (key, _, new_row) => {
    disposal = new_row else return true
    stored = before.trays.get(key.0) else return false
    tray = inside(stored)
    days_between = Int(disposal.at.date.day_number()) - tray.found.date.day_number() - 1
    tray.objects.any(object => {
      object.id == key.1
        and (disposal.destination is :police
          or (days_between >= before.airport.holding_days and object.kind is not :document))
    })
  })
}

// A disposal's record doesn't say what the object was, or when it was found.
pub fn disposed_objects_stay(before: State, after: State) -> Bool {
  after.trays.all_changes(before.trays, (number, old_row, new_row) => {
    was = old_row else return true
    if not after.has_disposals(number) { return true }
    now = new_row else return false
    inside(now).found == inside(was).found and inside(was).objects.all(object => {
      not after.disposals.has((number, object.id)) or inside(now).objects.has(object)
    })
  })
}

// ## Claims that have ended

// This tests both sides of the change, so it can't end or reopen a claim and also give it
// something.
pub fn ended_claims_get_nothing(before: State, after: State) -> Bool {
  after.verifications.all_changes(before.verifications, (key, _, new_row) => {
    new_row is none or not (has_ended(before, key.0) or has_ended(after, key.0))
  })
    and after.releases.all_new_values(
      before.releases,
      it => it.claim_number,
      number => { not (has_ended(before, number) or has_ended(after, number)) },
    )
}

// Otherwise an object would wait for someone who isn't coming, and its owner couldn't have it.
pub fn ended_claims_hold_nothing(before: State, after: State) -> Bool {
  after.claims.all_changes(before.claims, (number, _, _) => {
    has_ended(before, number)
      or not has_ended(after, number)
      or after.verifications.keys_in(:under(number)).all(key => after.has_handed_over(key.0, key.1))
  })
}

fn has_ended(db: State, claim_number: Int) -> Bool {
  db.claims.get(claim_number) is some(stored) and inside(stored).status is :closed | :withdrawn
}

// The rules answer nobody, so they may look inside any row. A claim in main.stet keeps exports from
// using them to do so.
fn inside<T>(stored: Private<T>) -> read T {
  from stored

  stored.read(private_rows.read_as(stored.owner)) else panic("it's read as its owner")
}
