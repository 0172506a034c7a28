// What the server saves. Rows are held in memory, and each change is synced to a log on disk before
// the reply is sent. rules.stet has what every change has to obey.
import time
import server/members
import server/private_rows { Private }
import server/saved_state
import server/store
import ../share/checkpoint { ClockTime, HoldingDays, Lane }
import ../share/destinations { Destination, Reference }
import ../share/reports { Method, Report }
import ../share/ruling_scope { Sighting }
import ../share/things { Color, Kind, Look, Thing, Things }
import ./expected
import ./notices { News }
import ./roles { Role }
import ./rules

// A form shows the message that follows each `where`.
pub type Name = Text
  where not it.is_blank() and it.char_count() <= 100, "Enter a name of up to 100 characters."

pub type Message = Text
  where not it.is_blank() and it.char_count() <= 1_000, "Write up to 1,000 characters."

pub data Airport {
  name: Name = "Security checkpoint",
  time_zone: Text? = none,  // until an admin has chosen one
  directions: Message = "Come to the lost property desk at the security checkpoint.",
  holding_days: HoldingDays = 30,
}

pub Airport is store.Row {
  version = 2

  // An airport counted as set up once anything in it had been changed.
  fn upgrade(take old: AirportV1) -> Airport {
    time_zone: Text? = if old == AirportV1 {} { none } else { old.time_zone }
    Airport { name: old.name, time_zone, directions: old.directions }
  }
}

// The day that a tray was found isn't one of the whole days that it's kept.
pub fn Airport.is_due(self, found: time.Date, today: time.Date) -> Bool {
  Int(today.day_number()) - found.day_number() > @holding_days
}

data AirportV1 {
  name: Name = "Security checkpoint",
  time_zone: Text = "UTC",
  directions: Message = "Come to the lost property desk at the security checkpoint.",
}

pub AirportV1 is store.Row

pub type Shelf = Text where it.char_count() <= 40, "Keep the shelf to 40 characters."

// The owner of the private rows that belong to no traveler. It can't be an account's id.
pub const desk_owner = "the desk"

pub data Tray {
  lane: Lane,
  found: ClockTime,
  shelf: Shelf,  // where it's being kept
  objects: Things,
  officer_id: Text,  // who logged it
}

pub data TrayIndexes { found: store.Index<Moment> }

pub TrayIndexes is store.Indexes<Int, Private<Tray>> {
  fn add_keys(edit self, _number: Int, stored: Private<Tray>) {
    @found.add(stored.read_for_index(@found).found.reading())
  }
}

// A claim is completed once all of its lines are satisfied. A clerk closes one, and its traveler
// withdraws it.
pub type Status = open | completed | closed | withdrawn

// A message on a claim. With no clerk, it's from the traveler.
pub data Note { clerk_id: Text?, text: Message, at: ClockTime }

pub data Claim {
  traveler: Name,
  contact: Text,
  report: Report,
  filed: ClockTime,
  status: Status = :open,
  notes: List<Note> = [],
  corrections: Int = 0,  // A clerk is shown this, since many corrections look like guessing.
}

pub data ClaimIndexes { owner: store.Index<Text>, open_by_owner: store.Index<Text> }

pub ClaimIndexes is store.Indexes<Int, Private<Claim>> {
  fn add_keys(edit self, _number: Int, stored: Private<Claim>) {
    @owner.add(stored.owner)
    if stored.read_for_index(@open_by_owner).status is :open { @open_by_owner.add(stored.owner) }
  }
}

// A clerk's finding that one object in a tray belongs to a claim's traveler. A family may have
// shared a tray, so it can be verified for several claims, each by a different object.
pub data Verification {
  object_id: Int,
  method: Method,
  clerk_id: Text,
  at: ClockTime,

  // What the tray then accounted for, which an earlier release didn't save. The traveler is told
  // from this copy, so that they can't tell what happens to the tray afterward.
  matched: List<Look> = [],
}

pub data VerificationIndexes { tray: store.Index<Int>, object: store.Index<(Int, Int)> }

pub VerificationIndexes is store.Indexes<(Int, Int), Verification> {
  fn add_keys(edit self, key: (Int, Int), verification: Verification) {
    @tray.add(key.1)
    @object.add_unique((key.1, verification.object_id))
  }
}

// A clerk's finding that a tray isn't a traveler's. See rulings.stet.
pub data Ruling {
  clerk_id: Text,

  // What the tray then accounted for. The oldest rulings were saved without that, and stand until
  // they're restored.
  covered: List<Look>?,

  // The free objects that were like a missing thing. A ruling from before these were saved has
  // none, and goes by `covered` alone.
  shown: List<Sighting>? = none,
}

pub Ruling is store.Row {
  version = 2
  fn upgrade(take clerk_id: Text) -> Ruling { Ruling { clerk_id, covered: none } }
}

// An object that went back to a traveler. Its kind and color are copied, so that their receipt
// needs nothing from the tray.
pub data Release {
  claim_number: Int,
  line_id: Int?,  // It's none for a companion.
  kind: Kind,
  color: Color,
  clerk_id: Text,
  at: ClockTime,
}

pub spec fn Release.satisfies(self, claim_number: Int, line_id: Int) -> Bool {
  @claim_number == claim_number and @line_id == line_id
}

pub data ReleaseIndexes {
  claimed_by: store.Index<Int>,
  claim_and_tray: store.Index<(Int, Int)>,
  line: store.Index<(Int, Int)>,
}

pub ReleaseIndexes is store.Indexes<(Int, Int), Release> {
  fn add_keys(edit self, key: (Int, Int), release: Release) {
    @claimed_by.add(release.claim_number)
    @claim_and_tray.add((release.claim_number, key.0))
    if release.line_id is some(line_id) { @line.add_unique((release.claim_number, line_id)) }
  }
}

// An object that left the desk unclaimed. It stays in its tray's record, which says what it was.
pub data Disposal { destination: Destination, reference: Reference, clerk_id: Text, at: ClockTime }

pub type State {
  pub airport: Airport = Airport {},

  // By user id. Show these to others, and not email addresses.
  pub names: store.Table<Text, Name> = store.Table(),

  // By the number on its tag.
  pub trays: store.Table<Int, Private<Tray>, store.InMemory, TrayIndexes> = store.Table(),
  pub last_tray_number: Int = 0,
  pub claims: store.Table<Int, Private<Claim>, store.InMemory, ClaimIndexes> = store.Table(),

  // Claims start at 1001, so that at first nobody mixes up their numbers with those of trays.
  pub last_claim_number: Int = 1000,

  // By claim and tray.
  pub verifications: store.Table<(Int, Int), Verification, store.InMemory, VerificationIndexes> =
    store.Table(),

  // By claim and tray. A ruling is kept while its tray is back, so ask `rulings.is_ruled_out`.
  pub ruled_out: store.Table<(Int, Int), Ruling> = store.Table(),

  // By tray and object, so an object has at most one.
  pub releases: store.Table<(Int, Int), Release, store.InMemory, ReleaseIndexes> = store.Table(),

  // By tray and object too.
  pub disposals: store.Table<(Int, Int), Disposal> = store.Table(),

  // By claim, what's to be mailed once an earlier mail has gone. The oldest is first, and a claim
  // with none has no row.
  pub held_news: store.Table<Int, List<News>> = store.Table(),
}

pub State is store.Tables

// What has become of an object. A verified one is still on the shelf, and has its claim's number.
pub type Fate = free | verified(Int) | returned(Release) | disposed(Disposal)

pub fn State.fate_of(self, tray_number: Int, object_id: Int) -> Fate {
  claim (result is :free) == expected.is_free(self, tray_number, object_id)

  // A verification stays after its object is returned, so the return has to be looked for first.
  if @releases.get((tray_number, object_id)) is some(release) { return :returned(release) }
  if @disposals.get((tray_number, object_id)) is some(disposal) { return :disposed(disposal) }
  if @verified_for(tray_number, object_id) is some(number) { :verified(number) } else { :free }
}

// The number of the claim that an object was verified for.
pub fn State.verified_for(self, tray_number: Int, object_id: Int) -> Int? {
  (key, _) = try @verifications.find(it => it.object, (tray_number, object_id))
  key.0
}

// The number of the claim that an object was released to, or else verified for.
pub fn State.belongs_to(self, tray_number: Int, object_id: Int) -> Int? {
  if @releases.get((tray_number, object_id)) is some(release) { return release.claim_number }
  @verified_for(tray_number, object_id)
}

pub fn State.is_free(self, tray_number: Int, object_id: Int) -> Bool {
  claim result == expected.is_free(self, tray_number, object_id)

  @belongs_to(tray_number, object_id) is none and not @disposals.has((tray_number, object_id))
}

// Whether an object has been returned or disposed of.
pub fn State.is_gone(self, tray_number: Int, object_id: Int) -> Bool {
  claim result != expected.is_here(self, tray_number, object_id)

  @releases.has((tray_number, object_id)) or @disposals.has((tray_number, object_id))
}

// What's still on the shelf. That includes an object that's verified and waiting to be collected.
pub fn State.left_in(self, number: Int, tray: Tray) -> List<Thing> {
  tray.objects.filter(object => not @is_gone(number, object.id))
}

pub fn State.is_line_satisfied(self, claim_number: Int, line_id: Int) -> Bool {
  claim result == any key: (Int, Int) {
    @releases.row(key) is some(release) and release.satisfies(claim_number, line_id)
  }

  @releases.count_by(it => it.line, (claim_number, line_id)) > 0
}

// Whether anything in a tray has gone to a claim.
pub fn State.has_handed_over(self, claim_number: Int, tray_number: Int) -> Bool {
  claim result == expected.has_had_any(self, claim_number, tray_number)

  @releases.count_by(it => it.claim_and_tray, (claim_number, tray_number)) > 0
}

pub fn State.is_tray_verified(self, number: Int) -> Bool {
  @verifications.count_by(it => it.tray, number) > 0
}

pub fn State.has_disposals(self, number: Int) -> Bool { @disposals.count_under(number) > 0 }

pub fn State.is_claim_verified(self, number: Int) -> Bool {
  claim result == expected.has_verified_tray(self, number)

  @verifications.count_under(number) > 0
}

// Replaces a claim, which keeps its owner.
pub fn State.save_claim(edit self, number: Int, take changed: Claim) {
  stored = @claims.get(number) else panic("it was just read")
  @claims.put(number, Private(stored.owner, changed))
}

pub const database = saved_state.Database<State>.new()

// Users sign in with an email address that they've shown is theirs. Their session is in a cookie.
pub const store_options: saved_state.Options = saved_state.Options {
  members: members.Options {
    token_transport: :cookie,
    names: :confirmed_emails,
    top_role: Role.admin.rank(),  // so that an admin who leaves can be removed by another
  },
}

pub State is saved_state.Stored {
  keeps_members = true
  keeps_jobs = true
  staff_role = Role.officer.rank()  // The lowest rank for an export that takes `Staff`.

  // This runs after every change, whichever mutation, job or sign-up made it. If a rule is broken,
  // nothing is saved.
  fn rules(before: State, after: State, edit tx: saved_state.Tx) {
    // A new table won't compile until it's listed here. Give it a rule.
    State {
      airport: _,
      names: _,
      trays: _,
      last_tray_number: _,
      claims: _,
      last_claim_number: _,
      verifications: _,
      ruled_out: _,
      releases: _,
      disposals: _,
      held_news: _,
    } = after

    admin_sets_up = tx.keeps_rule(
      "only an admin sets up the airport, or sets someone else's name",
      rules.admin_sets_up(before, after, tx),
    )
    proved require admin_sets_up

    staff_log_trays =
      tx.keeps_rule("only staff can log or change a tray", rules.staff_log_trays(before, after, tx))
    proved require staff_log_trays

    trays_wait_for_zone = tx.keeps_rule(
      "no tray is logged until the time zone has been chosen",
      rules.trays_wait_for_zone(before, after),
    )
    proved require trays_wait_for_zone

    authors_word_claims = tx.keeps_rule(
      "only its author words a claim, and only they or a clerk change it",
      rules.authors_word_claims(before, after, tx),
    )
    proved require authors_word_claims

    other_clerks_decide = tx.keeps_rule(
      "only a clerk verifies or releases, and never for their own claim",
      rules.other_clerks_decide(before, after, tx),
    )
    proved require other_clerks_decide

    accounts_are_bounded = tx.keeps_rule(
      "an account has up to 30 claims, and writes up to 50 messages on each",
      rules.accounts_are_bounded(before, after),
    )
    proved require accounts_are_bounded

    rulings_cover_only_matches = tx.keeps_rule(
      "a ruling covers only what its tray accounts for",
      rules.rulings_cover_only_matches(before, after),
    )
    proved require rulings_cover_only_matches

    rulings_name_free_objects = tx.keeps_rule(
      "a ruling names the objects that it hides, and they're free",
      rules.rulings_name_free_objects(before, after),
    )
    proved require rulings_name_free_objects

    verifications_are_sound = tx.keeps_rule(
      "a verified object is distinctive, is still here, and wasn't found too early",
      rules.verifications_are_sound(before, after),
    )
    proved require verifications_are_sound

    verifications_list_only_matches = tx.keeps_rule(
      "a verification lists only what its tray accounts for",
      rules.verifications_list_only_matches(before, after),
    )
    proved require verifications_list_only_matches

    objects_prove_one_claim = tx.keeps_rule(
      "an object is verified for only one claim",
      rules.objects_prove_one_claim(before, after),
    )
    proved require objects_prove_one_claim

    verified_claims_stay =
      tx.keeps_rule("a verified claim isn't reworded", rules.verified_claims_stay(before, after))
    proved require verified_claims_stay

    verified_trays_stay = tx.keeps_rule(
      "a verified tray keeps its time, and the objects that have an owner",
      rules.verified_trays_stay(before, after),
    )
    proved require verified_trays_stay

    used_verifications_stay = tx.keeps_rule(
      "a verification stays once something has been released by it",
      rules.used_verifications_stay(before, after),
    )
    proved require used_verifications_stay

    releases_are_final =
      tx.keeps_rule("no object is released to two claims", rules.releases_are_final(before, after))
    proved require releases_are_final

    releases_are_verified = tx.keeps_rule(
      "a release is from a verified tray, and not of another's verified object",
      rules.releases_are_verified(before, after),
    )
    proved require releases_are_verified

    verified_objects_go_first = tx.keeps_rule(
      "nothing is returned ahead of the object that it was verified by",
      rules.verified_objects_go_first(before, after),
    )
    proved require verified_objects_go_first

    releases_are_real = tx.keeps_rule(
      "a release is of an object in the tray, for a line of its kind or none",
      rules.releases_are_real(before, after),
    )
    proved require releases_are_real

    lines_take_one_object = tx.keeps_rule(
      "one line is satisfied by only one object",
      rules.lines_take_one_object(before, after),
    )
    proved require lines_take_one_object

    ended_claims_get_nothing = tx.keeps_rule(
      "nothing is verified for or released to a claim that's closed or withdrawn",
      rules.ended_claims_get_nothing(before, after),
    )
    proved require ended_claims_get_nothing

    ended_claims_hold_nothing = tx.keeps_rule(
      "ending a claim frees each tray that nothing was collected from",
      rules.ended_claims_hold_nothing(before, after),
    )
    proved require ended_claims_hold_nothing

    clerks_dispose = tx.keeps_rule(
      "only a clerk disposes of things, and in their own name",
      rules.clerks_dispose(before, after, tx),
    )
    proved require clerks_dispose

    disposals_are_final = tx.keeps_rule(
      "the record of a disposal never changes",
      rules.disposals_are_final(before, after),
    )
    proved require disposals_are_final

    objects_leave_once = tx.keeps_rule(
      "no object is both disposed of, and verified or returned",
      rules.objects_leave_once(before, after),
    )
    proved require objects_leave_once

    disposals_are_allowed = tx.keeps_rule(
      "a disposal is of an object in the tray, and to the police if it's an ID or isn't due",
      rules.disposals_are_allowed(before, after),
    )
    proved require disposals_are_allowed

    disposed_objects_stay = tx.keeps_rule(
      "a tray keeps its time, and the objects that have been disposed of",
      rules.disposed_objects_stay(before, after),
    )
    proved require disposed_objects_stay

    // Nothing is disposed of while an open claim wants its tray. This one is only proved, since
    // testing it would go through all the open claims again for each object.
    if not tx.skips_proof {
      proved require every key: (Int, Int) {
        if before.disposals.row(key) is none and after.disposals.row(key) is not none {
          expected.is_unwanted(before, key.0)
        }
      }
    }
  }
}
