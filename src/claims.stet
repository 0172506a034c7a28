// A traveler's own claims. Nothing here reads a tray, so no answer or refusal can tell of one.
// secrecy.stet proves that of each export, so add a new one there too.
import calls { Edit, Seen }
import server/backend { Now, Tx, User }
import ../share/reports { Report }
import ../share/stages { Stage }
import ../share/things { Look }
import ./access
import ./account
import ./conversation { Said }
import ./expected
import ./progress
import ./receipts { Returned }
import ./state { Claim, Name, State }
import ./waiting

// This limits how many guesses one account can have waiting.
const max_open_claims = 3

// A claim is never removed, so this keeps one account from filling the server.
const max_claims = 30

pub data OwnClaim {
  key number: Int,
  report: Report,
  stage: Stage,
  waiting: List<Look>,
  returned: List<Returned>,
  messages: List<Said>,
}

pub fn shown(db: State, number: Int, saved: Claim) -> OwnClaim {
  OwnClaim {
    number,
    report: saved.report,
    stage: progress.stage(db, number, saved),
    waiting: waiting.for_claim(db, number, saved),
    returned: receipts.for_claim(db, number),
    messages: conversation.shown(db, saved),
  }
}

// Gives the newest first.
export query mine(user: User, db: State) -> List<OwnClaim> {
  // It has just their own claims, and shows each as `one` does.
  claim succeeds and result.map(it => it.number) == own_numbers(db, user)
  claim succeeds and every it in result {
    expected.saved_claim(db, it.number) is some(saved)
      and shown(db, it.number, saved) returns _
      and identical(shown(db, it.number, saved), it)
  }

  own_numbers(db, user).map(number => shown(db, number, access.own_claim(db, user, number)))
}

pub fn own_numbers(db: State, user: User) -> List<Int> {
  claim every number: Int {
    result.has(number) == (db.claims.row(number)?.owner == user.id)
  }

  claim result.strictly_sorted((a, b) => a > b)

  db.claims.all_with_key(it => it.owner, user.id).reversed().keys()
}

pub fn open_numbers(db: State, user: User) -> List<Int> {
  claim every number: Int {
    result.has(number) == (db.claims.row(number)?.owner == user.id and expected.is_open(db, number))
  }

  claim result.strictly_sorted((a, b) => a < b)

  db.claims.all_with_key(it => it.open_by_owner, user.id).keys()
}

export query one(user: User, db: State, number: Int) -> OwnClaim {
  claim if succeeds {
    waiting.lists_just_what_is_waiting(db, number, result.waiting)
  }

  shown(db, number, access.own_claim(db, user, number))
}

// Returns the claim's number.
export mutation file(user: User, now: Now, edit db: State, edit tx: Tx, report: Report) -> Int {
  access.check_traveler(user)
  access.check_own_change(user, tx)
  if db.claims.count_by(it => it.owner, tx.user_id) >= max_claims {
    fail calls.invalid("An account can file {max_claims} claims. Ask the desk to take this one.")
  }

  if open_numbers(db, user).size >= max_open_claims {
    fail calls.invalid(
      "You already have {max_open_claims} open claims. Add to one of those, or withdraw one."
    )
  }

  name = Name.of(account.name_of(db, user.id)) else panic("joining saves a name")
  email = tx.members.get(user.id)?.name else ""
  progress.begin(edit db, now, tx.user_id, name, email, report)
}

export mutation correct(
  user: User,
  now: Now,
  edit db: State,
  number: Int,
  change: Edit<Report>,
) -> Report {
  saved = access.own_claim(db, user, number)
  access.check_traveler(user)
  report = change.over(saved.report)
  progress.reword(edit db, now, number, saved, report)
  report
}

export mutation withdraw(user: User, edit db: State, number: Int, seen: Seen<Stage>) {
  saved = access.own_claim(db, user, number)
  seen.check_unchanged(progress.stage(db, number, saved))
  progress.end(edit db, number, saved, :withdrawn)
}
