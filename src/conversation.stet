// Messages between a traveler and the desk, as when a clerk needs a better description.
import calls
import server/backend { Now, Staff, Tx, User }
import ../share/checkpoint { ClockTime }
import ./access
import ./account
import ./airport
import ./notices
import ./progress
import ./state { Claim, Message, Note, State }

pub type MessageText = Message

// Each side has its own limit, so that a traveler can't use up the desk's.
const max_messages = 50

pub data Said { author: Text, is_from_desk: Bool, text: Text, at: ClockTime }

pub fn shown(db: State, saved: Claim) -> List<Said> {
  saved.notes.map(note => Said {
    author: if note.clerk_id is some(id) { account.name_of(db, id) } else { saved.traveler },
    is_from_desk: note.clerk_id is not none,
    text: note.text,
    at: note.at,
  })
}

export mutation write_to_desk(
  user: User,
  now: Now,
  edit db: State,
  number: Int,
  text: MessageText,
) {
  saved = access.own_claim(db, user, number)
  access.check_traveler(user)
  add(edit db, number, saved, Note { clerk_id: none, text, at: airport.clock(db, now) })
}

export mutation write_to_traveler(
  staff: Staff,
  now: Now,
  edit db: State,
  edit tx: Tx,
  number: Int,
  text: MessageText,
) {
  saved = access.claim_to_decide(db, tx, number)
  if access.is_walk_in(db, number) {
    fail calls.invalid("This traveler has no account, so they wouldn't see a message.")
  }

  add(edit db, number, saved, Note { clerk_id: staff.id, text, at: airport.clock(db, now) })
  notices.line_up(edit db, edit tx, number, :message)
}

fn add(edit db: State, number: Int, take saved: Claim, take note: Note) {
  progress.check_open(number, saved)
  if saved.notes.count(it => (it.clerk_id is none) == (note.clerk_id is none)) >= max_messages {
    fail calls.invalid("This claim has no room for more messages.")
  }

  saved.notes.push(note)
  db.save_claim(number, saved)
}
