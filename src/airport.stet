// The airport's name, its clock, and where its desk is.
import calls { Edit }
import tzdata
import server/backend { Now, Staff, User }
import ../share/checkpoint { ClockTime }
import ./access
import ./state { Message, Name, State }

pub data Airport { name: Name, time_zone: Text, directions: Message }

fn shown(saved: state.Airport) -> Airport {
  Airport { name: saved.name, time_zone: saved.time_zone, directions: saved.directions }
}

pub fn clock(db: State, now: Moment) -> ClockTime {
  zone = tzdata.load(db.airport.time_zone) else panic("only a known zone is saved")
  local = zone.to_local(now)
  ClockTime.to_the_minute(local.date, local.time)
}

pub fn check_not_future(db: State, entered: ClockTime, now: Moment) {
  current = clock(db, now)
  if entered.reading() > current.reading() {
    fail calls.invalid("That time hasn't come yet at the airport, where it's {current.text()}.")
  }
}

export query about(_user: User, db: State) -> Airport { shown(db.airport) }

// Until it is, trays are stamped in UTC, which can hide them from claims that give local times.
export query is_set_up(_user: User, db: State) -> Bool { db.airport != state.Airport {} }

export query time_now(_user: User, now: Now, db: State) -> ClockTime { clock(db, now) }

export query time_zones(_staff: Staff) -> List<Text> { tzdata.names() }

export mutation set_up(staff: Staff, edit db: State, change: Edit<Airport>) -> Airport {
  access.check_admin(staff)
  Airport { name, time_zone, directions } = change.over(shown(db.airport))
  if tzdata.load(time_zone) is none { fail calls.invalid("Choose a time zone from the list.") }

  db.airport = state.Airport { name, time_zone, directions }
  shown(db.airport)
}
