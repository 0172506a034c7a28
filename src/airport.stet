// The airport's name, its clock, where its desk is, and how long it keeps things.
import calls { Edit }
import tzdata
import server/backend { Now, Staff, User }
import ../share/checkpoint { ClockTime, HoldingDays }
import ./access
import ./state { Message, Name, State }

pub data Airport { name: Name, time_zone: Text?, directions: Message, holding_days: HoldingDays }

fn shown(saved: state.Airport) -> Airport {
  state.Airport { name, time_zone, directions, holding_days } = saved
  Airport { name, time_zone, directions, holding_days }
}

// Claims can be filed before a zone is chosen, and go by UTC until then.
pub fn clock(db: State, now: Moment) -> ClockTime {
  zone = tzdata.load(db.airport.time_zone else "UTC") else panic("only a known zone is saved")
  local = zone.to_local(now)
  ClockTime.to_the_minute(local.date, local.time)
}

pub fn check_not_future(db: State, entered: ClockTime, now: Moment) {
  current = clock(db, now)
  if entered.reading() > current.reading() {
    fail calls.invalid("That time hasn't come yet at the airport, where it's {current.text()}.")
  }
}

// A tray that was stamped by another clock could look too early for its owner's claim.
pub fn check_set_up(db: State) {
  if db.airport.time_zone is none {
    fail calls.invalid("An admin must set up the airport before a tray can be logged.")
  }
}

export query about(_user: User, db: State) -> Airport { shown(db.airport) }

export query is_set_up(_user: User, db: State) -> Bool { db.airport.time_zone is not none }

export query time_now(_user: User, now: Now, db: State) -> ClockTime { clock(db, now) }

export query time_zones(_staff: Staff) -> List<Text> { tzdata.names() }

export mutation set_up(staff: Staff, edit db: State, change: Edit<Airport>) -> Airport {
  access.check_admin(staff)
  Airport { name, time_zone, directions, holding_days } = change.over(shown(db.airport))
  is_known = time_zone is some(chosen) and tzdata.load(chosen) is not none
  if not is_known { fail calls.invalid("Choose a time zone from the list.") }

  db.airport = state.Airport { name, time_zone, directions, holding_days }
  shown(db.airport)
}
