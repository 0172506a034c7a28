// What a traveler says in a claim.
import time
import ./checkpoint { ClockTime, Lane }
import ./things { Things }

// Roughly when they passed through, by the airport's clock.
pub data Period { date: time.Date, from: time.TimeOfDay, until: time.TimeOfDay }
  where from <= until,
    "The latest time can't be before the earliest. Around midnight, use 11:59 PM."

pub fn Period.start(self) -> ClockTime { ClockTime { date: @date, time: @from } }
pub fn Period.end(self) -> ClockTime { ClockTime { date: @date, time: @until } }

// `lane` is none if they don't remember.
pub data Report { period: Period, lane: Lane? = none, lines: Things }

// How a traveler showed that an object is theirs.
pub table Method | label: Str {
  described      | "They described its detail"
  unlocked       | "They unlocked or opened it"
  named          | "It has their name, and they showed ID"
  photo          | "They showed a photo or a receipt"
}
