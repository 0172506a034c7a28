// Places and times at the checkpoint.
import time

pub type Lane = Int where 1 <= it <= 99, "Enter a lane from 1 to 99."

// How long things are kept.
pub type HoldingDays = Int where 1 <= it <= 365, "Enter from 1 to 365 days."

// What the airport's clock showed. A traveler may be filing from the other side of the world, so no
// time is ever converted to the reader's zone.
pub data ClockTime { date: time.Date, time: time.TimeOfDay }

// A value to compare and subtract. It's the real instant only if the airport is on UTC.
pub fn ClockTime.reading(self) -> Moment { @date.at(@time) }

// People enter times to the minute, so the seconds are dropped.
pub fn ClockTime.to_the_minute(date: time.Date, exact: time.TimeOfDay) -> ClockTime {
  ClockTime { date, time: time.TimeOfDay { ..exact, second: 0, ms: 0 } }
}

// For the server's messages. The page writes times in the reader's own way.
pub fn ClockTime.text(self) -> Text {
  "{@time.hour.zero_pad(2)}:{@time.minute.zero_pad(2)} on {@date}"
}
