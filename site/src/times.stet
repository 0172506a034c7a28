// Times as the reader writes them. They're all by the airport's clock.
import locale
import ../../share/checkpoint { ClockTime }

// As in "Mar 1, 2027, 8:30 AM".
pub fn full(at: ClockTime) -> Text { "{locale.date(at.date)}, {locale.time(at.time)}" }
