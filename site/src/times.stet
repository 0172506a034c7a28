// Times as the reader writes them. They're all by the airport's clock.
import locale
import ../../share/checkpoint { ClockTime }
import ../../share/reports { Period, Report }

// As in "Mar 1, 2027, 8:30 AM".
pub fn full(at: ClockTime) -> Text { "{locale.date(at.date)}, {locale.time(at.time)}" }

// As in "Mar 1, 2027, 8:30 AM to 9:00 AM".
pub fn period(range: Period) -> Text { "{full(range.start())} to {locale.time(range.until)}" }

// When the traveler passed through, and in which lane if they remember.
pub fn passage(report: Report) -> Text {
  if report.lane is some(lane) {
    "{period(report.period)}, lane {lane}"
  } else {
    period(report.period)
  }
}
