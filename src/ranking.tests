import ./helpers { clock_time, numbered, report, thing }
import ./samples { black_phone, brown_belt, red_hat }

fn tray(number: Int, found: Str, objects: [Thing], lane: Int = 1) -> Candidate {
  Candidate { number, found: clock_time(found).reading(), lane, objects: numbered(objects) }
}

// The traveler went through lane 1 between 08:00 and 08:30, and lost a phone, a belt and a hat.
fn ranked(trays: [Candidate]) -> List<Int> {
  reported = report("08:00", "08:30", [black_phone, brown_belt, red_hat])
  rank(Search { period: reported.period, lane: 1, lines: reported.lines }, trays)
    .map(it => it.number)
}

test "the range includes its first minute, and has no last day" {
  expect ranked([]).is_empty()
  expect ranked([tray(1, each("07:59", "2027-02-28 08:15"), [black_phone, brown_belt, red_hat])])
    .is_empty()
  expect ranked([tray(1, each("08:00", "2027-03-02 07:00", "9999-12-31 23:59"), [brown_belt])])
    == [1]
}

test "accounting for more lines beats a better time, a better lane and a fuller tray" {
  fuller = tray(1, "08:10", [black_phone, black_phone, black_phone, thing(:keys, :gold)])
  expect ranked([fuller, tray(2, "2027-03-09 12:00", [brown_belt, red_hat], lane: 9)]) == [2, 1]
}

test "a tie goes to the usual delay, then to other colors, then to the lane, then to the earlier" {
  near = thing(:hat, :pink)
  trays = [
    tray(1, "09:31", [brown_belt, near]),
    tray(2, "08:05", [brown_belt], lane: 2),
    tray(3, "08:20", [brown_belt]),
    tray(4, "08:10", [brown_belt]),
    tray(5, "09:30", [brown_belt, near], lane: 2),
  ]

  expect ranked(trays) == [5, 4, 3, 2, 1]
}

test "the right kind in another color is suggested last, and only if the time fits" {
  near = thing(:phone, :gray)
  trays = [tray(1, "08:10", [near]), tray(2, "12:00", [near]), tray(3, "12:00", [red_hat])]
  expect ranked(trays) == [3, 1]
  expect ranked([tray(1, "08:10", [thing(:keys, :black)])]).is_empty()
}
