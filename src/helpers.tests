// What the scenes share. A scene starts on Monday 2027-03-01, just after 09:00 UTC.
import calls { Edit, ExportCall, Seen }
import test_tabs { BrowserTab, css }
import time
import server/scenarios { move_clock, TestClient }
import ../share/checkpoint { ClockTime, Lane }
import ../share/destinations { Destination, Dispatch, Reference }
import ../share/reports { Period, Report }
import ../share/ruling_scope { RulingScope }
import ../share/things { Color, Detail, Kind, Thing, Things }
import ./account { signed_in }
import ./airport { Airport }
import ./disposing { Lot }
import ./handover { Pick }
import ./people { invited }
import ./review
import ./roles { Role }
import ./state { Name }
import ./trays { TrayDetails }
import ./claims
import ./verifying { Evidence }

// ## People and the airport

pub fn hired(login: Str, role: Role, full_name: Name? = none) -> TestClient {
  invited(login, role, full_name).0
}

pub fn change_airport(change: fn(edit Airport)) {
  admin = signed_in("admin")
  saved = admin.send(Server.airport.about())
  var changed = copy saved
  change(edit changed)
  _ = admin.send(Server.airport.set_up(Edit.of(saved, changed)))
}

// ## Time

// Reads "08:30", on the day that the scene starts, or "2027-02-28 08:30".
pub fn clock_time(text: Str) -> ClockTime {
  (date, of_day) = if text.cut(' ') is (day, some(rest)) {
    (day, rest)
  } else {
    ("2027-03-01", text)
  }

  ClockTime {
    date: time.Date.parse(date) else panic("that's not a date"),
    time: time.TimeOfDay.parse(of_day) else panic("that's not a time"),
  }
}

// Sets the airport's clock forward. Anyone who had signed in may have to do so again.
pub fn skip_to(text: Str) {
  current = signed_in("admin").send(Server.airport.time_now())
  move_clock(clock_time(text).reading() - current.reading())
}

// Nothing can be logged or claimed for a time that hasn't come, and many scenes are about 10:00.
pub fn clerk_at_noon(full_name: Name? = none) -> TestClient {
  skip_to("12:00")
  hired("cy", :clerk, full_name)
}

// By then, the trays that were found on March 1 are due.
pub fn clerk_in_april() -> TestClient {
  skip_to("2027-04-01 09:00")
  hired("cy", :clerk)
}

// ## Trays and claims

pub fn thing(kind: Kind, color: Color, detail: Detail = "") -> Thing {
  Thing { id: 0, kind, color, detail }
}

// Gives the things the ids 1, 2, 3 and so on.
pub fn numbered(things: [Thing]) -> Things {
  Things.of(List.filled_by(things.size, i => Thing { ..things[i], id: i + 1 }))
    else panic("there are too few or too many")
}

pub fn log_tray(officer: TestClient, found: Str, objects: [Thing], lane: Lane = 1) -> Int {
  details = TrayDetails { lane, found: clock_time(found), objects: numbered(objects) }
  officer.send(Server.trays.log(details))
}

// Replaces a tray's objects, which are given the ids 1, 2, 3 and so on.
pub fn refill_tray(staff: TestClient, tray: Int, objects: [Thing]) {
  was = staff.send(Server.trays.one(tray)).details
  _ = staff.send(Server.trays.correct(tray, Edit.of(was, TrayDetails {
    ..was,
    objects: numbered(objects),
  })))
}

pub fn report(from: Str, until: Str, lines: [Thing], lane: Lane? = none) -> Report {
  start = clock_time(from)
  period = Period { date: start.date, from: start.time, until: clock_time(until).time }
  Report { period, lane, lines: numbered(lines) }
}

pub fn file_claim(traveler: TestClient, from: Str, until: Str, lines: [Thing]) -> Int {
  traveler.send(Server.claims.file(report(from, until, lines)))
}

// Files a claim for around 10:00 on March 1.
pub fn claim_for(traveler: TestClient, lines: [Thing]) -> Int {
  file_claim(traveler, "09:50", "10:10", lines)
}

// ## A clerk's decisions

// The call that verifies an object, with the claim and the tray as `clerk` sees them now.
pub fn verify_call(
  clerk: TestClient,
  claim_number: Int,
  tray: Int,
  object_id: Int,
) -> ExportCall<()> {
  evidence = Evidence {
    report: clerk.send(Server.review.one(claim_number, 0)).report,
    object: clerk.send(Server.trays.one(tray)).details.objects[object_id - 1],
  }

  Server.verifying.verify(claim_number, tray, Seen.of(evidence), :described)
}

// The call that rules a tray out, with the matches that `clerk` sees in it now.
pub fn rule_out_call(clerk: TestClient, claim_number: Int, tray: Int) -> ExportCall<()> {
  record = clerk.send(Server.trays.one(tray))
  taken = record.owners.map(it => it.object_id) + record.disposed.map(it => it.object_id)
  free = record.details.objects.filter(object => not taken.has(object.id))
  missing = clerk.send(Server.review.one(claim_number, 0)).missing
  Server.verifying.rule_out(claim_number, tray, Seen.of(RulingScope.of(missing, free)))
}

// The call that releases objects as `clerk` sees them now. Each pick is an object's id and a
// line's.
pub fn release_call(
  clerk: TestClient,
  claim_number: Int,
  tray: Int,
  ids: [(Int, Int?)],
) -> ExportCall<()> {
  objects = clerk.send(Server.trays.one(tray)).details.objects
  picks = ids.map(((object_id, line_id)) => Pick { object: objects[object_id - 1], line_id })
  Server.handover.release(claim_number, tray, picks)
}

// The call that disposes of objects as `clerk` sees them now.
pub fn dispose_call(
  clerk: TestClient,
  tray: Int,
  ids: [Int],
  destination: Destination,
  reference: Reference = "",
) -> ExportCall<()> {
  objects = clerk.send(Server.trays.one(tray)).details.objects
  lot = Lot { tray_number: tray, objects: ids.map(id => objects[id - 1]) }
  Server.disposing.dispose(lot, Dispatch { destination, reference })
}

// ## Clearing the shelves

// Fills in the dialog that's open, and confirms it.
pub fn record_disposal(tab: BrowserTab, destination: Str, reference: Str = "") {
  tab.click(destination)
  tab.type("Reference (optional)", reference)
  tab.click("Record disposal")
}

// Each row of To clear, as in "Tray 2: Black belt, Green hat, Claim 1001".
pub fn to_clear_rows(clerk: TestClient) -> List<Text> {
  tab = clerk.open_tab("/to-clear")
  var rows = tab.texts(css(".tray-link"))
  for i, edit row in rows {
    parts = tab.texts(css("tbody tr:nth-child({i + 1}) :is(.thing-chip, .wanted a)"))
    row.add(": {parts.join(", ")}")
  }

  tab.close()
  rows
}
