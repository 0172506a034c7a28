// A realistic morning at the desk, for taking screenshots with `stet eval src/main.stet`.
import server/scenarios { TestClient }
import ./account { signed_in }
import ./claims
import ./helpers {
  change_airport, clock_time, dispose_call, hired, log_tray, numbered, release_call, report,
  skip_to, thing, verify_call,
}
import ./samples { black_belt, blue_passport, gray_scarf, white_charger }
import ./people { invited }
import ./trays { TrayDetails }

pub data Cast {
  admin: TestClient,
  clerk: TestClient,
  officer: TestClient,
  ines: TestClient,
  tom: TestClient,
}

// Ines's claim, 1001, has several trays to choose from. Tom's, 1002, is ready to collect.
pub fn busy_morning() -> Cast {
  change_airport(it => {
    it.name = "Harbor International"
    it.directions =
      "Come to the desk in Terminal B arrivals, opposite belt 4. It's open from 6 AM to 10 PM."
  })

  cast = Cast {
    admin: signed_in("admin"),
    clerk: hired("celia", :clerk, full_name: "Celia Marsh"),
    officer: hired("olu", :officer, full_name: "Olu Adeyemi"),
    ines: invited("ines", full_name: "Inês Carvalho").0,
    tom: invited("tom", full_name: "Tom Lindqvist").0,
  }

  log_trays(cast.officer)
  file_claims(cast)
  cast
}

// The same desk a month later, when its trays are due. Claim 1005 has come too late for a passport.
pub fn month_later() -> TestClient {
  cast = busy_morning()
  cast.clerk.send(dispose_call(cast.clerk, 6, [1], :police, "PR-4471"))
  _ = cast.tom.send(Server.claims.file(report("08:30", "09:00", [
    blue_passport,
    thing(:phone, :purple),
  ])))
  skip_to("2027-04-01 09:00")
  signed_in("admin")
}

fn log_trays(officer: TestClient) {
  _ = log_tray(
    officer,
    "2027-02-28 18:20",
    [black_belt, white_charger, thing(:hat, :green, "Seattle Sounders cap")],
    lane: 5,
  )
  _ = log_tray(officer, "06:15", [thing(:toy, :brown, "Bear with one ear, named Mo")], lane: 1)
  objects = numbered([
    thing(:laptop, :silver, "Fox sticker on the lid, dent by the hinge"),
    black_belt,
    white_charger,
    gray_scarf,
    thing(:keys, :silver, "Three keys on a cork sardine"),
  ])
  _ = officer.send(Server.trays.log(TrayDetails {
    lane: 3,
    found: clock_time("07:12"),
    shelf: "B2",
    objects,
  }))

  _ = log_tray(
    officer,
    "07:31",
    [
      black_belt,
      thing(:watch, :gold, "Engraved “T.L. 1998”"),
      thing(:wallet, :brown),
      thing(:glasses, :red),
    ],
    lane: 2,
  )
  _ = log_tray(officer, "08:48", [white_charger, thing(:headphones, :pink)], lane: 3)
  _ = log_tray(
    officer,
    "08:55",
    [thing(:document, :blue, "Canadian, R. Okafor"), thing(:phone, :purple)],
    lane: 4,
  )
}

fn file_claims(cast: Cast) {
  lines = [
    thing(:laptop, :silver, "There's an orange fox sticker on it"),
    black_belt,
    white_charger,
    thing(:scarf, :blue),
  ]
  _ = cast.ines.send(Server.claims.file(report("06:45", "07:15", lines, lane: 3)))

  toms = [thing(:watch, :gold, "My initials are on the back"), black_belt, thing(:wallet, :black)]
  number = cast.tom.send(Server.claims.file(report("07:00", "07:30", toms)))
  cast.clerk.send(verify_call(cast.clerk, number, 4, 2))

  mei = invited("mei", full_name: "Mei Tanaka").0
  _ = mei.send(Server.claims.file(report("08:00", "08:30", [
    thing(:tablet, :black), thing(:book, :yellow),
  ])))
  number_of_bear = mei.send(Server.claims.file(report("06:00", "06:30", [
    thing(:toy, :brown, "One ear"), thing(:hat, :pink),
  ])))
  cast.clerk.send(verify_call(cast.clerk, number_of_bear, 2, 1))
  cast.clerk.send(release_call(cast.clerk, number_of_bear, 2, [(1, 1)]))
}
