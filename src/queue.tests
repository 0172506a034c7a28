import calls { Seen }
import test_tabs { css, wait }
import server/scenarios { TestClient }
import ../share/things { Thing }
import ./account { joined }
import ./claims
import ./helpers {
  clerk_at_noon, file_claim, hired, log_tray, release_call, report, thing, verify_call,
}
import ./desk { WalkIn }
import ./state { Name }
import ./main { play }
import ./samples { black_belt, brown_belt, cracked_phone, engraved_watch, red_hat }

with scenarios, test_tabs

// Returns the clerk.
fn busy_desk() -> TestClient {
  cy = hired("cy", :clerk)
  (phones, watches) = (
    log_tray(cy, "07:10", [cracked_phone, cracked_phone, brown_belt, red_hat]),
    log_tray(cy, "07:40", [engraved_watch, brown_belt]),
  )

  // too late for the first tray
  _ = file_claim(joined("ann"), "07:30", "08:00", [cracked_phone, brown_belt, red_hat])
  _ = file_claim(joined("bo"), "07:00", "07:30", [brown_belt, brown_belt, red_hat, engraved_watch])
  _ = file_claim(joined("di"), "07:00", "07:30", [thing(:toy, :pink)])

  eds = file_claim(joined("ed"), "07:00", "07:30", [
    cracked_phone,
    brown_belt,
    thing(:book, :blue),
    engraved_watch,
  ])
  cy.send(verify_call(cy, eds, phones, 1))
  cy.send(release_call(cy, eds, phones, [(1, 1)]))
  cy.send(
    verify_call(cy, file_claim(joined("flo"), "07:00", "07:30", [engraved_watch]), watches, 1)
  )

  gus = joined("gus")
  gus.send(
    Server.claims.withdraw(file_claim(gus, "07:00", "07:30", [red_hat]), Seen.of(:searching))
  )
  cy
}

test "the most promising claims come first, and each pile has its own" {
  play(() => {
    tab = busy_desk().open_tab("/")
    expect tab.texts(css("[role=tab]")) == ["To match (4)", "To collect (1)", "Finished"]
    expect tab.texts(css(".row-link")) == ["bo", "ann", "ed", "di"]
    expect tab.texts(css(".score strong")) == ["2 of 4", "1 of 3", "1 of 3"]
    expect tab.texts(css(".stage")) == ["Searching", "Searching", "Partly returned", "Searching"]
    expect tab.is_visible("None yet")

    tab.click("To collect (1)")
    expect tab.texts(css(".row-link")) == ["flo"]
    tab.click("Finished")
    expect tab.texts(css(".row-link")) == ["gus"]
  })
}

test "claims sort by traveler, whatever the case or accents, and by when they passed through" {
  play(() => {
    cy = clerk_at_noon()
    for (name, from) in [("Zoe", "09:00"), ("émile", "09:50"), ("Ann", "09:30")] {
      walk_in = WalkIn { traveler: Name(name), report: report(from, "10:10", [black_belt]) }
      _ = cy.send(Server.desk.take_claim(walk_in))
    }

    tab = cy.open_tab("/desk")
    tab.click("Traveler")
    expect tab.texts(css(".row-link")) == ["Ann", "émile", "Zoe"]
    tab.click("Passed through")
    expect tab.texts(css(".row-link")) == ["Zoe", "Ann", "émile"]
  })
}

test "a search finds a claim in any pile" {
  play(() => {
    tab = busy_desk().open_tab("/desk")
    tab.type("Name or claim number", each("FLO", "1005", "005"))
    wait(1s)
    expect tab.texts(css(".row-link")) == ["flo"]
    tab.click("flo")
    expect tab.address() == "/desk/1005"
  })
}

test "a new desk has no claims, and an officer can't list them" {
  play(() => {
    expect hired("cy", :clerk).open_tab("/desk").is_visible("There are no claims here.")
    expect hired("olu", :officer).open_tab("/desk").is_visible("Only a clerk can do that.")
  })
}

test "a stranger's odd claim doesn't break the clerk's screens" {
  play(() => {
    (cy, mal) = (hired("cy", :clerk), joined("mal"))
    _ = log_tray(cy, "07:10", [cracked_phone])
    _ = file_claim(mal, "0000-01-01 00:00", "23:59", [
      thing(:phone, :black, "<b>{"w".repeat(190)}"),
    ])
    var odd = report("07:00", "07:30", [cracked_phone])
    odd.lines = [Thing { ..cracked_phone, id: Int.max_value() }]
    _ = mal.send(Server.claims.file(odd))

    tab = cy.open_tab("/desk")
    expect tab.texts(css(".row-link")) == ["mal", "mal"]
    tab.visit("/desk/1001")
    expect tab.texts(css(".match h3")) == ["Tray 1"]
  })
}
