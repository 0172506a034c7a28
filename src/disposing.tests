import calls { Edit, Seen }
import test_tabs { css }
import server/scenarios
import ./account { joined }
import ./helpers {
  claim_for, clerk_in_april, clock_time, dispose_call, hired, log_tray, numbered, release_call,
  skip_to, thing, to_clear_rows, verify_call,
}
import ./main { play }
import ./review
import ./trays { TrayDetails }

with scenarios, test_tabs

const belt = thing(:belt, :black)
const hat = thing(:hat, :green)
const scarf = thing(:scarf, :gray)
const watch = thing(:watch, :gold, "Engraved T.L.")
const passport = thing(:document, :blue, "R. Okafor")
const phone = thing(:phone, :purple, "Cracked corner")

test "only a clerk disposes of things, once each, and either all go or none do" {
  play(() => {
    cy = clerk_in_april()
    tray = log_tray(cy, "10:00", [belt, hat, passport])
    donating = dispose_call(cy, tray, [1], :donated)
    for outsider in [hired("olu", :officer), joined("ann")] {
      expect outsider.send(donating) fails e and e.kind is :forbidden
    }

    expect cy.send(dispose_call(cy, tray, [], :donated)) fails e
      and e.message.contains("Tick the things")
    for destination in [Destination.donated, :destroyed] {
      expect cy.send(dispose_call(cy, tray, [1, 3], destination)) fails e
        and e.message == "Blue ID or passport in tray 1 can only go to the police."
    }

    cy.send(donating)
    expect cy.send(dispose_call(cy, tray, [2, 1], :police)) fails e
      and e.message == "Black belt in tray 1 has already been disposed of."
    expect to_clear_rows(cy) == ["Tray 1: Green hat, Blue ID or passport"]
    cy.send(dispose_call(cy, tray, [2, 3, 2], :police))
    expect to_clear_rows(cy) == []
  })
}

test "a tray that something has been disposed of from keeps that object and its time" {
  play(() => {
    cy = clerk_in_april()
    tray = log_tray(cy, "10:00", [belt, hat])
    cy.send(dispose_call(cy, tray, [1], :donated))
    saved = cy.send(Server.trays.one(tray)).details
    expect cy.send(Server.trays.delete(tray, Seen.of(saved))) fails e
      and e.message.contains("can't be deleted")

    refused = [
      TrayDetails { ..saved, found: clock_time("10:01") },
      TrayDetails { ..saved, found: none },
      TrayDetails { ..saved, objects: numbered([thing(:belt, :black, "Studs"), hat]) },
      TrayDetails { ..saved, objects: [saved.objects[1]] },
    ]

    for changed in refused {
      expect cy.send(Server.trays.correct(tray, Edit.of(saved, changed))) fails e
        and e.message.contains("disposed of")
        and e.message.contains("can't be changed")
    }

    moved = TrayDetails { ..saved, shelf: "C4", objects: numbered([belt, scarf, watch]) }
    expect cy.send(Server.trays.correct(tray, Edit.of(saved, moved))) == moved
  })
}

test "the police can have a passport early, and it's then never offered, verified or returned" {
  play(() => {
    skip_to("2027-03-02 09:00")
    cy = hired("cy", :clerk)
    tray = log_tray(cy, "10:00", [passport, phone])
    expect cy.send(dispose_call(cy, tray, [2], each(:donated, :destroyed))) fails e
      and e.message.contains("Tray 1 isn't due yet")
    cy.send(dispose_call(cy, tray, [1], :police, "PR-4471"))

    number = claim_for("ann", [thing(:document, :blue), thing(:phone, :purple)])
    tab = cy.open_tab("/desk")
    expect tab.is_visible("1 of 2")
    tab.click("ann")
    expect tab.is_visible("1 of 2") and tab.texts(css(".match .thing strong")) == ["Purple phone"]
    expect cy.send(verify_call(cy, number, tray, 1)) fails e
      and e.message == "That object has been disposed of."

    cy.send(verify_call(cy, number, tray, 2))
    tab.reload()
    expect tab.texts(css(".pick strong")) == ["Purple phone"]
    expect cy.send(release_call(cy, number, tray, [(2, 2), (1, 1)])) fails e
      and e.message == "Blue ID or passport has been disposed of."
    expect cy.send(Server.review.one(number, 5)).returned.is_empty()
  })
}

test "nothing goes from a verified tray until its claim is finished, and the rest carries on" {
  play(() => {
    cy = clerk_in_april()
    tray = log_tray(cy, "14:00", [watch, scarf, hat])
    number = claim_for("ann", [thing(:watch, :gold)])
    cy.send(verify_call(cy, number, tray, 1))
    for id in [1, 2] {
      expect cy.send(dispose_call(cy, tray, [id], :police)) fails e
        and e.message == "Tray 1 is wanted by claim 1001."
    }

    cy.send(release_call(cy, number, tray, [(1, 1)]))
    expect cy.send(dispose_call(cy, tray, [1], :donated)) fails e
      and e.message == "Gold watch in tray 1 has been returned, to claim 1001."
    cy.send(dispose_call(cy, tray, [2], :donated))

    tab = cy.open_tab("/desk/{number}")
    expect tab.texts(css(".pick strong")) == ["Green hat"]
    tab.click("Return Green hat")
    tab.click("Return 1 thing")
    tab.click("Record as returned")
    expect tab.texts(css(".receipt strong")) == ["Gold watch", "Green hat"]
  })
}

test "a refusal names every claim that wants the tray" {
  play(() => {
    cy = clerk_in_april()
    tray = log_tray(cy, "10:00", [belt, hat, scarf])
    for (name, line) in [("ann", hat), ("bo", watch), ("di", thing(:belt, :red))] {
      _ = claim_for(name, [line])
    }

    expect cy.send(dispose_call(cy, tray, [3], :police)) fails e
      and e.message == "Tray 1 is wanted by claim 1001, claim 1003."
  })
}
