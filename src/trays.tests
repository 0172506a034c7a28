import test_tabs { css }
import server/scenarios { anonymous, kill, start, TestClient, wait }
import ./account { joined }
import ./helpers {
  change_airport, claim_for, clerk_at_noon, clock_time, dispose_call, hired, log_tray, numbered,
  release_call, verify_call,
}
import ./review
import ./main { play }
import ./samples {
  black_belt, cracked_phone, engraved_watch, fox_laptop, okafors_passport, red_hat,
}

with scenarios

test "only staff can log a tray, and not in the future" {
  play(() => {
    olu = hired("olu", :officer)
    expect log_tray(joined("ann"), "08:00", [black_belt]) fails e and e.kind is :forbidden
    expect log_tray(anonymous(), "08:00", [black_belt]) fails e and e.kind is :signed_out
    expect log_tray(olu, "09:30", [black_belt]) fails e and e.message.contains("hasn't come yet")
    expect log_tray(olu, "09:00", [black_belt]) == 1
  })
}

test "a tray is logged once, even if it's sent again after the server is killed" {
  play(() => {
    olu = hired("olu", :officer)
    logging = Server.trays.log(TrayDetails { lane: 2, objects: numbered([red_hat]) })
    same_call = olu.with_header("idempotency-key", "k1")
    expect same_call.send(logging) == 1
    kill()
    start([])
    expect same_call.send(logging) == 1
    expect olu.send(logging) == 2
  })
}

test "a tray that has changed since it was shown isn't overwritten or deleted" {
  play(() => {
    (olu, pat) = (hired("olu", :officer), hired("pat", :officer))
    number = log_tray(olu, "08:00", [black_belt])
    seen = olu.send(Server.trays.one(number)).details
    _ = pat.send(Server.trays.correct(number, Edit.of(seen, TrayDetails { ..seen, lane: 7 })))

    late = Server.trays.correct(number, Edit.of(seen, TrayDetails { ..seen, lane: 2 }))
    expect olu.send(late) fails e and e.code == "changed_elsewhere"
    expect olu.send(Server.trays.delete(number, Seen.of(seen))) fails e
      and e.code == "changed_elsewhere"
    expect olu.send(Server.trays.one(number)).details.lane == 7
  })
}

test "a tray's time is only tested if it's changed, since the airport's clock may have gone back" {
  play(() => {
    olu = hired("olu", :officer)
    _ = olu.send(Server.trays.log(TrayDetails { lane: 1, objects: numbered([black_belt]) }))
    change_airport(it => { it.time_zone = "America/Los_Angeles" })
    logged = olu.send(Server.trays.one(1)).details
    shelved = TrayDetails { ..logged, shelf: "C4" }
    _ = olu.send(Server.trays.correct(1, Edit.of(logged, shelved)))
    expect olu.send(Server.trays.one(1)).details == shelved and shelved.found == clock_time("09:00")

    for moved in ["08:59", "09:01"] {
      retimed = TrayDetails { ..shelved, found: clock_time(moved) }
      expect olu.send(Server.trays.correct(1, Edit.of(shelved, retimed))) fails e
        and e.message == "That time hasn't come yet at the airport, where it's 01:00 on 2027-03-01."
    }
  })
}

// ## What has become of each object

// In tray 1, the watch has been returned to claim 1001, the phone is verified for 1002, the police
// have the passport, and the laptop, which claim 1003 is missing, is free.
fn clerk_with_mixed_tray() -> TestClient {
  cy = clerk_at_noon()
  _ = log_tray(cy, "10:00", [engraved_watch, cracked_phone, okafors_passport, fox_laptop])
  cy.send(dispose_call(cy, 1, [3], :police))
  for (name, line) in [("ann", engraved_watch), ("bo", cracked_phone), ("di", fox_laptop)] {
    _ = claim_for(joined(name), [line])
  }

  cy.send(verify_call(cy, 1001, 1, 1))
  cy.send(release_call(cy, 1001, 1, [(1, 1)]))
  cy.send(verify_call(cy, 1002, 1, 2))
  cy
}

test "an object that's gone or is someone else's is refused, with what has become of it" {
  play(() => {
    cy = clerk_with_mixed_tray()
    for (id, refusal) in [
      (1, "That object has been returned, to claim 1001."),
      (2, "That object has been verified for claim 1002."),
      (3, "That object has been disposed of."),
    ] {
      expect cy.send(verify_call(cy, 1003, 1, id)) fails e and e.message == refusal
    }

    cy.send(verify_call(cy, 1003, 1, 4))
    for (id, refusal) in [
      (1, "Gold watch has already been returned, to claim 1001."),
      (2, "Black phone has been verified for claim 1002."),
      (3, "Blue ID or passport has been disposed of."),
    ] {
      expect cy.send(release_call(cy, 1003, 1, [(4, 1), (id, none)])) fails e
        and e.message == refusal
    }

    expect cy.send(Server.review.one(1003, 0)).returned.is_empty()
  })
}

test "a tray with both verifications and a disposal keeps all that they rest on" {
  play(() => {
    cy = clerk_with_mixed_tray()
    cy.send(verify_call(cy, 1003, 1, 4))
    saved = cy.send(Server.trays.one(1)).details
    expect cy.send(Server.trays.delete(1, Seen.of(saved))) fails e
      and e.message == "This tray has been verified for a claim, so it can't be deleted."

    (watch, phone, laptop) = (saved.objects[0], saved.objects[1], saved.objects[3])
    for (changed, refusal) in [
      (
        TrayDetails { ..saved, found: clock_time("10:01") },
        "This tray has been verified for a claim, so its time can't be changed.",
      ),
      (
        TrayDetails { ..saved, objects: [watch, phone, laptop] },
        "Blue ID or passport has been disposed of, so it can't be changed.",
      ),
      (
        TrayDetails { ..saved, objects: [watch, phone] },
        "Silver laptop belongs to claim 1003, so it can't be changed.",
      ),
    ] {
      expect cy.send(Server.trays.correct(1, Edit.of(saved, changed))) fails e
        and e.message == refusal
    }

    moved = TrayDetails { ..saved, lane: 2, shelf: "C4" }
    _ = cy.send(Server.trays.correct(1, Edit.of(saved, moved)))
    expect cy.send(Server.trays.one(1)).details == moved
  })
}

// ## Through the page

test "an officer is told what's missing, and then gets the number for the tag" with test_tabs {
  play(() => {
    tab = hired("olu", :officer).open_tab("/trays/new")
    tab.type("Lane", "4")
    tab.click("Log tray")
    expect tab.is_visible("Add from 1 to 20 objects.")
    tab.click("Add belt")
    expect tab.texts(css(".kinds .count")) == ["1"]
    tab.click("Log tray")
    expect not tab.has_text(css("main"), "on the tag")
    tab.click("Object 1 is black")
    tab.click("Log tray")
    expect tab.has_text(css(".logged"), "Tray 1")
    expect tab.count(css(".thing-row")) == 0 and tab.value("Lane") == "4"
  })
}

test "a tray gets the time when it's logged, and not when the form was opened" with test_tabs {
  play(() => {
    tab = hired("olu", :officer).open_tab("/trays/new")
    tab.type("Lane", "4")
    tab.click("Add belt")
    tab.click("Object 1 is black")
    wait(20m)
    tab.click("Log tray")
    tab.visit("/trays/1")
    expect tab.texts(css(".facts dd")) == ["Mar 1, 2027, 9:20 AM", "4", "olu"]
  })
}

test "an officer corrects a tray, and then deletes it" with test_tabs {
  play(() => {
    olu = hired("olu", :officer)
    _ = log_tray(olu, "08:00", [black_belt, red_hat])
    tab = olu.open_tab("/trays/1")
    tab.click("Correct")
    tab.type("Time found", "07:45")
    tab.click("Remove Object 1")
    tab.type("Detail of Object 1", "Has a feather")
    tab.click("Save")
    expect tab.texts(css(".thing strong")) == ["Red hat"] and tab.is_visible("Has a feather")
    expect tab.is_visible("Mar 1, 2027, 7:45 AM")

    tab.click("Delete")
    tab.click("Delete tray")
    expect tab.is_visible("No trays have been logged yet.")
  })
}
