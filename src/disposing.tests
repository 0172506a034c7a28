import calls { Edit, Seen }
import tasks
import test_tabs { css }
import server/scenarios { kill, start, TestClient, wait }
import ./account { joined }
import ./helpers {
  claim_for, clerk_in_april, clock_time, dispose_call, hired, log_tray, numbered, record_disposal,
  refill_tray, release_call, skip_to, thing, to_clear_rows, verify_call,
}
import ./main { play }
import ./samples {
  black_belt, blue_passport, cracked_purple_phone, engraved_watch, gray_scarf, green_hat,
  okafors_passport, red_belt,
}
import ./review
import ./trays { TrayDetails }

with scenarios, test_tabs

fn statuses(staff: TestClient) -> List<Text> {
  staff.open_tab("/trays?sort=number").texts(css("td .badge"))
}

test "only a clerk disposes of things, once each, and either all go or none do" {
  play(() => {
    cy = clerk_in_april()
    tray = log_tray(cy, "10:00", [black_belt, green_hat, okafors_passport])
    donating = dispose_call(cy, tray, [1], :donated)
    for outsider in [hired("olu", :officer), joined("ann")] {
      expect outsider.send(donating) fails e and e.kind is :forbidden
    }

    expect cy.send(dispose_call(cy, tray, [], :donated)) fails e
      and e.message.contains("Tick the things")
    for destination in [Destination.donated, :destroyed] {
      expect cy.send(dispose_call(cy, tray, [1, 3], destination)) fails e
        and e.message == "Blue ID or passport in tray 1 can only go to the police."
    }

    cy.send(donating)
    expect cy.send(dispose_call(cy, tray, [2, 1], :police)) fails e
      and e.message == "Black belt in tray 1 has already been disposed of."
    expect to_clear_rows(cy) == ["Tray 1: Green hat, Blue ID or passport"]
    cy.send(dispose_call(cy, tray, [2, 3, 2], :police))
    expect to_clear_rows(cy) == []
  })
}

test "a tray that something has been disposed of from keeps that object and its time" {
  play(() => {
    cy = clerk_in_april()
    tray = log_tray(cy, "10:00", [black_belt, green_hat])
    cy.send(dispose_call(cy, tray, [1], :donated))
    saved = cy.send(Server.trays.one(tray)).details
    expect cy.send(Server.trays.delete(tray, Seen.of(saved))) fails e
      and e.message.contains("can't be deleted")

    refused = [
      TrayDetails { ..saved, found: clock_time("10:01") },
      TrayDetails { ..saved, found: none },
      TrayDetails { ..saved, objects: numbered([thing(:belt, :black, "Studs"), green_hat]) },
      TrayDetails { ..saved, objects: [saved.objects[1]] },
    ]

    for changed in refused {
      expect cy.send(Server.trays.correct(tray, Edit.of(saved, changed))) fails e
        and e.message.contains("disposed of")
        and e.message.contains("can't be changed")
    }

    moved = TrayDetails {
      ..saved,
      shelf: "C4",
      objects: numbered([black_belt, gray_scarf, engraved_watch]),
    }

    expect cy.send(Server.trays.correct(tray, Edit.of(saved, moved))) == moved
  })
}

test "the police can have a passport early, and it's then never offered, verified or returned" {
  play(() => {
    skip_to("2027-03-02 09:00")
    cy = hired("cy", :clerk)
    tray = log_tray(cy, "10:00", [okafors_passport, cracked_purple_phone])
    expect cy.send(dispose_call(cy, tray, [2], each(:donated, :destroyed))) fails e
      and e.message.contains("Tray 1 isn't due yet")
    cy.send(dispose_call(cy, tray, [1], :police, "PR-4471"))

    number = claim_for(joined("ann"), [blue_passport, thing(:phone, :purple)])
    tab = cy.open_tab("/desk")
    expect tab.is_visible("1 of 2")
    tab.click("ann")
    expect tab.is_visible("1 of 2") and tab.texts(css(".match .thing strong")) == ["Purple phone"]
    expect cy.send(verify_call(cy, number, tray, 1)) fails e
      and e.message == "That object has been disposed of."

    cy.send(verify_call(cy, number, tray, 2))
    tab.reload()
    expect tab.texts(css(".pick strong")) == ["Purple phone"]
    expect cy.send(release_call(cy, number, tray, [(2, 2), (1, 1)])) fails e
      and e.message == "Blue ID or passport has been disposed of."
    expect cy.send(Server.review.one(number, 5)).returned.is_empty()
  })
}

test "nothing goes from a verified tray until its claim is finished, and the rest carries on" {
  play(() => {
    cy = clerk_in_april()
    tray = log_tray(cy, "14:00", [engraved_watch, gray_scarf, green_hat])
    number = claim_for(joined("ann"), [thing(:watch, :gold)])
    cy.send(verify_call(cy, number, tray, 1))
    for id in [1, 2] {
      expect cy.send(dispose_call(cy, tray, [id], :police)) fails e
        and e.message == "Tray 1 is wanted by claim 1001."
    }

    cy.send(release_call(cy, number, tray, [(1, 1)]))
    expect cy.send(dispose_call(cy, tray, [1], :donated)) fails e
      and e.message == "Gold watch in tray 1 has been returned, to claim 1001."
    cy.send(dispose_call(cy, tray, [2], :donated))
    expect statuses(cy) == ["Partly returned"]

    tab = cy.open_tab("/desk/{number}")
    expect tab.texts(css(".pick strong")) == ["Green hat"]
    tab.click("Return Green hat")
    tab.click("Return 1 thing")
    tab.click("Record as returned")
    expect tab.texts(css(".receipt strong")) == ["Gold watch", "Green hat"]
    expect statuses(cy) == ["Cleared"]
  })
}

test "a refusal names every claim that wants the tray" {
  play(() => {
    cy = clerk_in_april()
    tray = log_tray(cy, "10:00", [black_belt, green_hat, gray_scarf])
    for (name, line) in [("ann", green_hat), ("bo", engraved_watch), ("di", red_belt)] {
      _ = claim_for(joined(name), [line])
    }

    expect cy.send(dispose_call(cy, tray, [3], :police)) fails e
      and e.message == "Tray 1 is wanted by claim 1001, claim 1003."
  })
}

test "all staff see where each thing went, and a tray with nothing left is cleared" {
  play(() => {
    (cy, olu) = (clerk_in_april(), hired("olu", :officer))
    tray = log_tray(olu, "10:00", [black_belt, green_hat])
    _ = log_tray(olu, "2027-03-20 10:00", [gray_scarf])
    cy.send(dispose_call(cy, tray, [1], :donated, "Box 12"))
    expect statuses(olu) == ["Held", "Held"] and to_clear_rows(cy) == ["Tray 1: Green hat"]
    expect olu.open_tab("/trays").texts(css("del")) == ["Black belt"]
    expect not olu.open_tab("/trays/1").is_visible("Delete")

    wait(5m)
    cy.send(dispose_call(cy, tray, [2], :destroyed))
    if each(false, true) {
      kill()
      start([])
    }

    expect statuses(olu) == ["Cleared", "Held"] and to_clear_rows(cy) == []
    tab = olu.open_tab("/trays?filter=holding:cleared")
    expect tab.texts(css(".row-link")) == ["Tray 1"]
    tab.visit("/trays?search=black+belt")
    expect tab.texts(css("del")) == ["Black belt", "Green hat"]
    tab.click("Tray 1")
    expect tab.texts(css(".disposal > *")) == [
      "Donated", "Reference: Box 12", "Apr 1, 2027, 9:00 AM, by cy",
      "Destroyed", "Apr 1, 2027, 9:05 AM, by cy",
    ]
  })
}

test "one clerk returns a scarf as another donates it, and it only leaves once" {
  play(() => {
    clerks = [clerk_in_april(), hired("di", :clerk)]
    cy = copy clerks[0]
    tray = log_tray(cy, "10:00", [engraved_watch, gray_scarf])
    number = claim_for(joined("ann"), [thing(:watch, :gold)])
    cy.send(verify_call(cy, number, tray, 1))
    cy.send(release_call(cy, number, tray, [(1, 1)]))

    var sent = [release_call(cy, number, tray, [(2, none)]), dispose_call(cy, tray, [2], :donated)]
    returning = each(0, 1)
    sent.swap(0, returning)
    replies = tasks.map_index(2, i => clerks[i].post_call(sent[i]).status())
    expect replies.sorted() == [200, 400]

    notes = cy.open_tab("/trays/1").texts(css("li:nth-child(2) .owner .badge"))
    expect notes == [if replies[returning] == 200 { "Returned to claim 1001" } else { "Donated" }]
  })
}

test "a disposal is saved once, even if it's sent again after the server is killed" {
  play(() => {
    cy = clerk_in_april()
    call = dispose_call(cy, log_tray(cy, "10:00", [black_belt, green_hat]), [1, 2], :donated)
    same_call = cy.with_header("idempotency-key", "k1")
    same_call.send(call)
    saved = cy.send(Server.trays.one(1)).disposed
    kill()
    start([])
    wait(2m)
    same_call.send(call)
    expect saved.size == 2 and cy.send(Server.trays.one(1)).disposed == saved
  })
}

// ## Through the page

test "a clerk ticks objects, says where they're going, and confirms" {
  play(() => {
    cy = clerk_in_april()
    _ = log_tray(cy, "10:00", [black_belt, green_hat, okafors_passport])
    expect hired("olu", :officer)
        .open_tab("/trays/1")
        .count(css("main :is(input, .dispose-bar button)"))
      == 0

    tab = cy.open_tab("/trays/1")
    expect tab.is_disabled("Dispose of 0 things")
    for name in ["Black belt", "Green hat", "Blue ID or passport", "Green hat"] {
      tab.click("Tick {name}")
    }

    tab.click("Dispose of 2 things")
    expect tab.texts(css(".lots strong")) == ["Black belt", "Blue ID or passport"]
    tab.click("Record disposal")
    record_disposal(tab, "Police", "é".repeat(101))
    expect tab.is_visible("Keep the reference to 100 characters.")
    record_disposal(tab, "Donated")
    expect tab.is_visible("Blue ID or passport in tray 1 can only go to the police.")
    tab.click("Cancel")
    expect tab.count(css(".disposal")) == 0

    tab.click("Dispose of 2 things")
    record_disposal(tab, "Police", "é".repeat(100))
    expect tab.texts(css(".disposal .badge")) == ["Police", "Police"]
      and tab.count(css("dialog")) == 0
    expect tab.texts(css(".pick strong")) == ["Green hat"]

    // Nothing is carried over to the next one.
    tab.click("Tick Green hat")
    tab.click("Dispose of 1 thing")
    expect tab.value("Reference (optional)") == "" and not tab.is_checked("Police")
    record_disposal(tab, "Destroyed")
    expect tab.texts(css(".disposal .badge")) == ["Police", "Destroyed", "Police"]
    expect tab.count(css(".dispose-bar button")) == 0
  })
}

test "an object that has changed since it was ticked is refused, whether or not the page has heard" {
  play(() => {
    (cy, olu) = (clerk_in_april(), hired("olu", :officer))
    tray = log_tray(olu, "10:00", [black_belt, green_hat])
    tab = cy.open_tab("/trays/1")
    for name in ["Black belt", "Green hat"] { tab.click("Tick {name}") }
    tab.click("Dispose of 2 things")
    tab.click("Donated")
    refill_tray(olu, tray, [thing(:belt, :black, "Gold buckle"), green_hat])
    if each(false, true) { wait(20s) }
    tab.click("Record disposal")
    expect tab.has_text(css("dialog"), "Tray 1 has been corrected since you ticked Black belt.")
    expect tab.count(css(".disposal")) == 0 and tab.texts(css(".lots small")) == ["Gold buckle"]

    tab.click("Record disposal")
    expect tab.texts(css(".disposal .badge")) == ["Donated", "Donated"]
  })
}

test "a clerk is told if another has disposed of what they ticked" {
  play(() => {
    (cy, di) = (clerk_in_april(), hired("di", :clerk))
    tray = log_tray(cy, "10:00", [black_belt])
    tab = cy.open_tab("/trays/1")
    tab.click("Tick Black belt")
    tab.click("Dispose of 1 thing")
    di.send(dispose_call(di, tray, [1], :destroyed))
    wait(20s)
    record_disposal(tab, "Donated")
    expect tab.is_visible("Black belt in tray 1 has already been disposed of.")
    expect tab.texts(css(".disposal .badge")) == ["Destroyed"]
  })
}
