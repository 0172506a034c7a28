import calls { Edit, Seen }
import test_tabs { BrowserTab, css }
import extra/data_table { Query }
import server/scenarios { checkpoint, wait }
import ./account { joined, signed_in }
import ./claims
import ./desk
import ./helpers {
  change_airport, claim_for, clerk_in_april, dispose_call, hired, log_tray, record_disposal,
  refill_tray, release_call, report, rule_out_call, skip_to, thing, to_clear_rows, verify_call,
}
import ./main { play }
import ./samples { black_belt, brown_belt, engraved_watch, green_hat, red_belt, silver_laptop }
import ./trays
import ./review

with scenarios, test_tabs

test "a tray is due once the whole days have passed, by the airport's clock" {
  play(() => {
    change_airport(it => { it.time_zone = "Australia/Sydney" })
    skip_to("2027-03-31 23:59")
    cy = hired("cy", :clerk)
    for found in ["23:59", "2027-03-02 00:00"] { _ = log_tray(cy, found, [black_belt]) }
    expect cy.open_tab("/to-clear").is_visible("No trays are due.")
    expect cy.send(dispose_call(cy, 1, [1], :donated)) fails e and e.message.contains("isn't due")

    skip_to("2027-04-01 00:00")
    expect to_clear_rows(cy) == ["Tray 1: Black belt"]
    change_airport(it => { it.holding_days = 29 })
    expect to_clear_rows(cy) == ["Tray 1: Black belt", "Tray 2: Black belt"]
    change_airport(it => { it.holding_days = 31 })
    expect to_clear_rows(cy) == []
    change_airport(it => { it.holding_days = 30 })
    cy.send(dispose_call(cy, 1, [1], :donated))
  })
}

test "only a clerk or an admin can open To clear" {
  play(() => {
    cy = clerk_in_april()
    _ = log_tray(cy, "10:00", [black_belt])
    for outsider in [hired("olu", :officer), joined("ann")] {
      expect outsider.send(Server.to_clear.page(Query {})) fails e and e.kind is :forbidden
      expect not outsider.open_tab("/").is_visible("To clear")
      expect not outsider.open_tab("/to-clear").screen().contains("belt")
    }

    for insider in [cy, signed_in("admin")] {
      tab = insider.open_tab("/")
      tab.click("To clear")
      expect tab.is_visible("Tray 1") and tab.is_visible("Mar 1, 2027, 10:00 AM")
    }
  })
}

test "a claim wants a tray that's suggested and isn't late, even in another color" {
  play(() => {
    cy = clerk_in_april()
    for found in ["09:49", "11:10", "11:11"] { _ = log_tray(cy, found, [black_belt]) }
    for object in [brown_belt, green_hat] { _ = log_tray(cy, "10:00", [object]) }
    _ = claim_for(joined("ann"), [black_belt])
    _ = claim_for(joined("bo"), [red_belt, engraved_watch])
    cy.send(rule_out_call(cy, 1002, 4))
    expect to_clear_rows(cy) == [
      "Tray 1: Black belt",
      "Tray 4: Brown belt, Claim 1001",
      "Tray 5: Green hat",
      "Tray 2: Black belt, Claim 1001, Claim 1002",
      "Tray 3: Black belt",
    ]

    tab = cy.open_tab("/to-clear")
    tab.click("Claim 1002")
    expect tab.address() == "/desk/1002"
  })
}

test "a claim wants a tray that's verified for it, however late, for as long as it's open" {
  play(() => {
    cy = clerk_in_april()
    _ = log_tray(cy, "14:00", [engraved_watch, green_hat])
    _ = log_tray(cy, "14:00", [engraved_watch])
    number = claim_for(joined("ann"), [engraved_watch, black_belt])
    for tray in [1, 2] { cy.send(verify_call(cy, number, tray, 1)) }
    expect to_clear_rows(cy)
      == ["Tray 1: Gold watch, Green hat, Claim 1001", "Tray 2: Gold watch, Claim 1001"]

    cy.send(release_call(cy, number, 1, [(1, 1)]))
    cy.send(release_call(cy, number, 2, [(1, none)]))
    expect to_clear_rows(cy) == ["Tray 1: Green hat, Claim 1001"]
    cy.send(Server.desk.close(number, Seen.of(:part_returned)))
    expect to_clear_rows(cy) == ["Tray 1: Green hat"]
  })
}

test "To clear comes a page at a time" {
  play(() => {
    cy = clerk_in_april()
    for _ in 0..26 { _ = log_tray(cy, "10:00", [black_belt]) }
    _ = log_tray(cy, "09:00", [black_belt])
    tab = cy.open_tab("/to-clear")
    expect tab.texts(css(".tray-link")) == ["Tray 27"] + List.filled_by(24, i => "Tray {i + 1}")
    tab.click("Next page")
    expect tab.texts(css(".tray-link")) == ["Tray 25", "Tray 26"]

    // Only what's ticked on the page that's showing goes.
    tab.click("Tick tray 25")
    tab.click("Previous page")
    expect tab.is_disabled("Dispose of 0 things")
    tab.click("Tick all unwanted")
    tab.click("Dispose of 25 things")
    record_disposal(tab, "Donated")
    expect tab.texts(css(".tray-link")) == ["Tray 25", "Tray 26"]
  })
}

// ## Several trays at once

// Ticks the trays, and opens the dialog.
fn tick(tab: BrowserTab, trays: [Int]) {
  for tray in trays { tab.click("Tick tray {tray}") }
  tab.click(css(".dispose-bar > .primary"))
}

test "if one tray is wanted then none goes, until it's ruled out or the claim is closed" {
  play(() => {
    cy = clerk_in_april()
    for found in ["09:49", "11:10", "11:11"] { _ = log_tray(cy, found, [black_belt]) }
    _ = log_tray(cy, "10:00", [brown_belt])
    number = claim_for(joined("ann"), [black_belt])
    rows: List<Text> = [
      "Tray 1: Black belt",
      "Tray 4: Brown belt, Claim 1001",
      "Tray 2: Black belt, Claim 1001",
      "Tray 3: Black belt",
    ]

    tab = cy.open_tab("/to-clear")
    tick(tab, [1, 4, 2, 3])
    record_disposal(tab, "Donated")
    expect tab.is_visible("Tray 4 is wanted by claim 1001.") and to_clear_rows(cy) == rows
    tab.click("Cancel")
    tick(tab, [4, 2])
    record_disposal(tab, "Donated", "Box 12")
    expect to_clear_rows(cy) == rows[1..3]
    for tray in [1, 3] {
      expect cy.send(Server.trays.one(tray)).disposed.map(it => it.reference) == ["Box 12"]
    }

    expect not cy.open_tab("/desk/{number}").is_visible("No longer here")
    cy.send(rule_out_call(cy, number, 4))
    tick(tab, [4])
    record_disposal(tab, "Donated")
    cy.send(Server.desk.close(number, Seen.of(:searching)))
    tick(tab, [2])
    record_disposal(tab, "Donated")
    expect tab.is_visible("No trays are due.")
    cy.send(Server.desk.reopen(number))
    expect cy.send(Server.review.one(number, 5)).suggested_count == 0
    expect cy.open_tab("/desk/{number}").texts(css(".gone :is(strong, a)"))
      == ["Brown belt", "Tray 4", "Black belt", "Tray 2"]
  })
}

test "a tray that comes back after it was ticked is refused, and its traveler hears nothing" {
  play(() => {
    (cy, ann) = (clerk_in_april(), joined("ann"))
    tray = log_tray(cy, "10:00", [black_belt, silver_laptop])
    number = claim_for(ann, [black_belt])
    cy.send(rule_out_call(cy, number, tray))
    expect to_clear_rows(cy) == ["Tray 1: Black belt, Silver laptop"]

    tab = cy.open_tab("/to-clear")
    tick(tab, [tray])
    (was, now) = (
      report("09:50", "10:10", [black_belt]),
      report("09:50", "10:10", [black_belt, silver_laptop]),
    )
    _ = ann.send(Server.claims.correct(number, Edit.of(was, now)))
    record_disposal(tab, "Donated")
    expect tab.is_visible("Tray 1 is wanted by claim 1001.")

    cy.send(rule_out_call(cy, number, tray))
    at_home = ann.open_tab("/claims/{number}")
    wait(3s)
    (since, screen, received) = (checkpoint(), at_home.screen(), at_home.received_text())
    tab.click("Record disposal")
    wait(3s)
    expect tab.is_visible("No trays are due.") and at_home.received_text() == received
    wait(1m)
    at_home.reload()
    expect at_home.screen() == screen and since.outgoing_calls("MAIL ann@example.com").is_empty()
  })
}

test "a tray with a passport, or with something new in it, keeps all the others on the shelf" {
  play(() => {
    (cy, olu) = (clerk_in_april(), hired("olu", :officer))
    _ = log_tray(olu, "10:00", [green_hat])
    _ = log_tray(olu, "10:00", [black_belt, thing(:document, :red)])
    tab = cy.open_tab("/to-clear")
    tick(tab, [1, 2])
    record_disposal(tab, "Destroyed")
    expect tab.is_visible("Red ID or passport in tray 2 can only go to the police.")
    expect to_clear_rows(cy) == ["Tray 1: Green hat", "Tray 2: Black belt, Red ID or passport"]

    cy.send(dispose_call(cy, 2, [2], :police))
    tab.click("Cancel")
    tab.reload()
    for tray in [1, 2] { tab.click("Tick tray {tray}") }
    refill_tray(olu, 1, [green_hat, engraved_watch])
    if each(false, true) { wait(20s) }
    tab.click("Dispose of 2 things")
    record_disposal(tab, "Destroyed")
    expect tab.has_text(css("dialog"), "What's left in tray 1 has changed")
    expect to_clear_rows(cy) == ["Tray 1: Green hat, Gold watch", "Tray 2: Black belt"]

    expect tab.texts(css(".lots strong")) == ["Green hat", "Gold watch", "Black belt"]
    tab.click("Record disposal")
    tab.click("Trays")
    expect tab.texts(css("td .badge")) == ["Cleared", "Cleared"]
  })
}

test "a ticked tray that has left the list is refused by name" {
  play(() => {
    (cy, di) = (clerk_in_april(), hired("di", :clerk))
    for _ in 0..3 { _ = log_tray(cy, "10:00", [black_belt]) }
    tab = cy.open_tab("/to-clear")
    tab.click("Tick all unwanted")
    di.send(dispose_call(di, 1, [1], :police))
    di.send(Server.trays.delete(3, Seen.of(di.send(Server.trays.one(3)).details)))
    wait(20s)
    tab.click("Dispose of 3 things")
    record_disposal(tab, "Donated")
    expect tab.has_text(css("dialog"), "What's left in tray 1, tray 3 has changed")
    expect to_clear_rows(cy) == ["Tray 2: Black belt"] and tab.texts(css(".lots h3")) == ["Tray 2"]
  })
}
