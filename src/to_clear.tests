import calls { Edit, Seen }
import test_tabs { css }
import extra/data_table { Query }
import server/scenarios
import ./account { joined, signed_in }
import ./airport { Airport }
import ./desk
import ./helpers {
  claim_for, clerk_in_april, hired, log_tray, release_call, rule_out_call, skip_to, thing,
  to_clear_rows, verify_call,
}
import ./main { play }

with scenarios, test_tabs

const belt = thing(:belt, :black)
const hat = thing(:hat, :green)
const watch = thing(:watch, :gold, "Engraved T.L.")

fn change_airport(change: fn(edit Airport)) {
  admin = signed_in("admin")
  saved = admin.send(Server.airport.about())
  var changed = copy saved
  change(edit changed)
  _ = admin.send(Server.airport.set_up(Edit.of(saved, changed)))
}

test "a tray is due once the whole days have passed, by the airport's clock" {
  play(() => {
    change_airport(it => { it.time_zone = "Australia/Sydney" })
    skip_to("2027-03-31 23:59")
    cy = hired("cy", :clerk)
    for found in ["23:59", "2027-03-02 00:00"] { _ = log_tray(cy, found, [belt]) }
    expect cy.open_tab("/to-clear").is_visible("No trays are due.")

    skip_to("2027-04-01 00:00")
    expect to_clear_rows(cy) == ["Tray 1: Black belt"]
    change_airport(it => { it.holding_days = 29 })
    expect to_clear_rows(cy) == ["Tray 1: Black belt", "Tray 2: Black belt"]
    change_airport(it => { it.holding_days = 31 })
    expect to_clear_rows(cy) == []
  })
}

test "only a clerk or an admin can open To clear" {
  play(() => {
    cy = clerk_in_april()
    _ = log_tray(cy, "10:00", [belt])
    for outsider in [hired("olu", :officer), joined("ann")] {
      expect outsider.send(Server.to_clear.page(Query {})) fails e and e.kind is :forbidden
      expect not outsider.open_tab("/").is_visible("To clear")
      expect not outsider.open_tab("/to-clear").screen().contains("belt")
    }

    for insider in [cy, signed_in("admin")] {
      tab = insider.open_tab("/")
      tab.click("To clear")
      expect tab.is_visible("Tray 1") and tab.is_visible("Mar 1, 2027, 10:00 AM")
    }
  })
}

test "a claim wants a tray that's suggested and isn't late, even in another color" {
  play(() => {
    cy = clerk_in_april()
    for found in ["09:49", "11:10", "11:11"] { _ = log_tray(cy, found, [belt]) }
    for object in [thing(:belt, :brown), hat] { _ = log_tray(cy, "10:00", [object]) }
    _ = claim_for("ann", [belt])
    _ = claim_for("bo", [thing(:belt, :red), watch])
    cy.send(rule_out_call(cy, 1002, 4))
    expect to_clear_rows(cy) == [
      "Tray 1: Black belt",
      "Tray 4: Brown belt, Claim 1001",
      "Tray 5: Green hat",
      "Tray 2: Black belt, Claim 1001, Claim 1002",
      "Tray 3: Black belt",
    ]

    tab = cy.open_tab("/to-clear")
    tab.click("Claim 1002")
    expect tab.address() == "/desk/1002"
  })
}

test "a claim wants a tray that's verified for it, however late, for as long as it's open" {
  play(() => {
    cy = clerk_in_april()
    _ = log_tray(cy, "14:00", [watch, hat])
    _ = log_tray(cy, "14:00", [watch])
    number = claim_for("ann", [watch, belt])
    for tray in [1, 2] { cy.send(verify_call(cy, number, tray, 1)) }
    expect to_clear_rows(cy)
      == ["Tray 1: Gold watch, Green hat, Claim 1001", "Tray 2: Gold watch, Claim 1001"]

    cy.send(release_call(cy, number, 1, [(1, 1)]))
    cy.send(release_call(cy, number, 2, [(1, none)]))
    expect to_clear_rows(cy) == ["Tray 1: Green hat, Claim 1001"]
    cy.send(Server.desk.close(number, Seen.of(:part_returned)))
    expect to_clear_rows(cy) == ["Tray 1: Green hat"]
  })
}

test "To clear comes a page at a time" {
  play(() => {
    cy = clerk_in_april()
    for _ in 0..26 { _ = log_tray(cy, "10:00", [belt]) }
    _ = log_tray(cy, "09:00", [belt])
    tab = cy.open_tab("/to-clear")
    expect tab.texts(css(".tray-link")) == ["Tray 27"] + List.filled_by(24, i => "Tray {i + 1}")
    tab.click("Next page")
    expect tab.texts(css(".tray-link")) == ["Tray 25", "Tray 26"]
  })
}
