import calls { Edit }
import test_tabs { css }
import server/scenarios
import ./account { joined }
import ./claims
import ./conversation
import ./helpers { file_claim, hired, log_tray, report }
import ./main { play }
import ./review
import ./samples { brown_belt, cracked_phone }

with scenarios

test "a clerk takes a claim at the counter, and sees it through" with test_tabs {
  play(() => {
    cy = hired("cy", :clerk)
    _ = log_tray(cy, "07:10", [cracked_phone, brown_belt])
    tab = cy.open_tab("/desk")
    tab.click("Take a claim")
    tab.type("Their name", "Mr Okafor")
    tab.type("No earlier than", "07:15")
    tab.type("No later than", "07:30")
    tab.click("Add phone")
    tab.click("Object 1 is black")
    tab.click("Find trays")
    expect tab.address() == "/desk/1001" and tab.count(css(".match")) == 0

    tab.click("Change")
    tab.type("No earlier than", "07:00")
    tab.click("Save")
    expect tab.is_visible("Changed 1 time since it was filed.")
    tab.click("Verify Black phone in tray 1")
    tab.click("They unlocked or opened it")
    tab.click("It's theirs")
    expect not tab.is_visible("Change")
    tab.click("Return Brown belt")
    tab.click("Return 2 things")
    tab.click("Record as returned")
    expect tab.is_visible("All returned") and tab.is_visible("2 things returned")
  })
}

test "a clerk can't reword a traveler's own claim, and no traveler gets a walk-in's" {
  play(() => {
    (cy, ann) = (hired("cy", :clerk), joined("ann"))
    (first, second) =
      (report("07:00", "07:30", [brown_belt]), report("06:00", "07:30", [brown_belt]))
    number = file_claim(ann, "07:00", "07:30", [brown_belt])
    expect cy.send(Server.desk.correct(number, Edit.of(first, second))) fails e
      and e.message.contains("Only its traveler")

    taking =
      Server.desk.take_claim(WalkIn { traveler: "ann", contact: "ann@example.com", report: first })
    expect ann.send(taking) fails e and e.kind is :forbidden
    walk_in = cy.send(taking)
    expect ann.send(Server.claims.one(walk_in)) fails e and e.kind is :not_found
    expect cy.send(Server.conversation.write_to_traveler(walk_in, "Hello")) fails e
      and e.message.contains("no account")
  })
}

test "changing a claim can be canceled, and keeps someone else's change, at the desk or at home"
    with test_tabs {
  is_walk_in = each(true, false)
  play(() => {
    (cy, ann) = (hired("cy", :clerk), joined("ann"))
    (first, second) =
      (report("07:00", "07:30", [brown_belt]), report("07:00", "08:00", [brown_belt]))
    (author, screen) = if is_walk_in { (copy cy, "/desk/1001") } else { (ann, "/claims/1001") }
    _ = author.send(
      if is_walk_in {
        Server.desk.take_claim(WalkIn { traveler: "Mr Okafor", report: first })
      } else {
        Server.claims.file(first)
      }
    )

    tab = author.open_tab(screen)
    tab.click("Change")
    tab.click("Cancel")
    expect tab.address() == screen

    tab.click("Change")
    tab.type("No earlier than", "06:45")
    change = Edit.of(first, second)
    _ = author.send(
      if is_walk_in {
        Server.desk.correct(1001, change)
      } else {
        Server.claims.correct(1001, change)
      }
    )
    tab.click("Save")
    expect tab.address() == "{screen}/edit" and tab.value("No later than") == "08:00"
    tab.click("Save")
    expect tab.address() == screen
    expect cy.send(Server.review.one(1001, 0)).report == report("06:45", "08:00", [brown_belt])
  })
}
