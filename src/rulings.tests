import calls { Edit }
import test_tabs { css }
import server/scenarios { kill, start, TestClient, wait }
import ../share/things { Thing }
import ./account { joined }
import ./claims
import ./helpers { file_claim, hired, log_tray, numbered, report, thing, verify_call }
import ./main { play }
import ./queue
import ./review
import ./trays { TrayDetails }
import ./verifying

with scenarios, test_tabs

const belt = thing(:belt, :black)
const laptop = thing(:laptop, :silver)
const fox_laptop = thing(:laptop, :silver, "Fox sticker")
const charger = thing(:charger, :white)
const phone = thing(:phone, :black, "Cracked corner")

// Each scene here is about tray 1, which is found at 10:00.
fn clerk_with_tray(objects: [Thing]) -> TestClient {
  wait(2h)
  cy = hired("cy", :clerk)
  _ = log_tray(cy, "10:00", objects)
  cy
}

fn claim_for(traveler: TestClient, lines: [Thing]) -> Int {
  file_claim(traveler, "09:50", "10:10", lines)
}

fn reword(traveler: TestClient, number: Int, lines: [Thing], from: Str = "09:50") {
  was = traveler.send(Server.claims.one(number)).report
  _ = traveler.send(Server.claims.correct(number, Edit.of(was, report(from, "10:10", lines))))
}

fn refill(staff: TestClient, objects: [Thing]) {
  was = staff.send(Server.trays.one(1)).details
  corrected = TrayDetails { ..was, objects: numbered(objects) }
  _ = staff.send(Server.trays.correct(1, Edit.of(was, corrected)))
}

fn press(clerk: TestClient, number: Int, button: Str) {
  tab = clerk.open_tab("/desk/{number}")
  tab.click(button)
  tab.close()
}

// What a claim's screen says of the tray: its score, its mark, and any button that restores it.
fn said_of_tray(clerk: TestClient, number: Int) -> List<Text> {
  tab = clerk.open_tab("/desk/{number}")
  var said = tab.texts(css(".score strong"))
  for text in ["Ruled out earlier", "Restore tray 1"] {
    if tab.is_visible(text) { said.push(text) }
  }

  tab.close()
  said
}

test "a tray that was ruled out comes back when the traveler adds something that's in it" {
  play(() => {
    (cy, ann) = (clerk_with_tray([belt, fox_laptop]), joined("ann"))
    number = claim_for(ann, [belt])
    press(cy, number, "Tray 1 isn't theirs")
    expect cy.open_tab("/desk").is_visible("None yet")

    reword(ann, number, [belt, laptop])
    expect cy.open_tab("/desk").texts(css(".score strong")) == ["2 of 2"]
    expect said_of_tray(cy, number) == ["2 of 2", "Ruled out earlier"]

    tab = cy.open_tab("/desk/{number}")
    tab.click("Verify Silver laptop in tray 1")
    tab.click("They described its detail")
    tab.click("It's theirs")
    expect tab.is_enabled("Return 2 things") and said_of_tray(cy, number).is_empty()
    tab.click("Undo verification")
    expect said_of_tray(cy, number) == ["2 of 2", "Ruled out earlier"]
  })
}

test "a tray that's ruled out again stays out, until it's restored" {
  play(() => {
    (cy, ann) = (clerk_with_tray([belt, fox_laptop]), joined("ann"))
    number = claim_for(ann, [belt])
    press(cy, number, "Tray 1 isn't theirs")
    reword(ann, number, [belt, laptop])
    press(cy, number, "Tray 1 isn't theirs")

    rewordings: List<List<Thing>> = [[belt, fox_laptop], [belt], [belt, laptop]]
    for lines in rewordings {
      reword(ann, number, lines)
      expect said_of_tray(cy, number) == ["Restore tray 1"]
    }

    kill()
    start([])
    expect said_of_tray(cy, number) == ["Restore tray 1"]
    expect cy.send(verify_call(cy, number, 1, 2)) fails e and e.message.contains("ruled out")
    press(cy, number, "Restore tray 1")
    expect said_of_tray(cy, number) == ["2 of 2"]
  })
}

test "a tray comes back for a different match, but not if it was found too early" {
  play(() => {
    (cy, ann) = (clerk_with_tray([belt, fox_laptop]), joined("ann"))
    number = claim_for(ann, [belt])
    press(cy, number, "Tray 1 isn't theirs")
    reword(ann, number, [laptop])
    expect said_of_tray(cy, number) == ["1 of 1", "Ruled out earlier"]

    reword(ann, number, [laptop], from: "10:01")
    expect said_of_tray(cy, number).is_empty() and cy.open_tab("/desk").is_visible("None yet")
    expect cy.send(verify_call(cy, number, 1, 2)) fails e and e.message.contains("found before")
  })
}

test "a tray comes back for one more of the same, and its traveler sees no change" {
  play(() => {
    (cy, olu, ann) = (clerk_with_tray([charger]), hired("olu", :officer), joined("ann"))
    (number, hat) = (claim_for(ann, [charger, charger]), thing(:hat, :green))
    own = ann.open_tab("/claims/{number}")
    at_first = own.screen()

    press(cy, number, "Tray 1 isn't theirs")
    own.reload()
    expect own.screen() == at_first

    refill(olu, [charger, hat])
    own.reload()
    expect said_of_tray(cy, number) == ["Restore tray 1"] and own.screen() == at_first

    refill(olu, [charger, hat, charger])
    own.reload()
    expect said_of_tray(cy, number) == ["2 of 2", "Ruled out earlier"] and own.screen() == at_first
  })
}

test "a tray comes back when an object in it becomes free" {
  play(() => {
    cy = clerk_with_tray([belt, phone])
    anns = claim_for(joined("ann"), [phone])
    cy.send(verify_call(cy, anns, 1, 2))
    bos = claim_for(joined("bo"), [belt, thing(:phone, :black)])
    expect said_of_tray(cy, bos) == ["1 of 2"]
    press(cy, bos, "Tray 1 isn't theirs")
    expect said_of_tray(cy, bos) == ["Restore tray 1"]

    press(cy, anns, "Undo verification")
    expect said_of_tray(cy, bos) == ["2 of 2", "Ruled out earlier"]
  })
}
