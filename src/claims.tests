import test_tabs { css }
import server/scenarios { anonymous, wait }
import ./account { joined }
import ./desk { WalkIn }
import ./helpers { file_claim, hired, log_tray, report, verify_call }
import ./main { play }
import ./samples { black_belt, cracked_phone }

with scenarios

test "a claim can't begin in the future, and staff can't file their own" {
  play(() => {
    ann = joined("ann")
    expect file_claim(ann, "09:30", "10:00", [black_belt]) fails e
      and e.message.contains("hasn't come yet")
    expect file_claim(hired("olu", :officer), "08:00", "09:00", [black_belt]) fails e
      and e.kind is :forbidden
    expect file_claim(anonymous(), "08:00", "09:00", [black_belt]) fails e and e.kind is :signed_out
    expect file_claim(ann, "08:30", "10:00", [black_belt]) == 1001
  })
}

test "nobody can open or change someone else's claim as their own" {
  play(() => {
    number = file_claim(joined("ann"), "08:00", "09:00", [black_belt])
    other = if each(true, false) { joined("bo") } else { hired("olu", :officer) }
    expect other.send(Server.claims.mine()).is_empty()
    expect other.send(Server.claims.one(number)) fails e and e.kind is :not_found
    expect other.send(Server.claims.withdraw(number, Seen.of(:searching))) fails e
      and e.kind is :not_found

    change = Edit.of(report("08:00", "09:00", [black_belt]), report("07:00", "09:00", [black_belt]))
    expect other.send(Server.claims.correct(number, change)) fails e and e.kind is :not_found
  })
}

test "a traveler can have three open claims" {
  play(() => {
    ann = joined("ann")
    for _ in 0..3 { _ = file_claim(ann, "08:00", "09:00", [black_belt]) }
    expect file_claim(ann, "08:00", "09:00", [black_belt]) fails e
      and e.message.contains("3 open claims")
    expect ann.send(Server.claims.mine()).map(own => own.number) == [1003, 1002, 1001]
    ann.send(Server.claims.withdraw(1002, Seen.of(:searching)))
    expect file_claim(ann, "08:00", "09:00", [black_belt]) == 1004

    // The limit is only on filing.
    hired("cy", :clerk).send(Server.desk.reopen(1002))
    expect ann.send(Server.claims.mine()).count(own => own.stage.is_open) == 4
  })
}

test "an account can file 30 claims in all, and the desk can take any number" {
  play(() => {
    (cy, ann) = (hired("cy", :clerk), joined("ann"))
    for _ in 0..30 {
      ann.send(
        Server.claims.withdraw(file_claim(ann, "08:00", "09:00", [black_belt]), Seen.of(:searching))
      )
    }

    expect file_claim(ann, "08:00", "09:00", [black_belt]) fails e
      and e.message.contains("Ask the desk")
    walk_in = WalkIn { traveler: "ann", report: report("08:00", "09:00", [black_belt]) }
    for _ in 0..31 { _ = cy.send(Server.desk.take_claim(walk_in)) }
    expect file_claim(joined("bo"), "08:00", "09:00", [black_belt]) == 1062
  })
}

// ## Through the page

test "a traveler mends a mistake, files one claim despite a lost reply, and adds to it"
    with test_tabs {
  play(() => {
    tab = joined("ann").open_tab("/")
    tab.click("Report missing things")
    expect tab.value("Date") == "2027-03-01"
    tab.type("No earlier than", "08:30")
    tab.type("No later than", "08:00")
    tab.click("Add laptop")
    tab.click("Object 1 is silver")
    tab.type("Detail of Object 1", "A fox sticker")
    tab.click("Send claim")
    expect tab.has_text(css("form"), "The latest time can't be before the earliest.")

    tab.type("No later than", "08:45")
    tab.set_network(:lost_reply(1))
    tab.click("Send claim")
    wait(45s)
    expect tab.is_visible("Security checkpoint · Mar 1, 2027, 8:30 AM to 8:45 AM")
      and tab.is_visible("A fox sticker")

    tab.click("Change")
    tab.click("Add belt")
    tab.click("Object 2 is brown")
    tab.click("Save")
    tab.click("My claims")
    expect tab.texts(css(".thing-chip")) == ["Silver laptop", "Brown belt"]
  })
}

test "a traveler's open page is sent nothing when a tray is logged, until it's verified for them"
    with test_tabs {
  play(() => {
    (cy, ann) = (hired("cy", :clerk), joined("ann"))
    number = file_claim(ann, "07:00", "07:30", [cracked_phone])
    tab = ann.open_tab("/claims/{number}")
    wait(3s)
    before = tab.received_text()
    tray = log_tray(cy, "07:10", [cracked_phone])
    wait(3s)
    expect tab.received_text() == before

    cy.send(verify_call(cy, number, tray, 1))
    wait(3s)
    expect tab.received_text() != before
  })
}
