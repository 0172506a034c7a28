import calls { Edit, Seen }
import test_tabs { becomes_true, css }
import server/scenarios
import ./account { joined }
import ./claims
import ./desk
import ./helpers {
  claim_for, clerk_at_noon, file_claim, hired, log_tray, release_call, report, thing, verify_call,
}
import ./trays
import ./main { play }
import ./samples { black_belt, black_phone, brown_belt, cracked_phone, engraved_watch, red_hat }
import ./review
import ./verifying

with scenarios

test "a traveler follows their claim across two trays, and gets a receipt" with test_tabs {
  play(() => {
    (cy, ann) = (hired("cy", :clerk), joined("ann"))
    first = log_tray(cy, "07:10", [cracked_phone, thing(:keys, :gold, "A red fob"), red_hat])
    second = log_tray(cy, "07:11", [engraved_watch, brown_belt])
    number = file_claim(ann, "07:00", "07:30", [black_phone, thing(:watch, :gold)])
    tab = ann.open_tab("/claims/{number}")
    expect tab.is_visible("We're looking")

    cy.send(verify_call(cy, number, first, 1))
    expect becomes_true(15s, () => tab.is_visible("We have something of yours"))
    expect tab.has_text(css(".news"), "Come to the lost property desk")
      and not tab.is_visible("Change")

    cy.send(release_call(cy, number, first, [(1, 1), (2, none)]))
    expect becomes_true(15s, () => tab.is_visible("Some things are back with you"))
    expect tab.texts(css(".receipt strong")) == ["Black phone", "Gold keys"]
    expect tab.texts(css(".lines li:has(.badge) strong")) == ["Black phone"]

    cy.send(verify_call(cy, number, second, 1))
    cy.send(release_call(cy, number, second, [(1, 2)]))
    expect becomes_true(15s, () => tab.is_visible("Everything is back with you"))
    cy.send(release_call(cy, number, second, [(2, none)]))
    tab.reload()
    expect tab.is_visible("4 things returned") and not tab.is_visible("Withdraw")
    for secret in ["Cracked", "fob", "T.L.", `"hat"`] {
      expect not tab.received_text().contains(secret)
    }

    tab.click("My claims")
    expect tab.texts(css(".claim-card .badge")) == ["All returned"]
  })
}

test "a withdrawal frees what was verified, and stops a clerk whose screen is behind"
    with test_tabs {
  play(() => {
    (cy, ann) = (hired("cy", :clerk), joined("ann"))
    tray = log_tray(cy, "07:10", [cracked_phone])
    (anns, bos) = (
      file_claim(ann, "07:00", "07:30", [cracked_phone]),
      file_claim(joined("bo"), "07:00", "07:30", [cracked_phone]),
    )
    cy.send(verify_call(cy, anns, tray, 1))
    expect ann.send(Server.claims.withdraw(anns, Seen.of(:searching))) fails e
      and e.code == "changed_elsewhere"

    tab = ann.open_tab("/claims/{anns}")
    tab.click("Withdraw")
    tab.click("Withdraw claim")
    expect tab.is_visible("You withdrew this claim")
    expect cy.send(release_call(cy, anns, tray, [(1, 1)])) fails e
      and e.message.contains("withdrawn")
    expect cy.send(verify_call(cy, anns, tray, 1)) fails e and e.message.contains("withdrawn")
    cy.send(verify_call(cy, bos, tray, 1))
  })
}

test "a closed claim has no suggestions and can't be changed, until it's reopened" with test_tabs {
  play(() => {
    (cy, ann) = (hired("cy", :clerk), joined("ann"))
    _ = log_tray(cy, "07:10", [brown_belt])
    number = file_claim(ann, "07:00", "07:30", [brown_belt])
    expect ann.send(Server.desk.close(number, Seen.of(:searching))) fails e and e.kind is :forbidden
    tab = cy.open_tab("/desk/{number}")
    tab.click("Close claim")
    tab.click("Stop looking")
    expect tab.is_visible("Closed") and tab.count(css(".match")) == 0

    change =
      Edit.of(report("07:00", "07:30", [brown_belt]), report("07:00", "07:30", [cracked_phone]))
    expect ann.send(Server.claims.correct(number, change)) fails e and e.message.contains("closed")
    expect ann.send(Server.claims.withdraw(number, Seen.of(:closed))) fails e
      and e.message.contains("closed")
    tab.click("Reopen")
    expect tab.is_visible("Searching") and tab.count(css(".match")) == 1
    expect cy.send(Server.desk.reopen(number)) fails e and e.message.contains("isn't closed")
  })
}

test "closing a claim keeps the record of what was returned" {
  play(() => {
    (cy, ann) = (hired("cy", :clerk), joined("ann"))
    (tray, number) = (
      log_tray(cy, "07:10", [cracked_phone]),
      file_claim(ann, "07:00", "07:30", [cracked_phone, brown_belt]),
    )
    cy.send(verify_call(cy, number, tray, 1))
    cy.send(release_call(cy, number, tray, [(1, 1)]))
    cy.send(Server.desk.close(number, Seen.of(:part_returned)))
    closed = cy.send(Server.review.one(number, 5))
    expect closed.stage is :closed and closed.returned.size == 1 and closed.verified.size == 1
  })
}

test "a phone that was verified for the wrong traveler can still go to its owner" {
  play(() => {
    cy = hired("cy", :clerk)
    tray = log_tray(cy, "07:10", [cracked_phone, brown_belt])
    anns = file_claim(joined("ann"), "07:00", "07:30", [cracked_phone, brown_belt])
    bos = file_claim(joined("bo"), "07:00", "07:30", [cracked_phone])
    cy.send(verify_call(cy, anns, tray, 1))

    // Ann can't unlock the phone, so the clerk tries to give her just the belt.
    _ = cy.post_call(release_call(cy, anns, tray, [(2, 2)]))
    cy.send(Server.desk.close(anns, Seen.of(cy.send(Server.review.one(anns, 0)).stage)))
    cy.send(verify_call(cy, bos, tray, 1))
    cy.send(release_call(cy, bos, tray, [(1, 1)]))
  })
}

test "a claim isn't finished while a verified tray is waiting, or closed from a screen that's behind" {
  play(() => {
    (cy, ann) = (hired("cy", :clerk), joined("ann"))
    (first, second) = (
      log_tray(cy, "07:10", [cracked_phone, brown_belt]),
      log_tray(cy, "07:11", [engraved_watch, brown_belt]),
    )
    number = file_claim(ann, "07:00", "07:30", [cracked_phone, brown_belt])
    cy.send(verify_call(cy, number, first, 1))
    cy.send(verify_call(cy, number, second, 1))
    expect cy.send(Server.desk.close(number, Seen.of(:searching))) fails e
      and e.code == "changed_elsewhere"

    cy.send(release_call(cy, number, first, [(1, 1), (2, 2)]))
    expect ann.send(Server.claims.one(number)).stage is :ready
    cy.send(Server.verifying.undo(number, second, 1))
    expect ann.send(Server.claims.one(number)).stage is :completed
  })
}

test "a claim that's reopened is finished if closing it freed its last waiting tray" {
  play(() => {
    cy = clerk_at_noon()
    for proof in [cracked_phone, engraved_watch] { _ = log_tray(cy, "10:00", [proof, black_belt]) }
    number = claim_for(joined("ann"), [black_phone, black_belt])
    for tray in [1, 2] { cy.send(verify_call(cy, number, tray, 1)) }
    cy.send(release_call(cy, number, 1, [(1, 1), (2, 2)]))
    expect cy.send(Server.review.one(number, 0)).stage.label == "Ready to collect"

    cy.send(Server.desk.close(number, Seen.of(:ready)))
    cy.send(Server.desk.reopen(number))
    expect cy.send(Server.review.one(number, 0)).stage.label == "All returned"
    expect cy.send(Server.trays.one(2)).owners.is_empty()
  })
}
