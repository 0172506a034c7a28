import calls { Seen }
import test_tabs { css }
import server/scenarios { becomes_true }
import ./account { joined }
import ./claims
import ./helpers { claim_for, clerk_at_noon, file_claim, hired }
import ./main { play }
import ./samples { black_phone, cracked_phone }

with scenarios

test "a clerk asks for a description, and the queue shows when it has come" with test_tabs {
  play(() => {
    (cy, ann) = (hired("cy", :clerk), joined("ann"))
    number = file_claim(ann, "07:00", "07:30", [black_phone])
    at_desk = cy.open_tab("/desk/{number}")
    at_desk.type("Message", "What's on the lock screen?")
    at_desk.click("Send")
    at_desk.click("Claims")
    expect not at_desk.is_visible("Traveler wrote")

    at_home = ann.open_tab("/claims/{number}")
    at_home.type("Message", "A beagle")
    at_home.click("Send")
    expect at_home.texts(css(".message p")) == ["What's on the lock screen?", "A beagle"]
    expect at_home.texts(css(".message small"))
      == ["cy, Mar 1, 2027, 9:00 AM", "ann, Mar 1, 2027, 9:00 AM"]
    expect becomes_true(15s, () => at_desk.is_visible("Traveler wrote"))
  })
}

test "only its traveler and a clerk write on a claim, and only while it's open and has room" {
  play(() => {
    (cy, ann) = (hired("cy", :clerk), joined("ann"))
    number = file_claim(ann, "07:00", "07:30", [cracked_phone])
    to_desk = Server.conversation.write_to_desk(number, "Hello")
    to_traveler = Server.conversation.write_to_traveler(number, "Hello")
    expect joined("bo").send(to_desk) fails e and e.kind is :not_found
    expect ann.send(to_traveler) fails e and e.kind is :forbidden

    for _ in 0..50 { ann.send(to_desk) }
    expect ann.send(to_desk) fails e and e.message.contains("no room")
    cy.send(to_traveler)
    ann.send(Server.claims.withdraw(number, Seen.of(:searching)))
    expect cy.send(to_traveler) fails e and e.message.contains("withdrawn")
  })
}

test "the desk can write 50 messages on a claim, which uses none of the traveler's" {
  play(() => {
    (cy, ann) = (clerk_at_noon(), joined("ann"))
    number = claim_for(ann, [cracked_phone])
    to_traveler = Server.conversation.write_to_traveler(number, "Hello")
    for _ in 0..50 { cy.send(to_traveler) }
    expect cy.send(to_traveler) fails e and e.message == "This claim has no room for more messages."
    ann.send(Server.conversation.write_to_desk(number, "Hello"))
    expect ann.send(Server.claims.one(number)).messages.size == 51
  })
}
