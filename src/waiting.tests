import calls { Seen }
import test_tabs { BrowserTab, css }
import server/scenarios { checkpoint, kill, last_as_reply, start, TestClient, wait }
import ../share/things { Thing }
import ./account { joined }
import ./desk
import ./helpers {
  claim_for, clerk_at_noon, dispose_call, log_tray, refill_tray, release_call, thing, verify_call,
}
import ./main { play }
import ./samples {
  black_belt, blue_passport, brown_belt, cracked_purple_phone, engraved_watch, fox_laptop,
  gray_scarf, white_charger,
}
import ./review
import ./verifying

with scenarios, test_tabs

// Files a new traveler's claim for around 10:00, with no details, and opens its page.
fn claim_page(name: Str, lines: [Thing]) -> BrowserTab {
  traveler = joined(name)
  number = claim_for(traveler, lines.map(it => thing(it.kind, it.color)))
  traveler.open_tab("/claims/{number}")
}

// What an open page lists, once it has had time to hear of a change.
fn listed(tab: BrowserTab) -> List<Text> {
  wait(3s)
  rows = tab.texts(css(".waiting li"))
  for words in ["Waiting for you", "A clerk will check each of these with you."] {
    expect tab.is_visible(words) != rows.is_empty()
  }

  rows
}

// The laptop is object 2 of tray 1, and line 1 of claim 1001.
fn laptop_claim(clerk: TestClient) -> BrowserTab {
  _ = log_tray(clerk, "10:00", [black_belt, fox_laptop, gray_scarf, thing(:keys, :silver)])
  claim_page("ann", [fox_laptop, thing(:scarf, :blue), black_belt, white_charger])
}

test "verifying a tray lists what it accounts for, and tells of nothing else in it" {
  play(() => {
    cy = clerk_at_noon()
    tab = laptop_claim(cy)
    expect listed(tab).is_empty()

    // The page's own files name every kind and color.
    (since, loaded) = (checkpoint(), tab.received_text().size)
    cy.send(verify_call(cy, 1001, 1, 2))
    expect listed(tab) == ["Silver laptop", "Black belt"]
    news = tab.received_text()[loaded..]
    expect news.contains("laptop")
    for secret in ["keys", "gray", "Fox sticker"] { expect not news.contains(secret) }

    wait(20s)
    sent = since.outgoing_calls("MAIL ann@example.com")
    mail = last_as_reply(sent).body.lower_ascii()
    expect sent.size == 1 and mail.contains("we have something of yours")
    for name in ["laptop", "belt", "scarf", "keys", "charger"] { expect not mail.contains(name) }

    kill()
    start([])
    tab.reload()
    expect listed(tab) == ["Silver laptop", "Black belt"]
  })
}

test "the list goes when its verification is undone, also by closing or withdrawing" {
  play(() => {
    cy = clerk_at_noon()
    tab = laptop_claim(cy)
    cy.send(verify_call(cy, 1001, 1, 2))
    cy.send(Server.verifying.undo(1001, 1, 2))
    expect listed(tab).is_empty()

    cy.send(verify_call(cy, 1001, 1, 2))
    expect listed(tab) == ["Silver laptop", "Black belt"]

    if each(true, false) {
      cy.send(Server.desk.close(1001, Seen.of(:ready)))
    } else {
      tab.reload()  // Otherwise the first press only says that the claim has changed.
      tab.click("Withdraw")
      tab.click("Withdraw claim")
    }

    expect listed(tab).is_empty()
    cy.send(Server.desk.reopen(1001))
    expect listed(tab).is_empty() and tab.is_visible("We're looking")
  })
}

test "a tray stops counting once anything has been returned from it" {
  play(() => {
    cy = clerk_at_noon()
    tab = laptop_claim(cy)
    cy.send(verify_call(cy, 1001, 1, 2))
    cy.send(release_call(cy, 1001, 1, [(2, 1)]))
    expect listed(tab).is_empty()
    expect tab.texts(css(".receipt strong")) == ["Silver laptop"]
    tab.click("My claims")
    expect tab.is_visible("Partly returned")
  })
}

test "several trays make one list, in the claim's order, of what's still missing" {
  play(() => {
    cy = clerk_at_noon()
    _ = log_tray(cy, "10:00", [engraved_watch, black_belt])
    _ = log_tray(cy, "10:00", [fox_laptop, black_belt, black_belt])
    tab = claim_page("ann", [black_belt, engraved_watch, black_belt, fox_laptop])
    cy.send(verify_call(cy, 1001, 1, 1))
    expect listed(tab) == ["Black belt", "Gold watch"]

    cy.send(verify_call(cy, 1001, 2, 1))
    expect listed(tab) == ["Black belt", "Gold watch", "Black belt", "Silver laptop"]

    cy.send(release_call(cy, 1001, 1, [(1, 2), (2, 1)]))
    expect listed(tab) == ["Black belt", "Silver laptop"]
  })
}

test "a companion or another color isn't listed, even if it's the verified object" {
  play(() => {
    cy = clerk_at_noon()
    _ = log_tray(cy, "10:00", [black_belt, thing(:hat, :green, "Sounders cap")])
    anns = claim_page("ann", [black_belt])
    cy.send(verify_call(cy, 1001, 1, 2))
    expect listed(anns) == ["Black belt"]

    _ = log_tray(cy, "10:00", [thing(:wallet, :brown, "Library card")])
    bos = claim_page("bo", [thing(:wallet, :black)])
    cy.send(verify_call(cy, 1002, 2, 1))
    expect listed(bos).is_empty() and bos.is_visible("We have something of yours")
  })
}

test "what has been disposed of, or verified as someone else's, isn't listed" {
  play(() => {
    cy = clerk_at_noon()
    _ = log_tray(cy, "10:00", [blue_passport, cracked_purple_phone, engraved_watch])
    cy.send(dispose_call(cy, 1, [1], :police))
    anns = claim_page("ann", [engraved_watch])
    cy.send(verify_call(cy, 1001, 1, 3))
    bos = claim_page("bo", [blue_passport, engraved_watch, cracked_purple_phone])
    cy.send(verify_call(cy, 1002, 1, 2))
    expect listed(anns) == ["Gold watch"]
    expect listed(bos) == ["Purple phone"]
  })
}

test "correcting a verified tray sends its traveler nothing, until it's verified again" {
  play(() => {
    cy = clerk_at_noon()
    tab = laptop_claim(cy)
    cy.send(verify_call(cy, 1001, 1, 2))
    expect listed(tab) == ["Silver laptop", "Black belt"]

    before = tab.received_text()
    refill_tray(cy, 1, [brown_belt, fox_laptop, thing(:scarf, :blue)])
    expect listed(tab) == ["Silver laptop", "Black belt"] and tab.received_text() == before
    tab.reload()
    expect listed(tab) == ["Silver laptop", "Black belt"]

    cy.send(Server.verifying.undo(1001, 1, 2))
    cy.send(verify_call(cy, 1001, 1, 2))
    expect listed(tab) == ["Silver laptop", "Blue scarf"]
  })
}

test "what's listed for one traveler is still ranked, verified and returned for another" {
  play(() => {
    cy = clerk_at_noon()
    _ = log_tray(cy, "10:00", [fox_laptop, engraved_watch, black_belt])
    (anns, bos) = (
      claim_page("ann", [fox_laptop, engraved_watch, black_belt]),
      claim_page("bo", [engraved_watch, black_belt]),
    )
    cy.send(verify_call(cy, 1001, 1, 1))
    expect listed(anns) == ["Silver laptop", "Gold watch", "Black belt"]
    expect cy.send(Server.review.one(1002, 5)).suggested.map(it => it.accounted_for) == [2]

    cy.send(verify_call(cy, 1002, 1, 2))
    expect listed(bos) == ["Gold watch", "Black belt"]
    cy.send(release_call(cy, 1002, 1, [(2, 1), (3, 2)]))

    // Ann can't tell what's done for Bo.
    expect listed(anns) == ["Silver laptop", "Gold watch", "Black belt"]
    expect cy.send(release_call(cy, 1001, 1, [(1, 1), (3, 3)])) fails e
      and e.message.contains("already been returned")
  })
}

test "once another color has been returned for a line, the next like it is listed in its place" {
  play(() => {
    cy = clerk_at_noon()
    _ = log_tray(cy, "10:00", [fox_laptop, black_belt])
    _ = log_tray(cy, "10:00", [engraved_watch, brown_belt])
    tab = claim_page("ann", [black_belt, fox_laptop, black_belt, engraved_watch])
    for tray in [1, 2] { cy.send(verify_call(cy, 1001, tray, 1)) }
    expect listed(tab) == ["Black belt", "Silver laptop", "Gold watch"]

    cy.send(release_call(cy, 1001, 2, [(1, 4), (2, 1)]))
    expect listed(tab) == ["Silver laptop", "Black belt"]
  })
}

test "two trays with one belt each list two belts, but only as many as are missing" {
  play(() => {
    cy = clerk_at_noon()
    for distinctive in [fox_laptop, engraved_watch] {
      _ = log_tray(cy, "10:00", [distinctive, black_belt])
    }

    reported = each(1, 2, 3)
    tab = claim_page("ann", List.filled(reported, black_belt))
    for tray in [1, 2] { cy.send(verify_call(cy, 1001, tray, 1)) }
    expect listed(tab) == List.filled(min(reported, 2), "Black belt")
  })
}
