import test_tabs { css }
import server/scenarios
import ./account { joined }
import ./helpers { file_claim, hired, log_tray, report, thing }
import ./main { play }
import ./samples { black_belt, brown_belt, cracked_phone, red_hat, white_charger }
import ./claims

with scenarios, test_tabs

test "a clerk sees whole trays in order, with their companions, and no tray that's too early" {
  play(() => {
    cy = hired("cy", :clerk)
    _ = log_tray(cy, "06:59", [cracked_phone, brown_belt, white_charger, white_charger])
    _ = log_tray(cy, "07:10", [white_charger, black_belt], lane: 2)
    _ = log_tray(cy, "08:45", [thing(:keys, :gold), brown_belt, cracked_phone, cracked_phone])
    _ = log_tray(cy, "07:20", [red_hat])
    lines = [thing(:phone, :black, "A crack"), brown_belt, white_charger, white_charger]
    number = joined("ann").send(Server.claims.file(report("07:00", "07:30", lines, lane: 1)))

    tab = cy.open_tab("/desk/{number}")
    expect tab.texts(css(".match h3")) == ["Tray 3", "Tray 2"]
    expect tab.texts(css(".score strong")) == ["2 of 4", "1 of 4"]
    expect tab.count(css(".pips i")) == 8 and tab.count(css(".pips .filled")) == 3
    expect tab.texts(css(".comparison strong"))
      == ["Brown belt", "Black phone", "Gold keys", "Black phone", "White charger", "Black belt"]
    expect tab.texts(css(".verdict .badge"))
      == ["Claimed", "Claimed", "Not mentioned", "Not mentioned", "Claimed", "They said brown"]
    expect tab.texts(css(".verdict q")) == ["A crack", "A crack"]
    expect tab.texts(css(".absent")) == [
      "Not accounted for: White charger, White charger",
      "Not accounted for: Black phone, White charger",
    ]
    expect tab.texts(css(".timing .badge")) == [
      "Found 1h 15m after their time range",
      "Found within their time range",
      "Not the lane they gave",
    ]
  })
}

test "trays appear as they're logged, five at a time" {
  play(() => {
    cy = hired("cy", :clerk)
    tab = cy.open_tab("/desk/{file_claim(joined("ann"), "07:00", "07:30", [brown_belt])}")
    expect tab.has_text(css(".empty"), "trays found since Mar 1, 2027, 7:00 AM")
    for _ in 0..7 { _ = log_tray(cy, "07:00", [brown_belt]) }
    expect test_tabs.becomes_true(15s, () => tab.is_visible("Show more trays (2 left)"))
    expect tab.count(css(".match")) == 5
    tab.click("Show more trays (2 left)")
    expect tab.count(css(".match")) == 7
  })
}

test "neither its traveler nor an officer can see a claim's suggestions" {
  play(() => {
    ann = joined("ann")
    reviewing = Server.review.one(file_claim(ann, "07:00", "07:30", [brown_belt]), 5)
    expect ann.send(reviewing) fails e and e.kind is :forbidden
    expect hired("olu", :officer).send(reviewing) fails e
      and e.message == "Only a clerk can do that."
  })
}
