import calls { Edit }
import random
import test_tabs { BrowserTab, css }
import extra/data_table { Query }
import server/scenarios { kill, start, TestClient, wait }
import ./account { joined }
import ./claims
import ./desk
import ./helpers {
  claim_for, clerk_at_noon, dispose_call, hired, log_tray, numbered, refill_tray, report,
  rule_out_call, skip_to, thing, to_clear_rows, verify_call,
}
import ./trays
import ./main { play }
import ./samples {
  black_belt, black_phone, cat_phone, cracked_phone, fox_laptop, fox_phone, green_hat,
  silver_laptop, white_charger,
}
import ./queue
import ./review
import ./verifying

with scenarios, test_tabs

// Each scene here is about tray 1, which is found at 10:00.
fn clerk_with_tray(objects: [Thing]) -> TestClient {
  cy = clerk_at_noon()
  _ = log_tray(cy, "10:00", objects)
  cy
}

fn reword(traveler: TestClient, number: Int, lines: [Thing], from: Str = "09:50") {
  was = traveler.send(Server.claims.one(number)).report
  _ = traveler.send(Server.claims.correct(number, Edit.of(was, report(from, "10:10", lines))))
}

fn press(clerk: TestClient, number: Int, button: Str) {
  tab = clerk.open_tab("/desk/{number}")
  tab.click(button)
  tab.close()
}

// What a claim's screen says of the tray: its score, its mark, and any button that restores it.
fn said_of_tray(clerk: TestClient, number: Int) -> List<Text> {
  tab = clerk.open_tab("/desk/{number}")
  var said = tab.texts(css(".score strong"))
  for text in ["Ruled out earlier", "Restore tray 1"] {
    if tab.is_visible(text) { said.push(text) }
  }

  tab.close()
  said
}

test "a tray that was ruled out comes back when the traveler adds something that's in it" {
  play(() => {
    (cy, ann) = (clerk_with_tray([black_belt, fox_laptop]), joined("ann"))
    number = claim_for(ann, [black_belt])
    press(cy, number, "Tray 1 isn't theirs")
    expect cy.open_tab("/desk").is_visible("None yet")

    reword(ann, number, [black_belt, silver_laptop])
    expect cy.open_tab("/desk").texts(css(".score strong")) == ["2 of 2"]
    expect said_of_tray(cy, number) == ["2 of 2", "Ruled out earlier"]

    tab = cy.open_tab("/desk/{number}")
    tab.click("Verify Silver laptop in tray 1")
    tab.click("They described its detail")
    tab.click("It's theirs")
    expect tab.is_enabled("Return 2 things") and said_of_tray(cy, number).is_empty()
    tab.click("Undo verification")
    expect said_of_tray(cy, number) == ["2 of 2", "Ruled out earlier"]
  })
}

test "a tray that's ruled out again stays out, until it's restored" {
  play(() => {
    (cy, ann) = (clerk_with_tray([black_belt, fox_laptop]), joined("ann"))
    number = claim_for(ann, [black_belt])
    press(cy, number, "Tray 1 isn't theirs")
    reword(ann, number, [black_belt, silver_laptop])
    press(cy, number, "Tray 1 isn't theirs")

    rewordings: List<List<Thing>> = [
      [black_belt, fox_laptop],
      [black_belt],
      [black_belt, silver_laptop],
    ]
    for lines in rewordings {
      reword(ann, number, lines)
      expect said_of_tray(cy, number) == ["Restore tray 1"]
    }

    kill()
    start([])
    expect said_of_tray(cy, number) == ["Restore tray 1"]
    expect cy.send(verify_call(cy, number, 1, 2)) fails e and e.message.contains("ruled out")
    press(cy, number, "Restore tray 1")
    expect said_of_tray(cy, number) == ["2 of 2"]
  })
}

test "a tray comes back for a different match, but not if it was found too early" {
  play(() => {
    (cy, ann) = (clerk_with_tray([black_belt, fox_laptop]), joined("ann"))
    number = claim_for(ann, [black_belt])
    press(cy, number, "Tray 1 isn't theirs")
    reword(ann, number, [silver_laptop])
    expect said_of_tray(cy, number) == ["1 of 1", "Ruled out earlier"]

    reword(ann, number, [silver_laptop], from: "10:01")
    expect said_of_tray(cy, number).is_empty() and cy.open_tab("/desk").is_visible("None yet")
    expect cy.send(verify_call(cy, number, 1, 2)) fails e and e.message.contains("found before")
  })
}

test "a tray comes back for one more of the same, and its traveler sees no change" {
  play(() => {
    (cy, olu, ann) = (clerk_with_tray([white_charger]), hired("olu", :officer), joined("ann"))
    number = claim_for(ann, [white_charger, white_charger])
    own = ann.open_tab("/claims/{number}")
    at_first = own.screen()

    press(cy, number, "Tray 1 isn't theirs")
    own.reload()
    expect own.screen() == at_first

    refill_tray(olu, 1, [white_charger, green_hat])
    own.reload()
    expect said_of_tray(cy, number) == ["Restore tray 1"] and own.screen() == at_first

    refill_tray(olu, 1, [white_charger, green_hat, white_charger])
    own.reload()
    expect said_of_tray(cy, number) == ["2 of 2", "Ruled out earlier"] and own.screen() == at_first
  })
}

test "a tray comes back when an object in it becomes free" {
  play(() => {
    cy = clerk_with_tray([black_belt, cracked_phone])
    anns = claim_for(joined("ann"), [cracked_phone])
    cy.send(verify_call(cy, anns, 1, 2))
    bos = claim_for(joined("bo"), [black_belt, black_phone])
    expect said_of_tray(cy, bos) == ["1 of 2"]
    press(cy, bos, "Tray 1 isn't theirs")
    expect said_of_tray(cy, bos) == ["Restore tray 1"]

    press(cy, anns, "Undo verification")
    expect said_of_tray(cy, bos) == ["2 of 2", "Ruled out earlier"]
  })
}

test "a tray that had only other colors comes back for its first match, also after a restart" {
  play(() => {
    (cy, ann) = (clerk_with_tray([black_belt, silver_laptop]), joined("ann"))
    (gray_belt, gray_laptop) = (thing(:belt, :gray), thing(:laptop, :gray))
    number = claim_for(ann, [gray_belt])
    press(cy, number, "Tray 1 isn't theirs")
    kill()
    start([])
    reword(ann, number, [gray_belt, gray_laptop])
    expect said_of_tray(cy, number) == ["Restore tray 1"]
    reword(ann, number, [black_belt, gray_laptop])
    expect said_of_tray(cy, number) == ["1 of 2", "Ruled out earlier"]
  })
}

test "a ruling doesn't hide a match that came after the clerk looked" {
  play(() => {
    (cy, ann) = (clerk_with_tray([black_belt, fox_laptop]), joined("ann"))
    number = claim_for(ann, [black_belt])
    tab = cy.open_tab("/desk/{number}")
    tab.set_network(:late_request(5s))
    tab.click("Tray 1 isn't theirs")
    reword(ann, number, [black_belt, silver_laptop])
    tab.set_network(:ok)
    wait(30s)
    expect said_of_tray(cy, number) == ["2 of 2"]

    tab.click("Tray 1 isn't theirs")
    expect said_of_tray(cy, number) == ["Restore tray 1"]
  })
}

test "a ruling doesn't outlive its tray, even if the same thing is logged again" {
  play(() => {
    cy = clerk_with_tray([black_belt])
    number = claim_for(joined("ann"), [black_belt])
    press(cy, number, "Tray 1 isn't theirs")
    expect said_of_tray(cy, number) == ["Restore tray 1"]
    cy.send(Server.trays.delete(1, Seen.of(cy.send(Server.trays.one(1)).details)))
    expect said_of_tray(cy, number).is_empty()

    expect log_tray(cy, "10:00", [black_belt]) == 2
    expect said_of_tray(cy, number) == ["1 of 1"]
    expect cy.open_tab("/desk/{number}").texts(css(".match h3")) == ["Tray 2"]
  })
}

test "a ruling that an earlier release saved stands, whatever the tray accounts for" {
  var db = State {}
  db.ruled_out.put((1001, 1), Ruling.upgrade("cy"))
  claimed = report("09:50", "10:10", [black_belt, silver_laptop])
  search = Search { period: claimed.period, lane: none, lines: claimed.lines }
  tray = Candidate { number: 1, found: Moment.epoch(), lane: 1, objects: claimed.lines }
  expect is_ruled_out(db, 1001, search, tray)
}

test "a ruling that was saved without its objects goes by what the tray accounts for" {
  var db = State {}
  db.ruled_out.put((1001, 1), Ruling { clerk_id: "cy", covered: some([black_belt.look()]) })

  claimed = report("09:50", "10:10", [black_belt, silver_laptop])
  search = Search { period: claimed.period, lane: none, lines: claimed.lines }
  belts = Candidate {
    number: 1,
    found: Moment.epoch(),
    lane: 1,
    objects: numbered([black_belt, black_belt]),
  }

  expect is_ruled_out(db, 1001, search, belts)
  expect not is_ruled_out(db, 1001, search, Candidate { ..belts, objects: claimed.lines })
}

// ## Objects that look alike

fn details_shown(tab: BrowserTab) -> List<Text> { tab.texts(css(".match .thing small")) }

// Claim 1001 is verified by the Fox phone, so its owner's claim, 1002, is shown only the Cat phone.
fn rule_out_unaware_of_fox_phone() -> TestClient {
  cy = clerk_with_tray([fox_phone, cat_phone])
  cy.send(verify_call(cy, claim_for(joined("bo"), [black_phone]), 1, 1))
  tab = cy.open_tab("/desk/{claim_for(joined("ann"), [fox_phone])}")
  expect details_shown(tab) == ["Cat sticker"]
  tab.click("Tray 1 isn't theirs")
  tab.close()
  cy
}

test "a tray comes back for a phone that was verified for someone else at the ruling" {
  play(() => {
    cy = rule_out_unaware_of_fox_phone()
    press(cy, 1001, "Undo verification")
    cy.send(verify_call(cy, 1001, 1, 2))
    expect said_of_tray(cy, 1002) == ["1 of 1", "Ruled out earlier"]
    expect cy.open_tab("/desk").texts(css(".score strong")) == ["1 of 1"]

    tab = cy.open_tab("/desk/1002")
    expect details_shown(tab) == ["Fox sticker"]
    tab.click("Verify Black phone in tray 1")
    tab.click("They described its detail")
    tab.click("It's theirs")
    expect tab.is_enabled("Return 1 thing")
  })
}

test "a phone that the clerk wasn't shown can't be destroyed, until that's ruled out too" {
  play(() => {
    rule_out_unaware_of_fox_phone().send(Server.desk.close(1001, Seen.of(:ready)))
    skip_to("2027-04-01 09:00")
    di = hired("di", :clerk)
    expect to_clear_rows(di) == ["Tray 1: Black phone, Black phone, Claim 1002"]
    for id in [1, 2] {
      expect di.send(dispose_call(di, 1, [id], :destroyed)) fails e and e.message.contains("1002")
    }

    tab = di.open_tab("/desk/1002")
    expect details_shown(tab) == ["Fox sticker", "Cat sticker"]
    tab.click("Tray 1 isn't theirs")
    tab.close()
    kill()
    start([])
    expect said_of_tray(di, 1002) == ["Restore tray 1"]
    di.send(dispose_call(di, 1, [1, 2], :destroyed))
  })
}

test "a tray is back while it has a matching phone that's new, and its traveler sees no change" {
  play(() => {
    (cy, olu, ann) = (clerk_with_tray([cat_phone]), hired("olu", :officer), joined("ann"))
    number = claim_for(ann, [black_phone])
    own = ann.open_tab("/claims/{number}")
    at_first = own.screen()
    press(cy, number, "Tray 1 isn't theirs")

    reworded = thing(:phone, :black, "A tabby on the back")
    gray_phone = thing(:phone, :gray)
    out: List<Text> = ["Restore tray 1"]
    corrections: List<(List<Thing>, List<Text>)> = [
      ([reworded], out),
      ([reworded, green_hat], out),
      ([reworded, green_hat, gray_phone], out),
      ([reworded, green_hat, gray_phone, black_phone], ["1 of 1", "Ruled out earlier"]),
      ([reworded, green_hat, gray_phone], out),
    ]

    for (objects, said) in corrections {
      refill_tray(olu, 1, objects)
      own.reload()
      expect said_of_tray(cy, number) == said and own.screen() == at_first
    }
  })
}

test "a tray comes back when a phone in it is corrected to the color that's missing" {
  play(() => {
    cy = clerk_with_tray([cat_phone, thing(:phone, :gray, "Fox sticker")])
    number = claim_for(joined("ann"), [black_phone])
    press(cy, number, "Tray 1 isn't theirs")
    refill_tray(cy, 1, [cat_phone, fox_phone])
    expect said_of_tray(cy, number) == ["1 of 1", "Ruled out earlier"]
  })
}

test "a ruling doesn't hide a second phone that was added as the clerk pressed" {
  play(() => {
    (cy, olu) = (clerk_with_tray([black_phone]), hired("olu", :officer))
    number = claim_for(joined("ann"), [black_phone])
    tab = cy.open_tab("/desk/{number}")
    tab.set_network(:late_request(5s))
    tab.click("Tray 1 isn't theirs")
    refill_tray(olu, 1, [black_phone, black_phone])
    tab.set_network(:ok)
    wait(30s)
    expect said_of_tray(cy, number) == ["1 of 1"]

    expect tab.texts(css(".match .thing strong")) == ["Black phone", "Black phone"]
    tab.click("Tray 1 isn't theirs")
    expect said_of_tray(cy, number) == ["Restore tray 1"]
  })
}

test "a ruling isn't stopped by a new detail, or by an object that matches nothing" {
  play(() => {
    cy = clerk_with_tray([black_phone])
    number = claim_for(joined("ann"), [black_phone])
    call = rule_out_call(cy, number, 1)
    refill_tray(cy, 1, [cat_phone, green_hat, thing(:phone, :gray)])
    cy.send(call)
    expect said_of_tray(cy, number) == ["Restore tray 1"]
  })
}

// ## Any series of changes

// Two have the same kind, and two the same color.
const looks = [thing(:belt, :black), thing(:belt, :gray), thing(:phone, :black)]

fn some_things(edit rng: random.Rng) -> List<Thing> {
  List.filled_by(1 + rng.below(4), _ => {
    Thing { ..looks[rng.below(looks.size)], detail: if rng.below(2) == 0 { "" } else { "Marked" } }
  })
}

// How many of each look are both missing and there.
fn in_common(lines: [Thing], objects: [Thing]) -> List<Int> {
  looks.map(
    look => Int(
      min(
        lines.count(it => it.name() == look.name()),
        objects.count(it => it.name() == look.name()),
      )
    )
  )
}

type Change = reword | refill | verify_or_undo | rule_out | restore

test "a ruling hides a tray just while it accounts for no more, and has no new match" (seed: u32) {
  set_time_limit(2m)
  play(() => {
    var rng = random.new(seed), is_phone_free = true, covered: List<Int>? = none
    var at_ruling = List<Thing>()
    var lines = some_things(edit rng), rest = some_things(edit rng)
    (cy, ann) = (clerk_with_tray([cracked_phone] + rest), joined("ann"))
    (anns, bos) = (claim_for(ann, lines), claim_for(joined("bo"), [cracked_phone]))
    for _ in 0..30 {
      change = Change.all[rng.below(Change.all.size)]
      match change {
        :reword => {
          lines = some_things(edit rng)
          reword(ann, anns, lines)
        }
        :refill => {
          rest = some_things(edit rng)
          refill_tray(cy, 1, [cracked_phone] + rest)
        }
        :verify_or_undo => {
          cy.send(
            if is_phone_free {
              verify_call(cy, bos, 1, 1)
            } else {
              Server.verifying.undo(bos, 1, 1)
            }
          )
          is_phone_free = not is_phone_free
        }
        :rule_out => cy.send(rule_out_call(cy, anns, 1))
        :restore => cy.send(Server.verifying.restore(anns, 1))
      }

      free = numbered([cracked_phone] + rest).filter(it => is_phone_free or it.id != 1)
      counts = in_common(lines, free)
      if change is :rule_out { covered = counts }
      if change is :rule_out { at_ruling = free }
      if change is :restore { covered = none }

      var is_hidden = covered is not none
      for i, count in counts {
        if covered is some(most) and count > most[i] { is_hidden = false }
      }

      for object in free {
        is_new = not at_ruling.any(it => it.id == object.id and it.name() == object.name())
        if is_new and lines.any(it => it.name() == object.name()) { is_hidden = false }
      }

      is_suggested = not is_hidden and lines.any(line => free.any(it => it.kind == line.kind))
      at_desk = cy.send(Server.review.one(anns, 5))
      expect at_desk.suggested.map(it => it.accounted_for)
        == if is_suggested { [counts.sum()] } else { [] }
      expect at_desk.suggested.all(it => it.was_ruled_out == (covered is not none))
      expect at_desk.ruled_out.has(1) == is_hidden

      listed = cy.send(Server.queue.page(:to_match, Query { search: "ann" })).page.rows[0]
      expect listed.best_match == if is_hidden { 0 } else { counts.sum() }
    }
  })
}
