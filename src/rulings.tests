import calls { Edit }
import random
import test_tabs { css }
import extra/data_table { Query }
import server/scenarios { kill, start, TestClient, wait }
import ../share/things { Thing }
import ./account { joined }
import ./claims
import ./helpers {
  file_claim, hired, log_tray, numbered, report, rule_out_call, thing, verify_call,
}
import ./main { play }
import ./queue
import ./ranking { Candidate, Search }
import ./review
import ./searching
import ./state { Ruling, State }
import ./trays { TrayDetails }
import ./verifying

with scenarios, test_tabs

const belt = thing(:belt, :black)
const laptop = thing(:laptop, :silver)
const fox_laptop = thing(:laptop, :silver, "Fox sticker")
const charger = thing(:charger, :white)
const phone = thing(:phone, :black, "Cracked corner")

// Each scene here is about tray 1, which is found at 10:00.
fn clerk_with_tray(objects: [Thing]) -> TestClient {
  wait(2h)
  cy = hired("cy", :clerk)
  _ = log_tray(cy, "10:00", objects)
  cy
}

fn claim_for(traveler: TestClient, lines: [Thing]) -> Int {
  file_claim(traveler, "09:50", "10:10", lines)
}

fn reword(traveler: TestClient, number: Int, lines: [Thing], from: Str = "09:50") {
  was = traveler.send(Server.claims.one(number)).report
  _ = traveler.send(Server.claims.correct(number, Edit.of(was, report(from, "10:10", lines))))
}

fn refill(staff: TestClient, objects: [Thing]) {
  was = staff.send(Server.trays.one(1)).details
  corrected = TrayDetails { ..was, objects: numbered(objects) }
  _ = staff.send(Server.trays.correct(1, Edit.of(was, corrected)))
}

fn press(clerk: TestClient, number: Int, button: Str) {
  tab = clerk.open_tab("/desk/{number}")
  tab.click(button)
  tab.close()
}

// What a claim's screen says of the tray: its score, its mark, and any button that restores it.
fn said_of_tray(clerk: TestClient, number: Int) -> List<Text> {
  tab = clerk.open_tab("/desk/{number}")
  var said = tab.texts(css(".score strong"))
  for text in ["Ruled out earlier", "Restore tray 1"] {
    if tab.is_visible(text) { said.push(text) }
  }

  tab.close()
  said
}

test "a tray that was ruled out comes back when the traveler adds something that's in it" {
  play(() => {
    (cy, ann) = (clerk_with_tray([belt, fox_laptop]), joined("ann"))
    number = claim_for(ann, [belt])
    press(cy, number, "Tray 1 isn't theirs")
    expect cy.open_tab("/desk").is_visible("None yet")

    reword(ann, number, [belt, laptop])
    expect cy.open_tab("/desk").texts(css(".score strong")) == ["2 of 2"]
    expect said_of_tray(cy, number) == ["2 of 2", "Ruled out earlier"]

    tab = cy.open_tab("/desk/{number}")
    tab.click("Verify Silver laptop in tray 1")
    tab.click("They described its detail")
    tab.click("It's theirs")
    expect tab.is_enabled("Return 2 things") and said_of_tray(cy, number).is_empty()
    tab.click("Undo verification")
    expect said_of_tray(cy, number) == ["2 of 2", "Ruled out earlier"]
  })
}

test "a tray that's ruled out again stays out, until it's restored" {
  play(() => {
    (cy, ann) = (clerk_with_tray([belt, fox_laptop]), joined("ann"))
    number = claim_for(ann, [belt])
    press(cy, number, "Tray 1 isn't theirs")
    reword(ann, number, [belt, laptop])
    press(cy, number, "Tray 1 isn't theirs")

    rewordings: List<List<Thing>> = [[belt, fox_laptop], [belt], [belt, laptop]]
    for lines in rewordings {
      reword(ann, number, lines)
      expect said_of_tray(cy, number) == ["Restore tray 1"]
    }

    kill()
    start([])
    expect said_of_tray(cy, number) == ["Restore tray 1"]
    expect cy.send(verify_call(cy, number, 1, 2)) fails e and e.message.contains("ruled out")
    press(cy, number, "Restore tray 1")
    expect said_of_tray(cy, number) == ["2 of 2"]
  })
}

test "a tray comes back for a different match, but not if it was found too early" {
  play(() => {
    (cy, ann) = (clerk_with_tray([belt, fox_laptop]), joined("ann"))
    number = claim_for(ann, [belt])
    press(cy, number, "Tray 1 isn't theirs")
    reword(ann, number, [laptop])
    expect said_of_tray(cy, number) == ["1 of 1", "Ruled out earlier"]

    reword(ann, number, [laptop], from: "10:01")
    expect said_of_tray(cy, number).is_empty() and cy.open_tab("/desk").is_visible("None yet")
    expect cy.send(verify_call(cy, number, 1, 2)) fails e and e.message.contains("found before")
  })
}

test "a tray comes back for one more of the same, and its traveler sees no change" {
  play(() => {
    (cy, olu, ann) = (clerk_with_tray([charger]), hired("olu", :officer), joined("ann"))
    (number, hat) = (claim_for(ann, [charger, charger]), thing(:hat, :green))
    own = ann.open_tab("/claims/{number}")
    at_first = own.screen()

    press(cy, number, "Tray 1 isn't theirs")
    own.reload()
    expect own.screen() == at_first

    refill(olu, [charger, hat])
    own.reload()
    expect said_of_tray(cy, number) == ["Restore tray 1"] and own.screen() == at_first

    refill(olu, [charger, hat, charger])
    own.reload()
    expect said_of_tray(cy, number) == ["2 of 2", "Ruled out earlier"] and own.screen() == at_first
  })
}

test "a tray comes back when an object in it becomes free" {
  play(() => {
    cy = clerk_with_tray([belt, phone])
    anns = claim_for(joined("ann"), [phone])
    cy.send(verify_call(cy, anns, 1, 2))
    bos = claim_for(joined("bo"), [belt, thing(:phone, :black)])
    expect said_of_tray(cy, bos) == ["1 of 2"]
    press(cy, bos, "Tray 1 isn't theirs")
    expect said_of_tray(cy, bos) == ["Restore tray 1"]

    press(cy, anns, "Undo verification")
    expect said_of_tray(cy, bos) == ["2 of 2", "Ruled out earlier"]
  })
}

test "a tray that had only other colors comes back for its first match, also after a restart" {
  play(() => {
    (cy, ann) = (clerk_with_tray([belt, laptop]), joined("ann"))
    (gray_belt, gray_laptop) = (thing(:belt, :gray), thing(:laptop, :gray))
    number = claim_for(ann, [gray_belt])
    press(cy, number, "Tray 1 isn't theirs")
    kill()
    start([])
    reword(ann, number, [gray_belt, gray_laptop])
    expect said_of_tray(cy, number) == ["Restore tray 1"]
    reword(ann, number, [belt, gray_laptop])
    expect said_of_tray(cy, number) == ["1 of 2", "Ruled out earlier"]
  })
}

test "a ruling doesn't hide a match that came after the clerk looked" {
  play(() => {
    (cy, ann) = (clerk_with_tray([belt, fox_laptop]), joined("ann"))
    number = claim_for(ann, [belt])
    tab = cy.open_tab("/desk/{number}")
    tab.set_network(:late_request(5s))
    tab.click("Tray 1 isn't theirs")
    reword(ann, number, [belt, laptop])
    tab.set_network(:ok)
    wait(30s)
    expect said_of_tray(cy, number) == ["2 of 2"]

    tab.click("Tray 1 isn't theirs")
    expect said_of_tray(cy, number) == ["Restore tray 1"]
  })
}

test "a ruling that an earlier release saved stands, whatever the tray accounts for" {
  var db = State {}
  db.ruled_out.put((1001, 1), Ruling.upgrade("cy"))
  claimed = report("09:50", "10:10", [belt, laptop])
  search = Search { period: claimed.period, lane: none, lines: claimed.lines }
  tray = Candidate { number: 1, found: Moment.epoch(), lane: 1, objects: claimed.lines }
  expect searching.is_ruled_out(db, 1001, search, tray)
}

// ## Any series of changes

// Two have the same kind, and two the same color.
const looks = [thing(:belt, :black), thing(:belt, :gray), thing(:phone, :black)]

fn some_things(edit rng: random.Rng) -> List<Thing> {
  List.filled_by(1 + rng.below(4), _ => {
    Thing { ..looks[rng.below(looks.size)], detail: if rng.below(2) == 0 { "" } else { "Marked" } }
  })
}

// How many of each look are both missing and there.
fn in_common(lines: [Thing], objects: [Thing]) -> List<Int> {
  looks.map(
    look => Int(
      min(
        lines.count(it => it.name() == look.name()),
        objects.count(it => it.name() == look.name()),
      )
    )
  )
}

type Change = reword | refill | verify_or_undo | rule_out | restore

test "a ruling hides a tray just while it accounts for no more than it did" (seed: u32) {
  set_time_limit(2m)
  play(() => {
    var rng = random.new(seed), is_phone_free = true, covered: List<Int>? = none
    var lines = some_things(edit rng), rest = some_things(edit rng)
    (cy, ann) = (clerk_with_tray([phone] + rest), joined("ann"))
    (anns, bos) = (claim_for(ann, lines), claim_for(joined("bo"), [phone]))
    for _ in 0..30 {
      change = Change.all[rng.below(Change.all.size)]
      match change {
        :reword => {
          lines = some_things(edit rng)
          reword(ann, anns, lines)
        }
        :refill => {
          rest = some_things(edit rng)
          refill(cy, [phone] + rest)
        }
        :verify_or_undo => {
          cy.send(
            if is_phone_free {
              verify_call(cy, bos, 1, 1)
            } else {
              Server.verifying.undo(bos, 1, 1)
            }
          )
          is_phone_free = not is_phone_free
        }
        :rule_out => cy.send(rule_out_call(cy, anns, 1))
        :restore => cy.send(Server.verifying.restore(anns, 1))
      }

      free = if is_phone_free { [phone] + rest } else { copy rest }
      counts = in_common(lines, free)
      if change is :rule_out { covered = counts }
      if change is :restore { covered = none }

      var is_hidden = covered is not none
      for i, count in counts {
        if covered is some(most) and count > most[i] { is_hidden = false }
      }

      is_suggested = not is_hidden and lines.any(line => free.any(it => it.kind == line.kind))
      at_desk = cy.send(Server.review.one(anns, 5))
      expect at_desk.suggested.map(it => it.accounted_for)
        == if is_suggested { [counts.sum()] } else { [] }
      expect at_desk.suggested.all(it => it.was_ruled_out == (covered is not none))
      expect at_desk.ruled_out.has(1) == is_hidden

      listed = cy.send(Server.queue.page(:to_match, Query { search: "ann" })).page.rows[0]
      expect listed.best_match == if is_hidden { 0 } else { counts.sum() }
    }
  })
}
