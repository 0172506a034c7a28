// A clerk's view of a claim, laid out by Chromium in narrow and wide windows.
import test_tabs { BrowserTab, css }
import server/scenarios
import ../share/things { Detail, Thing }
import ./account { joined }
import ./desk { Contact, WalkIn }
import ./helpers {
  claim_for, clerk_at_noon, clock_time, log_tray, numbered, refill_tray, release_call, report,
  rule_out_call, thing, verify_call,
}
import ./main { play }
import ./state { Name, Shelf }
import ./trays { TrayDetails }

with scenarios, test_tabs

// Nothing has to be scrolled to, and no words are cut off or leave the handover form's card.
fn check_fits(tab: BrowserTab) {
  expect not tab.overflows_horizontally(css("html, .card, .verdict"))
  card = tab.bounding_box(css(".verified:has(form)"))
  for part in tab.bounding_boxes(
    css(".verified:has(form) :is(.badge, q, .line-choice, select, button)")
  ) {
    expect card.x <= part.x and part.x + part.width <= card.x + card.width
  }
}

test "the handover form fits its card, with the warning and all of the traveler's words" {
  set_time_limit(2m)
  words = each(
    "Leather, with my library card and a photo of two kids",
    "Leather, with a zip ".repeat(10),
    "W".repeat(200),
  )
  play(() => {
    cy = clerk_at_noon()
    tray = log_tray(cy, "10:00", [thing(:wallet, :brown, "Library card")])
    number = claim_for(joined("ann"), [thing(:wallet, :black, Detail(words))])
    cy.send(verify_call(cy, number, tray, 1))
    tab = cy.open_tab("/desk/{number}")
    for width in [320, 390, 1_280, 1_920] {
      tab.resize(width, 800)
      expect tab.is_visible("They said black") and tab.is_visible("Brown wallet counts as")
      expect tab.has_text(css(".verified q"), words.trim())
      check_fits(tab)
    }
  })
}

// The longest text that a field takes, made of one piece over and over.
fn filled(piece: Str, length: Int) -> Text { piece.repeat(length / piece.char_count()) }

test "a claim's screen fits every width, with each field that's typed as long as it can be" {
  set_time_limit(2m)
  piece = each("a few words ", "W", "a\u{a0}", "line\n", "財布", "محفظة ", "👛", "﷽")
  play(() => {
    (name, detail) = (Name(filled(piece, 100)), Detail(filled(piece, 200)))
    cy = clerk_at_noon(full_name: name)
    things: List<Thing> = [thing(:document, :multi, detail), thing(:wallet, :multi, detail)]
    for _ in 0..3 {
      _ = cy.send(Server.trays.log(TrayDetails {
        lane: 1,
        found: clock_time("10:00"),
        shelf: Shelf(filled(piece, 40)),
        objects: numbered(things + [thing(:wallet, :brown, detail)]),
      }))
    }

    number = cy.send(Server.desk.take_claim(WalkIn {
      traveler: name,
      contact: Contact(filled(piece, 200)),
      report: report("07:05", "07:15", things + things + things),
    }))

    // They're all late. Tray 1 is waiting, tray 2 has been emptied, and tray 3 has come back.
    cy.send(rule_out_call(cy, number, 3))
    refill_tray(cy, 3, things + things)
    for tray in [1, 2] { cy.send(verify_call(cy, number, tray, 3)) }
    cy.send(release_call(cy, number, 2, [(1, 1), (2, 2), (3, none)]))
    tab = cy.open_tab("/desk/{number}")
    tab.click("Return Multicolored wallet")
    expect tab.count(css(".line-choice")) == 3 and tab.is_visible("Ruled out earlier")

    // The layout changes at 640, 768, 960 and 1,056.
    for width in [320, 360, 390, 480, 639, 640, 767, 768, 959, 960, 1_056, 1_280, 1_920] {
      tab.resize(width, 800)
      check_fits(tab)
    }
  })
}
