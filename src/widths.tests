// A clerk's view of a claim, laid out by Chromium in narrow and wide windows.
import test_tabs { BrowserTab, css }
import server/scenarios { wait }
import ../share/things { Detail }
import ./helpers { claim_for, hired, log_tray, thing, verify_call }
import ./main { play }

with scenarios, test_tabs

// Nothing has to be scrolled to, and no words are cut off or leave the verified tray's card.
fn check_fits(tab: BrowserTab) {
  expect not tab.overflows_horizontally(css("html, .card, .verdict"))
  card = tab.bounding_box(css(".verified"))
  for part in tab.bounding_boxes(css(".verified :is(.badge, q, .line-choice, select, button)")) {
    expect card.x <= part.x and part.x + part.width <= card.x + card.width
  }
}

test "the handover form fits its card, with the warning and all of the traveler's words" {
  set_time_limit(2m)
  words = each(
    "Leather, with my library card and a photo of two kids",
    "Leather, with a zip ".repeat(10),
    "W".repeat(200),
  )
  play(() => {
    wait(2h)
    cy = hired("cy", :clerk)
    tray = log_tray(cy, "10:00", [thing(:wallet, :brown, "Library card")])
    number = claim_for("ann", [thing(:wallet, :black, Detail(words))])
    cy.send(verify_call(cy, number, tray, 1))
    tab = cy.open_tab("/desk/{number}")
    for width in [320, 390, 1_280, 1_920] {
      tab.resize(width, 800)
      expect tab.is_visible("They said black") and tab.is_visible("Brown wallet counts as")
      expect tab.has_text(css(".verified q"), words.trim())
      check_fits(tab)
    }
  })
}
