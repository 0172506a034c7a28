import random
import test_tabs { css }
import server/scenarios { wait }
import ./account { joined }
import ./helpers {
  clerk_at_noon, clock_time, file_claim, hired, log_tray, numbered, release_call, thing,
  verify_call,
}
import ./state { Shelf }
import ./trays { TrayDetails }
import ./main { play }
import ./samples { black_belt, cracked_phone, red_belt, red_hat }

with scenarios, test_tabs

test "trays are listed by when they were found, and can be sorted and searched" {
  play(() => {
    olu = hired("olu", :officer)
    _ = log_tray(olu, "08:00", [black_belt, red_hat], lane: 3)
    _ = log_tray(olu, "2027-02-28 22:00", [thing(:belt, :red, "Horseshoe buckle")], lane: 1)
    _ = log_tray(olu, "08:30", [thing(:keys, :silver)], lane: 2)
    tab = olu.open_tab("/trays")
    expect tab.texts(css(".row-link")) == ["Tray 3", "Tray 1", "Tray 2"]
    expect tab.texts(css(".thing-chip")) == ["Silver keys", "Black belt", "Red hat", "Red belt"]

    tab.click("Lane")
    expect tab.texts(css(".row-link")) == ["Tray 2", "Tray 3", "Tray 1"]
    tab.type("Search trays", each("red belt", "horseshoe", "tray 2"))
    wait(1s)
    expect tab.texts(css(".row-link")) == ["Tray 2"]
  })
}

test "trays sort by shelf, whatever the case" {
  play(() => {
    cy = clerk_at_noon()
    shelves: List<Shelf> = ["b2", "C1", "A9"]
    for shelf in shelves {
      (found, objects) = (clock_time("10:00"), numbered([black_belt]))
      _ = cy.send(Server.trays.log(TrayDetails { lane: 1, found, shelf, objects }))
    }

    tab = cy.open_tab("/trays")
    tab.click("Shelf")
    expect tab.texts(css(".row-link")) == ["Tray 3", "Tray 1", "Tray 2"]
  })
}

test "a search goes by the starts of words" {
  play(() => {
    olu = hired("olu", :officer)
    objects = [
      thing(:scarf, :red),
      thing(:scarf, :multi),
      thing(:scarf, :blue, "Embroidered initials"),
      thing(:phone, :pink),
      thing(:headphones, :pink),
      thing(:jewelry, :gold, "Ring, engraved"),
      thing(:jewelry, :gold, "One earring"),
    ]

    for object in objects { _ = log_tray(olu, "08:00", [object]) }
    searches: List<(Text, List<Int>)> = [
      ("Red scarf", [1]),
      ("pink phone", [4]),
      ("pink head", [5]),
      ("gold ring", [6]),
      ("ENGRAV", [6]),
      ("Scarf", [1, 2, 3]),
    ]

    tab = olu.open_tab("/trays?sort=number")
    for (typed, numbers) in searches {
      tab.type("Search trays", typed)
      wait(1s)
      expect tab.texts(css(".row-link")) == numbers.map(number => "Tray {number}")
    }
  })
}

// None of these is in "tray 1 Red hat". `plain` is what's left without case or accents.
table Sign | written: Str | plain: Str | is_digit_or_latin: Bool {
  z        | "z"          | "z"        | true
  capital  | "Z"          | "z"        | true
  accented | "z\u{301}"   | "z"        | true
  thorn    | "þ"          | "þ"        | true
  digit    | "7"          | "7"        | true
  arabic   | "٧"          | "7"        | true
  dash     | "-"          | "-"        | false
  cyrillic | "Ж"          | "ж"        | false
  chinese  | "手"         | "手"       | false
  space    | " "          | " "        | false
}

fn written(signs: [Sign]) -> Text { signs.map(it => it.written).join("") }

test "a typed word is found just where no digit or Latin letter comes before it" (seed: u32) {
  var rng = random.new(seed)

  // With only three signs, a word often comes twice, or overlaps itself.
  signs = List.filled_by(3, _ => Sign.all[rng.below(Sign.all.size)])
  detail = List.filled_by(8, _ => signs[rng.below(3)])
  tray = to_listed(State {}, 1, Tray {
    lane: 1,
    found: clock_time("08:00"),
    shelf: "",
    objects: [thing(:hat, :red, written(detail))],
    officer_id: "olu",
  })

  for from in 0..detail.size {
    for until in from + 1..=detail.size {
      word = detail[from..until]
      if word.has(:space) { continue }
      var is_there = false
      for at in 0..=detail.size - word.size {
        is_same = detail[at..at + word.size].map(it => it.plain) == word.map(it => it.plain)
        if is_same and (at == 0 or not detail[at - 1].is_digit_or_latin) { is_there = true }
      }

      expect has_words(tray, Query { search: written(word) }.search_words()) == is_there
    }
  }
}

test "the list and a tray's own screen say what has gone, and where" {
  play(() => {
    cy = hired("cy", :clerk)
    _ = log_tray(cy, "08:00", [cracked_phone, red_belt, cracked_phone])
    for objects in [[red_belt, cracked_phone], [red_belt, red_belt]] {
      _ = log_tray(cy, "08:00", objects)
    }

    number = file_claim(joined("ann"), "07:00", "08:00", [cracked_phone, cracked_phone, red_belt])
    cy.send(verify_call(cy, number, 1, 1))
    cy.send(verify_call(cy, number, 2, 2))
    cy.send(verify_call(cy, file_claim(joined("bo"), "07:00", "08:00", [cracked_phone]), 1, 3))
    cy.send(release_call(cy, number, 1, [(1, 2), (2, 3)]))
    cy.send(release_call(cy, number, 2, [(1, none), (2, 1)]))

    tab = cy.open_tab("/trays")
    expect tab.texts(css("td .badge")) == ["Held", "All returned", "Partly returned"]
    expect tab.texts(css("del")) == ["Red belt", "Black phone", "Black phone", "Red belt"]
    tab.visit("/trays?filter=holding:part_returned")
    expect tab.texts(css(".row-link")) == ["Tray 1"]
    tab.click("Tray 1")
    expect tab.texts(css(".owner .badge"))
      == ["Returned to claim 1001", "Returned to claim 1001", "Verified for claim 1002"]
    expect not tab.is_visible("Delete")
  })
}

test "a traveler who types a tray's address is refused" {
  play(() => {
    _ = log_tray(hired("olu", :officer), "08:00", [black_belt])
    tab = joined("ann").open_tab(each("/trays", "/trays/1", "/trays/2", "/trays/1/edit"))
    expect tab.is_visible("You don't have permission to do that.")
    expect not tab.screen().contains("belt")
  })
}
