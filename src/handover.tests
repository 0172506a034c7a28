import calls { Edit }
import random
import tasks
import test_tabs { BrowserTab, css }
import server/scenarios { kill, start, wait }
import ../share/things { Kind }
import ./account { joined }
import ./helpers {
  claim_for, clerk_at_noon, file_claim, hired, log_tray, numbered, release_call, thing, verify_call,
}
import ./main { play }
import ./samples {
  black_belt, black_phone, brown_belt, cat_phone, cracked_phone, dented_laptop, engraved_watch,
  fox_phone, gray_scarf, red_belt, red_hat, silver_laptop,
}
import ./review
import ./trays { TrayDetails }
import ./verifying

with scenarios

test "nothing leaves a tray until it's verified for that claim, and only a clerk releases it" {
  play(() => {
    (cy, ann) = (hired("cy", :clerk), joined("ann"))
    (tray, other_tray) = (
      log_tray(cy, "07:10", [cracked_phone, brown_belt]),
      log_tray(cy, "07:10", [cracked_phone, brown_belt]),
    )
    number = file_claim(ann, "07:00", "07:30", [cracked_phone, brown_belt])
    cy.send(verify_call(cy, number, other_tray, 1))
    call = release_call(cy, number, tray, [(1, 1), (2, 2)])
    expect cy.send(call) fails e and e.message.contains("Verify one distinctive object")

    cy.send(verify_call(cy, number, tray, 1))
    expect ann.send(call) fails e and e.kind is :forbidden
    expect hired("olu", :officer).send(call) fails e and e.kind is :forbidden
    expect cy.send(release_call(cy, number, tray, [])) fails e
      and e.message.contains("Tick the things")
    expect cy.send(release_call(cy, number, tray, [(2, 2)])) fails e
      and e.message.contains("Return the verified object too")
    cy.send(call)
    expect cy.send(Server.verifying.undo(number, tray, 1)) fails e
      and e.message.contains("can't be undone")
  })
}

test "an object satisfies one line, and a line one object, or else nothing is released" {
  play(() => {
    cy = hired("cy", :clerk)
    tray = log_tray(cy, "07:10", [cracked_phone, brown_belt, brown_belt])
    number = file_claim(joined("ann"), "07:00", "07:30", [cracked_phone, brown_belt, brown_belt])
    cy.send(verify_call(cy, number, tray, 1))
    expect cy.send(release_call(cy, number, tray, [(2, 2), (2, 3)])) fails e
      and e.message.contains("already been returned")
    expect cy.send(release_call(cy, number, tray, [(2, 2), (3, 2)])) fails e
      and e.message.contains("Only one object can count")
    expect cy.send(release_call(cy, number, tray, [(1, 1), (2, each(1, 9))])) fails e
      and e.message.contains("same kind")
    expect cy.send(Server.review.one(number, 5)).returned.is_empty()
  })
}

test "two clerks release one belt to two claims at once, and only one claim gets it" {
  play(() => {
    clerks = [hired("cy", :clerk), hired("di", :clerk)]
    cy = copy clerks[0]
    tray = log_tray(cy, "07:10", [cracked_phone, engraved_watch, brown_belt])
    anns = file_claim(joined("ann"), "07:00", "07:30", [cracked_phone, brown_belt])
    bos = file_claim(joined("bo"), "07:00", "07:30", [engraved_watch, brown_belt])
    cy.send(verify_call(cy, anns, tray, 1))
    cy.send(verify_call(cy, bos, tray, 2))
    expect cy.send(release_call(cy, anns, tray, [(2, none)])) fails e
      and e.message == "Gold watch has been verified for claim 1002."

    sent = [
      release_call(cy, anns, tray, [(1, 1), (3, 2)]),
      release_call(cy, bos, tray, [(2, 1), (3, 2)]),
    ]
    replies = tasks.map_index(2, i => clerks[i].post_call(sent[i]))
    expect replies.count(reply => reply.status() == 200) == 1
    expect replies.count(reply => reply.contains("Brown belt has already been returned")) == 1
    kill()
    start([])
    expect [anns, bos].sum(number => cy.send(Server.review.one(number, 5)).returned.size) == 2
  })
}

test "a release is saved once, even if the server crashes or its disk fails" {
  play(() => {
    cy = hired("cy", :clerk)
    tray = log_tray(cy, "07:10", [cracked_phone, brown_belt])
    number =
      file_claim(joined("ann"), "07:00", "07:30", [cracked_phone, brown_belt, engraved_watch])
    cy.send(verify_call(cy, number, tray, 1))
    call = release_call(cy, number, tray, [(1, 1), (2, 2)])
    same_call = cy.with_header("idempotency-key", "k1")
    _ = simulate(() => same_call.post_call(call))
    same_call.send(call)
    expect cy.send(Server.review.one(number, 5)).returned.size == 2
  })
}

test "an object that has been corrected isn't released unseen, and a released one isn't corrected" {
  play(() => {
    cy = hired("cy", :clerk)
    tray = log_tray(cy, "07:10", [cracked_phone, brown_belt])
    number = file_claim(joined("ann"), "07:00", "07:30", [cracked_phone, brown_belt])
    cy.send(verify_call(cy, number, tray, 1))
    cy.send(release_call(cy, number, tray, [(1, 1)]))
    (out_of_date, first) =
      (release_call(cy, number, tray, [(2, 2)]), cy.send(Server.trays.one(tray)).details)
    second = TrayDetails { ..first, objects: numbered([cracked_phone, red_belt]) }
    _ = cy.send(Server.trays.correct(tray, Edit.of(first, second)))
    expect cy.send(out_of_date) fails e and e.message.contains("has been corrected")

    cy.send(release_call(cy, number, tray, [(2, 2)]))
    expect cy.send(Server.trays.correct(tray, Edit.of(second, first))) fails e
      and e.message.contains("Red belt belongs to claim 1001")
  })
}

// ## Through the page

test "a clerk returns what's claimed, a companion, and a scarf in another color" with test_tabs {
  play(() => {
    cy = hired("cy", :clerk)
    objects = [black_phone, cracked_phone, thing(:keys, :gold), gray_scarf, brown_belt]
    (tray, _) = (log_tray(cy, "07:10", objects), log_tray(cy, "07:20", [brown_belt, red_hat]))
    lines = [cracked_phone, brown_belt, thing(:scarf, :blue), red_hat]
    number = file_claim(joined("ann"), "07:00", "07:30", lines)
    cy.send(verify_call(cy, number, tray, 2))

    tab = cy.open_tab("/desk/{number}")
    expect tab.is_enabled("Return 2 things") and tab.texts(css(".score strong")) == ["2 of 4"]
    expect tab.count(css(".pick input:disabled")) == 1
    expect tab.has_text(css(".pick:has(input:disabled)"), "Cracked corner")
    tab.click("Return Gold keys")
    tab.click("Return Gray scarf")
    tab.click("Return 4 things")
    expect tab.has_text(css("dialog"), "Black phone, Brown belt, Gray scarf, and Gold keys.")
    tab.set_network(:lost_reply(1))
    tab.click("Record as returned")
    test_tabs.wait(45s)

    expect tab.texts(css(".receipt strong"))
      == ["Black phone", "Gray scarf", "Brown belt", "Gold keys"]
    expect tab.count(css(".receipt .badge")) == 1 and tab.count(css(".lines .badge")) == 3
    expect tab.texts(css(".verified .comparison strong")) == ["Black phone"]
    expect not tab.has_text(css(".verified .tray-bin"), "Cracked corner")
    expect tab.texts(css(".score strong")) == ["1 of 1"] and not tab.is_visible("Undo verification")
  })
}

test "a clerk can say that an object isn't the one on the claim" with test_tabs {
  play(() => {
    cy = hired("cy", :clerk)
    tray = log_tray(cy, "07:10", [cracked_phone, gray_scarf])
    number = file_claim(joined("ann"), "07:00", "07:30", [cracked_phone, thing(:scarf, :blue)])
    cy.send(verify_call(cy, number, tray, 1))
    tab = cy.open_tab("/desk/{number}")
    tab.click("Return Gray scarf")
    tab.type("Gray scarf counts as", "Something that isn't on the claim")
    tab.click("Return 2 things")
    tab.click("Record as returned")
    expect cy.send(Server.review.one(number, 5)).missing.map(line => line.name()) == ["Blue scarf"]
  })
}

const not_on_claim = "Something that isn't on the claim"

test "a lone match counts as the claimed thing, unless the clerk says that it isn't"
    with test_tabs {
  is_other_phone = each(true, false)
  play(() => {
    cy = clerk_at_noon()
    (tray, _) =
      (log_tray(cy, "10:00", [dented_laptop, cat_phone]), log_tray(cy, "10:00", [fox_phone]))
    number = claim_for(joined("ann"), [silver_laptop, fox_phone])
    cy.send(verify_call(cy, number, tray, 1))
    tab = cy.open_tab("/desk/{number}")
    expect tab.is_checked("Return Silver laptop") and tab.is_checked("Return Black phone")
    if is_other_phone { tab.type("Black phone counts as", not_on_claim) }
    tab.click("Return 2 things")
    tab.click("Record as returned")

    expect tab.texts(css(".receipt strong")) == ["Silver laptop", "Black phone"]
    if is_other_phone {
      expect tab.is_visible("Partly returned") and tab.texts(css(".match h3")) == ["Tray 2"]
      expect tab.texts(css(".score strong")) == ["1 of 1"]
    } else {
      expect tab.is_visible("All returned") and tab.count(css(".match")) == 0
    }
  })
}

test "the verified object can be returned as something that isn't on the claim" with test_tabs {
  play(() => {
    cy = clerk_at_noon()
    (tray, _) = (log_tray(cy, "10:00", [cat_phone]), log_tray(cy, "10:00", [fox_phone]))
    number = claim_for(joined("ann"), [fox_phone])
    cy.send(verify_call(cy, number, tray, 1))
    tab = cy.open_tab("/desk/{number}")
    tab.type("Black phone counts as", not_on_claim)
    tab.click("Return 1 thing")
    tab.click("Record as returned")
    expect tab.texts(css(".receipt .badge")) == ["Not on the claim"]
    expect tab.is_visible("Partly returned") and tab.texts(css(".match h3")) == ["Tray 2"]
  })
}

test "look-alikes are paired as they were entered, with the verified one first" {
  play(() => {
    cy = clerk_at_noon()
    tray = log_tray(cy, "10:00", [fox_phone, cracked_phone, cat_phone])
    number = claim_for(joined("ann"), [fox_phone, cat_phone])
    paired = cy.send(Server.review.one(number, 1)).suggested[0].comparisons
    expect paired.map(it => (it.object.id, it.line?.id)) == [(1, some(1)), (2, some(2)), (3, none)]

    cy.send(verify_call(cy, number, tray, 3))
    now_paired = cy.send(Server.review.one(number, 0)).verified[0].tray.comparisons
    expect now_paired.map(it => (it.object.id, it.line?.id))
      == [(3, some(1)), (1, some(2)), (2, none)]
  })
}

test "a choice of a line lapses once that line has been returned from another tray" with test_tabs {
  play(() => {
    cy = clerk_at_noon()
    trays = [
      log_tray(cy, "10:00", [dented_laptop, brown_belt]),
      log_tray(cy, "10:00", [engraved_watch, black_belt]),
    ]
    number = claim_for(joined("ann"), [silver_laptop, thing(:watch, :gold), black_belt])
    for tray in trays { cy.send(verify_call(cy, number, tray, 1)) }

    tab = cy.open_tab("/desk/{number}")
    tab.click("Return Brown belt")
    tab.type("Brown belt counts as", not_on_claim)
    tab.type("Brown belt counts as", "Black belt")
    for tray in [2, 1] {
      tab.click(css("[aria-label='Tray {tray}'] .primary", text: "Return 2 things"))
      tab.click("Record as returned")
    }

    expect tab.texts(css(".receipt strong")).sorted()
      == ["Black belt", "Brown belt", "Gold watch", "Silver laptop"]
    expect tab.texts(css(".receipt li:has(.badge) strong")) == ["Brown belt"]
    expect tab.is_visible("All returned")
  })
}

test "a return is refused if another clerk takes its line first, and can then be sent again"
    with test_tabs {
  play(() => {
    (cy, di) = (hired("cy", :clerk), hired("di", :clerk))
    trays = [
      log_tray(cy, "07:10", [dented_laptop, brown_belt]),
      log_tray(cy, "07:10", [engraved_watch, brown_belt]),
    ]
    number =
      file_claim(joined("ann"), "07:00", "07:30", [dented_laptop, engraved_watch, brown_belt])
    for tray in trays { cy.send(verify_call(cy, number, tray, 1)) }
    tab = cy.open_tab("/desk/{number}")
    tab.type(css("[aria-label='Tray 1'] [aria-label='Brown belt counts as']"), not_on_claim)
    tab.type(css("[aria-label='Tray 1'] [aria-label='Brown belt counts as']"), "Brown belt")
    tab.click(css("[aria-label='Tray 1'] .primary"))
    di.send(release_call(di, number, 2, [(1, 2), (2, 3)]))
    tab.click("Record as returned")
    expect tab.is_visible("Only one object can count as their line “Brown belt”.")

    tab.click("Return Brown belt")
    tab.click("Return 2 things")
    tab.click("Record as returned")
    expect tab.count(css(".receipt li")) == 4 and tab.is_visible("All returned")
    expect tab.texts(css(".receipt li:has(.badge) strong")) == ["Brown belt"]
  })
}

test "a stranger's phone isn't ticked when theirs was verified in another color" with test_tabs {
  play(() => {
    cy = hired("cy", :clerk)
    theirs = thing(:phone, :gray, "Cracked corner")
    tray = log_tray(cy, "07:10", [thing(:phone, :black, "A fox sticker"), theirs])
    number = file_claim(joined("ann"), "07:00", "07:30", [cracked_phone])
    cy.send(verify_call(cy, number, tray, 2))
    tab = cy.open_tab("/desk/{number}")
    expect not tab.is_checked("Return Black phone")
    tab.click("Return 1 thing")
    tab.click("Record as returned")
    expect tab.is_visible("All returned") and not tab.is_checked("Return Black phone")
  })
}

test "a stranger's phone isn't ticked when theirs was verified in another tray" with test_tabs {
  play(() => {
    cy = hired("cy", :clerk)
    first =
      log_tray(cy, "07:10", [engraved_watch, thing(:phone, :black, "A fox sticker"), brown_belt])
    second = log_tray(cy, "07:11", [cracked_phone])
    number =
      file_claim(joined("ann"), "07:00", "07:30", [cracked_phone, engraved_watch, brown_belt])
    for tray in [first, second] { cy.send(verify_call(cy, number, tray, 1)) }
    tab = cy.open_tab("/desk/{number}")
    expect tab.texts(css(".pick:has(input:checked) strong"))
      == ["Gold watch", "Brown belt", "Black phone"]
    expect tab.is_visible("Return 2 things") and tab.is_visible("Return 1 thing")
  })
}

test "each traveler who shared a tray is offered its free companion, and not the other's object"
    with test_tabs {
  play(() => {
    cy = clerk_at_noon()
    tray = log_tray(cy, "10:00", [engraved_watch, cracked_phone, gray_scarf])
    ann = joined("ann")
    anns = claim_for(ann, [thing(:watch, :gold)])
    bos = claim_for(joined("bo"), [black_phone])
    cy.send(verify_call(cy, anns, tray, 1))
    cy.send(verify_call(cy, bos, tray, 2))

    (first, second) = (cy.open_tab("/desk/{anns}"), cy.open_tab("/desk/{bos}"))
    expect first.texts(css(".pick strong")) == ["Gold watch", "Gray scarf"]
    expect second.texts(css(".pick strong")) == ["Black phone", "Gray scarf"]
    for tab in [first, second] {
      expect tab.texts(css(".verdict .badge")) == ["Claimed", "Not mentioned"]
      expect not tab.is_checked("Return Gray scarf")
    }

    first.click("Return Gray scarf")
    first.click("Return 2 things")
    first.click("Record as returned")
    expect first.texts(css(".receipt strong")) == ["Gold watch", "Gray scarf"]
    expect ann.open_tab("/claims/{anns}").texts(css(".receipt strong"))
      == ["Gold watch", "Gray scarf"]
    second.reload()
    expect second.texts(css(".pick strong")) == ["Black phone"]
  })
}

// There are only four looks, so that most things have a rival.
fn look_alikes(edit rng: random.Rng) -> List<Thing> {
  var drawn = List<Thing>()
  for _ in 0..=rng.below(4) {
    kind: Kind = if rng.below(2) == 0 { :phone } else { :belt }
    drawn.push(thing(kind, if rng.below(2) == 0 { :black } else { :gray }, "Marked"))
  }

  drawn
}

const in_any_tray = ".verified .primary:enabled"
const in_first_tray = ".verified:first-child .primary:enabled"

test "accepting each form as it stands returns what's claimed or verified, and no more" (seed: u32)
    with test_tabs {
  set_time_limit(2m)
  play(() => {
    (cy, ann) = (hired("cy", :clerk), joined("ann"))
    var rng = random.new(seed)
    for _ in 0..3 {
      lines = look_alikes(edit rng)
      number = file_claim(ann, "07:00", "07:30", lines + [brown_belt])
      for _ in 0..2 {
        objects = look_alikes(edit rng)
        tray = log_tray(cy, "07:10", objects + [brown_belt])
        cy.send(verify_call(cy, number, tray, 1 + rng.below(objects.size)))
      }

      tab = cy.open_tab("/desk/{number}")
      while tab.count(css(in_any_tray)) > 0 {
        tab.click(css(if tab.count(css(in_first_tray)) > 0 { in_first_tray } else { in_any_tray }))
        tab.click("Record as returned")
      }

      after = cy.send(Server.review.one(number, 0))
      for kind in [Kind.phone, Kind.belt] {
        claimed = after.report.lines.count(it => it.kind == kind)
        verified = after.verified.count(it => it.proof.kind == kind)
        expect after.returned.count(it => it.object.kind == kind) <= max(claimed, verified)
      }

      expect after.verified.all(it => it.has_handed_over and it.tray.accounted_for == 0)
    }
  })
}

test "whatever is ticked can be returned without using up any line of the claim" (seed: u32)
    with test_tabs {
  set_time_limit(2m)
  play(() => {
    cy = hired("cy", :clerk)
    var rng = random.new(seed)
    objects = look_alikes(edit rng) + [engraved_watch]
    lines = look_alikes(edit rng) + [objects[rng.below(objects.size)]]
    number = file_claim(joined("ann"), "07:00", "07:30", lines)
    cy.send(verify_call(cy, number, log_tray(cy, "07:10", objects), 1 + rng.below(objects.size)))

    tab = cy.open_tab("/desk/{number}")
    for i in 1..=objects.size {
      (tick, choice) =
        (css(".comparison:nth-child({i}) input"), css(".comparison:nth-child({i}) select"))
      if tab.is_enabled(tick) and rng.below(3) == 0 { tab.click(tick) }
      if tab.count(choice) > 0 { tab.type(choice, not_on_claim) }
    }

    ticked = tab.count(css(".pick input:checked"))
    tab.click(css(in_any_tray))
    tab.click("Record as returned")
    after = cy.send(Server.review.one(number, 0))
    expect after.returned.size == ticked and after.missing == after.report.lines
  })
}

// The selector of each row in a tray's form.
fn rows_of(tab: BrowserTab, tray: Int) -> List<Text> {
  row = "[aria-label='Tray {tray}'] .comparison"
  List.filled_by(tab.count(css(row)), i => "{row}:nth-child({i + 1})")
}

// The line that a row is shown to count as.
fn line_shown(tab: BrowserTab, row: Str) -> Int? {
  if tab.count(css("{row} select")) == 0 { none } else { tab.value(css("{row} select")).to_int() }
}

test "a return records just what its form shows, whatever was chosen and returned before" (
  seed: u32,
) with test_tabs {
  set_time_limit(2m)
  play(() => {
    cy = hired("cy", :clerk)
    var rng = random.new(seed)
    drawn = look_alikes(edit rng) + [brown_belt]
    lines = List.filled_by(drawn.size, i => thing(drawn[i].kind, drawn[i].color, "Line {i + 1}"))
    (number, trays) = (file_claim(joined("ann"), "07:00", "07:30", lines), [1, 2, 3])
    for tray in trays {
      _ = log_tray(cy, "07:10", look_alikes(edit rng) + [brown_belt])
      cy.send(verify_call(cy, number, tray, 1))
    }

    // Every form is filled in before any is sent.
    tab = cy.open_tab("/desk/{number}")
    for row in trays.flat_map(tray => rows_of(tab, tray)) {
      if not tab.is_checked(css("{row} input")) { tab.click(css("{row} input")) }
      line = lines[rng.below(lines.size)]
      if tab.has_text(css("{row} strong"), line.kind.noun) {
        tab.type(css("{row} select"), not_on_claim)
        tab.type(css("{row} select"), "{line.name()}: {line.detail}")
      }
    }

    // A browser may put back what was in a field.
    if rng.below(5) == 0 { tab.reload() }

    var shown = List<(Text, Int?)>()
    for tray in trays {
      first = shown.size
      for row in rows_of(tab, tray) {
        if not tab.is_checked(css("{row} input")) { continue }

        // A clerk can see that two things in one form count as the same line, and mend that.
        if line_shown(tab, row) is some(id) and shown[first..].any(it => it.1 == id) {
          tab.type(css("{row} select"), not_on_claim)
        }

        shown.push((tab.texts(css("{row} strong"))[0], line_shown(tab, row)))
      }

      tab.click(css("[aria-label='Tray {tray}'] .primary"))
      tab.click("Record as returned")
      recorded =
        cy.send(Server.review.one(number, 0)).returned.map(it => (it.object.name(), it.line_id))
      expect recorded.sorted_by(it => "{it.0} {it.1 else 0}")
        == shown.sorted_by(it => "{it.0} {it.1 else 0}")
    }
  })
}

test "a form lists all that's left in its tray, apart from what's verified for others" (seed: u32)
    with test_tabs {
  set_time_limit(2m)
  play(() => {
    (cy, ann) = (hired("cy", :clerk), joined("ann"))
    var rng = random.new(seed)

    // Up to three claims share the tray. The one at index i is verified by the object at i.
    sharing = 1 + rng.below(3)
    drawn = List.filled(sharing, brown_belt) + look_alikes(edit rng) + [engraved_watch]
    objects = List.filled_by(drawn.size, i => thing(drawn[i].kind, drawn[i].color, "Mark {i}"))
    tray = log_tray(cy, "07:10", objects)
    var numbers = List<Int>(), left = List.filled_by(objects.size, i => i)
    for i in 0..sharing {
      numbers.push(file_claim(ann, "07:00", "07:30", look_alikes(edit rng) + [brown_belt]))
      cy.send(verify_call(cy, numbers[i], tray, i + 1))
    }

    // Each form is read before anything is returned, and after each claim has had its turn.
    tabs = numbers.map(number => cy.open_tab("/desk/{number}"))
    for turn in 0..=sharing {
      for i, tab in tabs {
        tab.reload()
        expect tab.texts(css(".pick small")).sorted()
          == left.filter(at => at == i or at >= sharing).map(at => "Mark {at}")
      }

      if turn == sharing { break }
      taken = left.filter(at => at == turn or (at >= sharing and rng.below(3) == 0))
      cy.send(release_call(cy, numbers[turn], tray, taken.map(at => (at + 1, none))))
      left.retain(at => not taken.has(at))
    }
  })
}
