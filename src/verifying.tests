import calls { Edit, Seen }
import tasks
import test_tabs { css }
import server/scenarios
import ../share/things { Detail }
import ./account { joined, signed_in }
import ./claims
import ./desk
import ./helpers {
  clock_time, file_claim, hired, log_tray, numbered, release_call, report, rule_out_call, thing,
  verify_call,
}
import ./main { play }
import ./samples { black_belt, black_phone, brown_belt, cracked_phone, fox_phone }
import ./people { invited }
import ./trays { TrayDetails }
import ./review

with scenarios

test "only a distinctive object in a suggested tray can be verified, and only by a clerk" {
  play(() => {
    (cy, ann) = (hired("cy", :clerk), joined("ann"))
    (early, right) =
      (log_tray(cy, "06:59", [cracked_phone]), log_tray(cy, "07:10", [cracked_phone, brown_belt]))
    unrelated = log_tray(cy, "07:10", [thing(:hat, :red, "A feather")])
    number = file_claim(ann, "07:00", "07:30", [cracked_phone, brown_belt])
    expect cy.send(verify_call(cy, number, early, 1)) fails e and e.message.contains("found before")
    expect cy.send(verify_call(cy, number, unrelated, 1)) fails e
      and e.message.contains("isn't suggested")
    expect cy.send(verify_call(cy, number, right, 2)) fails e
      and e.message.contains("only its owner")

    call = verify_call(cy, number, right, 1)
    expect ann.send(call) fails e and e.kind is :forbidden
    expect hired("olu", :officer).send(call) fails e and e.kind is :forbidden
    cy.send(call)
    expect cy.send(call) fails e and e.message.contains("already been verified")
  })
}

test "a traveler who becomes a clerk can't decide or change their own claim" {
  play(() => {
    ((ann, ann_id), admin) = (invited("ann"), signed_in("admin"))
    (tray, number) = (
      log_tray(admin, "07:10", [cracked_phone]),
      file_claim(ann, "07:00", "07:30", [cracked_phone]),
    )
    admin.send(Server.people.set_role(ann_id, :clerk))
    expect not ann.send(Server.review.one(number, 5)).may_decide
    expect ann.send(verify_call(ann, number, tray, 1)) fails e
      and e.message.contains("your own claim")

    change =
      Edit.of(report("07:00", "07:30", [cracked_phone]), report("07:00", "07:30", [brown_belt]))
    expect ann.send(Server.claims.correct(number, change)) fails e and e.kind is :forbidden

    admin.send(verify_call(admin, number, tray, 1))
    deciding = [
      release_call(ann, number, tray, [(1, 1)]),
      Server.verifying.undo(number, tray, 1),
      rule_out_call(ann, number, tray),
      Server.desk.close(number, Seen.of(:ready)),
    ]

    for call in deciding {
      expect ann.send(call) fails e and e.message.contains("your own claim")
    }
  })
}

test "of three clerks who verify one phone for three claims at once, one succeeds" {
  play(() => {
    clerks = ["cy", "di", "ed"].map(name => hired(name, :clerk))
    tray = log_tray(clerks[0], "07:10", [cracked_phone])
    numbers =
      ["ann", "bo", "flo"].map(name => file_claim(joined(name), "07:00", "07:30", [cracked_phone]))
    sent = numbers.map(number => verify_call(clerks[0], number, tray, 1))
    replies = tasks.map_index(3, i => clerks[i].post_call(sent[i]))
    expect replies.count(reply => reply.status() == 200) == 1
    expect replies.count(reply => reply.contains("has been verified for claim")) == 2
  })
}

test "a claim that changes while the clerk reads it isn't verified, and then can't change" {
  play(() => {
    (cy, ann) = (hired("cy", :clerk), joined("ann"))
    (tray, number) =
      (log_tray(cy, "07:10", [cracked_phone]), file_claim(ann, "07:00", "07:30", [cracked_phone]))
    (first, second) = (
      report("07:00", "07:30", [cracked_phone]),
      report("07:00", "07:30", [cracked_phone, brown_belt]),
    )
    out_of_date = verify_call(cy, number, tray, 1)
    _ = ann.send(Server.claims.correct(number, Edit.of(first, second)))
    expect cy.send(out_of_date) fails e and e.code == "changed_elsewhere"

    cy.send(verify_call(cy, number, tray, 1))
    expect ann.send(Server.claims.correct(number, Edit.of(second, first))) fails e
      and e.message.contains("can't be changed now")
  })
}

test "a verified tray keeps its time and its verified object, but the rest can be corrected" {
  play(() => {
    cy = hired("cy", :clerk)
    tray = log_tray(cy, "07:10", [cracked_phone, brown_belt])
    cy.send(verify_call(cy, file_claim(joined("ann"), "07:00", "07:30", [cracked_phone]), tray, 1))
    seen = cy.send(Server.trays.one(tray)).details
    var retimed = copy seen, reworded = copy seen, harmless = copy seen
    retimed.found = clock_time("06:00")
    reworded.objects = numbered([thing(:phone, :black, "Like new"), brown_belt])
    harmless.objects = numbered([cracked_phone, black_belt])

    expect cy.send(Server.trays.correct(tray, Edit.of(seen, retimed))) fails e
      and e.message.contains("its time")
    expect cy.send(Server.trays.correct(tray, Edit.of(seen, reworded))) fails e
      and e.message.contains("Black phone")
    expect cy.send(Server.trays.delete(tray, Seen.of(seen))) fails e
      and e.message.contains("can't be deleted")
    expect cy.send(Server.trays.correct(tray, Edit.of(seen, harmless))) == harmless
  })
}

test "a late undo doesn't remove a newer verification" {
  play(() => {
    cy = hired("cy", :clerk)
    tray = log_tray(cy, "07:10", [cracked_phone, thing(:watch, :gold, "Engraved")])
    number = file_claim(joined("ann"), "07:00", "07:30", [cracked_phone])
    undoing = Server.verifying.undo(number, tray, 1)
    cy.send(verify_call(cy, number, tray, 1))
    cy.send(undoing)
    cy.send(verify_call(cy, number, tray, 2))
    expect cy.send(undoing) fails e and e.message.contains("already undone")
  })
}

// ## Through the page

test "a verified object isn't offered to another claim until that's undone" with test_tabs {
  play(() => {
    cy = hired("cy", :clerk)
    _ = log_tray(cy, "07:10", [cracked_phone, brown_belt])
    anns = file_claim(joined("ann"), "07:00", "07:30", [thing(:phone, :black, "It has a crack")])
    bos = file_claim(joined("bo"), "07:00", "07:30", [cracked_phone, brown_belt])
    tab = cy.open_tab("/desk/{anns}")
    expect not tab.is_visible("Verify Brown belt in tray 1")
    tab.click("Verify Black phone in tray 1")
    expect tab.texts(css(".accounts dd")) == ["Cracked corner", "It has a crack"]
    tab.click("They unlocked or opened it")
    tab.click("It's theirs")
    expect tab.has_text(css(".proof"), "Black phone: They unlocked or opened it. Checked by cy")
    expect tab.count(css(".match")) == 0

    other = cy.open_tab("/desk/{bos}")
    expect other.texts(css(".comparison strong")) == ["Brown belt"]
    expect other.is_visible("Verified for claim 1001")
    expect other.has_text(css(".match"), "Nothing here is distinctive")

    tab.click("Undo verification")
    other.reload()
    expect other.texts(css(".score strong")) == ["2 of 2"]
  })
}

test "a clerk sees what the traveler wrote of a phone, whichever line it's paired with"
    with test_tabs {
  play(() => {
    cy = hired("cy", :clerk)
    _ = log_tray(cy, "07:10", [black_phone, fox_phone])
    theirs = thing(:phone, :black, "There's a fox on it")
    lines: List<Thing> = if each(true, false) { [theirs] } else { [theirs, cracked_phone] }
    tab = cy.open_tab("/desk/{file_claim(joined("ann"), "07:00", "07:30", lines)}")
    tab.click("Verify Black phone in tray 1")
    expect tab.has_text(css(".accounts"), "There's a fox on it")
  })
}

const looks = [thing(:phone, :black), thing(:phone, :gray), thing(:belt, :black)]

fn marked(look: Int, detail: Detail) -> Thing { Thing { ..looks[look], detail } }

test "beside each object is all that the traveler wrote of its kind, and nothing else"
    with test_tabs {
  set_time_limit(2m)
  play(() => {
    cy = hired("cy", :clerk)
    for i in 0..9 {
      _ = log_tray(cy, "07:10", [marked(i / 3, "One"), marked(i % 3, "Two")])
    }

    lines = [marked(each(0..3), "A fox"), marked(each(0..3), "A crack")]
    number = file_claim(joined("ann"), "07:00", "07:30", lines)
    tab = cy.open_tab("/desk/{number}?limit=9")
    for at, tray in cy.send(Server.review.one(number, 9)).suggested {
      for i, comparison in tray.comparisons {
        row = ".match:nth-of-type({at + 1}) .comparison:nth-child({i + 1})"
        written = lines.filter(it => it.kind == comparison.object.kind).map(it => it.detail)
        expect tab.texts(css("{row} .verdict q")) == written
        tab.click(css("{row} button"))
        expect tab.texts(css(".accounts > :last-child dd:not(.muted)")) == written
        tab.click("Cancel")
      }
    }
  })
}

test "a tray that's ruled out leaves one claim's suggestions and the queue, until it's restored"
    with test_tabs {
  play(() => {
    cy = hired("cy", :clerk)
    (both, only_phone) =
      (log_tray(cy, "07:10", [cracked_phone, brown_belt]), log_tray(cy, "07:20", [cracked_phone]))
    anns = file_claim(joined("ann"), "07:00", "07:30", [cracked_phone, brown_belt])
    _ = file_claim(joined("bo"), "07:00", "07:30", [cracked_phone, brown_belt])
    tab = cy.open_tab("/desk/{anns}")
    tab.click("Tray 1 isn't theirs")
    expect tab.texts(css(".match h3")) == ["Tray 2"]
    expect cy.send(verify_call(cy, anns, both, 1)) fails e and e.message.contains("ruled out")
    queue = cy.open_tab("/desk")
    expect queue.texts(css(".row-link")) == ["bo", "ann"]
    expect queue.texts(css(".score strong")) == ["2 of 2", "1 of 2"]

    tab.click("Restore tray 1")
    expect tab.texts(css(".match h3")) == ["Tray 1", "Tray 2"]
    cy.send(verify_call(cy, anns, only_phone, 1))
    expect cy.send(rule_out_call(cy, anns, only_phone)) fails e
      and e.message.contains("just been verified")
  })
}
