import test_tabs { css }
import server/scenarios { anonymous, kill, start, wait }
import ./account { joined }
import ./helpers { hired, log_tray, numbered }
import ./main { play }
import ./samples { black_belt, red_hat }

with scenarios

test "only staff can log a tray, and not in the future" {
  play(() => {
    olu = hired("olu", :officer)
    expect log_tray(joined("ann"), "08:00", [black_belt]) fails e and e.kind is :forbidden
    expect log_tray(anonymous(), "08:00", [black_belt]) fails e and e.kind is :signed_out
    expect log_tray(olu, "09:30", [black_belt]) fails e and e.message.contains("hasn't come yet")
    expect log_tray(olu, "09:00", [black_belt]) == 1
  })
}

test "a tray is logged once, even if it's sent again after the server is killed" {
  play(() => {
    olu = hired("olu", :officer)
    logging = Server.trays.log(TrayDetails { lane: 2, objects: numbered([red_hat]) })
    same_call = olu.with_header("idempotency-key", "k1")
    expect same_call.send(logging) == 1
    kill()
    start([])
    expect same_call.send(logging) == 1
    expect olu.send(logging) == 2
  })
}

test "a tray that has changed since it was shown isn't overwritten or deleted" {
  play(() => {
    (olu, pat) = (hired("olu", :officer), hired("pat", :officer))
    number = log_tray(olu, "08:00", [black_belt])
    seen = olu.send(Server.trays.one(number)).details
    _ = pat.send(Server.trays.correct(number, Edit.of(seen, TrayDetails { ..seen, lane: 7 })))

    late = Server.trays.correct(number, Edit.of(seen, TrayDetails { ..seen, lane: 2 }))
    expect olu.send(late) fails e and e.code == "changed_elsewhere"
    expect olu.send(Server.trays.delete(number, Seen.of(seen))) fails e
      and e.code == "changed_elsewhere"
    expect olu.send(Server.trays.one(number)).details.lane == 7
  })
}

// ## Through the page

test "an officer is told what's missing, and then gets the number for the tag" with test_tabs {
  play(() => {
    tab = hired("olu", :officer).open_tab("/trays/new")
    tab.type("Lane", "4")
    tab.click("Log tray")
    expect tab.is_visible("Add from 1 to 20 objects.")
    tab.click("Add belt")
    expect tab.texts(css(".kinds .count")) == ["1"]
    tab.click("Log tray")
    expect not tab.has_text(css("main"), "on the tag")
    tab.click("Object 1 is black")
    tab.click("Log tray")
    expect tab.has_text(css(".logged"), "Tray 1")
    expect tab.count(css(".thing-row")) == 0 and tab.value("Lane") == "4"
  })
}

test "a tray gets the time when it's logged, and not when the form was opened" with test_tabs {
  play(() => {
    tab = hired("olu", :officer).open_tab("/trays/new")
    tab.type("Lane", "4")
    tab.click("Add belt")
    tab.click("Object 1 is black")
    wait(20m)
    tab.click("Log tray")
    tab.visit("/trays/1")
    expect tab.texts(css(".facts dd")) == ["Mar 1, 2027, 9:20 AM", "4", "olu"]
  })
}

test "an officer corrects a tray, and then deletes it" with test_tabs {
  play(() => {
    olu = hired("olu", :officer)
    _ = log_tray(olu, "08:00", [black_belt, red_hat])
    tab = olu.open_tab("/trays/1")
    tab.click("Correct")
    tab.type("Time found", "07:45")
    tab.click("Remove Object 1")
    tab.type("Detail of Object 1", "Has a feather")
    tab.click("Save")
    expect tab.texts(css(".thing strong")) == ["Red hat"] and tab.is_visible("Has a feather")
    expect tab.is_visible("Mar 1, 2027, 7:45 AM")

    tab.click("Delete")
    tab.click("Delete tray")
    expect tab.is_visible("No trays have been logged yet.")
  })
}
