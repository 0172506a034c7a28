import test_tabs { css }
import server/scenarios { anonymous, kill, start }
import ./account { joined }
import ./helpers { hired, log_tray, numbered, thing }
import ./main { play }

with scenarios

test "only staff can log a tray, and not in the future" {
  play(() => {
    (olu, belt) = (hired("olu", :officer), thing(:belt, :black))
    expect log_tray(joined("ann"), "08:00", [belt]) fails e and e.kind is :forbidden
    expect log_tray(anonymous(), "08:00", [belt]) fails e and e.kind is :signed_out
    expect log_tray(olu, "09:30", [belt]) fails e and e.message.contains("hasn't come yet")
    expect log_tray(olu, "09:00", [belt]) == 1
  })
}

test "a tray is logged once, even if it's sent again after the server is killed" {
  play(() => {
    olu = hired("olu", :officer)
    logging = Server.trays.log(TrayDetails { lane: 2, objects: numbered([thing(:hat, :red)]) })
    same_call = olu.with_header("idempotency-key", "k1")
    expect same_call.send(logging) == 1
    kill()
    start([])
    expect same_call.send(logging) == 1
    expect olu.send(logging) == 2
  })
}

// ## Through the page

test "an officer is told what's missing, and then gets the number for the tag" with test_tabs {
  play(() => {
    tab = hired("olu", :officer).open_tab("/trays/new")
    tab.type("Lane", "4")
    tab.click("Log tray")
    expect tab.is_visible("Add from 1 to 20 objects.")
    tab.click("Add belt")
    tab.click("Log tray")
    expect not tab.has_text(css("main"), "on the tag")
    tab.click("Object 1 is black")
    tab.click("Log tray")
    expect tab.has_text(css(".logged"), "Tray 1")
    expect tab.count(css(".thing-row")) == 0 and tab.value("Lane") == "4"
  })
}
