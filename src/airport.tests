import test_tabs { css }
import server/scenarios
import ./account { joined, signed_in }
import ./helpers { file_claim, hired, log_tray, numbered }
import ./main { server_settings }
import ./samples { black_belt }
import ./trays { TrayDetails }

with scenarios

pub fn play_on_new_server(scene: fn()) {
  scenarios.run(main.main, settings: server_settings(), scene)
}

test "no tray is logged until an admin has chosen a time zone, and UTC counts" with test_tabs {
  play_on_new_server(() => {
    olu = hired("olu", :officer)
    just_now = Server.trays.log(TrayDetails { lane: 1, objects: numbered([black_belt]) })
    expect olu.send(just_now) fails e and e.message.contains("An admin must set up the airport")
    expect log_tray(olu, "08:00", [black_belt]) fails e
      and e.message.contains("An admin must set up the airport")

    logging = olu.open_tab("/trays/new")
    expect logging.count(css("main form")) == 0
    expect logging.has_text(css("main"), "An admin must set up the airport")

    tab = signed_in("admin").open_tab("/airport")
    expect tab.value("Time zone") == "" and not tab.has_text(css("main"), "clock shows")
    tab.click("Save")
    expect tab.is_visible("Set up the airport") and not tab.is_visible("Saved")
    tab.type("Time zone", "UTC")
    tab.click("Save")
    expect not tab.is_visible("Set up the airport")

    expect test_tabs.becomes_true(15s, () => logging.is_visible("Log tray"))
    expect not logging.has_text(css("main"), "An admin must set up the airport")
    logging.type("Lane", "4")
    logging.click("Add belt")
    logging.click("Object 1 is black")
    logging.click("Log tray")
    expect logging.has_text(css(".logged"), "Tray 1")
  })
}

test "the airport's clock decides which times are in the future" with test_tabs {
  play_on_new_server(() => {
    (tab, olu) = (signed_in("admin").open_tab("/airport"), hired("olu", :officer))
    expect tab.is_visible("Set up the airport")
    tab.type("Time zone", "America/Los_Angeles")
    tab.click("Save")
    expect not tab.is_visible("Set up the airport")
    expect tab.has_text(css("main"), "clock shows Mar 1, 2027, 1:00")

    expect log_tray(olu, "08:00", [black_belt]) fails e
      and e.message.contains("it's 01:00 on 2027-03-01")
    expect log_tray(olu, "00:55", [black_belt]) == 1
  })
}

test "only an admin sets up the airport, and only with a real time zone" {
  play_on_new_server(() => {
    (admin, cy) = (signed_in("admin"), hired("cy", :clerk))
    saved = admin.send(Server.airport.about())
    tiree = Airport { ..saved, name: "Tiree", time_zone: "Europe/London" }
    renaming = Server.airport.set_up(Edit.of(saved, tiree))
    expect cy.send(renaming) fails e and e.kind is :forbidden

    time_zone: Text? = each(some("Mars/Gale"), some(""), none)
    moving = Server.airport.set_up(Edit.of(saved, Airport { ..tiree, time_zone }))
    expect admin.send(moving) fails e and e.message == "Choose a time zone from the list."
    expect admin.send(renaming).name == "Tiree"
  })
}

test "a traveler can file a claim before the airport is set up" {
  play_on_new_server(() => {
    expect file_claim(joined("ann"), "07:00", "07:30", [black_belt]) == 1001
  })
}

test "an admin sets how long things are kept, from 1 to 365 days" with test_tabs {
  play_on_new_server(() => {
    (admin, cy) = (signed_in("admin"), hired("cy", :clerk))
    tab = admin.open_tab("/airport")
    expect tab.value("Days to keep things") == "30"
    tab.type("Time zone", "UTC")
    for (typed, kept) in [("0", 30), ("366", 30), ("1", 1), ("365", 365)] {
      tab.type("Days to keep things", typed)
      tab.click("Save")
      expect tab.is_visible("Enter from 1 to 365 days.") == (kept == 30)
      expect admin.send(Server.airport.about()).holding_days == kept
    }

    saved = cy.send(Server.airport.about())
    shortening = Server.airport.set_up(Edit.of(saved, Airport { ..saved, holding_days: 29 }))
    expect cy.send(shortening) fails e and e.kind is :forbidden
  })
}
