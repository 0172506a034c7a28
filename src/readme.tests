// Follows the example in README.md, step by step.
import test_tabs { becomes_true, BrowserTab, css, open_tab }
import server/scenarios { checkpoint }
import ./account { join_by_form, sign_in_by_form }
import ./airport { play_on_new_server }

with scenarios, test_tabs

fn add_laptop_and_belt(tab: BrowserTab, laptop_detail: Str) {
  tab.click("Add laptop")
  tab.click("Object 1 is silver")
  tab.type("Detail of Object 1", laptop_detail)
  tab.click("Add belt")
  tab.click("Object 2 is black")
}

test "Ann gets her things back, starting from an empty server" {
  play_on_new_server(() => {
    desk = open_tab("/")
    sign_in_by_form(desk, "admin", "a-password")
    desk.click("Airport")
    desk.type("Time zone", "UTC")
    desk.click("Save")

    desk.click("Log a tray")
    desk.type("Lane", "3")
    desk.click("It was found earlier, not just now")
    desk.type("Date found", "2026-01-05")
    desk.type("Time found", "10:00")
    add_laptop_and_belt(desk, "Fox sticker on the lid")
    desk.click("Add charger")
    desk.click("Object 3 is white")
    desk.click("Log tray")
    expect desk.texts(css(".logged"))
      == ["Logged. Keep its things together, and write Tray 1 on the tag."]

    ann = open_tab("/", browser: "private")
    join_by_form(ann, "Ann")

    ann.click("Report missing things")
    ann.type("Date", "2026-01-05")
    ann.type("No earlier than", "09:50")
    ann.type("No later than", "10:10")
    add_laptop_and_belt(ann, "It has a fox on it")
    ann.click("Send claim")
    expect ann.is_visible("Claim 1001") and ann.is_visible("We're looking")

    since = checkpoint()
    desk.click("Claims")
    desk.click("Ann")
    expect desk.is_visible("Tray 1") and desk.is_visible("2 of 2")
    expect desk.texts(css(".companion :is(strong, .badge)")) == ["White charger", "Not mentioned"]
    desk.click("Verify Silver laptop in tray 1")
    desk.click("They described its detail")
    desk.click("It's theirs")
    expect becomes_true(15s, () => ann.is_visible("Waiting for you"))
    expect ann.texts(css(".waiting li")) == ["Silver laptop", "Black belt"]
    expect since.outgoing_calls("MAIL").map(it => it.header("subject"))
      == ["Claim 1001: We have something of yours"]

    expect desk.is_checked("Return Silver laptop") and desk.is_checked("Return Black belt")
    desk.click("Return White charger")
    desk.click("Return 3 things")
    desk.click("Record as returned")
    expect desk.is_visible("All returned")
    expect becomes_true(15s, () => ann.is_visible("Everything is back with you"))
    expect ann.is_visible("3 things returned")
  })
}
