import test_tabs { BrowserTab, css, wait }
import ./helpers { notices, open_page }

with test_tabs

fn open_room() -> BrowserTab {
  tab = open_page()
  tab.click("Room and screens")
  tab
}

test "the room grows, but doesn't shrink past its furniture" {
  tab = open_room()
  tab.type("Width in meters", "16.5")
  tab.click("Save room")
  expect tab.attribute(css(".carpet"), "width") == "1650"
  tab.click("Undo")
  expect tab.value("Width in meters") == "14"

  // The east row's chairs are at 12.9 m, and their desks reach to 13.76 m.
  tab.type("Width in meters", "13")
  tab.click("Save room")
  expect notices(tab).contains("outside the room")
    and tab.attribute(css(".carpet"), "width") == "1400"
}

test "a form that's blank or out of range can't be saved" {
  tab = open_room()
  tab.type("Width in meters", "15")
  for (field, wrong, right) in [
    ("Depth in meters", "2", "9"),
    ("Screens owned", "", "9"),
    ("Overheard from, in dB", "5", "50"),
  ] {
    tab.type(field, wrong)
    expect tab.is_disabled("Save room")
    tab.type(field, right)
    expect not tab.is_disabled("Save room")
  }
}

test "suggestions keep to the number of screens owned" {
  tab = open_room()
  tab.type("Screens owned", "1")
  tab.click("Save room")
  expect notices(tab).contains("Put some away first.")
  tab.type("Screens owned", "3")
  tab.click("Save room")
  wait(1s)
  expect tab.count(css(".sites li")) == 1 and tab.is_visible("Place 1 screen")
}

test "the limit decides who counts as overheard" {
  tab = open_room()
  tab.type("Overheard from, in dB", "62")
  tab.click("Save room")
  wait(1s)
  expect tab.texts(css(".tally"))[3] == "2 of 7 overheard"
  expect tab.texts(css("#desk-advice dd"))[0] == "2 → 0"
  expect tab.is_visible("Overheard, 62+ dB") and tab.is_visible("Borderline, 59+ dB")
}

test "a screen whose end is already in a wall doesn't stop the stock from being changed" {
  tab = open_room()
  tab.press_in("Desk 2", "up")
  saved = tab.stored(:local, "plan") else panic("nothing is saved")
  tab.store(:local, "plan", saved.replace(`"width":1400`, `"width":1378`))
  expect tab.value("Width in meters") == "13.78"
  tab.type("Screens owned", "9")
  tab.click("Save room")
  expect tab.texts(css("#spare")) == ["7 spare"]
}
