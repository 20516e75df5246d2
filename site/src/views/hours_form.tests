import test_tabs { BrowserTab }
import ./helpers { click_service_box, marked_desks, open_page }

with test_tabs

// There's an earlier change to undo, which is the mark on desk 5.
fn open_after_a_change() -> BrowserTab {
  tab = open_page()
  click_service_box(tab, 5)
  tab.click("Roster and shifts")
  tab
}

fn shown(tab: BrowserTab, menu: Str) -> Text {
  clock_text(tab.value(menu).to_int() else panic("no time"))
}

test "Ctrl+Z takes back a time that isn't saved, and only then an earlier change" {
  tab = open_after_a_change()
  tab.press_in("Day starts", "down")
  expect shown(tab, "Day starts") == "06:30"
  tab.press("ctrl+z")
  expect marked_desks(tab) == ["5"] and shown(tab, "Day starts") == "06:00"
  tab.press("ctrl+z")
  expect marked_desks(tab) == []
}
