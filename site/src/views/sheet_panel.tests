import test_tabs { BrowserTab, wait }
import ./helpers { open_page }

with test_tabs

fn open_roster() -> BrowserTab {
  tab = open_page()
  tab.click("Roster and shifts")
  tab
}

fn saved_roster(tab: BrowserTab) -> List<u8> {
  tab.click("Save as CSV")
  wait(1s)
  (tab.downloads().last() else panic("nothing was saved")).body
}

test "the roster is saved as CSV, marked as UTF-8" {
  tab = open_roster()
  file = saved_roster(tab)
  expect tab.downloads()[0].name == "roster.csv"
  expect file.starts_with("\u{feff}Name,Shift,Voice,Desk\r\nAmihan,Day,Normal,1\r\n")
  expect file.contains("\r\nIñigo,Day,Soft,15\r\n")
}
