import test_tabs
import ./helpers { open_roster }
import ./sheet_helpers { saved_roster }

with test_tabs

test "the roster is saved as CSV, marked as UTF-8" {
  tab = open_roster()
  file = saved_roster(tab)
  expect tab.downloads()[0].name == "roster.csv"
  expect file.starts_with("\u{feff}Name,Shift,Voice,Desk\r\nAmihan,Day,Normal,1\r\n")
  expect file.contains("\r\nIñigo,Day,Soft,15\r\n")
}
