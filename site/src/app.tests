import test_tabs { css, wait }
import ./views/helpers { open_page, phone }

with test_tabs

test "every section fits a phone" {
  tab = open_page(size: phone)
  wait(1s)
  for section in ["Worst neighbors", "Roster and shifts", "Room and screens"] {
    tab.click(section)
    expect not tab.overflows_horizontally(css("html"))
  }
}

test "the help opens and closes" {
  tab = open_page()
  tab.click("How it works")
  expect tab.has_text(css("dialog"), "Cancel a drag")
  tab.click("Close")
  expect tab.count(css("dialog")) == 0
}

test "random use never breaks the page" {
  set_time_limit(180s)
  tab = open_page()
  tab.click(each("Worst neighbors", "Roster and shifts"))
  tab.run_random_steps(40)
}
