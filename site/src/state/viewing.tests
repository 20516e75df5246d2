import test_tabs { css, wait }
import ../views/helpers { open_page }

with test_tabs

test "an undo doesn't turn the selection into another partition" {
  tab = open_page()
  tab.press_in("Partition 1", "delete")
  tab.focus("Partition 3")
  tab.press("ctrl+z")
  tab.press("delete")
  expect tab.count(css(".movable.partition")) == 4
}

test "a screen that was added and undone doesn't select one that's suggested later" {
  tab = open_page()
  tab.click("Add a screen")
  tab.click("Undo")
  wait(1s)
  tab.click("Place 6 screens")
  expect tab.count(css("#inspector")) == 0
}
