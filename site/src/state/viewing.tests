import test_tabs { BrowserTab, css, wait }
import ../views/helpers { desk_place, open_page }

with test_tabs

test "an undo doesn't turn the selection into another partition" {
  tab = open_page()
  tab.press_in("Partition 1", "delete")
  tab.focus("Partition 3")
  tab.press("ctrl+z")
  tab.press("delete")
  expect tab.count(css(".movable.partition")) == 4
}

test "a screen that was added and undone doesn't select one that's suggested later" {
  tab = open_page()
  tab.click("Add a screen")
  tab.click("Undo")
  wait(1s)
  tab.click("Place 6 screens")
  expect tab.count(css("#inspector")) == 0
}

// Where the selected partition or screen starts, which tells it from the others.
fn selected_at(tab: BrowserTab) -> List<Text?> {
  line = css("[aria-pressed=true] .grab-strip")
  if tab.count(line) == 0 { [] } else { [tab.attribute(line, "x1"), tab.attribute(line, "y1")] }
}

test "however pieces come and go, the selection is the one that was chosen, or nothing" {
  set_time_limit(120s)
  tab = open_page()
  (removed, chosen) = each(("Partition 1", "Partition 2"), ("Screen 1", "Screen 1"))
  way = each("undo", "redo", "another tab")
  if way != "another tab" { tab.press_in(removed, "delete") }
  if way == "redo" { tab.click("Undo") }
  tab.focus("Desk 1")
  tab.focus(chosen)
  before = selected_at(tab)
  expect not before.is_empty()

  match way {
    "undo" => tab.click("Undo")
    "redo" => tab.click("Redo")
    else => open_page().press_in(removed, "delete")
  }

  wait(1s)
  expect selected_at(tab).is_empty() or selected_at(tab) == before
}

test "a piece stays selected when a move is undone" {
  tab = open_page()
  for key in ["up", "ctrl+z", "down"] { tab.press_in("Desk 2", key) }
  expect desk_place(tab, 2) == "translate(310 140) rotate(180)"
}
