import test_tabs { css }
import ../views/helpers { desk_place, drag, names, notices, open_page, pull }

with test_tabs

test "a new desk is selected, and the keys move, turn and remove it" {
  tab = open_page()
  tab.click("Add a desk")
  expect desk_place(tab, 29) == "translate(700 440) rotate(0)"
  for key in ["left", "left", "down", "r", "r", "shift+r"] { tab.press(key) }
  expect desk_place(tab, 29) == "translate(680 450) rotate(15)"
  tab.press("delete")
  expect tab.count(css(".desk")) == 28
  tab.press("ctrl+z")
  expect desk_place(tab, 29) == "translate(680 450) rotate(15)"
}

test "the keys reach a desk whose agent was clicked" {
  tab = open_page()
  drag(tab, (310, 130), (310, 130))
  tab.press("up")
  expect desk_place(tab, 2) == "translate(310 120) rotate(180)"
}

test "the arrows leave the selected desk alone while they choose a shift" {
  tab = open_page()
  tab.focus("Desk 2")
  tab.press_in(css("#periods [aria-selected=true]"), "right")
  expect tab.is_disabled("Undo")
}

test "removing a desk says where its agents went" {
  tab = open_page()
  tab.press_in("Desk 20", "delete")
  expect notices(tab) == "Sent Rafa to desk 5, Vince to desk 1."
  expect names(tab, [5]) == ["Rafa"]
}

test "the last desk that an agent could use can't be removed" {
  tab = open_page()
  for desk in [5, 10, 14, 16, 21, 23, 26, 1] { tab.press_in("Desk {desk}", "delete") }
  expect tab.count(css(".desk")) == 21
  expect notices(tab).contains("Amihan would have no desk for their whole shift.")
}

test "screens can be added until the spare ones run out" {
  tab = open_page()
  for _ in 0..6 { tab.click("Add a screen") }
  expect tab.texts(css("#spare")) == ["0 spare"] and tab.is_disabled("Add a screen")
  expect tab.count(css(".movable.screen")) == 8
  tab.press_in("Screen 1", "delete")
  expect tab.texts(css("#spare")) == ["1 spare"]
}

test "Escape drops a drag" {
  tab = open_page()
  pull(tab, (310, 190), (570, 470))
  tab.press("escape")
  tab.pointer_up()
  expect desk_place(tab, 2) == "translate(310 130) rotate(180)" and tab.is_disabled("Undo")
}

test "a piece can be removed in the middle of its drag" {
  tab = open_page()
  pull(tab, (1140, 300), (1100, 600))
  tab.press("delete")
  helpers.point_to(tab, 1100, 700)
  tab.pointer_up()
  expect tab.count(css(".movable.partition")) == 3
}

test "the keys stretch a partition, and reach its details" {
  tab = open_page()
  tab.press_in("Partition 4", "shift+down")
  line = css("[aria-label='Partition 4'] .grab-strip")
  expect (tab.attribute(line, "y1"), tab.attribute(line, "y2")) == (some("100"), some("470"))
  tab.press("enter")
  expect tab.is_focused(css("#inspector"))
}

test "Enter reaches a desk's details after Escape has let go of it" {
  tab = open_page()
  tab.press_in("Desk 2", "escape")
  tab.press("enter")
  expect tab.texts(css("#inspector h2")) == ["Paolo, desk 2"]
}

test "each kind of piece answers to a button's keys, however it was let go" {
  set_time_limit(120s)
  tab = open_page()
  for piece in ["Desk 5", "Partition 1", "Screen 1"] {
    tab.press_in(piece, "escape")
    tab.press("space")
    expect tab.attribute(piece, "aria-pressed") == "true" and tab.is_focused(piece)

    // The next in line takes over a removed barrier's number, and its focus.
    tab.press(if piece == "Desk 5" { "escape" } else { "delete" })
    tab.press("enter")
    expect tab.texts(css("#inspector h2")) == [piece] and tab.is_focused(css("#inspector"))
  }
}
