import test_tabs { css, role, wait }
import ../rules/helpers as plans { plan_of, row_of }
import ../rules/sample
import ../views/helpers {
  click_service_box, desk_place, drag, kept_plan, marked_desks, names, notices, open_page, pull,
  show_period,
}

with test_tabs

test "a new desk is selected, and the keys move, turn and remove it" {
  tab = open_page()
  tab.click("Add a desk")
  expect desk_place(tab, 29) == "translate(700 440) rotate(0)"
  for key in ["left", "left", "down", "r", "r", "shift+r"] { tab.press(key) }
  expect desk_place(tab, 29) == "translate(680 450) rotate(15)"
  tab.press("delete")
  expect tab.count(css(".desk")) == 28
  tab.press("ctrl+z")
  expect desk_place(tab, 29) == "translate(680 450) rotate(15)"
}

test "the keys reach a desk whose agent was clicked" {
  tab = open_page()
  drag(tab, (310, 130), (310, 130))
  tab.press("up")
  expect desk_place(tab, 2) == "translate(310 120) rotate(180)"
}

test "the arrows leave the selected desk alone while they choose a shift" {
  tab = open_page()
  tab.focus("Desk 2")
  tab.press_in(css("#periods [aria-selected=true]"), "right")
  expect tab.is_disabled("Undo")
}

test "removing a desk says where its agents went" {
  tab = open_page()
  tab.press_in("Desk 20", "delete")
  expect notices(tab) == "Sent Rafa to desk 5, Vince to desk 1."
  expect names(tab, [5]) == ["Rafa"]
}

test "the last desk that an agent could use can't be removed" {
  tab = open_page()
  for desk in [5, 10, 14, 16, 21, 23, 26, 1] { tab.press_in("Desk {desk}", "delete") }
  expect tab.count(css(".desk")) == 21
  expect notices(tab).contains("Amihan would have no desk for their whole shift.")
}

test "marking a desk that nobody has changes no seat or level, and outlasts a reload" {
  tab = open_page()
  levels = tab.texts(css(".sitter .level"))
  click_service_box(tab, 5)
  expect marked_desks(tab) == ["5"] and notices(tab) == ""
  expect tab.has_text(css("#inspector"), "Nobody is given this desk")
  expect kept_plan(tab)?.seats == sample.plan().seats

  tab.reload()
  expect marked_desks(tab) == ["5"] and tab.texts(css(".sitter .level")) == levels
  expect tab.texts(css(".tally"))
    == ["3 of 13 overheard", "11 of 21 overheard", "3 of 8 overheard", "6 of 7 overheard"]
}

test "marking a desk says where its agents went, and they stay there when it's back" {
  tab = open_page()
  click_service_box(tab, 15)
  expect notices(tab) == "Sent Iñigo to desk 5, Bayani to desk 1."
  expect names(tab, [5, 15]) == ["Iñigo", ""]
  marked = kept_plan(tab)

  wait(10s)
  click_service_box(tab, 15)
  expect marked_desks(tab) == [] and notices(tab) == "" and kept_plan(tab)?.seats == marked?.seats
  show_period(tab, "Night")
  expect names(tab, [1, 15]) == ["Bayani", ""]

  tab.click("Undo")
  expect kept_plan(tab) == marked and tab.is_checked(role(:checkbox, "Out of service"))
  tab.click("Undo")
  expect kept_plan(tab) == sample.plan() and tab.is_disabled("Undo")
}

test "the keys mark a desk and put it back, on the plan or in its details" {
  tab = open_page()
  tab.press_in("Desk 15", "o")
  expect marked_desks(tab) == ["15"] and tab.is_focused("Desk 15, out of service")
  tab.press("o")
  expect marked_desks(tab) == [] and tab.is_focused("Desk 15")

  box = role(:checkbox, "Out of service")
  tab.focus("Desk 2")
  for key in ["enter", "tab", "tab", "space"] { tab.press(key) }
  expect marked_desks(tab) == ["2"] and tab.is_focused(box) and tab.is_checked(box)
  tab.press("ctrl+z")
  expect marked_desks(tab) == [] and names(tab, [2]) == ["Paolo"] and not tab.is_checked(box)
}

test "a desk that an agent can't do without stays in service, and its box stays clear" {
  plan = plan_of(row_of(2), [:day, :mid])
  tab = open_page(plan: plan)
  click_service_box(tab, 1)
  expect notices(tab).contains("Agent 1 would have no desk for their whole shift.")
  expect kept_plan(tab) == plan and not tab.is_checked(role(:checkbox, "Out of service"))
}

test "a marked desk is still furniture, and its number comes back in service" {
  tab = open_page()
  for key in ["o", "down", "r"] { tab.press_in(css("[data-desk='5'] .movable"), key) }
  expect desk_place(tab, 5) == "translate(310 320) rotate(15)" and marked_desks(tab) == ["5"]
  tab.click("Add a desk")
  expect tab.texts(css("#inspector h2")) == ["Desk 29"] and marked_desks(tab) == ["5"]

  tab.press_in("Desk 5, out of service", "delete")
  tab.click("Add a desk")
  expect tab.texts(css("#inspector h2")) == ["Desk 5"] and marked_desks(tab) == []
  for _ in 0..2 { tab.click("Undo") }
  expect marked_desks(tab) == ["5"]
}

test "screens can be added until the spare ones run out" {
  tab = open_page()
  for _ in 0..6 { tab.click("Add a screen") }
  expect tab.texts(css("#spare")) == ["0 spare"] and tab.is_disabled("Add a screen")
  expect tab.count(css(".movable.screen")) == 8
  tab.press_in("Screen 1", "delete")
  expect tab.texts(css("#spare")) == ["1 spare"]
}

test "Escape drops a drag" {
  tab = open_page()
  pull(tab, (310, 190), (570, 470))
  tab.press("escape")
  tab.pointer_up()
  expect desk_place(tab, 2) == "translate(310 130) rotate(180)" and tab.is_disabled("Undo")
}

test "a piece can be removed in the middle of its drag" {
  tab = open_page()
  pull(tab, (1140, 300), (1100, 600))
  tab.press("delete")
  helpers.point_to(tab, 1100, 700)
  tab.pointer_up()
  expect tab.count(css(".movable.partition")) == 3
}

test "the keys stretch a partition, and reach its details" {
  tab = open_page()
  tab.press_in("Partition 4", "shift+down")
  line = css("[aria-label='Partition 4'] .grab-strip")
  expect (tab.attribute(line, "y1"), tab.attribute(line, "y2")) == (some("100"), some("470"))
  tab.press("enter")
  expect tab.is_focused(css("#inspector"))
}

test "Enter reaches a desk's details after Escape has let go of it" {
  tab = open_page()
  tab.press_in("Desk 2", "escape")
  tab.press("enter")
  expect tab.texts(css("#inspector h2")) == ["Paolo, desk 2"]
}

test "each kind of piece answers to a button's keys, however it was let go" {
  set_time_limit(120s)
  tab = open_page()
  for piece in ["Desk 5", "Partition 1", "Screen 1"] {
    tab.press_in(piece, "escape")
    tab.press("space")
    expect tab.attribute(piece, "aria-pressed") == "true" and tab.is_focused(piece)

    // The next in line takes over a removed barrier's number, and its focus.
    tab.press(if piece == "Desk 5" { "escape" } else { "delete" })
    tab.press("enter")
    expect tab.texts(css("#inspector h2")) == [piece] and tab.is_focused(css("#inspector"))
  }
}
