import test_tabs { BrowserTab, css, wait }
import ../rules/helpers as plans { plan_of, row_of }
import ../rules/sample
import ../rules/shifts { at_hour }
import ../views/helpers { desk_place, drag, levels, names, notices, open_page, point_to, pull }

with test_tabs

const desk_2_at_first = "translate(310 130) rotate(180)"

test "a drag shows its levels as it goes, and is saved as one step" {
  tab = open_page()
  pull(tab, (310, 190), (400, 400))
  point_to(tab, 570, 470)
  expect desk_place(tab, 2) == "translate(570 410) rotate(180)"
  expect levels(tab, [1]) != ["60"]
  tab.pointer_up()

  tab.click("Undo")
  expect desk_place(tab, 2) == desk_2_at_first and tab.is_disabled("Undo")
  expect levels(tab, [1]) == ["60"]
  tab.click("Redo")
  tab.reload()
  expect desk_place(tab, 2) == "translate(570 410) rotate(180)"
}

test "a click selects a desk and changes nothing" {
  tab = open_page()
  drag(tab, (310, 190), (312, 191))
  expect tab.attribute("Desk 2", "aria-pressed") == "true" and tab.is_disabled("Undo")
  drag(tab, (570, 430), (570, 430))
  expect tab.attribute("Desk 2", "aria-pressed") == "false"
}

test "the handle turns a desk" {
  tab = open_page()
  drag(tab, (310, 190), (310, 190))
  drag(tab, (310, 60), (240, 130))
  expect desk_place(tab, 2) == "translate(310 130) rotate(90)"
}

test "dragging an agent onto a colleague swaps their desks" {
  tab = open_page()
  pull(tab, (310, 130), (310, 310))
  point_to(tab, 1290, 220)
  tab.pointer_up()
  expect names(tab, [2, 5, 25]) == ["Kiko", "", "Paolo"]
  expect desk_place(tab, 2) == desk_2_at_first
}

test "a desk waits at the last place where it fitted" {
  tab = open_page()
  pull(tab, (310, 190), (310, 130))
  point_to(tab, 450, 190)
  tab.pointer_up()
  expect desk_place(tab, 2) == "translate(310 70) rotate(180)"
}

test "a partition is stretched by its end" {
  tab = open_page()
  drag(tab, (1140, 300), (1140, 300))
  drag(tab, (1140, 460), (1140, 800))
  expect tab.attribute(css("[aria-label='Partition 4'] .grab-strip"), "y2") == "800"
}

test "a drag that the browser takes over is dropped" {
  tab = open_page()
  pull(tab, (310, 190), (570, 470))
  tab.fire_event(css("#plan"), "pointercancel")
  tab.pointer_up()
  expect desk_place(tab, 2) == desk_2_at_first and tab.is_disabled("Undo")
}

test "a drag follows the pointer when the plan is zoomed in" {
  tab = open_page()
  tab.click("Zoom in")
  wait(1s)
  drag(tab, (690, 260), (560, 420))
  expect desk_place(tab, 10) == "translate(560 470) rotate(0)"
}

test "another tab's change ends this tab's drag and its history" {
  tab = open_page()
  other = open_page()
  drag(tab, (170, 190), (170, 150))
  pull(tab, (310, 190), (570, 470))
  drag(other, (450, 190), (450, 150))
  wait(1s)
  point_to(tab, 580, 480)
  tab.pointer_up()
  expect desk_place(tab, 2) == desk_2_at_first and tab.is_disabled("Undo")
  expect desk_place(tab, 1) == "translate(170 90) rotate(180)"
  expect desk_place(tab, 3) == "translate(450 90) rotate(180)"
}

// Three desks at 100, 300 and 500 across, and none to spare. Agent 1 shares the first with a night
// agent, whom Agent 2 meets. So Agent 1 can swap with Agent 3, but not with Agent 2.
fn open_full_floor() -> BrowserTab {
  plan = plan_of(row_of(3), [:day, :mid, :day, :night])
  var roster = copy plan.roster
  roster.timetable.mid.end = at_hour(23)
  open_page(plan: plan.with_roster(roster))
}

test "an agent who's dropped on a desk that they can't have doesn't take one that they passed" {
  tab = open_full_floor()
  pull(tab, (100, 200), (500, 200))
  expect names(tab, [1, 2, 3]) == ["Agent 3", "Agent 2", "Agent 1"]
  point_to(tab, 300, 200)
  tab.pointer_up()
  expect names(tab, [1, 2, 3]) == ["Agent 1", "Agent 2", "Agent 3"] and tab.is_disabled("Undo")
  expect notices(tab).contains("Agent 2 would have no desk for their whole shift.")
}

test "a head that's dropped on a desk that's out of service goes back, and the page says why" {
  tab = open_page(plan: sample.plan().with_desk_out(5, true))
  pull(tab, (310, 130), (690, 310))
  expect names(tab, [2, 5, 10]) == ["", "", "Paolo"]
  point_to(tab, 310, 310)
  tab.pointer_up()
  expect names(tab, [2, 5, 10]) == ["Paolo", "", ""] and tab.is_disabled("Undo")
  expect notices(tab) == "Desk 5 is out of service, so nobody can sit there."

  // One that only passes over it isn't refused.
  wait(10s)
  pull(tab, (310, 130), (310, 310))
  point_to(tab, 690, 310)
  tab.pointer_up()
  expect notices(tab) == "Sent Paolo to desk 10."
}

test "a drop does what choosing that desk in the roster does, whichever way the head came" {
  set_time_limit(120s)
  tab = open_full_floor()
  tab.click("Roster and shifts")
  chair = [100, 300, 500]
  for agent in 1..=3 {
    for desk in 1..=3 {
      tab.type("Desk of Agent {agent}", "Desk {desk}")
      chosen = names(tab, [1, 2, 3])
      if tab.is_enabled("Undo") { tab.click("Undo") }

      for passed in chair {
        pull(tab, (chair[agent - 1], 200), (passed, 200))
        point_to(tab, chair[desk - 1], 200)
        tab.pointer_up()
        expect names(tab, [1, 2, 3]) == chosen
        if tab.is_enabled("Undo") { tab.click("Undo") }
      }
    }
  }
}
