import test_tabs { BrowserTab, css, wait }
import ../rules/helpers as plans { desks_of, plan_of, row_of }
import ../rules/plan { Plan }
import ../rules/roster { Agent, Roster }
import ../rules/shifts { at_hour }
import ./helpers {
  click_service_box, kept_plan, marked_desks, notices, open_page, open_roster, show_period,
}

with test_tabs

test "hours that make a new overlap add a period, and part those who shared a desk" {
  tab = open_roster()
  tab.type("Night ends", "07:00")
  expect tab.count(css(".period")) == 4
  tab.click("Save hours")
  expect tab.texts(css(".period strong")) == ["Day + Night", "Day", "Day + Mid", "Mid", "Night"]
  expect notices(tab) == "Sent Bayani to desk 5."
  show_period(tab, "Day + Night")
  expect tab.count(css(".sitter")) == 20

  tab.click("Undo")
  expect tab.value("Night ends") == "12" and tab.is_disabled("Save hours")
}

test "a shift of no length can't be saved" {
  tab = open_roster()
  tab.type("Day ends", "06:00")
  expect tab.is_visible("A shift can't end at the time that it starts.")
  expect tab.is_disabled("Save hours")
}

test "on a full floor, an earlier day moves three of the night shift, as one step to undo" {
  set_time_limit(120s)
  tab = open_roster()
  for desk in [5, 10, 14, 16, 21, 23, 26] { tab.press_in("Desk {desk}", "delete") }
  expect tab.value("Desk of Wena") == "1" and tab.value("Desk of Ysa") == "2"
  before = kept_plan(tab) else panic("none")
  wait(10s)

  tab.type("Day starts", "05:00")
  tab.click("Save hours")
  after = kept_plan(tab) else panic("none")
  expect after.roster.timetable.day.label() == "05:00–15:00"
  moved = after.seats.keys().sorted().filter(id => after.seats[id] != before.seats[id])
  expect moved.map(id => after.roster.agents[id].name) == ["Wena", "Ysa", "Bayani"]
  expect moved.all(id => after.seats[id] is 8 | 12 | 18 | 28)
  (wena, ysa, bayani) = (after.seats[moved[0]], after.seats[moved[1]], after.seats[moved[2]])
  expect notices(tab) == "Sent Wena to desk {wena}, Ysa to desk {ysa}, Bayani to desk {bayani}."

  tab.click("Undo")
  expect kept_plan(tab) == before
}

test "new hours leave a shared desk to the one whose hours are the same, though two then move" {
  var roster = Roster()
  roster.timetable.day.end = at_hour(14)
  roster.timetable.mid.start = at_hour(14)
  for i, name in ["Ana", "Ben", "Cora"] { roster.add(Agent { name, shift: Shift.all[i] }) }
  plan = Plan(plan_of(row_of(3), []).floor, roster, [])
  expect desks_of(plan) == [1, 1, 1]

  tab = open_roster(plan: plan)
  tab.type("Day ends", "14:30")
  tab.type("Night starts", "21:30")
  tab.click("Save hours")
  expect notices(tab) == "Sent Ana to desk 2, Cora to desk 2."
  expect tab.value("Desk of Ben") == "1"
}

// There's an earlier change to undo, which is the mark on desk 5.
fn open_after_a_change() -> BrowserTab {
  tab = open_page()
  click_service_box(tab, 5)
  tab.click("Roster and shifts")
  tab
}

fn shown(tab: BrowserTab, menu: Str) -> Text {
  clock_text(tab.value(menu).to_int() else panic("no time"))
}

test "Ctrl+Z takes back a time that isn't saved, and only then an earlier change" {
  tab = open_after_a_change()
  tab.press_in("Day starts", "down")
  expect shown(tab, "Day starts") == "06:30"
  tab.press("ctrl+z")
  expect marked_desks(tab) == ["5"] and shown(tab, "Day starts") == "06:00"
  tab.press("ctrl+z")
  expect marked_desks(tab) == []
}

const menus = ["Day starts", "Day ends", "Mid starts", "Mid ends", "Night starts", "Night ends"]

test "in any menu, whichever others differ, that key puts all six back and does nothing else" {
  set_time_limit(120s)
  tab = open_after_a_change()
  (plan, saved) = (kept_plan(tab), menus.map(menu => shown(tab, menu)))
  for i, focused in menus {
    // 06:00 in "Day ends" or "Night starts" makes a shift of no length.
    choices: List<List<Int>> = [[1], [i], [(i + 2) % 6, (i + 3) % 6]]
    for changed in choices {
      for at in changed {
        tab.type(menus[at], if saved[at] == "06:00" { "09:30" } else { "06:00" })
      }

      tab.press_in(focused, if i % 2 == 0 { "ctrl+z" } else { "meta+z" })
      expect kept_plan(tab) == plan and tab.is_disabled("Redo")
      expect menus.map(menu => shown(tab, menu)) == saved and tab.is_focused(focused)
    }
  }
}

test "that key undoes once the menus are back by hand or are left, and Ctrl+Shift+Z redoes" {
  tab = open_after_a_change()
  for key in ["down", "up", "ctrl+z"] { tab.press_in("Mid ends", key) }
  expect marked_desks(tab) == []
  for key in ["down", "ctrl+shift+z"] { tab.press(key) }
  expect marked_desks(tab) == ["5"] and shown(tab, "Mid ends") == "22:30"
  tab.press_in("Save hours", "ctrl+z")
  expect marked_desks(tab) == [] and shown(tab, "Mid ends") == "22:30"
}
