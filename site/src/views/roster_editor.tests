import json
import test_tabs { BrowserTab, css, wait }
import ../rules/helpers as plans { plan_of, row_of }
import ./helpers {
  click_service_box, kept_plan, marked_desks, names, notices, open_roster, show_period,
}
import ../rules/sample

with test_tabs

fn add_agent(tab: BrowserTab, name: Str) {
  tab.type("Name", name)
  tab.click("Add agent")
}

test "a new agent gets a desk that's free for their whole shift" {
  tab = open_roster()
  add_agent(tab, "  Luningning Reyes ")
  expect notices(tab) == "Sent Luningning Reyes to desk 5."
  expect names(tab, [5]) == ["Luningnin…"] and tab.value("Name") == ""
}

test "a desk that's out of service isn't given to a new agent, and can't be chosen" {
  tab = open_roster(plan: sample.plan().with_desk_out(5, true))
  add_agent(tab, "Ana")
  expect notices(tab) == "Sent Ana to desk 10."
  expect tab.texts(css("[aria-label='Desk of Ana'] option:disabled")) == ["Desk 5, out of service"]

  // The arrow keys step over it, from desk 4 to desk 6.
  tab.press_in("Desk of Carlo", "down")
  tab.press("enter")
  expect names(tab, [4, 5, 6]) == ["Dalisay", "", "Carlo"]
}

test "a desk that another tab marks while it's being chosen is refused" {
  tab = open_roster()
  tab.press_in("Desk of Carlo", "down")
  marked = sample.plan().with_desk_out(5, true)
  tab.store(:local, "plan", json.encode(marked))
  tab.press("enter")
  expect notices(tab) == "Desk 5 is out of service, so nobody can sit there."
  expect kept_plan(tab) == marked and tab.value("Desk of Carlo") == "4"
}

test "Ctrl+Z in a new agent's Shift menu undoes the plan's last change, and leaves the menu" {
  tab = open_roster()
  click_service_box(tab, 5)
  menu = css(".pair select")
  for key in ["down", "ctrl+z"] { tab.press_in(menu, key) }
  expect marked_desks(tab) == [] and tab.value(menu) == "mid"
}

test "a name can't be blank or used twice" {
  tab = open_roster()
  add_agent(tab, "paolo")
  expect notices(tab).contains("Paolo is already on the roster.") and tab.value("Name") == "paolo"
  tab.type("Name of Bea", " ")
  tab.press("enter")
  expect notices(tab).contains("An agent needs a name.") and tab.value("Name of Bea") == "Bea"
  expect tab.is_disabled("Undo")
  tab.type("Name of Bea", "BEA")
  tab.press("enter")
  expect names(tab, [3]) == ["BEA"]
}

test "a full floor takes nobody else, until someone goes on leave" {
  set_time_limit(120s)
  tab = open_roster()
  for i in 1..=7 { add_agent(tab, "Temp {i}") }
  add_agent(tab, "One more")
  expect notices(tab).contains("One more would have no desk") and tab.value("Name") == "One more"
  tab.type("Shift of Paolo", "On leave")
  tab.click("Add agent")
  expect names(tab, [2]) == ["One more"]

  tab.type("Shift of Paolo", "Day")
  expect tab.value("Shift of Paolo") == "" and tab.count(css(".sitter")) == 28
}

test "an agent's voice, desk and shift all reach the plan" {
  tab = open_roster()
  tab.type("Voice of Paolo", "Soft")
  tab.focus("Desk 3")
  expect tab.texts(css(".neighbors .who"))[0] != "Paolo"
  tab.type("Desk of Paolo", "Desk 8")
  expect names(tab, [2, 8]) == ["Marco", "Paolo"]
  tab.type("Shift of Paolo", "Night")
  expect names(tab, [8]) == [""]
  show_period(tab, "Night")
  expect names(tab, [8]) == ["Paolo"]
  tab.click("Remove Paolo")
  expect names(tab, [8]) == [""]
}

test "hours that make a new overlap add a period, and part those who shared a desk" {
  tab = open_roster()
  tab.type("Night ends", "07:00")
  expect tab.count(css(".period")) == 4
  tab.click("Save hours")
  expect tab.texts(css(".period strong")) == ["Day + Night", "Day", "Day + Mid", "Mid", "Night"]
  expect notices(tab) == "Sent Bayani to desk 5."
  show_period(tab, "Day + Night")
  expect tab.count(css(".sitter")) == 20

  tab.click("Undo")
  expect tab.value("Night ends") == "12" and tab.is_disabled("Save hours")
}

test "a shift of no length can't be saved" {
  tab = open_roster()
  tab.type("Day ends", "06:00")
  expect tab.is_visible("A shift can't end at the time that it starts.")
  expect tab.is_disabled("Save hours")
}

test "on a full floor, an earlier day moves three of the night shift, as one step to undo" {
  set_time_limit(120s)
  tab = open_roster()
  for desk in [5, 10, 14, 16, 21, 23, 26] { tab.press_in("Desk {desk}", "delete") }
  expect tab.value("Desk of Wena") == "1" and tab.value("Desk of Ysa") == "2"
  before = kept_plan(tab) else panic("none")
  wait(10s)

  tab.type("Day starts", "05:00")
  tab.click("Save hours")
  after = kept_plan(tab) else panic("none")
  expect after.roster.timetable.day.label() == "05:00–15:00"
  moved = after.seats.keys().sorted().filter(id => after.seats[id] != before.seats[id])
  expect moved.map(id => after.roster.agents[id].name) == ["Wena", "Ysa", "Bayani"]
  expect moved.all(id => after.seats[id] is 8 | 12 | 18 | 28)
  (wena, ysa, bayani) = (after.seats[moved[0]], after.seats[moved[1]], after.seats[moved[2]])
  expect notices(tab) == "Sent Wena to desk {wena}, Ysa to desk {ysa}, Bayani to desk {bayani}."

  tab.click("Undo")
  expect kept_plan(tab) == before
}

test "a new agent's notice names whoever made room, and one too many changes nothing" {
  tab = open_roster(plan: plan_of(row_of(2), [:day, :night]))
  tab.type("Night starts", "21:00")
  tab.click("Save hours")
  tab.type(css(".pair select"), "Mid")
  add_agent(tab, "Cora")
  expect notices(tab) == "Sent Cora to desk 1, Agent 1 to desk 2."

  full = kept_plan(tab)
  add_agent(tab, "Dan")
  expect notices(tab).contains("Dan would have no desk") and kept_plan(tab) == full
}

fn desks_shown(tab: BrowserTab) -> List<Text> {
  ["Amihan", "Paolo", "Bea", "Carlo"].map(name => tab.value("Desk of {name}"))
}

test "arrow keys in a closed Desk menu swap only with the desk that they stop at" {
  tab = open_roster()
  tab.focus("Desk of Amihan")
  for key in ["down", "down", "down", "tab"] { tab.press(key) }
  expect desks_shown(tab) == ["4", "2", "3", "1"]
  tab.click("Undo")
  expect kept_plan(tab) == sample.plan() and tab.is_disabled("Undo")
}

// Every desk is taken at 13:00, so that a choice on the way would be refused or move someone.
fn open_full_roster(browser: Str = "tab") -> BrowserTab {
  open_roster(plan: plan_of(row_of(4), [:day, :day, :mid, :mid, :night]), browser: browser)
}

test "any keys that reach a choice give the plan that a mouse does, as one step to undo" {
  set_time_limit(180s)
  by_mouse = open_full_roster(browser: "laptop")
  tab = open_full_roster()
  start = kept_plan(tab)
  way_to_settle = each("enter", "tab", "click")
  for (menu, keys, choice) in [
    ("Desk of Agent 1", "down down down", "Desk 4"),
    ("Desk of Agent 4", "home down", "Desk 2"),
    ("Desk of Agent 2", "end up", "Desk 3"),
    ("Shift of Agent 5", "up up", "Day"),
    ("Shift of Agent 2", "end up", "Night"),
    ("Shift of Agent 2", "o up up", "Mid"),
    ("Shift of Agent 1", "down down down", "On leave"),
  ] {
    by_mouse.type(menu, choice)
    tab.focus(menu)
    for key in keys.words() { tab.press(key) }
    if way_to_settle == "click" { tab.click(css("h1")) } else { tab.press(way_to_settle) }
    expect kept_plan(tab) == kept_plan(by_mouse) and tab.value(menu) == by_mouse.value(menu)

    for it in [tab, by_mouse] {
      if it.is_enabled("Undo") { it.click("Undo") }
      expect kept_plan(it) == start and it.is_disabled("Undo")
    }
  }
}

test "keys that come back to the present choice, or are taken back, change nothing" {
  set_time_limit(120s)
  tab = open_roster()
  tab.type("Voice of Bea", "Soft")
  start = kept_plan(tab)
  for menu in ["Desk of Paolo", "Shift of Paolo"] {
    shown = tab.value(menu)
    for keys in ["down down up up", "down down escape", "down down ctrl+z"] {
      tab.focus(menu)
      for key in keys.words() { tab.press(key) }
      expect tab.value(menu) == shown
      tab.press("tab")
      expect kept_plan(tab) == start
    }
  }
}

test "Ctrl+Shift+Z drops a choice that isn't settled, and only then redoes" {
  tab = open_roster()
  click_service_box(tab, 5)
  tab.click("Undo")
  tab.press_in("Desk of Amihan", "down")
  expect tab.value("Desk of Amihan") == "2"
  tab.press("ctrl+shift+z")
  expect tab.value("Desk of Amihan") == "1" and marked_desks(tab) == []
  tab.press("ctrl+shift+z")
  expect marked_desks(tab) == ["5"]
}

test "a pick with the mouse is made at once, even after keys" {
  tab = open_roster()
  tab.press_in("Desk of Amihan", "down")
  tab.type("Desk of Amihan", "Desk 4")
  expect names(tab, [1, 2, 3, 4]) == ["Carlo", "Paolo", "Bea", "Amihan"]
}

test "a choice from a list that a key has opened takes just one Enter" {
  tab = open_roster()
  tab.focus("Desk of Amihan")
  for key in [each("space", "alt+down"), "down", "down", "down", "enter"] { tab.press(key) }
  expect desks_shown(tab) == ["4", "2", "3", "1"]
}
