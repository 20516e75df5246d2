import test_tabs { BrowserTab, css, wait }
import ../rules/helpers as plans { plan_of, row_of }
import ./helpers { kept_plan, names, notices, open_page, open_with, show_period }
import ../rules/sample

with test_tabs

fn open_roster() -> BrowserTab {
  tab = open_page()
  tab.click("Roster and shifts")
  tab
}

fn add_agent(tab: BrowserTab, name: Str) {
  tab.type("Name", name)
  tab.click("Add agent")
}

test "a new agent gets a desk that's free for their whole shift" {
  tab = open_roster()
  add_agent(tab, "  Luningning Reyes ")
  expect notices(tab) == "Sent Luningning Reyes to desk 5."
  expect names(tab, [5]) == ["Luningnin…"] and tab.value("Name") == ""
}

test "a name can't be blank or used twice" {
  tab = open_roster()
  add_agent(tab, "paolo")
  expect notices(tab).contains("Paolo is already on the roster.") and tab.value("Name") == "paolo"
  tab.type("Name of Bea", " ")
  tab.press("enter")
  expect notices(tab).contains("An agent needs a name.") and tab.value("Name of Bea") == "Bea"
  expect tab.is_disabled("Undo")
  tab.type("Name of Bea", "BEA")
  tab.press("enter")
  expect names(tab, [3]) == ["BEA"]
}

test "a full floor takes nobody else, until someone goes on leave" {
  set_time_limit(120s)
  tab = open_roster()
  for i in 1..=7 { add_agent(tab, "Temp {i}") }
  add_agent(tab, "One more")
  expect notices(tab).contains("One more would have no desk") and tab.value("Name") == "One more"
  tab.type("Shift of Paolo", "On leave")
  tab.click("Add agent")
  expect names(tab, [2]) == ["One more"]

  tab.type("Shift of Paolo", "Day")
  expect tab.value("Shift of Paolo") == "" and tab.count(css(".sitter")) == 28
}

test "an agent's voice, desk and shift all reach the plan" {
  tab = open_roster()
  tab.type("Voice of Paolo", "Soft")
  tab.focus("Desk 3")
  expect tab.texts(css(".neighbors .who"))[0] != "Paolo"
  tab.type("Desk of Paolo", "Desk 8")
  expect names(tab, [2, 8]) == ["Marco", "Paolo"]
  tab.type("Shift of Paolo", "Night")
  expect names(tab, [8]) == [""]
  show_period(tab, "Night")
  expect names(tab, [8]) == ["Paolo"]
  tab.click("Remove Paolo")
  expect names(tab, [8]) == [""]
}

test "hours that make a new overlap add a period, and part those who shared a desk" {
  tab = open_roster()
  tab.type("Night ends", "07:00")
  expect tab.count(css(".period")) == 4
  tab.click("Save hours")
  expect tab.texts(css(".period strong")) == ["Day + Night", "Day", "Day + Mid", "Mid", "Night"]
  expect notices(tab) == "Sent Bayani to desk 5."
  show_period(tab, "Day + Night")
  expect tab.count(css(".sitter")) == 20

  tab.click("Undo")
  expect tab.value("Night ends") == "12" and tab.is_disabled("Save hours")
}

test "a shift of no length can't be saved" {
  tab = open_roster()
  tab.type("Day ends", "06:00")
  expect tab.is_visible("A shift can't end at the time that it starts.")
  expect tab.is_disabled("Save hours")
}

test "on a full floor, an earlier day moves three of the night shift, as one step to undo" {
  set_time_limit(120s)
  tab = open_roster()
  for desk in [5, 10, 14, 16, 21, 23, 26] { tab.press_in("Desk {desk}", "delete") }
  expect tab.value("Desk of Wena") == "1" and tab.value("Desk of Ysa") == "2"
  before = kept_plan(tab) else panic("none")
  wait(10s)

  tab.type("Day starts", "05:00")
  tab.click("Save hours")
  after = kept_plan(tab) else panic("none")
  expect after.roster.timetable.day.label() == "05:00–15:00"
  moved = after.seats.keys().sorted().filter(id => after.seats[id] != before.seats[id])
  expect moved.map(id => after.roster.agents[id].name) == ["Wena", "Ysa", "Bayani"]
  expect moved.all(id => after.seats[id] is 8 | 12 | 18 | 28)
  (wena, ysa, bayani) = (after.seats[moved[0]], after.seats[moved[1]], after.seats[moved[2]])
  expect notices(tab) == "Sent Wena to desk {wena}, Ysa to desk {ysa}, Bayani to desk {bayani}."

  tab.click("Undo")
  expect kept_plan(tab) == before
}

test "a new agent's notice names whoever made room, and one too many changes nothing" {
  tab = open_with(plan_of(row_of(2), [:day, :night]))
  tab.click("Roster and shifts")
  tab.type("Night starts", "21:00")
  tab.click("Save hours")
  tab.type(css(".pair select"), "Mid")
  add_agent(tab, "Cora")
  expect notices(tab) == "Sent Cora to desk 1, Agent 1 to desk 2."

  full = kept_plan(tab)
  add_agent(tab, "Dan")
  expect notices(tab).contains("Dan would have no desk") and kept_plan(tab) == full
}

fn desks_shown(tab: BrowserTab) -> List<Text> {
  ["Amihan", "Paolo", "Bea", "Carlo"].map(name => tab.value("Desk of {name}"))
}

test "arrow keys in a closed Desk menu swap only with the desk that they stop at" {
  tab = open_roster()
  tab.focus("Desk of Amihan")
  for key in ["down", "down", "down", "tab"] { tab.press(key) }
  expect desks_shown(tab) == ["4", "2", "3", "1"]
  tab.click("Undo")
  expect kept_plan(tab) == sample.plan() and tab.is_disabled("Undo")
}
