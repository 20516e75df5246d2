import json
import test_tabs { BrowserTab, css }
import ../rules/helpers as plans { plan_of, row_of }
import ./helpers {
  click_service_box, kept_plan, marked_desks, names, notices, open_roster, show_period,
}
import ../rules/sample

with test_tabs

fn add_agent(tab: BrowserTab, name: Str) {
  tab.type("Name", name)
  tab.click("Add agent")
}

test "a new agent gets a desk that's free for their whole shift" {
  tab = open_roster()
  add_agent(tab, "  Luningning Reyes ")
  expect notices(tab) == "Sent Luningning Reyes to desk 5."
  expect names(tab, [5]) == ["Luningnin…"] and tab.value("Name") == ""
}

test "a desk that's out of service isn't given to a new agent, and can't be chosen" {
  tab = open_roster(plan: sample.plan().with_desk_out(5, true))
  add_agent(tab, "Ana")
  expect notices(tab) == "Sent Ana to desk 10."
  expect tab.texts(css("[aria-label='Desk of Ana'] option:disabled")) == ["Desk 5, out of service"]

  // The arrow keys step over it, from desk 4 to desk 6.
  tab.press_in("Desk of Carlo", "down")
  tab.press("enter")
  expect names(tab, [4, 5, 6]) == ["Dalisay", "", "Carlo"]
}

test "a desk that another tab marks while it's being chosen is refused" {
  tab = open_roster()
  tab.press_in("Desk of Carlo", "down")
  marked = sample.plan().with_desk_out(5, true)
  tab.store(:local, "plan", json.encode(marked))
  tab.press("enter")
  expect notices(tab) == "Desk 5 is out of service, so nobody can sit there."
  expect kept_plan(tab) == marked and tab.value("Desk of Carlo") == "4"
}

test "Ctrl+Z in a new agent's Shift menu undoes the plan's last change, and leaves the menu" {
  tab = open_roster()
  click_service_box(tab, 5)
  menu = css(".pair select")
  for key in ["down", "ctrl+z"] { tab.press_in(menu, key) }
  expect marked_desks(tab) == [] and tab.value(menu) == "mid"
}

test "a name can't be blank or used twice" {
  tab = open_roster()
  add_agent(tab, "paolo")
  expect notices(tab).contains("Paolo is already on the roster.") and tab.value("Name") == "paolo"
  tab.type("Name of Bea", " ")
  tab.press("enter")
  expect notices(tab).contains("An agent needs a name.") and tab.value("Name of Bea") == "Bea"
  expect tab.is_disabled("Undo")
  tab.type("Name of Bea", "BEA")
  tab.press("enter")
  expect names(tab, [3]) == ["BEA"]
}

test "a full floor takes nobody else, until someone goes on leave" {
  set_time_limit(120s)
  tab = open_roster()
  for i in 1..=7 { add_agent(tab, "Temp {i}") }
  add_agent(tab, "One more")
  expect notices(tab).contains("One more would have no desk") and tab.value("Name") == "One more"
  tab.type("Shift of Paolo", "On leave")
  tab.click("Add agent")
  expect names(tab, [2]) == ["One more"]

  tab.type("Shift of Paolo", "Day")
  expect tab.value("Shift of Paolo") == "" and tab.count(css(".sitter")) == 28
}

test "an agent's voice, desk and shift all reach the plan" {
  tab = open_roster()
  tab.type("Voice of Paolo", "Soft")
  tab.focus("Desk 3")
  expect tab.texts(css(".neighbors .who"))[0] != "Paolo"
  tab.type("Desk of Paolo", "Desk 8")
  expect names(tab, [2, 8]) == ["Marco", "Paolo"]
  tab.type("Shift of Paolo", "Night")
  expect names(tab, [8]) == [""]
  show_period(tab, "Night")
  expect names(tab, [8]) == ["Paolo"]
  tab.click("Remove Paolo")
  expect names(tab, [8]) == [""]
}

test "a new agent's notice names whoever made room, and one too many changes nothing" {
  tab = open_roster(plan: plan_of(row_of(2), [:day, :night]))
  tab.type("Night starts", "21:00")
  tab.click("Save hours")
  tab.type(css(".pair select"), "Mid")
  add_agent(tab, "Cora")
  expect notices(tab) == "Sent Cora to desk 1, Agent 1 to desk 2."

  full = kept_plan(tab)
  add_agent(tab, "Dan")
  expect notices(tab).contains("Dan would have no desk") and kept_plan(tab) == full
}
