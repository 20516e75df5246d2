// These use the roster's Desk and Shift menus.
import test_tabs { BrowserTab, css }
import ../rules/helpers as plans { plan_of, row_of }
import ../rules/sample
import ./helpers { click_service_box, kept_plan, marked_desks, names, open_roster }

with test_tabs

fn desks_shown(tab: BrowserTab) -> List<Text> {
  ["Amihan", "Paolo", "Bea", "Carlo"].map(name => tab.value("Desk of {name}"))
}

test "arrow keys in a closed Desk menu swap only with the desk that they stop at" {
  tab = open_roster()
  tab.focus("Desk of Amihan")
  for key in ["down", "down", "down", "tab"] { tab.press(key) }
  expect desks_shown(tab) == ["4", "2", "3", "1"]
  tab.click("Undo")
  expect kept_plan(tab) == sample.plan() and tab.is_disabled("Undo")
}

// Every desk is taken at 13:00, so that a choice on the way would be refused or move someone.
fn open_full_roster(browser: Str = "tab") -> BrowserTab {
  open_roster(plan: plan_of(row_of(4), [:day, :day, :mid, :mid, :night]), browser: browser)
}

test "any keys that reach a choice give the plan that a mouse does, as one step to undo" {
  set_time_limit(180s)
  by_mouse = open_full_roster(browser: "laptop")
  tab = open_full_roster()
  start = kept_plan(tab)
  way_to_settle = each("enter", "tab", "click")
  for (menu, keys, choice) in [
    ("Desk of Agent 1", "down down down", "Desk 4"),
    ("Desk of Agent 4", "home down", "Desk 2"),
    ("Desk of Agent 2", "end up", "Desk 3"),
    ("Shift of Agent 5", "up up", "Day"),
    ("Shift of Agent 2", "end up", "Night"),
    ("Shift of Agent 2", "o up up", "Mid"),
    ("Shift of Agent 1", "down down down", "On leave"),
  ] {
    by_mouse.type(menu, choice)
    tab.focus(menu)
    for key in keys.words() { tab.press(key) }
    if way_to_settle == "click" { tab.click(css("h1")) } else { tab.press(way_to_settle) }
    expect kept_plan(tab) == kept_plan(by_mouse) and tab.value(menu) == by_mouse.value(menu)

    for it in [tab, by_mouse] {
      if it.is_enabled("Undo") { it.click("Undo") }
      expect kept_plan(it) == start and it.is_disabled("Undo")
    }
  }
}

test "keys that come back to the present choice, or are taken back, change nothing" {
  set_time_limit(120s)
  tab = open_roster()
  tab.type("Voice of Bea", "Soft")
  start = kept_plan(tab)
  for menu in ["Desk of Paolo", "Shift of Paolo"] {
    shown = tab.value(menu)
    for keys in ["down down up up", "down down escape", "down down ctrl+z"] {
      tab.focus(menu)
      for key in keys.words() { tab.press(key) }
      expect tab.value(menu) == shown
      tab.press("tab")
      expect kept_plan(tab) == start
    }
  }
}

test "Ctrl+Shift+Z drops a choice that isn't settled, and only then redoes" {
  tab = open_roster()
  click_service_box(tab, 5)
  tab.click("Undo")
  tab.press_in("Desk of Amihan", "down")
  expect tab.value("Desk of Amihan") == "2"
  tab.press("ctrl+shift+z")
  expect tab.value("Desk of Amihan") == "1" and marked_desks(tab) == []
  tab.press("ctrl+shift+z")
  expect marked_desks(tab) == ["5"]
}

test "a pick with the mouse is made at once, even after keys" {
  tab = open_roster()
  tab.press_in("Desk of Amihan", "down")
  tab.type("Desk of Amihan", "Desk 4")
  expect names(tab, [1, 2, 3, 4]) == ["Carlo", "Paolo", "Bea", "Amihan"]
}

test "a choice from a list that a key has opened takes just one Enter" {
  tab = open_roster()
  tab.focus("Desk of Amihan")
  for key in [each("space", "alt+down"), "down", "down", "down", "enter"] { tab.press(key) }
  expect desks_shown(tab) == ["4", "2", "3", "1"]
}
