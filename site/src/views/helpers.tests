// What the page tests share.
import json
import test_tabs { BoundingBox, BrowserTab, css, open_blank_tab, role, wait }
import ../rules/plan { Plan }

pub fn show_period(tab: BrowserTab, words: Str) {
  tab.click(css("#periods [role=tab]", showing: words))
}

// The numbers on the heads at some desks, where an empty desk gives nothing.
pub fn levels(tab: BrowserTab, desks: [Int]) -> List<Text> {
  desks.flat_map(desk => tab.texts(css("[data-desk='{desk}'] .level")))
}

// Points at a place on the floor, in centimeters.
pub fn point_to(tab: BrowserTab, x: Int, y: Int) { tab.point_at(css("#plan"), F64(x), F64(y)) }

// Presses at one place and moves to another, without letting go.
pub fn pull(tab: BrowserTab, from: (Int, Int), to: (Int, Int)) {
  point_to(tab, from.0, from.1)
  tab.pointer_down()
  point_to(tab, to.0, to.1)
}

pub fn drag(tab: BrowserTab, from: (Int, Int), to: (Int, Int)) {
  pull(tab, from, to)
  tab.pointer_up()
}

pub fn desk_place(tab: BrowserTab, desk: Int) -> Text? {
  tab.attribute(css("[data-desk='{desk}'] .movable > g"), "transform")
}

pub fn names(tab: BrowserTab, desks: [Int]) -> List<Text> {
  desks.map(desk => tab.texts(css("[data-label='{desk}'] .sitter-name")).join(""))
}

// The numbers of the desks that the plan shows as out of service.
pub fn marked_desks(tab: BrowserTab) -> List<Text> {
  tab.texts(css(".desk-label:has(.desk-status) .desk-number")).sorted()
}

// Selects a desk, and ticks or unticks its box.
pub fn click_service_box(tab: BrowserTab, desk: Int) {
  tab.focus(css("[data-desk='{desk}'] .movable"))
  tab.click(role(:checkbox, "Out of service"))
}

pub fn frame(tab: BrowserTab) -> BoundingBox { tab.bounding_box(css(".zoomable-frame")) }

// How far the plan is zoomed in, where 1 shows all of it.
pub fn scale(tab: BrowserTab) -> F64 { tab.bounding_box(css("#plan")).width / frame(tab).width }

pub fn holds(outer: BoundingBox, inner: BoundingBox) -> Bool {
  outer.x - 1.0 <= inner.x
    and inner.x + inner.width <= outer.x + outer.width + 1.0
    and outer.y - 1.0 <= inner.y
    and inner.y + inner.height <= outer.y + outer.height + 1.0
}

// Every page starts in a laptop's window, unless its test asks for another.
const laptop = (1366, 900)
pub const phone = (390, 800)

fn blank_window(size: (Int, Int), browser: Str) -> BrowserTab {
  tab = open_blank_tab(browser: browser)
  tab.resize(size.0, size.1)
  tab
}

// With no plan, it shows the one that this browser has kept, or else the sample.
pub fn open_page(
  plan: Plan? = none,
  size: (Int, Int) = laptop,
  browser: Str = "tab",
) -> BrowserTab {
  tab = blank_window(size, browser)
  if plan is some(it) { tab.store(:local, "plan", json.encode(it)) }
  tab.visit("/")
  tab
}

pub fn open_roster(plan: Plan? = none, browser: Str = "tab") -> BrowserTab {
  tab = open_page(plan: plan, browser: browser)
  tab.click("Roster and shifts")
  tab
}

pub fn open_by_touch(size: (Int, Int) = laptop) -> BrowserTab {
  tab = blank_window(size, "tab")
  tab.add_touch_screen()
  tab.visit("/")
  wait(1s)
  tab
}

pub fn kept_plan(tab: BrowserTab) -> Plan? { json.try_decode<Plan>(try tab.stored(:local, "plan")) }

pub fn notices(tab: BrowserTab) -> Text { tab.texts(css(".toast")).join(" ").replace(" ×", "") }
