import test_tabs { BrowserTab, css, wait }
import ../rules/helpers as plans { night_row }
import ../rules/sample
import ../rules/shifts { Shift }
import ./helpers { click_service_box, kept_plan, names, open_page, show_period }

with test_tabs

fn open_advised() -> BrowserTab {
  tab = open_page()
  wait(1s)
  tab
}

fn tallies(tab: BrowserTab) -> List<Text> { tab.texts(css(".tally")) }

// How a shift's desks now differ from the sample's.
fn moves_made(tab: BrowserTab, shift: Shift) -> List<Text> {
  (before, after) = (sample.plan(), kept_plan(tab) else panic("nothing is saved"))
  moved = before.roster.crew(shift).filter(id => before.seats[id] != after.seats[id])
  moved.map(id => "{before.roster.agents[id].name} desk {before.seats[id]} → {after.seats[id]}")
}

test "the night shift gets the desks that were listed and marked, and nobody else moves" {
  tab = open_advised()
  before = tallies(tab)
  expect tab.texts(css("#desk-advice dd")) == ["6 → 0", "60.8 → 43.7"]
  listed = tab.texts(css("#desk-advice li"))
  expect listed.size == 7

  tab.click("Show desks")
  marked = tab.texts(css(".marks .desk-number")).filter_map(it => it.to_int())
  tab.click("Use these desks")
  expect moves_made(tab, :night) == listed
  expect names(tab, marked) == ["Tala", "Vince", "Wena", "Xander", "Ysa", "Zeny", "Bayani"]
  expect tab.count(css(".marks .post")) == 0
  expect tallies(tab) == before[..3] + ["0 of 7 overheard"]

  wait(1s)
  expect tab.has_text(css("#desk-advice"), "found no seating that's noticeably quieter")
  tab.click("Undo")
  expect tallies(tab) == before
}

test "the night shift's suggestion does without desks that are out of service, until they're back" {
  tab = open_advised()
  first = tab.texts(css("#desk-advice li"))
  expect first.has("Wena desk 21 → 16") and first.has("Zeny desk 24 → 10")

  for desk in [10, 16] { click_service_box(tab, desk) }
  tab.click("Deselect")
  expect tab.is_disabled("Use these desks")
  wait(1s)
  listed = tab.texts(css("#desk-advice li"))
  expect not listed.any(move => move.ends_with("→ 10") or move.ends_with("→ 16"))
  expect tab.texts(css("#desk-advice dd"))[0] == "6 → 0"

  for desk in [10, 16] { click_service_box(tab, desk) }
  tab.click("Deselect")
  wait(1s)
  expect tab.texts(css("#desk-advice li")) == first
}

test "another shift can be reseated" {
  tab = open_advised()
  tab.type("Shift to reseat", "Mid shift")
  expect tab.is_disabled("Use these desks")
  wait(1s)
  listed = tab.texts(css("#desk-advice li"))
  tab.click("Use these desks")
  expect listed.size == 4 and moves_made(tab, :mid) == listed
  expect tab.texts(css("#periods [aria-selected=true] strong")) == ["Mid"]
  expect tab.count(css(".sitter")) == 8
}

test "only those who move are listed, with their count and both desks" {
  tab = open_advised()
  tab.type("Shift to reseat", "Day shift")
  wait(1s)
  expect tab.texts(css("#desk-advice dd")) == ["11 → 4", "56.5 → 53.8"]
  expect tab.texts(css("#desk-advice h3")) == ["6 agents move"]
  expect tab.texts(css("#desk-advice li b")) == ["Paolo", "Bea", "Enzo", "Iñigo", "Kiko", "Liza"]
  listed = tab.texts(css("#desk-advice li"))
  tab.click("Use these desks")
  expect listed[0] == "Paolo desk 2 → 25" and moves_made(tab, :day) == listed
}

test "the screens go where they were marked, and do what was promised" {
  tab = open_advised()

  // These figures, and the tallies below, come from a separate calculation of the sample.
  expect tab.texts(css("#screen-advice dd")) == ["17 → 3", "57.9 → 54.0"]
  expect tallies(tab) == ["3 of 13", "11 of 21", "3 of 8", "6 of 7"].map(it => "{it} overheard")
  expect tab.texts(css(".sites li"))[0] == "A Between Vince and Ysa (Night)"
  expect tab.has_text(css("#screen-advice"), "Check that everyone can still get out.")
  tab.click("Show screens")
  expect tab.count(css(".marks .site")) == 6
  ends = ["x1", "y1", "x2", "y2"]
  marked = ends.map(end => tab.attribute(css("[data-site=A] line"), end))

  tab.click("Place 6 screens")
  expect ends.map(end => tab.attribute(css("[aria-label='Screen 3'] .grab-strip"), end)) == marked
  expect tab.texts(css("#spare")) == ["0 spare"]
  expect tallies(tab) == ["0 of 13", "2 of 21", "0 of 8", "1 of 7"].map(it => "{it} overheard")
  var overheard = Set<Text>()
  for period in ["06:00–13:00", "13:00–15:00", "15:00–22:00", "22:00–06:00"] {
    show_period(tab, period)
    for name in tab.texts(css("#seats tr:has(.rated-overheard) strong")) { overheard.add(name) }
  }

  expect overheard.size == 3
  wait(1s)
  expect tab.has_text(css("#screen-advice"), "There are no spare screens.")
  expect not tab.has_text(css("#screen-advice"), "Check that everyone can still get out.")
}

test "a suggestion for an older plan can't be taken" {
  tab = open_advised()
  tab.click("Add a screen")
  tab.press("escape")
  expect tab.is_disabled("Place 6 screens")
  wait(1s)
  tab.click("Place 5 screens")
  expect tab.count(css(".movable.screen")) == 8
}

test "the desks on offer leave no more agents overheard" {
  tab = open_page(plan: night_row([:normal, :normal, :normal, :normal, :soft]))
  wait(1s)
  expect tab.texts(css("#desk-advice dd")) == ["0 → 0", "56.1 → 55.8"]
}

test "the second search's desks are offered if the first's would leave more overheard" {
  tab = open_page()
  tab.click("Room and screens")
  tab.type("Overheard from, in dB", "52")
  tab.click("Save room")
  tab.type("Shift to reseat", "Mid shift")
  wait(1s)
  expect tab.texts(css("#desk-advice dd")) == ["20 → 20", "57.2 → 54.0"]
  expect tab.texts(css("#desk-advice li")) == [
    "Marco desk 8 → 16",
    "Nica desk 12 → 8",
    "Oscar desk 18 → 12",
    "Rafa desk 20 → 21",
    "Sam desk 22 → 5",
    "Tess desk 24 → 26",
  ]
}

test "no desks are offered if the quieter ones would leave more agents overheard" {
  tab = open_page(plan: night_row([:loud, :loud, :loud, none, :loud]))
  wait(1s)
  expect tab.has_text(css("#desk-advice"), "found no seating that's noticeably quieter")
}
