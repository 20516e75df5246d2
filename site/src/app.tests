import test_tabs { css, wait }
import ./rules/sample
import ./views/helpers { kept_plan, open_page, phone, show_period }

with test_tabs

test "the walk through the sample in README.md comes out as it says" {
  set_time_limit(120s)
  tab = open_page()
  show_period(tab, "Night")
  expect tab.texts(css(".tally"))[3] == "6 of 7 overheard"
  expect tab.texts(css("#seats tbody tr"))[0] == "Ysa 23 63 dB Overheard Vince at desk 20 61 dB"
  tab.click("Ysa")
  expect tab.texts(css(".neighbors button"))[0] == "Vince 60%"
  expect tab.texts(css(".sum dd")) == ["66.0", "0.0", "−5.1", "0.0", "60.9 dB"]
  expect tab.texts(css(".sum dt"))[2] == "1.8 m apart"

  tab.click("Deselect")
  wait(1s)
  expect tab.texts(css("#desk-advice dd")) == ["6 → 0", "60.8 → 43.7"]
  moves = tab.texts(css("#desk-advice li"))
  expect moves.size == 7 and moves.has("Vince desk 20 → 25")
  for button in ["Show desks", "Use these desks"] { tab.click(button) }
  expect tab.texts(css(".tally"))[3] == "0 of 7 overheard"

  wait(1s)
  expect tab.texts(css("#screen-advice dd")) == ["11 → 1", "55.5 → 51.9"]
  expect tab.texts(css(".sites li"))[0] == "A Between Paolo and Bea (Day)"
  for button in ["Show screens", "Place 6 screens"] { tab.click(button) }
  expect tab.texts(css(".tally"))
    == ["0 of 13", "1 of 21", "0 of 8", "0 of 7"].map(it => "{it} overheard")
  for _ in 0..2 { tab.click("Undo") }
  expect kept_plan(tab) == sample.plan()
}

test "every section fits a phone" {
  tab = open_page(size: phone)
  wait(1s)
  for section in ["Worst neighbors", "Roster and shifts", "Room and screens"] {
    tab.click(section)
    expect not tab.overflows_horizontally(css("html"))
  }
}

test "the help opens and closes" {
  tab = open_page()
  tab.click("How it works")
  expect tab.has_text(css("dialog"), "Cancel a drag")
  tab.click("Close")
  expect tab.count(css("dialog")) == 0
}

test "random use never breaks the page" {
  set_time_limit(180s)
  tab = open_page()
  tab.click(each("Worst neighbors", "Roster and shifts"))
  tab.run_random_steps(40)
}
