import json
import test_tabs { css, wait }
import ../rules/helpers as plans { crews, large_floor }
import ../rules/sample
import ./helpers { notices, open_roster }
import ./sheet_helpers {
  listed, open_csv_file, open_sheet, paste, plan_in, saved_roster, says, totals,
}

with test_tabs

test "pasted cells are previewed, and then applied just as they were shown" {
  tab = open_sheet()
  expect tab.is_disabled("Apply")
  paste(tab, ["Emp no\tSHIFT\tName", "101\tnight\tPAOLO", "102\tMid\tCruz, Ana"])
  expect totals(tab)[1..] == ["1", "0", "1", "0", "0"]
  expect listed(tab, "added") == ["Cruz, Ana Mid, Normal, desk 2"]
  expect listed(tab, "shifts") == ["Paolo Day → Night, desk 2"]
  expect plan_in(tab) == sample.plan()

  tab.click("Apply")
  expect tab.count(css("dialog")) == 0
  rows = saved_roster(tab).utf8_lossy().lines()
  expect rows[2] == "Paolo,Night,Loud,2" and rows[29..] == [`"Cruz, Ana",Mid,Normal,2`]
}

test "a swap is shown as two moves, and Cancel leaves the plan as it was" {
  tab = open_sheet()
  paste(tab, ["Name,Shift,Desk", "Paolo,Day,25", "Kiko,Day,2"])
  expect totals(tab) == ["17 → 13", "0", "0", "0", "0", "2"]
  expect tab.texts(css("#verdict li")) == ["Paolo desk 2 → 25", "Kiko desk 25 → 2"]
  tab.click("Cancel")
  expect plan_in(tab) == sample.plan() and tab.is_disabled("Undo")

  tab.click("Bring in a sheet")
  expect tab.value("Cells") == "" and totals(tab) == [] and tab.is_disabled("Apply")
}

test "missing agents can be removed, and one Undo brings everything back" {
  tab = open_sheet()
  paste(tab, ["Name,Shift", "Amihan,Day", "Tala,On leave"])
  expect listed(tab, "removed") == [] and listed(tab, "shifts") == ["Tala Night → On leave"]
  tab.type("Agents missing from the sheet", "Go on leave")
  wait(1s)
  expect totals(tab) == ["17 → 0", "0", "0", "27", "0", "0"]

  tab.type("Agents missing from the sheet", "Are removed")
  expect tab.is_disabled("Apply")
  wait(1s)
  expect tab.texts(css("#verdict h3")) == ["26 agents are removed", "1 agent changes shift"]
  expect listed(tab, "removed").size == 26 and listed(tab, "removed")[0] == "Paolo Day, desk 2"
  tab.click("Apply")
  expect saved_roster(tab).utf8_lossy().lines()[1..]
    == ["Amihan,Day,Normal,1", "Tala,On leave,Normal,"]

  tab.click("Undo")
  expect plan_in(tab) == sample.plan() and tab.is_disabled("Undo")
}

test "a preview is worked out again when another tab changes the plan, heard of or not" {
  set_time_limit(120s)
  tab = open_sheet()
  tab.resize(390, 800)
  paste(tab, ["Name,Shift,Desk", "Paolo,Day,25", "Kiko,Day,2"])
  theirs = sample.plan().with_agent_at(2, 5)
  is_heard = each(true, false)
  tab.store(:local, "plan", json.encode(theirs), is_heard: is_heard)
  if not is_heard {
    tab.click("Apply")
    expect notices(tab).starts_with("Another tab had changed the plan.")
    notice = tab.bounding_box(css(".toast"))
    expect notice.y + notice.height <= tab.bounding_box("Apply").y
  }

  expect tab.is_disabled("Apply") and plan_in(tab) == theirs
  wait(1s)
  expect listed(tab, "moves") == ["Paolo desk 5 → 25", "Kiko desk 25 → 2"]
  tab.click("Apply")
  tab.click("Undo")
  expect plan_in(tab) == theirs
}

test "the keys can leave the text without losing it, and don't reach the plan behind" {
  tab = open_roster()
  tab.type("Voice of Bea", "Loud")
  tab.click("Bring in a sheet")
  expect tab.is_focused("Cells")
  paste(tab, ["Name,Shift", "Bea,Night"])
  for key in ["escape", "tab"] { tab.press(key) }
  expect tab.is_focused("Agents missing from the sheet")
  expect tab.value("Cells") == "Name,Shift\nBea,Night"
  tab.press("ctrl+z")
  expect plan_in(tab) != sample.plan()
  tab.press_in("Cancel", "escape")
  expect tab.count(css("dialog")) == 0
}

test "two hundred rows fit a phone, with Apply in reach" {
  set_time_limit(120s)
  tab = open_sheet(plan: large_floor())
  tab.resize(390, 800)
  paste(tab, [crews([50, 47, 96, 8])])
  expect says(tab).starts_with("There aren't enough desks") and tab.is_disabled("Apply")
  paste(tab, [crews([50, 46, 96, 8])])
  expect listed(tab, "added").size == 200
  expect not tab.overflows_horizontally(css("dialog .body"))
  box = tab.bounding_box("Apply")
  expect box.x + box.width <= 390 and box.y + box.height <= 800
  tab.click("Apply")
  expect plan_in(tab).seats.size == 192
}

test "a new warning comes into view in a preview that was scrolled down" {
  set_time_limit(120s)
  tab = open_sheet(plan: large_floor())
  (width, box) = each((1366, css("#verdict")), (390, css("#sheet-body")))
  tab.resize(width, 800)
  rows = crews([40, 40, 90, 0])
  paste(tab, [rows])
  tab.scroll_by(box, 0.0, 900.0)
  wait(1s)
  expect not tab.bounding_box(css(".totals")).overlaps(tab.bounding_box(box))
  open_csv_file(tab, "{rows}\n\"Ana\nCruz\",Night")
  expect tab.bounding_box(css(".joined")).overlaps(tab.bounding_box(box))
}

test "opening a roster that was just saved changes nothing, and leaves nothing to undo" {
  tab = open_roster()
  file = saved_roster(tab)
  tab.click("Bring in a sheet")
  open_csv_file(tab, file)
  expect tab.value("Cells").lines()[10] == "Iñigo,Day,Soft,15"
  expect says(tab) == "Nothing would change." and tab.is_disabled("Apply")
  tab.click("Cancel")
  expect tab.is_disabled("Undo")
}

test "a file that can't be read leaves the text alone, and a guessed encoding is pointed out" {
  tab = open_sheet()
  paste(tab, ["Name,Shift"])
  for (file, warning) in [(concat(["PK", [u8(0), 0x90]]), "can't be read"), ([], "is empty")] {
    open_csv_file(tab, file)
    expect tab.has_text(css("dialog [role=alert]"), warning) and tab.value("Cells") == "Name,Shift"
  }

  open_csv_file(tab, concat(["Name,Shift\r\nI", [u8(0xf1)], "igo,On leave\r\n"]))
  expect tab.has_text(css("dialog [role=alert]"), "check letters such as ñ")
  expect tab.texts(css("#verdict li")) == ["Iñigo Day → On leave"]
  paste(tab, ["Name,Shift"])
  expect tab.count(css("dialog [role=alert]")) == 0
}

test "random use of a sheet's dialog never breaks the page" {
  set_time_limit(180s)
  tab = open_sheet()
  tab.paste("Cells", "Name,Shift,Desk\nPaolo,Night,25\nAna,Mid,")
  tab.run_random_steps(20)
}
