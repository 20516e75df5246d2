import json
import random
import test_tabs { BrowserTab, css, wait }
import ../rules/helpers as plans { crews, large_floor, plan_of, row_of }
import ../rules/plan { Plan }
import ../rules/sample
import ./helpers { kept_plan, notices, open_page, open_roster }

with test_tabs

fn saved_roster(tab: BrowserTab) -> List<u8> {
  tab.click("Save as CSV")
  wait(1s)
  (tab.downloads().last() else panic("nothing was saved")).body
}

test "the roster is saved as CSV, marked as UTF-8" {
  tab = open_roster()
  file = saved_roster(tab)
  expect tab.downloads()[0].name == "roster.csv"
  expect file.starts_with("\u{feff}Name,Shift,Voice,Desk\r\nAmihan,Day,Normal,1\r\n")
  expect file.contains("\r\nIñigo,Day,Soft,15\r\n")
}

fn open_sheet(tab: BrowserTab) -> BrowserTab {
  tab.click("Roster and shifts")
  tab.click("Bring in a sheet")
  tab
}

fn paste(tab: BrowserTab, rows: [Str]) {
  tab.type("Cells", "")
  tab.paste("Cells", rows.join("\n"))
  wait(1s)
}

fn listed(tab: BrowserTab, topic: Str) -> List<Text> {
  tab.texts(css("#verdict [data-topic={topic}] li"))
}

// Those overheard, and then how many are added, removed, have a new shift or voice, and move.
fn totals(tab: BrowserTab) -> List<Text> { tab.texts(css("#verdict dd")) }

fn says(tab: BrowserTab) -> Text { tab.texts(css("#verdict .alert")).join("") }

fn plan_in(tab: BrowserTab) -> Plan { kept_plan(tab) else sample.plan() }

test "pasted cells are previewed, and then applied just as they were shown" {
  tab = open_sheet(open_page())
  expect tab.is_disabled("Apply")
  paste(tab, ["Emp no\tSHIFT\tName", "101\tnight\tPAOLO", "102\tMid\tCruz, Ana"])
  expect totals(tab)[1..] == ["1", "0", "1", "0", "0"]
  expect listed(tab, "added") == ["Cruz, Ana Mid, Normal, desk 2"]
  expect listed(tab, "shifts") == ["Paolo Day → Night, desk 2"]
  expect plan_in(tab) == sample.plan()

  tab.click("Apply")
  expect tab.count(css("dialog")) == 0
  rows = saved_roster(tab).utf8_lossy().lines()
  expect rows[2] == "Paolo,Night,Loud,2" and rows[29..] == [`"Cruz, Ana",Mid,Normal,2`]
}

test "a swap is shown as two moves, and Cancel leaves the plan as it was" {
  tab = open_sheet(open_page())
  paste(tab, ["Name,Shift,Desk", "Paolo,Day,25", "Kiko,Day,2"])
  expect totals(tab) == ["17 → 13", "0", "0", "0", "0", "2"]
  expect tab.texts(css("#verdict li")) == ["Paolo desk 2 → 25", "Kiko desk 25 → 2"]
  tab.click("Cancel")
  expect plan_in(tab) == sample.plan() and tab.is_disabled("Undo")

  tab.click("Bring in a sheet")
  expect tab.value("Cells") == "" and totals(tab) == [] and tab.is_disabled("Apply")
}

test "missing agents can be removed, and one Undo brings everything back" {
  tab = open_sheet(open_page())
  paste(tab, ["Name,Shift", "Amihan,Day", "Tala,On leave"])
  expect listed(tab, "removed") == [] and listed(tab, "shifts") == ["Tala Night → On leave"]
  tab.type("Agents missing from the sheet", "Go on leave")
  wait(1s)
  expect totals(tab) == ["17 → 0", "0", "0", "27", "0", "0"]

  tab.type("Agents missing from the sheet", "Are removed")
  expect tab.is_disabled("Apply")
  wait(1s)
  expect tab.texts(css("#verdict h3")) == ["26 agents are removed", "1 agent changes shift"]
  expect listed(tab, "removed").size == 26 and listed(tab, "removed")[0] == "Paolo Day, desk 2"
  tab.click("Apply")
  expect saved_roster(tab).utf8_lossy().lines()[1..]
    == ["Amihan,Day,Normal,1", "Tala,On leave,Normal,"]

  tab.click("Undo")
  expect plan_in(tab) == sample.plan() and tab.is_disabled("Undo")
}

test "mistakes are listed together, and the text stays to be corrected" {
  tab = open_sheet(open_page())
  rows = [
    "Name,Shift,Voice,Desk",
    "Amihan,Day,,5",
    "",
    "Bea,Graveyard,,",
    ",Day,,",
    "AMIHAN,Night,,",
    "Marco,Mid,,5",
    "Tala,Night,,5",
    "Zeny,Night,,99",
  ]

  paste(tab, rows)
  expect tab.texts(css("#verdict li")) == [
    "Row 4 (Bea): “Graveyard” isn't a shift. Use Day, Mid, Night or On leave.",
    "Row 5: The name is blank.",
    "Row 6 (AMIHAN): The name repeats row 2's.",
    "Row 7 (Marco): Desk 5 is also named in row 2, and the shifts overlap.",
    "Row 9 (Zeny): There's no desk “99” on the floor.",
  ]

  expect tab.is_disabled("Apply") and tab.value("Cells") == rows.join("\n")
  paste(tab, ["Name,Voice,name", "Bea,Shrill"])
  expect tab.texts(css("#verdict li")) == [
    "Row 1: The heading Name is repeated.",
    "Row 1: The heading Shift is missing.",
    "Row 2: “Shrill” isn't a voice. Use Soft, Normal or Loud.",
  ]

  paste(tab, ["Name,Shift,Voice", "Bea,Day,Soft"])
  expect tab.texts(css("#verdict li")) == ["Bea Normal → Soft"] and tab.is_enabled("Apply")
}

test "a row that names a desk that's out of service is a mistake, until it names another" {
  tab = open_sheet(open_page(plan: sample.plan().with_desk_out(5, true)))
  paste(tab, ["Name,Shift,Desk", "Paolo,Day,5", "Tala,On leave,5"])
  expect tab.texts(css("#verdict li")) == ["Row 2 (Paolo): Desk 5 is out of service."]
  expect tab.is_disabled("Apply")

  paste(tab, ["Name,Shift,Desk", "Paolo,Day,14", "Tala,On leave,5"])
  expect tab.texts(css("#verdict li")) == ["Tala Night → On leave", "Paolo desk 2 → 14"]
  tab.click("Apply")
  rows = saved_roster(tab).utf8_lossy().lines()
  expect rows[2] == "Paolo,Day,Loud,14" and rows[22] == "Tala,On leave,Normal,"
  expect plan_in(tab).floor.out_of_service.keys() == [5]
}

test "a refusal says whether the sheet would fit without its named desks" {
  plan = plan_of(row_of(2), [:day, :night])
  var roster = copy plan.roster
  roster.timetable.night.start = 42
  tab = open_sheet(open_page(plan: plan.with_roster(roster)))
  paste(tab, ["Name,Shift,Desk", "Agent 1,Day,1", "Agent 2,Night,2", "Cora,Mid,"])
  expect says(tab).contains("It would fit without them") and tab.is_disabled("Apply")
  paste(tab, ["Name,Shift,Desk", "Agent 1,Day,1", "Cora,Mid,", "Dan,Mid,"])
  expect says(tab).contains("It wouldn't fit even without") and tab.is_disabled("Apply")
  paste(tab, ["Name,Shift,Desk", "Agent 1,Day,1", "Agent 2,Night,", "Cora,Mid,"])
  expect tab.texts(css("#verdict li")) == ["Cora Mid, Normal, desk 2", "Agent 2 desk 2 → 1"]
}

test "a preview is worked out again when another tab changes the plan, heard of or not" {
  set_time_limit(120s)
  tab = open_sheet(open_page())
  tab.resize(390, 800)
  paste(tab, ["Name,Shift,Desk", "Paolo,Day,25", "Kiko,Day,2"])
  theirs = sample.plan().with_agent_at(2, 5)
  is_heard = each(true, false)
  tab.store(:local, "plan", json.encode(theirs), is_heard: is_heard)
  if not is_heard {
    tab.click("Apply")
    expect notices(tab).starts_with("Another tab had changed the plan.")
    notice = tab.bounding_box(css(".toast"))
    expect notice.y + notice.height <= tab.bounding_box("Apply").y
  }

  expect tab.is_disabled("Apply") and plan_in(tab) == theirs
  wait(1s)
  expect listed(tab, "moves") == ["Paolo desk 5 → 25", "Kiko desk 25 → 2"]
  tab.click("Apply")
  tab.click("Undo")
  expect plan_in(tab) == theirs
}

test "the keys can leave the text without losing it, and don't reach the plan behind" {
  tab = open_roster()
  tab.type("Voice of Bea", "Loud")
  tab.click("Bring in a sheet")
  expect tab.is_focused("Cells")
  paste(tab, ["Name,Shift", "Bea,Night"])
  for key in ["escape", "tab"] { tab.press(key) }
  expect tab.is_focused("Agents missing from the sheet")
  expect tab.value("Cells") == "Name,Shift\nBea,Night"
  tab.press("ctrl+z")
  expect plan_in(tab) != sample.plan()
  tab.press_in("Cancel", "escape")
  expect tab.count(css("dialog")) == 0
}

test "two hundred rows fit a phone, with Apply in reach" {
  set_time_limit(120s)
  tab = open_sheet(open_page(plan: large_floor()))
  tab.resize(390, 800)
  paste(tab, [crews([50, 47, 96, 8])])
  expect says(tab).starts_with("There aren't enough desks") and tab.is_disabled("Apply")
  paste(tab, [crews([50, 46, 96, 8])])
  expect listed(tab, "added").size == 200
  expect not tab.overflows_horizontally(css("dialog .body"))
  box = tab.bounding_box("Apply")
  expect box.x + box.width <= 390 and box.y + box.height <= 800
  tab.click("Apply")
  expect plan_in(tab).seats.size == 192
}

fn open_csv_file(tab: BrowserTab, bytes: [u8]) {
  tab.add_file("roster.csv", "text/csv", bytes)
  tab.type(css("dialog input[type=file]"), "roster.csv")
  wait(1s)
}

test "opening a roster that was just saved changes nothing, and leaves nothing to undo" {
  tab = open_roster()
  file = saved_roster(tab)
  tab.click("Bring in a sheet")
  open_csv_file(tab, file)
  expect tab.value("Cells").lines()[10] == "Iñigo,Day,Soft,15"
  expect says(tab) == "Nothing would change." and tab.is_disabled("Apply")
  tab.click("Cancel")
  expect tab.is_disabled("Undo")
}

test "a file that can't be read leaves the text alone, and a guessed encoding is pointed out" {
  tab = open_sheet(open_page())
  paste(tab, ["Name,Shift"])
  for (file, warning) in [(concat(["PK", [u8(0), 0x90]]), "can't be read"), ([], "is empty")] {
    open_csv_file(tab, file)
    expect tab.has_text(css("dialog [role=alert]"), warning) and tab.value("Cells") == "Name,Shift"
  }

  open_csv_file(tab, concat(["Name,Shift\r\nI", [u8(0xf1)], "igo,On leave\r\n"]))
  expect tab.has_text(css("dialog [role=alert]"), "check letters such as ñ")
  expect tab.texts(css("#verdict li")) == ["Iñigo Day → On leave"]
  paste(tab, ["Name,Shift"])
  expect tab.count(css("dialog [role=alert]")) == 0
}

fn joined(tab: BrowserTab) -> List<Text> { listed(tab, "joined") }

test "ditto marks that hide a row get a warning, pasted or from a file" {
  set_time_limit(120s)
  tab = open_sheet(open_page())
  for (separator, is_file) in [("\t", false), (",", false), (",", true)] {
    text = "Name→Shift→Team\nAmihan→Day→Billing\nPaolo→Day→\"\nBea→Night→\"".replace("→", separator)
    if is_file { open_csv_file(tab, text) } else { paste(tab, [text]) }
    expect joined(tab) == ["Row 3: “ Bea→Night→”".replace("→", separator).replace("\t", " ")]
    expect tab.has_text(css("#verdict"), `A stray " can join rows`)
    expect says(tab).ends_with("Nothing would change.") and ignored(tab) == ["“Team”"]

    mended = text.replace("\"", "Billing")
    if is_file { open_csv_file(tab, mended) } else { paste(tab, [mended]) }
    expect joined(tab) == [] and listed(tab, "shifts") == ["Bea Day → Night, desk 3"]
  }
}

test "ditto marks that give one agent another's shift get a warning, before the totals" {
  tab = open_sheet(open_page())
  paste(tab, ["Name\tTeam\tShift", "Paolo\t\"\tDay", "Bea\t\"\tNight"])
  expect tab.texts(css("#verdict li")) == ["Row 2: “ Day Bea ”", "Paolo Day → Night, desk 2"]
  expect tab.bounding_box(css("[data-topic=joined]")).y < tab.bounding_box(css(".totals")).y
}

test "a note of two lines gets a warning too, and its sheet can be applied" {
  tab = open_sheet(open_page())
  paste(tab, ["Name,Shift,Notes", `Paolo,Day,"Billing,`, `and returns"`, "Bea,Night,"])
  expect joined(tab) == ["Row 2: “Billing, and returns”"]
  tab.click("Apply")
  var roster = copy sample.plan().roster
  roster.set_shift(3, :night)
  expect plan_in(tab).roster == roster and plan_in(tab).seats == sample.plan().seats
}

test "the warnings show with mistakes or a refusal too" {
  tab = open_sheet(open_page())
  paste(tab, ["Name,Shift,Team", `Bea,Graveyard,"`, `Ana,Day,"`])
  expect joined(tab) == ["Row 2: “ Ana,Day,”"] and says(tab).contains("1 mistake to correct.")
  paste(tab, [crews([8, 0, 0, 0]), `"Ana`, `Cruz",Night`])
  expect joined(tab) == ["Row 10: “Ana Cruz”"] and says(tab).contains("There aren't enough desks")
  paste(tab, [crews([8, 0, 0, 0]), "Ana,Night,x"])
  expect ignored(tab) == ["column 3"] and says(tab).contains("There aren't enough desks")
}

test "a heading of two lines is named as ignored and then as joined, ahead of a mistake" {
  tab = open_sheet(open_page())
  paste(tab, [`Name,Shift,"Desk`, `No.",Voice,voice`, "Paolo,Day,5,Soft,Soft"])
  expect ignored(tab) == ["“Desk No.”"] and joined(tab) == ["Row 1: “Desk No.”"]
  [first, second, last] = tab.texts(css("#verdict .alert")) else panic("there are three")
  expect first.starts_with("1 column is ignored") and second.starts_with("1 cell runs over more")
  expect last == "1 mistake to correct. Nothing has changed."
  expect tab.texts(css(".mistakes li")) == ["Row 1: The heading Voice is repeated."]
  expect tab.is_disabled("Apply")
}

test "a new warning comes into view in a preview that was scrolled down" {
  set_time_limit(120s)
  tab = open_sheet(open_page(plan: large_floor()))
  (width, box) = each((1366, css("#verdict")), (390, css("#sheet-body")))
  tab.resize(width, 800)
  rows = crews([40, 40, 90, 0])
  paste(tab, [rows])
  tab.scroll_by(box, 0.0, 900.0)
  wait(1s)
  expect not tab.bounding_box(css(".totals")).overlaps(tab.bounding_box(box))
  open_csv_file(tab, "{rows}\n\"Ana\nCruz\",Night")
  expect tab.bounding_box(css(".joined")).overlaps(tab.bounding_box(box))
}

test "wherever quotes fall in a sheet, a preview with no mistakes shows each line's agent" {
  set_time_limit(180s)
  tab = open_sheet(open_page())
  names = ["Name", "Ana", "Ben", "Cora", "Dan"]
  teams = [`"`, `"`, ` " `, `"Billing`, `monitor 24"`, `""`, "Billing", ""]
  var dice = random.new(1), previews = 0
  for _ in 0..40 {
    (separator, team_at) = (["\t", ","][dice.below(2)], dice.below(3))
    var lines = List<Text>()
    for i, name in names {
      var cells: List<Text> = [name, if i == 0 { "Shift" } else { "Night" }]
      cells.insert(team_at, teams[dice.below(teams.size)])
      lines.push(cells.join(separator))
    }

    paste(tab, [lines.join("\n")])
    if tab.count(css(".mistakes")) > 0 { continue }
    previews += 1
    shown = tab.texts(css("#verdict li")).join(" ")
    expect names[1..].filter(name => not shown.contains(name)) == []
  }

  expect previews >= 10
}

fn ignored(tab: BrowserTab) -> List<Text> { tab.texts(css("#verdict [data-topic=ignored] b")) }

test "ignored columns are named in the sheet's order, with the headings that are read" {
  tab = open_sheet(open_page())
  paste(tab, ["Name,Shift,Desk No.,,Team,", "Paolo,Day,5,x,Billing,"])
  expect tab.texts(css("#verdict .alert")) == [
    "3 columns are ignored: “Desk No.”, column 4, “Team”. Only these headings are read: Name, Shift, Voice, Desk.",
    "Nothing would change.",
  ]

  paste(tab, ["Name,Shift,Desk", "Paolo,Day,5"])
  expect listed(tab, "moves") == ["Paolo desk 2 → 5"] and says(tab) == ""
}

test "whatever the verdict, each column is read, is named as ignored, or has nothing in it" {
  set_time_limit(180s)
  tab = open_sheet(open_page())
  var dice = random.new(1)
  for _ in 0..30 {
    // Each has a heading and a cell.
    var columns: List<(Text, Text)> = [
      ("NAME", "Paolo"),
      (" shift", ["Day", "Night", "Graveyard"][dice.below(3)]),
      ("Voice", ""),
    ]

    for _ in 0..dice.below(5) {
      columns.push((["Desks", "tEAM", "", " "][dice.below(4)], ["5", "", " "][dice.below(3)]))
    }

    dice.shuffle(edit columns)
    var expected = List<Text>()
    for i, (heading, cell) in columns {
      if heading is "Desks" | "tEAM" { expected.push("“{heading}”") }
      if heading.is_blank() and cell == "5" { expected.push("column {i + 1}") }
    }

    // The row of headings may end before the others do.
    var headings = columns.map(it => it.0)
    while headings.last() == "" { _ = headings.pop() }
    separator = ["\t", ","][dice.below(2)]
    paste(tab, [headings.join(separator), columns.map(it => it.1).join(separator)])
    expect ignored(tab) == expected and says(tab).contains("ignored") == (expected != [])
  }
}
