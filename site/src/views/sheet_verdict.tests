import random
import test_tabs { css }
import ../rules/helpers as plans { crews, plan_of, row_of }
import ../rules/sample
import ./sheet_helpers {
  ignored, joined, listed, open_csv_file, open_sheet, paste, plan_in, saved_roster, says,
}

with test_tabs

test "mistakes are listed together, and the text stays to be corrected" {
  tab = open_sheet()
  rows = [
    "Name,Shift,Voice,Desk",
    "Amihan,Day,,5",
    "",
    "Bea,Graveyard,,",
    ",Day,,",
    "AMIHAN,Night,,",
    "Marco,Mid,,5",
    "Tala,Night,,5",
    "Zeny,Night,,99",
  ]

  paste(tab, rows)
  expect tab.texts(css("#verdict li")) == [
    "Row 4 (Bea): “Graveyard” isn't a shift. Use Day, Mid, Night or On leave.",
    "Row 5: The name is blank.",
    "Row 6 (AMIHAN): The name repeats row 2's.",
    "Row 7 (Marco): Desk 5 is also named in row 2, and the shifts overlap.",
    "Row 9 (Zeny): There's no desk “99” on the floor.",
  ]

  expect tab.is_disabled("Apply") and tab.value("Cells") == rows.join("\n")
  paste(tab, ["Name,Voice,name", "Bea,Shrill"])
  expect tab.texts(css("#verdict li")) == [
    "Row 1: The heading Name is repeated.",
    "Row 1: The heading Shift is missing.",
    "Row 2: “Shrill” isn't a voice. Use Soft, Normal or Loud.",
  ]

  paste(tab, ["Name,Shift,Voice", "Bea,Day,Soft"])
  expect tab.texts(css("#verdict li")) == ["Bea Normal → Soft"] and tab.is_enabled("Apply")
}

test "a row that names a desk that's out of service is a mistake, until it names another" {
  tab = open_sheet(plan: sample.plan().with_desk_out(5, true))
  paste(tab, ["Name,Shift,Desk", "Paolo,Day,5", "Tala,On leave,5"])
  expect tab.texts(css("#verdict li")) == ["Row 2 (Paolo): Desk 5 is out of service."]
  expect tab.is_disabled("Apply")

  paste(tab, ["Name,Shift,Desk", "Paolo,Day,14", "Tala,On leave,5"])
  expect tab.texts(css("#verdict li")) == ["Tala Night → On leave", "Paolo desk 2 → 14"]
  tab.click("Apply")
  rows = saved_roster(tab).utf8_lossy().lines()
  expect rows[2] == "Paolo,Day,Loud,14" and rows[22] == "Tala,On leave,Normal,"
  expect plan_in(tab).floor.out_of_service.keys() == [5]
}

test "a refusal says whether the sheet would fit without its named desks" {
  plan = plan_of(row_of(2), [:day, :night])
  var roster = copy plan.roster
  roster.timetable.night.start = 42
  tab = open_sheet(plan: plan.with_roster(roster))
  paste(tab, ["Name,Shift,Desk", "Agent 1,Day,1", "Agent 2,Night,2", "Cora,Mid,"])
  expect says(tab).contains("It would fit without them") and tab.is_disabled("Apply")
  paste(tab, ["Name,Shift,Desk", "Agent 1,Day,1", "Cora,Mid,", "Dan,Mid,"])
  expect says(tab).contains("It wouldn't fit even without") and tab.is_disabled("Apply")
  paste(tab, ["Name,Shift,Desk", "Agent 1,Day,1", "Agent 2,Night,", "Cora,Mid,"])
  expect tab.texts(css("#verdict li")) == ["Cora Mid, Normal, desk 2", "Agent 2 desk 2 → 1"]
}

test "ditto marks that hide a row get a warning, pasted or from a file" {
  set_time_limit(120s)
  tab = open_sheet()
  for (separator, is_file) in [("\t", false), (",", false), (",", true)] {
    text = "Name→Shift→Team\nAmihan→Day→Billing\nPaolo→Day→\"\nBea→Night→\"".replace("→", separator)
    if is_file { open_csv_file(tab, text) } else { paste(tab, [text]) }
    expect joined(tab) == ["Row 3: “ Bea→Night→”".replace("→", separator).replace("\t", " ")]
    expect tab.has_text(css("#verdict"), `A stray " can join rows`)
    expect says(tab).ends_with("Nothing would change.") and ignored(tab) == ["“Team”"]

    mended = text.replace("\"", "Billing")
    if is_file { open_csv_file(tab, mended) } else { paste(tab, [mended]) }
    expect joined(tab) == [] and listed(tab, "shifts") == ["Bea Day → Night, desk 3"]
  }
}

test "ditto marks that give one agent another's shift get a warning, before the totals" {
  tab = open_sheet()
  paste(tab, ["Name\tTeam\tShift", "Paolo\t\"\tDay", "Bea\t\"\tNight"])
  expect tab.texts(css("#verdict li")) == ["Row 2: “ Day Bea ”", "Paolo Day → Night, desk 2"]
  expect tab.bounding_box(css("[data-topic=joined]")).y < tab.bounding_box(css(".totals")).y
}

test "a note of two lines gets a warning too, and its sheet can be applied" {
  tab = open_sheet()
  paste(tab, ["Name,Shift,Notes", `Paolo,Day,"Billing,`, `and returns"`, "Bea,Night,"])
  expect joined(tab) == ["Row 2: “Billing, and returns”"]
  tab.click("Apply")
  var roster = copy sample.plan().roster
  roster.set_shift(3, :night)
  expect plan_in(tab).roster == roster and plan_in(tab).seats == sample.plan().seats
}

test "the warnings show with mistakes or a refusal too" {
  tab = open_sheet()
  paste(tab, ["Name,Shift,Team", `Bea,Graveyard,"`, `Ana,Day,"`])
  expect joined(tab) == ["Row 2: “ Ana,Day,”"] and says(tab).contains("1 mistake to correct.")
  paste(tab, [crews([8, 0, 0, 0]), `"Ana`, `Cruz",Night`])
  expect joined(tab) == ["Row 10: “Ana Cruz”"] and says(tab).contains("There aren't enough desks")
  paste(tab, [crews([8, 0, 0, 0]), "Ana,Night,x"])
  expect ignored(tab) == ["column 3"] and says(tab).contains("There aren't enough desks")
}

test "a heading of two lines is named as ignored and then as joined, ahead of a mistake" {
  tab = open_sheet()
  paste(tab, [`Name,Shift,"Desk`, `No.",Voice,voice`, "Paolo,Day,5,Soft,Soft"])
  expect ignored(tab) == ["“Desk No.”"] and joined(tab) == ["Row 1: “Desk No.”"]
  [first, second, last] = tab.texts(css("#verdict .alert")) else panic("there are three")
  expect first.starts_with("1 column is ignored") and second.starts_with("1 cell runs over more")
  expect last == "1 mistake to correct. Nothing has changed."
  expect tab.texts(css(".mistakes li")) == ["Row 1: The heading Voice is repeated."]
  expect tab.is_disabled("Apply")
}

test "wherever quotes fall in a sheet, a preview with no mistakes shows each line's agent" {
  set_time_limit(180s)
  tab = open_sheet()
  names = ["Name", "Ana", "Ben", "Cora", "Dan"]
  teams = [`"`, `"`, ` " `, `"Billing`, `monitor 24"`, `""`, "Billing", ""]
  var dice = random.new(1), previews = 0
  for _ in 0..40 {
    (separator, team_at) = (["\t", ","][dice.below(2)], dice.below(3))
    var lines = List<Text>()
    for i, name in names {
      var cells: List<Text> = [name, if i == 0 { "Shift" } else { "Night" }]
      cells.insert(team_at, teams[dice.below(teams.size)])
      lines.push(cells.join(separator))
    }

    paste(tab, [lines.join("\n")])
    if tab.count(css(".mistakes")) > 0 { continue }
    previews += 1
    shown = tab.texts(css("#verdict li")).join(" ")
    expect names[1..].filter(name => not shown.contains(name)) == []
  }

  expect previews >= 10
}

test "ignored columns are named in the sheet's order, with the headings that are read" {
  tab = open_sheet()
  paste(tab, ["Name,Shift,Desk No.,,Team,", "Paolo,Day,5,x,Billing,"])
  expect tab.texts(css("#verdict .alert")) == [
    "3 columns are ignored: “Desk No.”, column 4, “Team”. Only these headings are read: Name, Shift, Voice, Desk.",
    "Nothing would change.",
  ]

  paste(tab, ["Name,Shift,Desk", "Paolo,Day,5"])
  expect listed(tab, "moves") == ["Paolo desk 2 → 5"] and says(tab) == ""
}

test "whatever the verdict, each column is read, is named as ignored, or has nothing in it" {
  set_time_limit(180s)
  tab = open_sheet()
  var dice = random.new(1)
  for _ in 0..30 {
    // Each has a heading and a cell.
    var columns: List<(Text, Text)> = [
      ("NAME", "Paolo"),
      (" shift", ["Day", "Night", "Graveyard"][dice.below(3)]),
      ("Voice", ""),
    ]

    for _ in 0..dice.below(5) {
      columns.push((["Desks", "tEAM", "", " "][dice.below(4)], ["5", "", " "][dice.below(3)]))
    }

    dice.shuffle(edit columns)
    var expected = List<Text>()
    for i, (heading, cell) in columns {
      if heading is "Desks" | "tEAM" { expected.push("“{heading}”") }
      if heading.is_blank() and cell == "5" { expected.push("column {i + 1}") }
    }

    // The row of headings may end before the others do.
    var headings = columns.map(it => it.0)
    while headings.last() == "" { _ = headings.pop() }
    separator = ["\t", ","][dice.below(2)]
    paste(tab, [headings.join(separator), columns.map(it => it.1).join(separator)])
    expect ignored(tab) == expected and says(tab).contains("ignored") == (expected != [])
  }
}
