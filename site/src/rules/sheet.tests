import ./sample

fn findings(rows: [Str]) -> Findings { read(rows.join("\n"), sample.plan()) }

fn entries(rows: [Str]) -> List<Entry> {
  :entries(sheet) = findings(rows).contents else panic("the sheet has mistakes")
  sheet.values()
}

fn mistakes(rows: [Str]) -> List<(Int, Fault)> {
  :mistakes(all) = findings(rows).contents else return []
  all.map(it => (it.row, it.fault))
}

test "columns come in any order, and other columns, capitals and outer spaces don't count" {
  found = entries([
    "",
    " desk \tEmp no\tSHIFT\tName\tvoice\tEmp no",
    " 5 \t101\t night\u{a0}\t PAOLO \tLOUD",
    "\t\t\t",
    "\t102\tMid\tCruz, Ana",
    "\tTotal",
  ])

  expect found == [
    Entry { name: "PAOLO", shift: :night, voice: :loud, desk: 5 },
    Entry { name: "Cruz, Ana", shift: :mid },
  ]
}

test "beside On leave, the desk is ignored" {
  rows = ["Name,Shift,Desk", "Ana,Day,5", "Ben,ON LEAVE,{each("5", "99", "n/a")}"]
  expect entries(rows)[1] == Entry { name: "Ben", shift: none }
}

test "each row that names a desk that's out of service is one mistake, unless it's for leave" {
  text = "Name,Shift,Desk\nAna,Day,5\nBen,Day,5\nCora,Night,5\nDan,On leave,5"
  expect read(text, sample.plan().with_desk_out(5, true)).contents == :mistakes([
    Mistake { row: 2, fault: :out_of_service(5), name: "Ana" },
    Mistake { row: 3, fault: :out_of_service(5), name: "Ben" },
    Mistake { row: 4, fault: :out_of_service(5), name: "Cora" },
  ])
}

test "a name on two lines is read as one" {
  expect entries(["Name,Shift", `"Ana`, `Cruz",Day`])[0].name == "Ana Cruz"
}

test "every wrong row is listed at once, by its number in the spreadsheet" {
  found = mistakes([
    "Name,Shift,Voice,Desk",
    "Amihan,Day,,5",
    "",
    "Bea,Graveyard,,",
    ",Day,,",
    "AMIHAN,Night,,",
    "Marco,Mid,,5",
    "Tala,Night,,5",
    "Zeny,Night,,99",
  ])

  expect found == [
    (4, :unknown(:shift, "Graveyard")),
    (5, :blank_name),
    (6, :repeated_name(2)),
    (7, :clash(5, [2])),
    (9, :unknown(:desk, "99")),
  ]
}

test "a row gets each of its reasons, and one that's wrong can still clash" {
  expect mistakes(["Name,Shift,Voice,Desk", "\u{200b},,Shrill,1.5", "Ana,Day,?,1", ",Day,,1"]) == [
    (2, :blank_name),
    (2, :unknown(:shift, "")),
    (2, :unknown(:voice, "Shrill")),
    (2, :unknown(:desk, "1.5")),
    (3, :unknown(:voice, "?")),
    (4, :blank_name),
    (4, :clash(1, [3])),
  ]
}

test "a clash gives a row for each shift that it meets, and a repeated row is only a repeat" {
  expect mistakes(["Name,Shift,Desk", "Ana,Day,1", "Ana,Day,1", "Ben,Mid,1", "Cora,Day,1"])
    == [(3, :repeated_name(2)), (4, :clash(1, [2])), (5, :clash(1, [2, 4]))]
}

test "a missing or repeated heading is named, and the other columns are still checked" {
  expect mistakes(["", "Name,Desk,desk", "Ana,99,99", "ana"])
    == [(2, :missing_heading(:shift)), (2, :repeated_heading(:desk)), (4, :repeated_name(3))]
  expect mistakes([each("", ",,", "Ana,Day\nBen,Mid")])
    == [(1, :missing_heading(:name)), (1, :missing_heading(:shift))]
}

test "a broken quote is a mistake, which comes after those above it" {
  expect mistakes(["Name,Shift", ",Day", `"Ana,Day`, "Ben,Day"])
    == [(2, :blank_name), (3, :broken_quote)]
}

fn ignored(rows: [Str]) -> List<(Int, Text?)> {
  findings(rows).warnings.ignored.map(it => (it.position, it.heading))
}

test "a column with a heading is named even if it's empty, and one without only if it isn't" {
  expect ignored(["", ", Team ,NAME,\u{200b},Team,", " ,,Ana,,,", ",,Ben,x,,,,y"])
    == [(2, some("Team")), (4, none), (5, some("Team")), (8, none)]
}

test "a repeated heading is a mistake and isn't named as ignored, nor is anything in a sheet with no rows" {
  expect ignored([each("Name,Shift,name\nAna,Day,Ana", "", `"Name,Team`)]) == []
}
