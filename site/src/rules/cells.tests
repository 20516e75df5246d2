fn shown(text: Str) -> List<Text> {
  split(text).rows.map(row => "{row.number}: {row.cells.join("|")}")
}

test "tabs separate the cells if the first row has one, and otherwise commas" {
  expect shown("Name\tShift\nCruz, Ana\tMid") == ["1: Name|Shift", "2: Cruz, Ana|Mid"]
  expect shown("Name,Shift\nAna\tCruz,Mid") == ["1: Name|Shift", "2: Ana\tCruz|Mid"]
  expect shown("\t\t\n,,\nName,Shift") == ["3: Name|Shift"]
  expect shown(" \n\t\t\n\tName\tShift, or leave") == ["3: |Name|Shift, or leave"]
  expect shown("\"Emp\nno\"\tName") == ["1: Emp\nno|Name"]
  expect shown("\"Emp\nno\",Name") == ["1: Emp\nno|Name"]
}

test "rows are numbered as in a spreadsheet, however their lines end" {
  text = "\u{feff}\"a\",b\n\n\"two\nlines\",c\n , \nd\n".replace("\n", each("\n", "\r\n", "\r"))
  expect shown(text) == ["1: a|b", "3: two\nlines|c", "5: d"]
}

test "quotes are read as spreadsheets write them, in a file and on the clipboard" {
  expect shown(`"Cruz, Ana", "Jose ""Jun"" Cruz" ,""`) == [`1: Cruz, Ana|Jose "Jun" Cruz|`]
  expect shown("Jose \"Jun\" Cruz\t\t\"Jun\" Cruz") == [`1: Jose "Jun" Cruz||"Jun" Cruz`]
}

test "the rows stop at a quote that's never closed" {
  text = "a,b\n\n\"c,d\ne,f"
  expect shown(text) == ["1: a|b"] and split(text).broken_row == 3
  expect split("a,b\n").broken_row is none
}

test "a file is read as UTF-8 or as Excel's Western encoding, and otherwise refused" {
  expect text_of("\u{feff}Iñigo\r\nBea".bytes) == "Iñigo\nBea"
  expect text_of(concat(["I", [u8(0xf1)], "igo\r\n"])) == "Iñigo\n"
  expect text_of(concat(["I", [u8(0x96)], "igo"])) is none
  expect text_of([0xff, 0xfe, 'N', 0]) is none
}

test "every cell of several lines is noted, even in the headings or a row that's blank" {
  text = "\"Emp\nno\",Name\n\n,\"\n,\"\n\"a\nb\",\"c\n\nd\"\n\"e\",f\n\"g\nh"
  expect split(text.replace("\n", each("\n", "\r\n", "\r"))).joined == [
    Joined { row: 1, text: "Emp\nno" },
    Joined { row: 3, text: "\n," },
    Joined { row: 4, text: "a\nb" },
    Joined { row: 4, text: "c\n\nd" },
  ]
}

table Scrap | text: Str {
  word      | "a"
  space     | " "
  quote     | "\""
  comma     | ","
  tab       | "\t"
  line      | "\n"
}

test "each line is a row of its own, or is inside a cell that's noted" (scraps: List<Scrap>) {
  text = "{scraps.map(it => "{it.text}").join("")}\nlast"
  found = split(text)
  if found.broken_row is not none { return }
  hidden = found.joined.sum(cell => cell.text.bytes.count(byte => byte == '\n'))
  expect found.rows.last()?.number == text.lines().size - hidden
}
