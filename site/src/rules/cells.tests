fn shown(text: Str) -> List<Text> {
  split(text).rows.map(row => "{row.number}: {row.cells.join("|")}")
}

test "tabs separate the cells if the first row has one, and otherwise commas" {
  expect shown("Name\tShift\nCruz, Ana\tMid") == ["1: Name|Shift", "2: Cruz, Ana|Mid"]
  expect shown("Name,Shift\nAna\tCruz,Mid") == ["1: Name|Shift", "2: Ana\tCruz|Mid"]
  expect shown("\t\t\n,,\nName,Shift") == ["3: Name|Shift"]
  expect shown(" \n\t\t\n\tName\tShift, or leave") == ["3: |Name|Shift, or leave"]
  expect shown("\"Emp\nno\"\tName") == ["1: Emp\nno|Name"]
  expect shown("\"Emp\nno\",Name") == ["1: Emp\nno|Name"]
}

test "rows are numbered as in a spreadsheet, however their lines end" {
  text = "\u{feff}\"a\",b\n\n\"two\nlines\",c\n , \nd\n".replace("\n", each("\n", "\r\n", "\r"))
  expect shown(text) == ["1: a|b", "3: two\nlines|c", "5: d"]
}

test "quotes are read as spreadsheets write them, in a file and on the clipboard" {
  expect shown(`"Cruz, Ana", "Jose ""Jun"" Cruz" ,""`) == [`1: Cruz, Ana|Jose "Jun" Cruz|`]
  expect shown("Jose \"Jun\" Cruz\t\t\"Jun\" Cruz") == [`1: Jose "Jun" Cruz||"Jun" Cruz`]
}

test "the rows stop at a quote that's never closed" {
  text = "a,b\n\n\"c,d\ne,f"
  expect shown(text) == ["1: a|b"] and split(text).broken_row == 3
  expect split("a,b\n").broken_row is none
}

test "a file is read as UTF-8 or as Excel's Western encoding, and otherwise refused" {
  expect text_of("\u{feff}Iñigo\r\nBea".bytes) == "Iñigo\nBea"
  expect text_of(concat(["I", [u8(0xf1)], "igo\r\n"])) == "Iñigo\n"
  expect text_of(concat(["I", [u8(0x96)], "igo"])) is none
  expect text_of([0xff, 0xfe, 'N', 0]) is none
}
