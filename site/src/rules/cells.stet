// Splits the text of a CSV file, or of cells that were copied from a spreadsheet, into rows.
import csv
import ./roster { name_key }

// Without this mark, Excel doesn't take a file for UTF-8, and garbles Iñigo.
pub const byte_order_mark = "\u{feff}"

// `number` is the one that a spreadsheet shows. It counts blank rows, but not a cell's own lines.
pub data Row { number: Int, cells: List<Text> }

// A cell that runs over several lines. That may be meant, or two stray quotes may have joined rows.
pub data Joined { row: Int, text: Text }

// The rows that aren't blank, and the joined cells of every row. A broken quote leaves no telling
// where its row ends, so both stop before the row that has one.
pub data Cells { rows: List<Row> = [], joined: List<Joined> = [], broken_row: Int? = none }

pub fn is_blank(cell: Str) -> Bool { name_key(cell).is_empty() }

// Capitals, spacing and invisible characters don't count.
pub fn reads_as(cell: Str, word: Str) -> Bool { name_key(cell) == name_key(word) }

// Excel's plain "CSV" is Windows-1252 in the West, which is Latin-1 but for bytes 0x80 to 0x9f.
// Those and zeros are also what gives away a Mac's encoding, UTF-16 or a workbook, so they're
// refused.
pub fn text_of(file: [u8]) -> Text? {
  if file.utf8() is some(text) { return as_in_a_field(text) }
  if file.any(byte => byte is 0 | 0x80..=0x9f) { return none }
  as_in_a_field(Text.from_latin1(file))
}

fn as_in_a_field(text: Str) -> Text {
  (text.strip_prefix(byte_order_mark) else text).replace("\r\n", "\n").replace("\r", "\n")
}

// Tabs separate the cells if the first row has one, and otherwise commas.
pub fn split(text: Str) -> Cells {
  plain = as_in_a_field(text)
  tabbed = split_at(plain, '\t')
  if tabbed.rows.first() is some(row) and row.cells.size > 1 { return tabbed }
  split_at(plain, ',')
}

fn split_at(text: Str, separator: csv.Separator) -> Cells {
  // A spreadsheet copies a cell such as `Jose "Jun" Cruz` without putting it in quotes.
  leniency = csv.Leniency { quotes: :allow_stray, trim_around_quotes: true }
  repaired = csv.repair(text, separator, leniency)
  var reader = csv.reader_with_blank_lines(repaired, separator), found = Cells {}, number = 1
  loop {
    has_row = reader.next() catch _ { return Cells { ..found, broken_row: number } }
    if not has_row { return found }
    for cell in reader.row {
      if cell.has('\n') { found.joined.push(Joined { row: number, text: cell }) }
    }

    if not reader.row.all(cell => is_blank(cell)) {
      found.rows.push(Row { number, cells: reader.row })
    }

    number += 1
  }
}
