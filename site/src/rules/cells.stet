// Splits the text of a CSV file, or of cells that were copied from a spreadsheet, into rows.
import csv
import ./roster { name_key }

// Without this mark, Excel doesn't take a file for UTF-8, and garbles Iñigo.
pub const byte_order_mark = "\u{feff}"

// `number` is the one that a spreadsheet shows. It counts blank rows, but not a cell's own lines.
pub data Row { number: Int, cells: List<Text> }

// The rows that aren't blank. A broken quote leaves no telling where its row ends, so they stop
// before the row that has one.
pub data Cells { rows: List<Row>, broken_row: Int? = none }

pub fn is_blank(cell: Str) -> Bool { name_key(cell).is_empty() }

// Tabs separate the cells if the first row has one, and otherwise commas.
pub fn split(text: Str) -> Cells {
  plain = (text.strip_prefix(byte_order_mark) else text).replace("\r\n", "\n").replace("\r", "\n")
  tabbed = split_at(plain, '\t')
  if tabbed.rows.first() is some(row) and row.cells.size > 1 { return tabbed }
  split_at(plain, ',')
}

fn split_at(text: Str, separator: csv.Separator) -> Cells {
  // A spreadsheet copies a cell such as `Jose "Jun" Cruz` without putting it in quotes.
  leniency = csv.Leniency { quotes: :allow_stray, trim_around_quotes: true }
  repaired = csv.repair(text, separator, leniency)
  var reader = csv.reader_with_blank_lines(repaired, separator), rows = List<Row>(), number = 1
  loop {
    has_row = reader.next() catch _ { return Cells { rows, broken_row: number } }
    if not has_row { return Cells { rows } }
    if not reader.row.all(cell => is_blank(cell)) { rows.push(Row { number, cells: reader.row }) }
    number += 1
  }
}
