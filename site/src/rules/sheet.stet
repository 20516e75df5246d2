// Reads the roster as a spreadsheet has it.
import csv
import unicode
import ./cells { Joined, Row, is_blank, reads_as }
import ./plan { Plan }
import ./roster { Voice, name_key }
import ./sheet_columns { Column, Ignored }
import ./shifts { Shift, shift_label }

// What one row says of an agent. There's no shift for leave, and no voice or desk if it's blank.
pub data Entry { name: Text, shift: Shift?, voice: Voice? = none, desk: Int? = none }

// The entries in the order of their rows, each under its name's key.
pub type Sheet = Map<Text, Entry>

pub type Fault =
  | missing_heading(Column)
  | repeated_heading(Column)
  | broken_quote
  | blank_name
  | repeated_name(first_row: Int)
  | unknown(column: Column, cell: Text)
  | out_of_service(desk: Int)
  | clash(desk: Int, earlier_rows: List<Int>)

// `name` is the one in that row, if any, which helps to find it.
pub data Mistake { row: Int, fault: Fault, name: Text = "" }

// What was passed over without being called a mistake.
pub data Warnings { joined: List<Joined>, ignored: List<Ignored> }

// A sheet with any mistake gives them all, in the order of their rows, and no entries.
pub type Contents = entries(Sheet) | mistakes(List<Mistake>)

pub data Findings { warnings: Warnings, contents: Contents }

// The plan gives the desks and the hours.
pub fn read(text: Str, plan: Plan) -> Findings {
  found = cells.split(text)
  columns = sheet_columns.find(found.rows)
  var reader = RowReader {}
  for i, row in found.rows {
    if i == 0 { reader.take_headings(row.number, columns.known) } else { reader.add(row, plan) }
  }

  if found.broken_row is some(row) {
    reader.mistakes.push(Mistake { row, fault: :broken_quote })
  } else if found.rows.is_empty() {
    reader.take_headings(1, [])
  }

  Findings {
    warnings: Warnings { joined: found.joined, ignored: columns.ignored },
    contents: if reader.mistakes.is_empty() {
      :entries(reader.sheet)
    } else {
      :mistakes(reader.mistakes)
    },
  }
}

// A row that names a desk, for a known shift.
data Booking { row: Int, key: Text, shift: Shift }

// What the rows have said so far.
type RowReader {
  positions: Map<Column, Int> = Map(),
  sheet: Sheet = Map(),
  first_rows: Map<Text, Int> = Map(),
  // For each desk, the first row of each shift to name it.
  bookings: Map<Int, List<Booking>> = Map(),
  mistakes: List<Mistake> = [],
}

// A column whose heading is wrong is left unread, so that the others can still be checked.
fn RowReader.take_headings(edit self, row: Int, known: [Column?]) {
  for column in Column.all {
    if known.count(it => it == column) > 1 {
      @mistakes.push(Mistake { row, fault: :repeated_heading(column) })
    } else if known.find(column) is some(position) {
      @positions[column] = position
    } else if column.is_needed {
      @mistakes.push(Mistake { row, fault: :missing_heading(column) })
    }
  }
}

// A row may end early. A line break becomes a space, since the page's fields can't hold one.
fn RowReader.cell(self, row: Row, column: Column) -> Text {
  position = @positions.get(column) else return ""
  cell = row.cells.get(position) else return ""
  if is_blank(cell) { "" } else { unicode.trim(csv.unescape_formula(cell)).replace("\n", " ") }
}

fn RowReader.add(edit self, row: Row, plan: Plan) {
  if Column.all.all(column => @cell(row, column) == "") { return }
  name = @cell(row, :name)
  key = name_key(name)
  if key != "" {
    first_row = copy @first_rows.get_or_insert(key, row.number)
    if first_row != row.number { @note(row, :repeated_name(first_row)) }
  } else if @positions.has(:name) {
    @note(row, :blank_name)
  }

  shift = Shift.all.first_where(it => reads_as(@cell(row, :shift), it.label))
  is_on_leave = reads_as(@cell(row, :shift), shift_label(none))
  if shift is none and not is_on_leave and @positions.has(:shift) { @note_unknown(row, :shift) }

  voice = Voice.all.first_where(it => reads_as(@cell(row, :voice), it.label))
  if voice is none and @cell(row, :voice) != "" { @note_unknown(row, :voice) }

  desk = if is_on_leave { none } else { @desk_in(row, plan) }
  if (desk, shift) is (some(number), some(worked)) {
    @book(row, number, Booking { row: row.number, key, shift: worked }, plan)
  }

  @sheet[key] = Entry { name, shift, voice, desk }
}

fn RowReader.desk_in(edit self, row: Row, plan: Plan) -> Int? {
  cell = @cell(row, :desk)
  if cell.to_int() is some(desk) and plan.floor.desks.has(desk) {
    if plan.floor.is_in_service(desk) { return desk }
    @note(row, :out_of_service(desk))
  } else if cell != "" {
    @note_unknown(row, :desk)
  }

  none
}

// Someone who's listed twice is a repeat, and doesn't also clash with themselves.
fn RowReader.book(edit self, row: Row, desk: Int, booking: Booking, plan: Plan) {
  edit earlier = @bookings.get_or_insert(desk, [])
  rivals = earlier.filter(it => {
    (it.key == "" or it.key != booking.key)
      and plan.roster.timetable.overlap(it.shift, booking.shift)
  })

  if earlier.all(it => it.shift != booking.shift) { earlier.push(booking) }
  if not rivals.is_empty() { @note(row, :clash(desk, rivals.map(it => it.row))) }
}

fn RowReader.note_unknown(edit self, row: Row, column: Column) {
  @note(row, :unknown(column, @cell(row, column)))
}

fn RowReader.note(edit self, row: Row, fault: Fault) {
  @mistakes.push(Mistake { row: row.number, fault, name: @cell(row, :name) })
}
