// The roster as a spreadsheet has it.
import csv
import unicode
import ./cells { Joined, Row, is_blank }
import ./plan { Plan }
import ./roster { Voice, name_key }
import ./shifts { Shift, shift_label }

pub table Column | heading: Str | is_needed: Bool {
  name           | "Name"       | true
  shift          | "Shift"      | true
  voice          | "Voice"      | false
  desk           | "Desk"       | false
}

// A name that a spreadsheet would run as a formula, or turn into a number, gets a ' before it.
pub fn write(plan: Plan) -> Text {
  var writer = csv.Writer.for_people(',', [:words])
  writer.write_row(Column.all.map(column => "{column.heading}"))
  for id in plan.roster.ids() {
    agent = plan.roster.agents[id]
    desk = plan.seats.get(id).map(number => "{number}") else ""
    writer.write_row([agent.name, shift_label(agent.shift), agent.voice.label, desk])
  }

  "{cells.byte_order_mark}{writer.take_text()}"
}

// What one row says of an agent. There's no shift for leave, and no voice or desk if it's blank.
pub data Entry { name: Text, shift: Shift?, voice: Voice? = none, desk: Int? = none }

// The entries in the order of their rows, each under its name's key.
pub type Sheet = Map<Text, Entry>

pub type Fault =
  | missing_heading(Column)
  | repeated_heading(Column)
  | broken_quote
  | blank_name
  | repeated_name(first_row: Int)
  | unknown(column: Column, cell: Text)
  | out_of_service(desk: Int)
  | clash(desk: Int, earlier_rows: List<Int>)

// `name` is the one in that row, if any, which helps to find it.
pub data Mistake { row: Int, fault: Fault, name: Text = "" }
pub data Mistakes { all: List<Mistake> }

// Fails with every mistake, in the order of their rows. The plan gives the desks and the hours.
pub fn read(text: Str, plan: Plan) -> Sheet {
  found = cells.split(text)
  var reading = Reading {}
  for i, row in found.rows {
    if i == 0 { reading.find_columns(row) } else { reading.add(row, plan) }
  }

  if found.broken_row is some(row) {
    reading.mistakes.push(Mistake { row, fault: :broken_quote })
  } else if found.rows.is_empty() {
    reading.find_columns(Row { number: 1, cells: [] })
  }

  if not reading.mistakes.is_empty() { fail Mistakes { all: reading.mistakes } }
  reading.sheet
}

// A column that isn't read. `position` counts from 1.
pub data Ignored { key position: Int, heading: Text? }

// What `read` may pass over without calling it a mistake.
pub data Warnings { joined: List<Joined>, ignored: List<Ignored> }

pub fn warnings(text: Str) -> Warnings {
  found = cells.split(text)
  Warnings { joined: found.joined, ignored: ignored_columns(found.rows) }
}

// Those that are wholly blank, heading and all, are left out.
fn ignored_columns(rows: [Row]) -> List<Ignored> {
  // Nothing that's written in a sheet is passed over in silence.
  claim every row in rows {
    every at, cell in row.cells {
      is_blank(cell) or is_known(rows[0], at) or any column in result { column.position == at + 1 }
    }
  }

  headings = rows.first() else return []
  var ignored = List<Ignored>()
  for i in 0..(rows.map(row => row.cells.size).max() else 0) {
    invariant every row in rows {
      every at, cell in row.cells {
        at >= i
          or is_blank(cell)
          or is_known(headings, at)
          or any column in ignored { column.position == at + 1 }
      }
    }

    if is_known(headings, i) { continue }
    heading = headings.cells.get(i) else ""
    if not is_blank(heading) {
      ignored.push(Ignored { position: i + 1, heading: unicode.trim(heading) })
    } else if rows.any(row => row.cells.get(i) is some(cell) and not is_blank(cell)) {
      ignored.push(Ignored { position: i + 1, heading: none })
    }
  }

  ignored
}

fn is_known(headings: Row, at: Int) -> Bool {
  headings.cells.get(at) is some(cell) and Column.all.any(column => reads_as(cell, column.heading))
}

// A row that names a desk, for a known shift.
data Booking { row: Int, key: Text, shift: Shift }

// What the rows have said so far.
type Reading {
  positions: Map<Column, Int> = Map(),
  sheet: Sheet = Map(),
  first_rows: Map<Text, Int> = Map(),
  // For each desk, the first row of each shift to name it.
  bookings: Map<Int, List<Booking>> = Map(),
  mistakes: List<Mistake> = [],
}

// A column whose heading is wrong is left unread, so that the others can still be checked.
fn Reading.find_columns(edit self, headings: Row) {
  for column in Column.all {
    is_its = headings.cells.map(cell => reads_as(cell, column.heading))
    if is_its.count(it => it) > 1 {
      @mistakes.push(Mistake { row: headings.number, fault: :repeated_heading(column) })
    } else if is_its.find(true) is some(position) {
      @positions[column] = position
    } else if column.is_needed {
      @mistakes.push(Mistake { row: headings.number, fault: :missing_heading(column) })
    }
  }
}

fn reads_as(cell: Str, word: Str) -> Bool { name_key(cell) == name_key(word) }

// A row may end early. A line break becomes a space, since the page's fields can't hold one.
fn Reading.cell(self, row: Row, column: Column) -> Text {
  position = @positions.get(column) else return ""
  cell = row.cells.get(position) else return ""
  if is_blank(cell) { "" } else { unicode.trim(csv.unescape_formula(cell)).replace("\n", " ") }
}

fn Reading.add(edit self, row: Row, plan: Plan) {
  if Column.all.all(column => @cell(row, column) == "") { return }
  name = @cell(row, :name)
  key = name_key(name)
  if key != "" {
    first_row = copy @first_rows.get_or_insert(key, row.number)
    if first_row != row.number { @note(row, :repeated_name(first_row)) }
  } else if @positions.has(:name) {
    @note(row, :blank_name)
  }

  shift = Shift.all.first_where(it => reads_as(@cell(row, :shift), it.label))
  is_on_leave = reads_as(@cell(row, :shift), shift_label(none))
  if shift is none and not is_on_leave and @positions.has(:shift) { @note_unknown(row, :shift) }

  voice = Voice.all.first_where(it => reads_as(@cell(row, :voice), it.label))
  if voice is none and @cell(row, :voice) != "" { @note_unknown(row, :voice) }

  desk = if is_on_leave { none } else { @desk_in(row, plan) }
  if (desk, shift) is (some(number), some(worked)) {
    @book(row, number, Booking { row: row.number, key, shift: worked }, plan)
  }

  @sheet[key] = Entry { name, shift, voice, desk }
}

fn Reading.desk_in(edit self, row: Row, plan: Plan) -> Int? {
  cell = @cell(row, :desk)
  if cell.to_int() is some(desk) and plan.floor.desks.has(desk) {
    if plan.floor.is_in_service(desk) { return desk }
    @note(row, :out_of_service(desk))
  } else if cell != "" {
    @note_unknown(row, :desk)
  }

  none
}

// Someone who's listed twice is a repeat, and doesn't also clash with themselves.
fn Reading.book(edit self, row: Row, desk: Int, booking: Booking, plan: Plan) {
  edit earlier = @bookings.get_or_insert(desk, [])
  rivals = earlier.filter(it => {
    (it.key == "" or it.key != booking.key)
      and plan.roster.timetable.overlap(it.shift, booking.shift)
  })

  if earlier.all(it => it.shift != booking.shift) { earlier.push(booking) }
  if not rivals.is_empty() { @note(row, :clash(desk, rivals.map(it => it.row))) }
}

fn Reading.note_unknown(edit self, row: Row, column: Column) {
  @note(row, :unknown(column, @cell(row, column)))
}

fn Reading.note(edit self, row: Row, fault: Fault) {
  @mistakes.push(Mistake { row: row.number, fault, name: @cell(row, :name) })
}
