// Tells from a sheet's headings which of its columns are read, and which are ignored.
import unicode
import ./cells { Row, is_blank, reads_as }

pub table Column | heading: Str | is_needed: Bool {
  name           | "Name"       | true
  shift          | "Shift"      | true
  voice          | "Voice"      | false
  desk           | "Desk"       | false
}

// A column that isn't read. `position` counts from 1.
pub data Ignored { key position: Int, heading: Text? }

// `known` has an item for each place in a row. One that's wholly blank, heading and all, is neither
// known nor listed as ignored.
pub data Columns { known: List<Column?> = [], ignored: List<Ignored> = [] }

// The first row has the headings.
pub fn find(rows: [Row]) -> Columns {
  claim every at, column in result.known { column == column_at(rows[0], at) }

  // Nothing that's written in a sheet is passed over in silence.
  claim every row in rows {
    every at, cell in row.cells { is_blank(cell) or accounts_for(result, at) }
  }

  headings = rows.first() else return Columns {}
  var found = Columns {}
  for i in 0..(rows.map(row => row.cells.size).max() else 0) {
    invariant found.known.size == i
    invariant every at, column in found.known { column == column_at(headings, at) }
    invariant every row in rows {
      every at, cell in row.cells { at >= i or is_blank(cell) or accounts_for(found, at) }
    }

    column = column_at(headings, i)
    found.known.push(column)
    if column is not none { continue }
    heading = headings.cells.get(i) else ""
    if not is_blank(heading) {
      found.ignored.push(Ignored { position: i + 1, heading: unicode.trim(heading) })
    } else if rows.any(row => row.cells.get(i) is some(cell) and not is_blank(cell)) {
      found.ignored.push(Ignored { position: i + 1, heading: none })
    }
  }

  found
}

spec fn accounts_for(columns: Columns, at: Int) -> Bool {
  columns.known.get(at) is some(some(_)) or any it in columns.ignored { it.position == at + 1 }
}

fn column_at(headings: Row, at: Int) -> Column? {
  cell = try headings.cells.get(at)
  Column.all.first_where(column => reads_as(cell, column.heading))
}
