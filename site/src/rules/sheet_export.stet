// Writes the roster as a CSV file, which reads back as a sheet that changes nothing.
import csv
import ./cells
import ./plan { Plan }
import ./sheet_columns { Column }
import ./shifts { shift_label }

// A name that a spreadsheet would run as a formula, or turn into a number, gets a ' before it.
pub fn write(plan: Plan) -> Text {
  var writer = csv.Writer.for_people(',', [:words])
  writer.write_row(Column.all.map(column => "{column.heading}"))
  for id in plan.roster.ids() {
    agent = plan.roster.agents[id]
    desk = plan.seats.get(id).map(number => "{number}") else ""
    writer.write_row([agent.name, shift_label(agent.shift), agent.voice.label, desk])
  }

  "{cells.byte_order_mark}{writer.take_text()}"
}
