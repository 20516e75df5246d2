// The roster as a spreadsheet has it.
import csv
import ./cells
import ./plan { Plan }
import ./shifts { shift_label }

pub table Column | heading: Str {
  name           | "Name"
  shift          | "Shift"
  voice          | "Voice"
  desk           | "Desk"
}

// A name that a spreadsheet would run as a formula, or turn into a number, gets a ' before it.
pub fn write(plan: Plan) -> Text {
  var writer = csv.Writer.for_people(',', [:words])
  writer.write_row(Column.all.map(column => "{column.heading}"))
  for id in plan.roster.agents.keys().sorted() {
    agent = plan.roster.agents[id]
    desk = plan.seats.get(id).map(number => "{number}") else ""
    writer.write_row([agent.name, shift_label(agent.shift), agent.voice.label, desk])
  }

  "{cells.byte_order_mark}{writer.take_text()}"
}
