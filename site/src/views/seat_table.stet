// Every seat that's in use, with its level and its worst neighbor.
import fields
import extra/data_table
import ../rules/rating { Rating }
import ../rules/spill { Reading }
import ../state/viewing

data SeatRow {
  desk: Int,
  agent: Text,
  level: Int?,
  rating: Rating,
  neighbor: Text,
  neighbor_desk: Int?,
  neighbor_level: Int?,
}

SeatRow is fields.Fields

fn row_of(reading: Reading) -> SeatRow {
  worst = reading.worst()
  SeatRow {
    desk: reading.desk,
    agent: viewing.name_of(reading.agent),
    level: rating.level_of(reading.total()),
    rating: viewing.rate(reading),
    neighbor: worst.map(it => viewing.name_of(it.agent)) else "",
    neighbor_desk: worst?.desk,
    neighbor_level: rating.level_of(worst?.power else 0),
  }
}

fn show_on_plan(desk: Int) {
  viewing.reach(:desk(desk))
  Window.focus("plan")
  Window.scroll_into_view("plan")
}

pub view SeatTable() {
  live columns = [
    data_table.column("agent", "Agent"),
    data_table.column("desk", "Desk", numeric: true),
    data_table.column("level", "All neighbors", numeric: true),
    data_table.column("rating", "Rating"),
    data_table.column("neighbor", "Worst neighbor"),
    data_table.column("neighbor_level", "That voice alone", numeric: true),
  ]

  // Seats that round to the same level stay in their exact order.
  live rows =
    viewing.readings.sorted_by(reading => -reading.total()).map(reading => row_of(reading))
  live table = data_table.table(@rows, row => "{row.desk}", @columns, is_paged: false)

  <p class="muted">
    "{viewing.period.label()}, {viewing.period.hours.label()}: what reaches each headset when everyone talks at once."
  </p>
  <data_table.Table id="seats" table={@table} label="Seats" empty="Nobody works at this time.">
    view cell(row, field) {
      match field {
        "agent" => <button class="link" on.click={show_on_plan(row.desk)}>
          <strong>{row.agent}</strong>
        </button>
        "desk" => "{row.desk}"
        "level" => "{level_text(row.level)}"
        "rating" => <RatingBadge rating={row.rating}/>
        "neighbor" => if row.neighbor_desk is some(desk) {
          <span>"{row.neighbor} " <span class="muted">"at desk {desk}"</span></span>
        } else {
          <span class="muted">"Nobody else is here"</span>
        }
        else => "{level_text(row.neighbor_level)}"
      }
    }
  </data_table.Table>
}

pub fn level_text(level: Int?) -> Text {
  if level is some(decibels) { "{decibels} dB" } else { "–" }
}

pub view RatingBadge(rating: Rating) {
  <span class="rating rated-{rating.name}">{rating.label}</span>
}
