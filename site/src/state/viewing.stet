// What the page is showing: the part of the day, what the headsets hear then, and the selection.
import ../rules/pieces { Piece }
import ../rules/rating { Rating }
import ../rules/shifts { Shift, Time, at_hour }
import ../rules/spill { Reading }
import ./document

// The space that's drawn outside the walls, which has room for a handle.
pub const border = 30

// A time is kept in place of a period, since the periods change with the shifts' hours.
var chosen_time: Time = at_hour(13)
var chosen_piece: Piece? = none

// The plan pans to the selected piece each time that this goes up.
pub var times_reached = 0

// The size of the drawing, in centimeters.
pub live full_width = document.plan.floor.room.width + 2 * border
pub live full_depth = document.plan.floor.room.depth + 2 * border

pub live periods = document.plan.roster.timetable.periods()
pub live period = @periods.first_where(it => it.hours.covers(@chosen_time)) else @periods[0]
pub live time = @period.hours.start
pub live readings = spill.readings(document.plan, @time)

// An undo can take away the piece that was chosen.
pub live selected = if @chosen_piece is some(piece) and pieces.exists(document.plan.floor, piece) {
  @chosen_piece
} else {
  none
}

// The reading at the selected desk, if anyone is there.
pub live focused = @readings.first_where(reading => @selected == Piece.desk(reading.desk))

pub fn show(time: Time) { @chosen_time = time }

// Shows the longest stretch of a shift.
pub fn show_shift(shift: Shift) {
  longest = @periods.filter(it => it.shifts.has(shift)).max_by(it => it.hours.length()) else return
  @chosen_time = longest.hours.start
}

pub fn select(piece: Piece?) { @chosen_piece = piece }

// Selects a piece that may be out of view, which one under a pointer never is.
pub fn reach(piece: Piece) {
  @chosen_piece = piece
  @times_reached += 1
}

// When pieces come or go, a desk keeps its number, but a barrier's may pass to another.
pub fn drop_unsure_selection() {
  if @selected is not some(:desk(_)) { @chosen_piece = none }
}

pub fn name_of(agent: Int) -> Text { document.plan.roster.name_of(agent) }

pub fn rate(reading: Reading) -> Rating { rating.rate(reading, document.plan.floor.limit) }
