// The shifts' hours. They're saved together, so that nobody is reseated for an overlap that lasts
// only until the next field is changed.
import ../rules/shifts { Hours, Shift, Time, Timetable, clock_text, day_length }
import ../state/document
import ../state/keys
import ../state/staffing
import ./period_tabs { ShiftIcon }

data Entry { key shift: Shift, start: Time, end: Time }

fn entries_of(timetable: Timetable) -> List<Entry> {
  Shift.all.map(shift => Entry {
    shift,
    start: timetable.hours(shift).start,
    end: timetable.hours(shift).end,
  })
}

fn timetable_of(entries: [Entry]) -> Timetable? {
  var timetable = Timetable {}
  for entry in entries {
    if entry.start == entry.end { return none }
    timetable.hours(entry.shift) = Hours { start: entry.start, end: entry.end }
  }

  timetable
}

pub view HoursForm() {
  var entries = entries_of(document.saved.roster.timetable)
  live timetable = timetable_of(@entries)

  // The key is used up here, or it would undo an earlier change that may be out of sight.
  fn take_back(event: KeyEvent) {
    saved = entries_of(document.saved.roster.timetable)
    if @entries == saved or not keys.is_undo(event) { return }
    keys.use_up(event)
    @entries = saved
  }

  <form class="panel" on.submit={staffing.set_timetable(@timetable else return)}>
    <h2>"Shift hours"</h2>
    for i, entry in @entries {
      <div class="hours" on.keydown={take_back(event)}>
        <ShiftIcon shift={entry.shift}/>
        <span>{entry.shift.label}</span>
        <TimeField label="{entry.shift.label} starts" time={edit @entries[i].start}/>
        "to"
        <TimeField label="{entry.shift.label} ends" time={edit @entries[i].end}/>
      </div>
    }
    if @timetable is none {
      <p class="alert warning">"A shift can't end at the time that it starts."</p>
    }
    <button disabled={@timetable is none or @timetable == document.saved.roster.timetable}>
      "Save hours"
    </button>
  </form>
}

view TimeField(label: Str, edit time: Time) {
  <select aria-label={label} value={edit @time}>
    for choice in 0..day_length { <option value="{choice}">{clock_text(choice)}</option> }
  </select>
}
