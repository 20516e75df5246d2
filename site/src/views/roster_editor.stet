// Who works which shift, how loudly, and at which desk.
import fields
import icons { Icon }
import extra/data_table
import ../rules/roster { Voice }
import ../rules/shifts { Shift }
import ../state/document
import ../state/staffing
import ./furniture { desk_title }
import ./hours_form { HoursForm }
import ./settling_select { SettlingSelect }
import ./sheet_panel { SheetPanel }

data AgentRow { id: Int, name: Text, shift: Shift?, voice: Voice, desk: Int? }
AgentRow is fields.Fields

pub view RosterEditor() {
  <div class="roster">
    <div class="forms">
      <SheetPanel/>
      <NewAgentForm/>
      <HoursForm key={document.saved.roster.timetable}/>
    </div>
    <AgentTable/>
  </div>
}

view NewAgentForm() {
  var name = ""
  var shift = Shift.day

  <form class="panel" on.submit={if staffing.add(@name, @shift) { @name = "" }}>
    <h2>"Add an agent"</h2>
    <div class="pair">
      <label>"Name" <input autocomplete="off" value={edit @name}/></label>
      <label>
        "Shift"
        <select value={edit @shift}>
          for choice in Shift.all { <option value={choice.name}>{choice.label}</option> }
        </select>
      </label>
    </div>
    <button disabled={@name.is_blank()}>"Add agent"</button>
  </form>
}

view AgentTable() {
  live rows = document.saved.roster.agents.map((id, agent) => AgentRow {
    id,
    name: agent.name,
    shift: agent.shift,
    voice: agent.voice,
    desk: document.saved.seats.get(id),
  })

  live columns = [
    data_table.column("name", "Agent"),
    data_table.column("shift", "Shift"),
    data_table.column("voice", "Voice"),
    data_table.column("desk", "Desk"),
    data_table.actions_column("Remove"),
  ]

  live table =
    data_table.table(@rows.sorted_by(row => row.id), row => "{row.id}", @columns, is_paged: false)

  <data_table.Table
    id="agents"
    table={@table}
    label="Agents"
    empty="There are no agents yet. Add the first one."
  >
    view cell(row, field) {
      match field {
        "name" => <input
          aria-label="Name of {row.name}"
          value={row.name}
          on.change={staffing.rename(row.id, value)}
        />
        "shift" => <ShiftField row={row}/>
        "voice" => <VoiceField row={row}/>
        "desk" => <DeskField row={row}/>
        else => <button
          class="ghost icon small"
          aria-label="Remove {row.name}"
          on.click={staffing.remove(row.id)}
        >
          <Icon name={icons.trash_2}/>
        </button>
      }
    }
  </data_table.Table>
}

view ShiftField(row: AgentRow) {
  <SettlingSelect
    aria-label="Shift of {row.name}"
    chosen={row.shift?.name else ""}
    on.settle={staffing.set_shift(row.id, Shift.from_name(value))}
  >
    for shift in Shift.all { <option value={shift.name}>{shift.label}</option> }
    <option value="">"On leave"</option>
  </SettlingSelect>
}

view VoiceField(row: AgentRow) {
  <select
    aria-label="Voice of {row.name}"
    value={row.voice}
    on.change={staffing.set_voice(row.id, value)}
  >
    for voice in Voice.all { <option value={voice.name}>{voice.label}</option> }
  </select>
}

live desk_numbers = document.saved.floor.desks.keys().sorted()
live out_of_service = document.saved.floor.out_of_service

view DeskField(row: AgentRow) {
  if row.desk is some(desk) {
    <SettlingSelect
      aria-label="Desk of {row.name}"
      chosen="{desk}"
      on.settle={staffing.seat(row.id, value.to_int() else panic("each option is a number"))}
    >
      for number in @desk_numbers {
        is_out = @out_of_service.has(number)
        <option value="{number}" disabled={is_out}>{desk_title(number, is_out)}</option>
      }
    </SettlingSelect>
  } else {
    <span class="muted">"No desk"</span>
  }
}
