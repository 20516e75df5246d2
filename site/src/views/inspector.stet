// The panel beside the plan while a piece is selected.
import icons { Icon }
import ../rules/floor { screen_height, screen_width }
import ../rules/pieces { Piece, turn_step }
import ../rules/roster { Swivel }
import ../rules/sound { mouth_height }
import ../state/document
import ../state/editing
import ../state/staffing
import ../state/viewing
import ./hearing { Hearing }

pub view Inspector(piece: Piece) {
  <section id="inspector" class="panel" aria-label="Selection" tabindex="-1">
    <header>
      <h2>{title(piece)}</h2>
      <button class="ghost icon small" aria-label="Deselect" on.click={viewing.select(none)}>
        <Icon name={icons.x}/>
      </button>
    </header>
    match piece {
      :desk(number) => <DeskDetails number={number}/>
      :partition(index) => <PartitionDetails index={index}/>
      :screen(_) => <p class="muted">
        "A movable screen, {screen_width} cm wide and {screen_height} cm high. It does most good close to a mouth or a headset."
      </p>
    }
    <footer>
      if piece is not :partition(_) { <TurnButtons piece={piece}/> }
      <button class="small danger end" on.click={editing.remove(piece)}>
        if piece is :screen(_) { "Put away" } else { "Remove" }
      </button>
    </footer>
  </section>
}

fn title(piece: Piece) -> Text {
  match piece {
    :desk(number) => match viewing.focused {
      some(reading) => "{viewing.name_of(reading.agent)}, desk {number}"
      none => "Desk {number}"
    }
    :partition(index) => "Partition {index + 1}"
    :screen(index) => "Screen {index + 1}"
  }
}

view TurnButtons(piece: Piece) {
  <button class="small" on.click={editing.turn(piece, -1)}>
    <Icon name={icons.rotate_ccw}/>"Turn left"
  </button>
  <button class="small" on.click={editing.turn(piece, 1)}>
    <Icon name={icons.rotate_cw}/>"Turn right"
  </button>
}

view DeskDetails(number: Int) {
  live users = document.plan.users_of(number).map(agent => with_shift(agent))
  live is_out = document.plan.floor.out_of_service.has(number)

  // This comes first, so that it stays under the pointer when the desk's agent leaves.
  <label class="service">
    <input type="checkbox" checked={@is_out} on.change={editing.toggle_service(number)}/>
    "Out of service"
  </label>
  if viewing.focused is some(reading) {
    <Hearing key={reading.agent} reading={reading}/>
    <SwivelField agent={reading.agent}/>
  } else if @is_out {
    <p class="muted">"Nobody is given this desk, on any shift, until it's back in service."</p>
  } else {
    <p class="muted">
      "It's empty at this time, so it adds no noise. Drag an agent here to seat them."
    </p>
  }
  <p class="users muted">
    if @users.is_empty() { "No shift uses this desk." } else { "Used by {@users.join(" and ")}." }
  </p>
}

fn with_shift(agent: Int) -> Text {
  "{viewing.name_of(agent)} ({document.plan.roster.shift_of(agent)?.label else ""})"
}

view SwivelField(agent: Int) {
  live swivel: Swivel = document.plan.roster.agents.get(agent)?.swivel else 0

  <label class="inline">
    "Agent faces"
    <select value={@swivel} on.change={staffing.set_swivel(agent, value)}>
      for degrees in -90..=90 by turn_step {
        <option value="{degrees}">{swivel_text(degrees)}</option>
      }
    </select>
  </label>
}

fn swivel_text(degrees: Int) -> Text {
  if degrees == 0 { return "Straight ahead" }
  "{degrees.abs()}° to their {if degrees < 0 { "left" } else { "right" }}"
}

view PartitionDetails(index: Int) {
  partition = document.plan.floor.partitions.get(index) else return

  <p class="muted">
    "It's {(partition.barrier().line.length() / 100.0).to_fixed(1)} m long. Drag an end to stretch or turn it."
  </p>
  <label class="inline">
    "Height"
    <select value={partition.height} on.change={editing.set_height(index, value)}>
      for height in 100..=240 by 10 { <option value="{height}">"{height} cm"</option> }
    </select>
  </label>
  if partition.height <= mouth_height {
    <p class="alert warning">
      "That's no higher than a seated agent's mouth, so it stops nothing."
    </p>
  }
}
