// The room from above, at the time that's being shown.
import ../rules/floor { Barrier, screen_barrier }
import ../rules/geometry { Pose }
import ../rules/pieces { Piece }
import ../state/document
import ../state/dragging
import ../state/keys
import ../state/pointing
import ../state/viewing { border }
import ./arrows { Arrows }
import ./furniture { BarrierLine, DeskLabel, DeskTop, Sitter, desk_title }
import ./handles { Handles }
import ./marks { Marks }
import ./noise_map { NoiseMap }
import ./plan_frame { PlanFrame }

live room = document.plan.floor.room

pub view FloorPlan() {
  <PlanFrame>
    <svg
      id="plan"
      class.dragging={dragging.is_dragging}
      viewBox="{-border} {-border} {viewing.full_width} {viewing.full_depth}"
      role="group"
      aria-label="Floor plan"
      tabindex="-1"
      on.mount={pointing.watch_fingers()}
      on.keydown={keys.press_on_plan(event)}
      on.pointerdown={pointing.press(event)}
      on.pointermove={if pointing.move(event) is some(step) { plan_frame.follow(step) }}
      on.pointerup={pointing.lift(event)}
      on.pointercancel={pointing.cancel(event)}
    >
      <Carpet/>
      <Furniture/>
      <Arrows/>
      for number, pose in document.plan.floor.desks key number {
        sitter = document.plan.sitter_at(number, viewing.time)
        <DeskLabel
          number={number}
          pose={pose}
          name={sitter.map(agent => viewing.name_of(agent))}
          is_out={document.plan.floor.out_of_service.has(number)}
        />
      }
      <Marks/>
      if viewing.selected is some(piece) { <Handles piece={piece}/> }
    </svg>
  </PlanFrame>
}

view Carpet() {
  <pattern id="meters" width="100" height="100" patternUnits="userSpaceOnUse">
    <path class="grid" d="M 100 0 V 100 H 0"/>
  </pattern>
  <rect class="carpet" width={@room.width} height={@room.depth}/>
  <NoiseMap/>
  <rect class="walls" fill="url(#meters)" width={@room.width} height={@room.depth}/>
  if document.plan.floor.desks.is_empty() {
    <text class="first-step" x={@room.width / 2} y={@room.depth / 3} font-size={@room.width / 45}>
      "Add desks with the button above, and then agents in the roster below."
    </text>
  }
}

view Furniture() {
  live floor = document.plan.floor

  for number in @floor.desks.keys().sorted() { <Desk number={number} pose={@floor.desks[number]}/> }
  for i, partition in @floor.partitions key i {
    <Movable piece={:partition(i)} label="Partition {i + 1}" class="partition">
      <Wall barrier={partition.barrier()}/>
    </Movable>
  }
  for i, screen in @floor.screens key i {
    <Movable piece={:screen(i)} label="Screen {i + 1}" class="screen">
      <Wall barrier={screen_barrier(screen)}/>
    </Movable>
  }
}

// A piece can have the focus and not be selected, as after Escape.
fn show_details(piece: Piece) {
  viewing.reach(piece)
  Window.focus("inspector")
}

view Movable(piece: Piece, label: Str, children: view(), ...g) {
  <g
    class="movable"
    role="button"
    tabindex="0"
    aria-label={label}
    aria-pressed={viewing.selected == piece}
    on.keydown.enter={show_details(piece)}
    on.keydown.space.prevent={viewing.reach(piece)}
    on.focus={pointing.note_focus(piece)}
    on.pointerdown={pointing.take_hold(:body(piece))}
    ...
  >
    children()
  </g>
}

// The line that's drawn is thin, so a wider one lies under it to be grabbed.
view Wall(barrier: Barrier) {
  <BarrierLine class="grab-strip" barrier={barrier}/>
  <BarrierLine barrier={barrier}/>
}

view Desk(number: Int, pose: Pose) {
  live reading = viewing.readings.first_where(it => it.desk == number)
  live is_out = document.plan.floor.out_of_service.has(number)

  <g class="desk" data-desk="{number}">
    <Movable piece={:desk(number)} label={desk_title(number, @is_out)}>
      <DeskTop pose={pose} is_out={@is_out}/>
    </Movable>
    if @reading is some(reading) and document.plan.roster.agents.get(reading.agent) is some(agent) {
      <g class="person" on.pointerdown={pointing.take_hold(:sitter(reading.agent))}>
        <Sitter pose={pose} agent={agent} reading={reading}/>
      </g>
    }
  </g>
}
