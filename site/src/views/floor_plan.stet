// The room from above, at the time that's being shown.
import extra/zoomable { Zoom, Zoomable }
import ../rules/floor { Barrier, screen_barrier }
import ../rules/framing
import ../rules/geometry { Pose, Vector }
import ../rules/pieces { Piece }
import ../state/document
import ../state/dragging
import ../state/keys
import ../state/viewing
import ./arrows { Arrows }
import ./furniture { BarrierLine, DeskLabel, DeskTop, Sitter, desk_title }
import ./handles { Handles }
import ./marks { Marks }
import ./noise_map { NoiseMap }

// The space that's drawn outside the walls, which has room for a handle.
const border = 30

// The most of the window's height that the plan takes, in percent.
const tallest = 78

// The space that's shown round a piece when it's brought into view.
const surround = 20.0

var zoom = Zoom.new()

live room = document.plan.floor.room
live full_width = @room.width + 2 * border
live full_depth = @room.depth + 2 * border

// The size of one of the screen's pixels, in the plan's centimeters.
fn pixel(event: PointerEvent) -> F64 { F64(@full_width) / event.width }

fn place_of(event: PointerEvent) -> Vector { Vector { x: event.x, y: event.y } * pixel(event) }

// A press on the bare floor goes on to the frame, which pans.
fn press(event: PointerEvent) {
  if dragging.begin(event, place_of(event)) {
    event.stop_propagation()
  } else {
    viewing.select(none)
  }
}

task show_what_was_reached {
  restart on viewing.times_reached

  piece = viewing.selected else return
  if @zoom.scale <= 1.0 { return }
  corners = pieces.outline(document.plan.floor, piece)
  x = middle_showing(corners.map(it => it.x), @zoom.x, @full_width)
  y = middle_showing(corners.map(it => it.y), @zoom.y, @full_depth)
  @zoom = Zoom.new(scale: @zoom.scale, x: x, y: y)

  // The browser may have scrolled the page toward where the piece was hidden. In a low window, the
  // frame fits where the whole board doesn't.
  Window.scroll_into_view("board")
  Window.scroll_into_view("frame")
}

fn middle_showing(places: [F64], middle: F64, length: Int) -> F64 {
  shares = places
    .flat_map(it => [it - surround, it + surround])
    .map(it => (it + F64(border)) / F64(length))
  framing.middle_showing(middle, 1.0 / @zoom.scale, shares.min() else 0.0, shares.max() else 1.0)
}

pub view FloorPlan() {
  <Zoomable
    id="frame"
    zoom={edit @zoom}
    label="Zoom and pan"
    most={4.0}
    class="frame"
    style.max-width="{tallest * @full_width / @full_depth}vh"
  >
    <svg
      id="plan"
      class.dragging={dragging.is_dragging}
      viewBox="{-border} {-border} {@full_width} {@full_depth}"
      role="group"
      aria-label="Floor plan"
      tabindex="-1"
      on.keydown={keys.press_on_plan(event)}
      on.pointerdown={press(event)}
      on.pointermove={dragging.follow(event, place_of(event), pixel(event))}
      on.pointerup={dragging.finish(event)}
      on.pointercancel={dragging.cancel()}
    >
      <Carpet/>
      <Furniture/>
      <Arrows/>
      for number, pose in document.plan.floor.desks key number {
        sitter = document.plan.sitter_at(number, viewing.time)
        <DeskLabel
          number={number}
          pose={pose}
          name={sitter.map(agent => viewing.name_of(agent))}
          is_out={document.plan.floor.out_of_service.has(number)}
        />
      }
      <Marks/>
      if viewing.selected is some(piece) { <Handles piece={piece}/> }
    </svg>
  </Zoomable>
}

view Carpet() {
  <pattern id="meters" width="100" height="100" patternUnits="userSpaceOnUse">
    <path class="grid" d="M 100 0 V 100 H 0"/>
  </pattern>
  <rect class="carpet" width={@room.width} height={@room.depth}/>
  <NoiseMap/>
  <rect class="walls" fill="url(#meters)" width={@room.width} height={@room.depth}/>
  if document.plan.floor.desks.is_empty() {
    <text class="first-step" x={@room.width / 2} y={@room.depth / 3} font-size={@room.width / 45}>
      "Add desks with the button above, and then agents in the roster below."
    </text>
  }
}

view Furniture() {
  live floor = document.plan.floor

  for number in @floor.desks.keys().sorted() { <Desk number={number} pose={@floor.desks[number]}/> }
  for i, partition in @floor.partitions key i {
    <Movable piece={:partition(i)} label="Partition {i + 1}" class="partition">
      <Wall barrier={partition.barrier()}/>
    </Movable>
  }
  for i, screen in @floor.screens key i {
    <Movable piece={:screen(i)} label="Screen {i + 1}" class="screen">
      <Wall barrier={screen_barrier(screen)}/>
    </Movable>
  }
}

// A piece can have the focus and not be selected, as after Escape.
fn show_details(piece: Piece) {
  viewing.reach(piece)
  Window.focus("inspector")
}

// The plan mustn't shift under a pointer that takes hold of a piece.
fn take_focus(piece: Piece) {
  if dragging.is_pointer_in_use { viewing.select(piece) } else { viewing.reach(piece) }
}

view Movable(piece: Piece, label: Str, children: view(), ...g) {
  <g
    class="movable"
    role="button"
    tabindex="0"
    aria-label={label}
    aria-pressed={viewing.selected == piece}
    on.keydown.enter={show_details(piece)}
    on.keydown.space.prevent={viewing.reach(piece)}
    on.focus={take_focus(piece)}
    on.pointerdown={dragging.take_hold(:body(piece))}
    ...
  >
    children()
  </g>
}

// The line that's drawn is thin, so a wider one lies under it to be grabbed.
view Wall(barrier: Barrier) {
  <BarrierLine class="grab-strip" barrier={barrier}/>
  <BarrierLine barrier={barrier}/>
}

view Desk(number: Int, pose: Pose) {
  live reading = viewing.readings.first_where(it => it.desk == number)
  live is_out = document.plan.floor.out_of_service.has(number)

  <g class="desk" data-desk="{number}">
    <Movable piece={:desk(number)} label={desk_title(number, @is_out)}>
      <DeskTop pose={pose} is_out={@is_out}/>
    </Movable>
    if @reading is some(reading) and document.plan.roster.agents.get(reading.agent) is some(agent) {
      <g class="person" on.pointerdown={dragging.take_hold(:sitter(reading.agent))}>
        <Sitter pose={pose} agent={agent} reading={reading}/>
      </g>
    }
  </g>
}
