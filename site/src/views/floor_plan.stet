// The room from above, at the time that's being shown.
import page
import extra/gestures { Pointers }
import extra/zoomable { Zoom, Zoomable }
import extra/zoomable/zoom { Extent }
import ../rules/floor { Barrier, screen_barrier }
import ../rules/framing
import ../rules/geometry { Pose, Vector }
import ../rules/pieces { Piece }
import ../state/document
import ../state/dragging
import ../state/keys
import ../state/pinching
import ../state/viewing
import ./arrows { Arrows }
import ./furniture { BarrierLine, DeskLabel, DeskTop, Sitter, desk_title }
import ./handles { Handles }
import ./marks { Marks }
import ./noise_map { NoiseMap }

// The space that's drawn outside the walls, which has room for a handle.
const border = 30

// The most of the window's height that the plan takes, in percent.
const tallest = 78

// The space that's shown round a piece when it's brought into view.
const surround = 20.0

const most_zoom = 4.0

var zoom = Zoom.new()

// The frame never hears of a finger that lands on a piece, so a pinch that begins there is followed
// here, with all of its fingers.
var fingers = Pointers.new()

live room = document.plan.floor.room
live full_width = @room.width + 2 * border
live full_depth = @room.depth + 2 * border

// The size of one of the screen's pixels, in the plan's centimeters.
fn pixel(event: PointerEvent) -> F64 { F64(@full_width) / event.width }

fn place_of(event: PointerEvent) -> Vector { Vector { x: event.x, y: event.y } * pixel(event) }

// A press on the bare floor goes on to the frame, which pans. Later fingers go where the first did.
fn press(event: PointerEvent) {
  var is_kept = dragging.begin(event, place_of(event))
  if pinching.is_under_way {
    is_kept = @fingers.count() > 0
  } else if not is_kept {
    viewing.select(none)
  }

  if not is_kept { return }
  event.stop_propagation()
  if event.touch { @fingers.press(within(frame_box(), event)) }
}

fn move(event: PointerEvent) {
  dragging.follow(event, place_of(event), pixel(event))
  if @fingers.count() == 0 { return }
  box = frame_box()
  if @fingers.move(within(box, event)) is some(motion) and pinching.is_under_way {
    (across, down) = (Extent.new(box.width, box.width), Extent.new(box.height, box.height))
    @zoom.follow(motion, across, down, most_zoom)
  }
}

fn frame_box() -> page.Rect {
  page.rect(".zoomable-frame") else panic("the plan is in its frame")
}

fn within(box: page.Rect, event: PointerEvent) -> PointerEvent {
  PointerEvent { ..event, x: event.client_x - box.x, y: event.client_y - box.y }
}

task show_what_was_reached {
  restart on viewing.times_reached

  piece = viewing.selected else return
  if @zoom.scale <= 1.0 { return }
  corners = pieces.outline(document.plan.floor, piece)
  x = middle_showing(corners.map(it => it.x), @zoom.x, @full_width)
  y = middle_showing(corners.map(it => it.y), @zoom.y, @full_depth)
  @zoom = Zoom.new(scale: @zoom.scale, x: x, y: y)

  // The browser may have scrolled the page toward where the piece was hidden. In a low window, the
  // frame fits where the whole board doesn't.
  Window.scroll_into_view("board")
  Window.scroll_into_view("frame")
}

fn middle_showing(places: [F64], middle: F64, length: Int) -> F64 {
  shares = places
    .flat_map(it => [it - surround, it + surround])
    .map(it => (it + F64(border)) / F64(length))
  framing.middle_showing(middle, 1.0 / @zoom.scale, shares.min() else 0.0, shares.max() else 1.0)
}

pub view FloorPlan() {
  <Zoomable
    id="frame"
    zoom={edit @zoom}
    label="Zoom and pan"
    most={most_zoom}
    class="frame"
    class.pinching={pinching.is_under_way}
    style.max-width="{tallest * @full_width / @full_depth}vh"
  >
    <svg
      id="plan"
      class.dragging={dragging.is_dragging}
      viewBox="{-border} {-border} {@full_width} {@full_depth}"
      role="group"
      aria-label="Floor plan"
      tabindex="-1"
      on.mount={pinching.listen()}
      on.keydown={keys.press_on_plan(event)}
      on.pointerdown={press(event)}
      on.pointermove={move(event)}
      on.pointerup={
        @fingers.lift(event)
        dragging.finish(event)
      }
      on.pointercancel={
        @fingers.cancel(event)
        dragging.cancel()
      }
    >
      <Carpet/>
      <Furniture/>
      <Arrows/>
      for number, pose in document.plan.floor.desks key number {
        sitter = document.plan.sitter_at(number, viewing.time)
        <DeskLabel
          number={number}
          pose={pose}
          name={sitter.map(agent => viewing.name_of(agent))}
          is_out={document.plan.floor.out_of_service.has(number)}
        />
      }
      <Marks/>
      if viewing.selected is some(piece) { <Handles piece={piece}/> }
    </svg>
  </Zoomable>
}

view Carpet() {
  <pattern id="meters" width="100" height="100" patternUnits="userSpaceOnUse">
    <path class="grid" d="M 100 0 V 100 H 0"/>
  </pattern>
  <rect class="carpet" width={@room.width} height={@room.depth}/>
  <NoiseMap/>
  <rect class="walls" fill="url(#meters)" width={@room.width} height={@room.depth}/>
  if document.plan.floor.desks.is_empty() {
    <text class="first-step" x={@room.width / 2} y={@room.depth / 3} font-size={@room.width / 45}>
      "Add desks with the button above, and then agents in the roster below."
    </text>
  }
}

view Furniture() {
  live floor = document.plan.floor

  for number in @floor.desks.keys().sorted() { <Desk number={number} pose={@floor.desks[number]}/> }
  for i, partition in @floor.partitions key i {
    <Movable piece={:partition(i)} label="Partition {i + 1}" class="partition">
      <Wall barrier={partition.barrier()}/>
    </Movable>
  }
  for i, screen in @floor.screens key i {
    <Movable piece={:screen(i)} label="Screen {i + 1}" class="screen">
      <Wall barrier={screen_barrier(screen)}/>
    </Movable>
  }
}

// A piece can have the focus and not be selected, as after Escape.
fn show_details(piece: Piece) {
  viewing.reach(piece)
  Window.focus("inspector")
}

// The plan mustn't shift under a pointer that takes hold of a piece.
fn take_focus(piece: Piece) {
  if dragging.is_pointer_in_use { viewing.select(piece) } else { viewing.reach(piece) }
}

view Movable(piece: Piece, label: Str, children: view(), ...g) {
  <g
    class="movable"
    role="button"
    tabindex="0"
    aria-label={label}
    aria-pressed={viewing.selected == piece}
    on.keydown.enter={show_details(piece)}
    on.keydown.space.prevent={viewing.reach(piece)}
    on.focus={take_focus(piece)}
    on.pointerdown={dragging.take_hold(:body(piece))}
    ...
  >
    children()
  </g>
}

// The line that's drawn is thin, so a wider one lies under it to be grabbed.
view Wall(barrier: Barrier) {
  <BarrierLine class="grab-strip" barrier={barrier}/>
  <BarrierLine barrier={barrier}/>
}

view Desk(number: Int, pose: Pose) {
  live reading = viewing.readings.first_where(it => it.desk == number)
  live is_out = document.plan.floor.out_of_service.has(number)

  <g class="desk" data-desk="{number}">
    <Movable piece={:desk(number)} label={desk_title(number, @is_out)}>
      <DeskTop pose={pose} is_out={@is_out}/>
    </Movable>
    if @reading is some(reading) and document.plan.roster.agents.get(reading.agent) is some(agent) {
      <g class="person" on.pointerdown={dragging.take_hold(:sitter(reading.agent))}>
        <Sitter pose={pose} agent={agent} reading={reading}/>
      </g>
    }
  </g>
}
