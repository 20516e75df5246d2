// What a finger or the mouse does on the plan.
//
// - A press on a piece, a handle or a head drags it.
// - A press on the bare floor drops the selection, and goes on to the frame, which pans.
// - A second finger drops any drag and starts a pinch, even if it misses the plan. Nothing can be
//   dragged until all have lifted.
//
// The frame never hears of a finger that lands on a piece, so a pinch that begins there is followed
// here, with all of its fingers. Any other is left to the frame.
import browser
import page
import extra/gestures { Motion, Pointers }
import ../rules/geometry { Vector }
import ../rules/gestures as grips { Grip }
import ../rules/pieces { Piece }
import ./dragging
import ./viewing

type Followed = here | elsewhere

// Every finger that's down in the window, by its id.
var fingers = Map<Int, Followed>()

// From when a second finger lands until all have lifted.
pub var is_pinching = false

// Turns the moves of the fingers that are followed here into the steps of a pinch.
var steps = Pointers.new()

// `motion` is measured from the corner of `frame`.
pub data PinchStep { motion: Motion, frame: page.Rect }

// A press is heard by the piece, which knows what it is, and then by the plan, which knows where.
var pressed: Grip? = none

// A finger only gives a piece the focus once it has lifted, so a press counts until the next key.
var was_pressed_last = false

// These listeners hear each event before the plan does.
pub fn watch_fingers() {
  window.on_pointerdown(event => note_down(event), capture: true)
  window.on_pointerup(event => note_up(event), capture: true)
  window.on_pointercancel(event => note_up(event), capture: true)
}

fn note_down(event: browser.PointerEvent) {
  if event.pointer_type != "touch" { return }

  // A primary finger is the only one that's down, even if another's lifting was never heard.
  if event.is_primary { (@fingers, @steps) = (Map(), Pointers.new()) }
  @fingers[event.pointer_id] = :elsewhere
  @is_pinching = @fingers.size > 1
  if @is_pinching { dragging.cancel() }
}

fn note_up(event: browser.PointerEvent) {
  _ = @fingers.swap_remove(event.pointer_id)
  if @fingers.is_empty() { @is_pinching = false }
}

pub fn take_hold(grip: Grip) { @pressed = grip }

pub fn press(event: PointerEvent) {
  @was_pressed_last = true
  held = @pressed.take()
  if @is_pinching {
    if @fingers.any((_, followed) => followed == :here) { keep_from_frame(event) }
  } else if held is some(grip) {
    if event.button == 0 { dragging.begin(grip, event.id, place_of(event)) }
    keep_from_frame(event)
  } else {
    viewing.select(none)
  }
}

fn keep_from_frame(event: PointerEvent) {
  event.stop_propagation()
  if not event.touch { return }
  @fingers[event.id] = :here
  @steps.press(within(frame_box(), event))
}

// Follows a drag, or returns the step of a pinch that the frame should take.
pub fn move(event: PointerEvent) -> PinchStep? {
  dragging.follow(event.id, place_of(event), pixel(event))
  if @fingers.get(event.id) != :here { return none }
  frame = frame_box()
  motion = try @steps.move(within(frame, event))
  if @is_pinching { PinchStep { motion, frame } } else { none }
}

pub fn lift(event: PointerEvent) {
  @steps.lift(event)
  dragging.finish(event.id)
}

pub fn cancel(event: PointerEvent) {
  @steps.cancel(event)
  dragging.cancel()
}

pub fn note_key() { @was_pressed_last = false }

// The keys bring a piece into view, but the plan mustn't shift under a pointer that has hold of it.
pub fn note_focus(piece: Piece) {
  if @was_pressed_last or dragging.is_holding {
    viewing.select(piece)
  } else {
    viewing.reach(piece)
  }
}

// The size of one of the screen's pixels, in the plan's centimeters.
fn pixel(event: PointerEvent) -> F64 { F64(viewing.full_width) / event.width }

fn place_of(event: PointerEvent) -> Vector { Vector { x: event.x, y: event.y } * pixel(event) }

fn frame_box() -> page.Rect {
  page.rect(".zoomable-frame") else panic("the plan is in its frame")
}

fn within(box: page.Rect, event: PointerEvent) -> PointerEvent {
  PointerEvent { ..event, x: event.client_x - box.x, y: event.client_y - box.y }
}
