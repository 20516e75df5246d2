// Tells a pinch from a drag. It hears the whole window, since one finger may miss the plan.
import browser
import ./dragging

var down = Set<Int>()

// From when a second finger lands until all have lifted.
pub var is_under_way = false

// These listeners hear each event before the plan does.
pub fn listen() {
  window.on_pointerdown(event => note_down(event), capture: true)
  window.on_pointerup(event => note_up(event), capture: true)
  window.on_pointercancel(event => note_up(event), capture: true)
}

fn note_down(event: browser.PointerEvent) {
  if event.pointer_type != "touch" { return }

  // A primary finger is the only one that's down, even if another's lifting was never heard.
  if event.is_primary { @down.clear() }
  @down.add(event.pointer_id)
  @is_under_way = @down.size > 1
  if @is_under_way { dragging.cancel() }
}

fn note_up(event: browser.PointerEvent) {
  _ = @down.swap_remove(event.pointer_id)
  if @down.is_empty() { @is_under_way = false }
}
