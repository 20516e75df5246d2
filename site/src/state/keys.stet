// The keyboard's shortcuts.
import widgets/shortcuts { Command }
import ./document
import ./dragging
import ./editing
import ./pointing
import ./viewing

pub type Shortcut =
  | undo
  | redo
  | let_go
  | remove
  | toggle_service
  | turn(Int)
  | nudge(Int, Int)
  | stretch(Int, Int)

const undo_keys = "mod+z"

pub const anywhere: List<Command<Shortcut>> = [
  Command { id: :undo, label: "Undo", keys: undo_keys },
  Command { id: :redo, label: "Redo", keys: "mod+shift+z" },
  Command { id: :let_go, label: "Cancel a drag, or deselect", keys: "escape" },
]

// These act on the selected piece, and only while the focus is on the plan or its toolbar.
pub const on_plan: List<Command<Shortcut>> = [
  Command { id: :nudge(-1, 0), label: "Move left", keys: "left" },
  Command { id: :nudge(1, 0), label: "Move right", keys: "right" },
  Command { id: :nudge(0, -1), label: "Move up", keys: "up" },
  Command { id: :nudge(0, 1), label: "Move down", keys: "down" },
  Command { id: :stretch(-1, 0), label: "Move a partition's end left", keys: "shift+left" },
  Command { id: :stretch(1, 0), label: "Move a partition's end right", keys: "shift+right" },
  Command { id: :stretch(0, -1), label: "Move a partition's end up", keys: "shift+up" },
  Command { id: :stretch(0, 1), label: "Move a partition's end down", keys: "shift+down" },
  Command { id: :turn(1), label: "Turn right", keys: "r" },
  Command { id: :turn(-1), label: "Turn left", keys: "shift+r" },
  Command { id: :toggle_service, label: "Mark a desk out of service, or put it back", keys: "o" },
  Command { id: :remove, label: "Remove", keys: "delete" },
  Command { id: :remove, label: "Also remove", keys: "backspace" },
]

var listener = shortcuts.Listener()

pub fn press_anywhere(event: KeyEvent) {
  pointing.note_key()
  if @listener.press(event, anywhere) is some(shortcut) { run(shortcut) }
}

// The hours form takes just this key for itself, and lets redo reach the plan.
pub fn is_undo(event: KeyEvent) -> Bool { shortcuts.keys_of(event) == undo_keys }

// Z with Ctrl or ⌘, whatever else is held. A Desk or Shift menu takes all of these while its choice
// is unsettled, so that neither an undo nor a redo changes the plan under that choice.
pub fn is_undo_or_redo(event: KeyEvent) -> Bool {
  (event.ctrl or event.meta) and event.key is "z" | "Z"
}

// Keeps a key that a field has dealt with from the browser, and from the page's shortcuts.
pub fn use_up(event: KeyEvent) {
  event.prevent_default()
  event.stop_propagation()
}

pub fn press_on_plan(event: KeyEvent) {
  if viewing.selected is none { return }
  shortcut = @listener.press(event, on_plan) else return

  // The frame round the plan would pan at the same keys.
  event.stop_propagation()
  run(shortcut)
}

fn run(shortcut: Shortcut) {
  was_dragging = dragging.is_dragging
  dragging.cancel()
  match (shortcut, copy viewing.selected) {
    (:undo, _) => if not was_dragging { document.undo_step() }
    (:redo, _) => document.redo_step()
    (:let_go, _) => if not was_dragging { viewing.select(none) }
    (:remove, some(piece)) => editing.remove(piece)
    (:toggle_service, some(:desk(number))) => editing.toggle_service(number)
    (:turn(steps), some(piece)) => editing.turn(piece, steps)
    (:nudge(east, south), some(piece)) => editing.nudge(piece, east, south)
    (:stretch(east, south), some(:partition(index))) => editing.stretch(index, east, south)
    else => {}
  }
}
