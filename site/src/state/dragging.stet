// The drag that's under way on the plan. It's shown as it goes, and saved as one step when it ends.
import ../rules/floor { Misfit }
import ../rules/geometry { Vector }
import ../rules/gestures { Grip }
import ../rules/plan { Plan }
import ./document
import ./notices
import ./viewing

// A press that moves fewer pixels than this is a click.
const slack = 4.0

data Drag {
  grip: Grip,
  pointer: Int,
  base: Plan,
  start: Vector,
  has_moved: Bool = false,
  // How far a head has come, if it would go back from there.
  refused_at: Vector? = none,
}

var drag: Drag? = none

pub live is_holding = @drag is not none
pub live is_dragging = @drag is some(it) and it.has_moved

// One pointer can't take a drag from another. `place` is in the plan's centimeters.
pub fn begin(grip: Grip, pointer: Int, place: Vector) {
  if @drag is some(other) and other.pointer != pointer { return }
  @drag = Drag { grip, pointer, base: document.saved, start: place }
  select_held(grip, document.saved)
}

pub fn follow(pointer: Int, place: Vector, pixel: F64) {
  current = copy @drag else return
  if pointer != current.pointer { return }

  // An undo, a key or another tab has changed the plan, so what was held may be gone.
  if current.base != document.saved { return cancel() }
  by = place - current.start
  if not current.has_moved and by.length() < slack * pixel { return }
  @drag = Drag { ..current, has_moved: true, refused_at: none }

  next = gestures.drag(current.base, current.grip, by) catch failure {
    // Where a piece doesn't fit, it waits at the last place that it did. An agent goes back.
    if failure is Misfit(_) { return }
    @drag = Drag { ..current, has_moved: true, refused_at: by }
    current.base
  }

  select_held(current.grip, next)
  document.preview(next)
}

pub fn finish(pointer: Int) {
  current = copy @drag else return
  if pointer != current.pointer { return }

  // A head may pass over a desk that it can't have, so a refusal is only said at the drop, by
  // trying that last move again.
  if current.refused_at is some(by) {
    _ = notices.unless_refused(
      document.plan.roster,
      () => gestures.drag(current.base, current.grip, by),
    )
  }

  @drag = none
  document.commit_and_tell(copy document.plan)
}

pub fn cancel() {
  @drag = none
  document.preview(none)
}

fn select_held(grip: Grip, plan: Plan) {
  match grip {
    :body(piece) | :turn_handle(piece) => viewing.select(piece)
    :end(index, _) => viewing.select(:partition(index))
    :sitter(agent) => viewing.select(:desk(plan.seats[agent]))
  }
}
