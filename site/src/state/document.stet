// The plan that's open, which is saved in the browser at each change and can be undone.
import storage
import extra/undo
import ../rules/plan { Plan }
import ../rules/sample
import ../rules/stored

live slot = storage.slot(
  "plan",
  sample.plan(),
  from_text: stored.read_plan,
  on.outside_change: forget_history(),
)

var history = undo.History<Plan>.new(max_steps: 200)

// What a drag would leave if it ended now.
var draft: Plan? = none

pub live saved = @slot.value
pub live plan = @draft else @saved
pub live is_unreadable = @slot.is_unreadable
pub live can_undo = @history.can_undo()
pub live can_redo = @history.can_redo()

pub fn preview(next: Plan?) { @draft = next }

pub fn commit(next: Plan) {
  @draft = none
  if next == @saved { return }
  @history.record(@saved)
  @slot.set(next)
}

pub fn undo_step() {
  var earlier = copy @saved
  @draft = none
  if @history.undo(edit earlier) { @slot.set(earlier) }
}

pub fn redo_step() {
  var later = copy @saved
  @draft = none
  if @history.redo(edit later) { @slot.set(later) }
}

// Another tab has changed the plan, and undoing from here would erase its work.
fn forget_history() {
  @history.clear()
  @draft = none
}
