// The plan that's open, which is saved in the browser at each change and can be undone.
import storage
import extra/undo
import ../rules/plan { Plan }
import ../rules/sample
import ../rules/stored
import ./notices

live slot = storage.slot(
  "plan",
  sample.plan(),
  from_text: stored.read_plan,
  on.outside_change: forget_history(),
)

var history = undo.History<Plan>.new(max_steps: 200)

// What a drag would leave if it ended now.
var draft: Plan? = none

pub live saved = @slot.value
pub live plan = @draft else @saved
pub live is_unreadable = @slot.is_unreadable
pub live can_undo = @history.can_undo()
pub live can_redo = @history.can_redo()

pub fn preview(next: Plan?) { @draft = next }

// Returns false if the change was refused.
pub fn commit(next: Plan) -> Bool {
  before = copy @saved
  @draft = none
  if next == before { return true }
  if not save(next) { return false }
  @history.record(before)
  true
}

// Commits a change that may send agents to other desks, and says whom it did.
pub fn commit_and_tell(next: Plan) -> ignorable Bool {
  before = copy @saved
  if not commit(next) { return false }
  notices.moves(before, next)
  true
}

pub fn undo_step() {
  var earlier = copy @saved
  @draft = none
  if @history.undo(edit earlier) { _ = save(earlier) }
}

pub fn redo_step() {
  var later = copy @saved
  @draft = none
  if @history.redo(edit later) { _ = save(later) }
}

// Every save goes through here. It's refused if another tab has saved a plan that this one hasn't
// heard of, since `next` would replace that whole plan.
fn save(next: Plan) -> Bool {
  seen = copy @saved
  is_saved = @slot.change(newest => {
    is_seen = newest == seen
    if is_seen { newest = next }
    is_seen
  })

  if not is_saved {
    forget_history()
    notices.refuse("Another tab had changed the plan. It's up to date now, so try again.")
  }

  is_saved
}

// Another tab has changed the plan, and undoing from here would erase its work.
fn forget_history() {
  @history.clear()
  @draft = none
}
