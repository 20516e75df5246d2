// The plan that's open, which is saved in the browser at each change and can be undone.
import storage
import extra/undo
import ../rules/pieces
import ../rules/plan { OutOfService, Plan }
import ../rules/roster { Roster }
import ../rules/sample
import ../rules/seating { NoFreeDesk }
import ../rules/stored
import ./notices
import ./viewing

live slot = storage.slot(
  "plan",
  sample.plan(),
  from_text: stored.read_plan,
  on.outside_change: start_afresh(),
)

var history = undo.History<Plan>.new(max_steps: 200)

// What a drag would leave if it ended now.
var draft: Plan? = none

pub live saved = @slot.value
pub live plan = @draft else @saved
pub live is_unreadable = @slot.is_unreadable
pub live can_undo = @history.can_undo()
pub live can_redo = @history.can_redo()

pub fn preview(next: Plan?) { @draft = next }

// Returns false if the change was refused.
pub fn commit(next: Plan) -> Bool {
  before = copy @saved
  @draft = none
  if next == before { return true }
  if not save(next) { return false }
  @history.record(before)
  true
}

// Commits a change that may send agents to other desks, and says whom it did.
pub fn commit_and_tell(next: Plan) -> ignorable Bool {
  before = copy @saved
  if not commit(next) { return false }
  notices.tell_of_new_desks(before, next)
  true
}

// Makes an edit, and says who moved or why it's refused. Returns false if it was. An edit that may
// add an agent passes its new roster, so that the notice can name them.
pub fn attempt(
  change: fn(Plan) -> Plan fails NoFreeDesk | OutOfService,
  new_roster: read Roster? = none,
) -> ignorable Bool {
  roster = new_roster else @saved.roster
  next = notices.unless_refused(roster, () => change(@saved)) else return false
  commit_and_tell(next)
}

pub fn undo_step() {
  var earlier = copy @saved
  @draft = none
  if @history.undo(edit earlier) { go_to(earlier) }
}

pub fn redo_step() {
  var later = copy @saved
  @draft = none
  if @history.redo(edit later) { go_to(later) }
}

fn go_to(step: Plan) {
  is_renumbered = pieces.counts(step.floor) != pieces.counts(@saved.floor)
  if save(step) and is_renumbered { viewing.drop_unsure_selection() }
}

// Every save goes through here. It's refused if another tab has saved a plan that this one hasn't
// heard of, since `next` would replace that whole plan.
fn save(next: Plan) -> Bool {
  seen = copy @saved
  is_saved = @slot.change(newest => {
    is_seen = newest == seen
    if is_seen { newest = next }
    is_seen
  })

  if is_saved {
    notices.close_list()
  } else {
    start_afresh()
    notices.refuse("Another tab had changed the plan. It's up to date now, so try again.")
  }

  is_saved
}

// Another tab has changed the plan, so an undo would erase its work, and any piece may have gone.
fn start_afresh() {
  @history.clear()
  @draft = none
  notices.close_list()
  viewing.drop_unsure_selection()
}
