// Keeps the suggestions in step with the plan, working them out off the page's thread.
import worker
import ../rules/advice { Advice }
import ../rules/shifts { Shift }
import ./document
import ./notices
import ./viewing

pub type Topic = desks | screens

// The shift to find desks for, and the suggestion that's marked on the plan.
pub var shift = Shift.night
pub var marked: Topic? = none

// The last answer stays on show, grayed out, until there's one for the plan as it is now.
pub var latest: Advice? = none
pub live is_current = @latest is some(it) and it.base == document.plan and it.shift == @shift

task keep_up {
  restart on document.saved, @shift

  // This lets a run of key presses finish first.
  await sleep(200ms)
  (plan, wanted) = (copy document.saved, @shift)
  @latest = await worker.run(() => advice.advise(plan, wanted)) else advice.advise(plan, wanted)
}

pub fn choose_shift(chosen: Shift) {
  @shift = chosen
  if @marked == :desks { viewing.show_shift(chosen) }
}

pub fn toggle_marks(topic: Topic) {
  @marked = if @marked == topic { none } else { topic }
  if @marked == :desks { viewing.show_shift(@shift) }
}

pub fn accept(topic: Topic) {
  if not @is_current { return }
  proposal = (if topic == :desks { @latest?.desks } else { @latest?.screens }) else return
  if not document.commit(proposal.plan) { return }
  @marked = none
  if topic == :desks {
    viewing.show_shift(@shift)
    notices.say("The {@shift.label} shift has its new desks.", kind: :success)
  } else {
    notices.say("The screens are in place.", kind: :success)
  }
}
