// Keeps a sheet's preview in step with its text and the plan, and applies it.
import worker
import ../rules/merging { Missing }
import ../rules/preview { Preview, Request }
import ./document
import ./notices

var asked: (Text, Missing)? = none

live request = @asked.map(((text, missing)) => Request { base: document.saved, text, missing })

// The last preview stays on show, grayed out, until there's one for the text and the plan as they
// are.
pub var latest: Preview? = none
pub live is_current = @latest?.request == @request
pub live can_apply = @is_current and @latest?.verdict is some(:ready(_))

task keep_up {
  restart on @request

  wanted = copy @request else return

  // This lets a run of key presses finish first.
  await sleep(200ms)
  @latest = await worker.run(() => preview.judge(wanted)) else preview.judge(wanted)
}

pub fn look_at(text: Str, missing: Missing) {
  if text.is_blank() { forget() } else { @asked = (text, missing) }
}

pub fn forget() { (@asked, @latest) = (none, none) }

// Puts in place the very plan that was previewed. Returns false if nothing was changed.
pub fn apply() -> Bool {
  some(:ready(shown)) = copy @latest?.verdict else return false
  if not @is_current or not document.commit(shown.plan) { return false }
  notices.say("The sheet is applied. One Undo takes it all back.", kind: :success)
  true
}
