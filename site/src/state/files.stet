// Replacing the whole plan, and keeping it in a file. Each replacement is one step to undo.
import browser
import json
import widgets/toasts
import ../rules/plan { Plan }
import ../rules/roster { name_key }
import ../rules/sample
import ../rules/stored
import ./document
import ./notices
import ./viewing

pub fn download() {
  Files.download(File([json.encode(document.saved)], "call-floor.json"))
}

// Reading a plan checks its rules, so a file that breaks one is refused like any other bad file.
pub action open(file: File) {
  queue if running

  text = await Files.read_text(file) else ""
  match json.try_decode<Plan>(text) {
    some(plan) => replace_plan(plan, "Opened the file.")
    none => notices.refuse(why_refused(text))
  }
}

fn why_refused(text: Str) -> Text {
  name = stored.bad_name_in(text)
    else return "That file isn't a floor plan from this page, so nothing was changed."

  who = if name_key(name) == "" {
    "an agent with no name"
  } else {
    "a second agent called “{name}”"
  }

  "That file has {who}. Change the name in a text editor, and open it again."
}

pub fn start_empty() { replace_plan(sample.empty_plan(), "Started an empty floor.") }
pub fn load_sample() { replace_plan(sample.plan(), "Loaded the sample floor.") }

fn replace_plan(plan: Plan, notice: Str) {
  is_same = plan == document.saved
  if not document.commit(plan) { return }
  toasts.show(if is_same { "{notice}" } else { "{notice} Undo brings back the last plan." })
  viewing.select(none)
}
