// Replacing the whole plan, and keeping it in a file. Each replacement is one step to undo.
import browser
import json
import ../rules/plan { Plan }
import ../rules/roster { name_key }
import ../rules/sample
import ../rules/sheet_export
import ../rules/stored
import ./document
import ./notices
import ./viewing

// A plan that would take the place of the present one, and what the page says before and after.
pub data Replacement { plan: Plan, question: Text, notice: Text }

// The replacement that's waiting for an answer.
pub var asked: Replacement? = none

pub fn download() {
  Files.download(File([json.encode(document.saved)], "call-floor.json"))
}

pub fn download_roster() {
  Files.download(File([sheet_export.write(document.saved)], "roster.csv"))
}

// Reading a plan checks its rules, so a file that breaks one is refused like any other bad file.
pub action open(file: File) {
  queue if running

  text = await Files.read_text(file) else ""
  match json.try_decode<Plan>(text) {
    some(plan) => offer(plan, "Open this file?", "Opened the file.")
    none => notices.refuse(why_refused(text))
  }
}

fn why_refused(text: Str) -> Text {
  name = stored.bad_name_in(text)
    else return "That file isn't a floor plan from this page, so nothing was changed."

  who = if name_key(name) == "" {
    "an agent with no name"
  } else {
    "a second agent called “{name}”"
  }

  "That file has {who}. Change the name in a text editor, and open it again."
}

pub fn start_empty() {
  offer(sample.empty_plan(), "Start an empty floor?", "Started an empty floor.")
}

pub fn load_sample() {
  offer(sample.plan(), "Load the sample floor?", "Loaded the sample floor.")
}

// Undo doesn't outlast a reload, so this asks first, unless the present plan can be had again.
fn offer(plan: Plan, question: Str, notice: Str) {
  if [plan, sample.plan(), sample.empty_plan()].has(document.saved) {
    replace_plan(plan, notice)
  } else {
    @asked = Replacement { plan, question, notice }
  }
}

pub fn cancel() { @asked = none }

pub fn agree(saves_first: Bool = false) {
  replacement = @asked.take() else return
  if saves_first { download() }
  replace_plan(replacement.plan, replacement.notice)
}

fn replace_plan(plan: Plan, notice: Str) {
  is_same = plan == document.saved
  if not document.commit(plan) { return }
  notices.say(if is_same { "{notice}" } else { "{notice} Undo brings back the last plan." })
  viewing.select(none)
}
