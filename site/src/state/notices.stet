// What the page says when a change is made or refused, or moves someone.
import widgets/toasts
import ../rules/changes
import ../rules/floor { Misfit }
import ../rules/plan { OutOfService, Plan }
import ../rules/roster { Roster }
import ../rules/seating { NoFreeDesk }

// A toast can't be counted on to fit more moves than this, or to last while they're read.
const most_moves_in_a_toast = 5

// The moves of the latest change, if they were more than that and haven't been closed.
pub var listed_moves: List<Text> = []

var last_said = ""

table reason(misfit: Misfit) -> Str {
  :outside_room     => "That would leave furniture outside the room. Move it in first."
  :chairs_too_close => "That would put one chair on top of another."
  :no_length        => "A partition's two ends can't meet."
  :no_space         => "There's no clear space for that. Move something, or enlarge the room."
  :no_spare_screens => "All of the center's screens are already on the floor."
  :screens_in_use   => "More screens than that are on the floor. Put some away first."
}

// The same words never show twice. If others have come since, these replace their older copy, so
// that what's true now is the last to go.
pub action say(text: Text, kind: toasts.Kind = :info) {
  skip if running for text

  if text == @last_said and not copies(text).is_empty() { return }
  @last_said = text
  toasts.show(text, kind: kind)
  await next_draw()
  if copies(text) is [_, older] { Window.click_match(".toast-dismiss", older) }
}

// The places of the toasts that say this, newest first. They're read from the page, since a toast
// can be dismissed early, or held by the pointer.
fn copies(text: Str) -> List<Int> {
  var places = List<Int>()
  for i, (shown, _) in Window.find(".toast > span", "") {
    if shown == text { places.push(i) }
  }

  places
}

pub fn refuse(why: Str) { say(why, kind: :warning) }

pub fn misfit(cause: Misfit) { refuse(reason(cause)) }

// Returns the plan that a change gives, or else says why it's refused. `roster` has the names.
pub fn unless_refused(
  roster: Roster,
  change: fn() -> Plan fails Misfit | NoFreeDesk | OutOfService,
) -> Plan? {
  change() catch failure {
    match failure {
      Misfit(cause) => misfit(cause)
      NoFreeDesk { agent } => {
        name = roster.name_of(agent)
        refuse("{name} would have no desk for their whole shift. Add or free a desk first.")
      }
      OutOfService { desk } => refuse("Desk {desk} is out of service, so nobody can sit there.")
    }

    return none
  }
}

// Tells of everyone whom a change has sent to another desk, since that may be out of sight.
pub fn tell_of_new_desks(before: Plan, after: Plan) {
  sent = changes.new_desks(before, after)
  if sent.is_empty() { return }
  places = sent.map((agent, desk) => "{after.roster.agents[agent].name} to desk {desk}")
  if places.size > most_moves_in_a_toast {
    @listed_moves = places
  } else {
    say("Sent {places.join(", ")}.")
  }
}

pub fn close_list() { @listed_moves = [] }
