// Changes to the roster and the seating. One that's refused says why, and changes nothing.
import unicode
import ../rules/roster { Agent, Roster, Swivel, Voice }
import ../rules/shifts { Shift, Timetable }
import ./document
import ./notices
import ./viewing

// Returns false if the change was refused.
fn change_roster(change: fn(edit Roster)) -> ignorable Bool {
  var roster = copy document.saved.roster
  change(edit roster)
  next = document.saved.with_roster(roster) catch standing {
    notices.unseated(roster.agents[standing.agent].name)
    return false
  }

  notices.moves(document.saved, next)
  document.commit(next)
  true
}

// Neighbors are reported by name, so each agent needs one of their own.
fn checked_name(typed: Str, owner: Int?) -> Text? {
  name = unicode.trim(typed)
  if name.is_empty() {
    notices.refuse("An agent needs a name.")
    return none
  }

  if document.saved.roster.find(name) is some(other) and other != owner {
    notices.refuse(
      "{viewing.name_of(other)} is already on the roster. Add an initial or a surname."
    )
    return none
  }

  name
}

// Returns false if the agent wasn't added.
pub fn add(typed: Str, shift: Shift) -> Bool {
  name = checked_name(typed, none) else return false
  change_roster(roster => _ = roster.add(Agent { name, shift }))
}

pub fn rename(agent: Int, typed: Str) {
  name = checked_name(typed, agent) else return
  change_roster(roster => roster.agents[agent].name = name)
}

pub fn remove(agent: Int) {
  change_roster(roster => _ = roster.agents.swap_remove(agent))
}

pub fn set_shift(agent: Int, shift: Shift?) {
  change_roster(roster => roster.agents[agent].shift = shift)
}

pub fn set_voice(agent: Int, voice: Voice) {
  change_roster(roster => roster.agents[agent].voice = voice)
}

pub fn set_swivel(agent: Int, swivel: Swivel) {
  change_roster(roster => roster.agents[agent].swivel = swivel)
}

pub fn set_timetable(timetable: Timetable) { change_roster(roster => roster.timetable = timetable) }

pub fn seat(agent: Int, desk: Int) {
  next = document.saved.with_agent_at(agent, desk) catch standing {
    return notices.unseated(viewing.name_of(standing.agent))
  }

  notices.moves(document.saved, next)
  document.commit(next)
}
