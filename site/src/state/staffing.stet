// Changes to the roster and the seating. One that's refused says why, and changes nothing.
import unicode
import ../rules/roster { Agent, BadName, Roster, Swivel, Voice }
import ../rules/shifts { Shift, Timetable }
import ./document
import ./notices
import ./viewing

// Returns false if the change was refused.
fn change_roster(change: fn(edit Roster) fails BadName) -> ignorable Bool {
  var roster = copy document.saved.roster
  change(edit roster) catch problem {
    notices.refuse(match problem {
      :blank => "An agent needs a name."
      :taken(other) =>
        "{viewing.name_of(other)} is already on the roster. Add an initial or a surname."
    })

    return false
  }

  document.attempt(plan => plan.with_roster(roster), new_roster: roster)
}

// Returns false if the agent wasn't added.
pub fn add(typed: Str, shift: Shift) -> Bool {
  change_roster(roster => _ = roster.add(Agent { name: unicode.trim(typed), shift }))
}

pub fn rename(agent: Int, typed: Str) {
  change_roster(roster => roster.rename(agent, unicode.trim(typed)))
}

pub fn remove(agent: Int) { change_roster(roster => roster.remove(agent)) }

pub fn set_shift(agent: Int, shift: Shift?) {
  change_roster(roster => roster.set_shift(agent, shift))
}

pub fn set_voice(agent: Int, voice: Voice) {
  change_roster(roster => roster.set_voice(agent, voice))
}

pub fn set_swivel(agent: Int, swivel: Swivel) {
  change_roster(roster => roster.set_swivel(agent, swivel))
}

pub fn set_timetable(timetable: Timetable) { change_roster(roster => roster.timetable = timetable) }

pub fn seat(agent: Int, desk: Int) { document.attempt(plan => plan.with_agent_at(agent, desk)) }
