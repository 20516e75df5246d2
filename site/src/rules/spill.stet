// What each headset picks up from the other agents at one time of day.
import ./floor { Barrier }
import ./geometry { Pose, Vector, bearing }
import ./plan { Plan }
import ./roster { Agent }
import ./shifts { Time }
import ./sound { Path, Power, Source }

// An agent at their desk.
pub data Talker { agent: Int, desk: Int, source: Source }

pub fn source_of(agent: Agent, desk: Pose) -> Source {
  forward = Vector.toward(bearing(desk.facing + agent.swivel))
  Source { mouth: desk.at.vector(), forward, decibels: agent.voice.decibels }
}

// An agent's voice as the plan has it: at their chair, turned by their desk and their swivel, and
// as loud as they are.
pub spec fn voice_of(plan: Plan, id: Int) -> Source {
  (agent, desk) = (plan.roster.agents[id], plan.floor.desks[plan.seats[id]])
  Source {
    mouth: Vector { x: F64(desk.at.x), y: F64(desk.at.y) },
    forward: Vector.toward((desk.facing + agent.swivel).floor_mod(360)),
    decibels: agent.voice.decibels,
  }
}

pub fn talker(plan: Plan, agent: Int) -> Talker {
  claim result.agent == agent and plan.seats.get(agent) == result.desk
  claim identical(result.source, voice_of(plan, agent))

  desk = plan.seats[agent]
  Talker { agent, desk, source: source_of(plan.roster.agents[agent], plan.floor.desks[desk]) }
}

// They're in the order that they were added, which settles a tie for the worst neighbor. The
// roster's own order won't do, since it changes when anyone is removed.
pub fn at_work(plan: Plan, time: Time) -> List<Int> {
  claim every agent: Int { result.has(agent) == plan.roster.is_working(agent, time) }
  claim result.strictly_sorted((a, b) => a < b)

  plan.roster.agents.keys().filter(agent => plan.roster.is_working(agent, time)).sorted()
}

pub fn talkers(plan: Plan, time: Time) -> List<Talker> {
  claim result.map(it => it.agent) == at_work(plan, time)
  claim every it in result {
    plan.roster.is_working(it.agent, time)
      and plan.seats.get(it.agent) == it.desk
      and identical(it.source, voice_of(plan, it.agent))
  }

  at_work(plan, time).map(agent => talker(plan, agent))
}

pub fn path_between(from: Talker, to: Talker, barriers: [Barrier]) -> Path {
  from.source.path_to(to.source.mouth, barriers)
}

// One neighbor's voice, as it arrives at a headset.
pub data Heard { agent: Int, desk: Int, power: Power }

// All that one agent's headset picks up.
pub data Reading { key agent: Int, desk: Int, voices: List<Heard> }

// The power of all the neighbors talking at once. It's 0 for someone who works alone.
pub fn Reading.total(self) -> Int { @voices.sum(heard => Int(heard.power)) }

pub fn Reading.worst(self) -> Heard? {
  claim (result is none) == @voices.is_empty()
  claim if result is some(worst) {
    @voices.has(worst) and @voices.all(it => it.power <= worst.power)
  }

  @voices.max_by(heard => heard.power)
}

fn reading(listener: Talker, everyone: [Talker], barriers: [Barrier]) -> Reading {
  claim result.agent == listener.agent and result.desk == listener.desk
  claim result.voices.map(heard => heard.agent)
    == everyone.map(it => it.agent).filter(other => other != listener.agent)
  claim every heard in result.voices {
    any other in everyone {
      heard.agent == other.agent
        and heard.desk == other.desk
        and heard.power == other.source.path_to(listener.source.mouth, barriers).power()
    }
  }

  var voices = List<Heard>()
  for other in everyone {
    if other.agent == listener.agent { continue }
    power = path_between(other, listener, barriers).power()
    voices.push(Heard { agent: other.agent, desk: other.desk, power })
  }

  Reading { agent: listener.agent, desk: listener.desk, voices }
}

pub fn readings(plan: Plan, time: Time) -> List<Reading> {
  // Everyone who's at work has a reading, and hears each of the others.
  claim result.map(it => it.agent) == at_work(plan, time)
  claim every it in result {
    it.voices.map(heard => heard.agent) == at_work(plan, time).filter(other => other != it.agent)
  }

  // Agents whose shifts never overlap are never reported as disturbing each other.
  claim every it in result {
    every heard in it.voices { plan.roster.ever_meet(it.agent, heard.agent) }
  }

  // Each voice comes from a desk that someone is working at.
  claim every it in result {
    every heard in it.voices {
      plan.roster.is_working(heard.agent, time) and plan.seats.get(heard.agent) == heard.desk
    }
  }

  // Each reading is taken at its agent's own desk.
  claim every it in result { plan.seats.get(it.agent) == it.desk }

  // Each power is that talker's voice at that listener's chair, past all of the floor's barriers.
  claim every it in result {
    every heard in it.voices {
      (voice, headset) = (voice_of(plan, heard.agent), voice_of(plan, it.agent).mouth)
      heard.power == voice.path_to(headset, plan.floor.barriers()).power()
    }
  }

  everyone = talkers(plan, time)
  barriers = plan.floor.barriers()
  everyone.map(listener => reading(listener, everyone, barriers))
}

// Two plans have the same barriers, and the same agents at work, who sit and speak in the same way.
// They may differ in all else: the empty desks, anyone who's off shift or on leave, and the hours.
pub spec fn are_alike_at(one: Plan, other: Plan, time: Time) -> Bool {
  one.floor.partitions == other.floor.partitions
    and one.floor.screens == other.floor.screens
    and (every id: Int {
      one.roster.is_working(id, time) == other.roster.is_working(id, time)
    })
    and every id, desk in one.seats {
      if one.roster.is_working(id, time) {
        other.seats.get(id) == desk
          and other.floor.desks.get(desk) == one.floor.desks[desk]
          and other.roster.agents.get(id)?.voice == one.roster.agents[id].voice
          and other.roster.agents.get(id)?.swivel == one.roster.agents[id].swivel
      }
    }
}

pub proof fn alike_plans_have_the_same_talkers(one: Plan, other: Plan, time: Time) {
  require are_alike_at(one, other, time)

  claim if talkers(one, time) returns before and talkers(other, time) returns after {
    identical(before, after)
  }

  same_members_sorted(at_work(one, time), at_work(other, time), (a, b) => a < b)
}

// Empty desks add no noise, and nor does anyone who isn't at work.
pub proof fn empty_desks_are_silent(one: Plan, other: Plan, time: Time) {
  require are_alike_at(one, other, time)

  claim if readings(one, time) returns before and readings(other, time) returns after {
    before == after
  }

  alike_plans_have_the_same_talkers(one, other, time)
}

// Marking a desk that nobody has, or putting any desk back in service, changes no level.
pub proof fn a_mark_alone_changes_no_level(plan: Plan, desk: Int, is_out: Bool, time: Time) {
  require plan.floor.desks.has(desk)
  require not is_out or every _, own in plan.seats { own != desk }

  claim if plan.with_desk_out(desk, is_out) returns next
      and readings(plan, time) returns before
      and readings(next, time) returns after {
    before == after
  }

  if plan.with_desk_out(desk, is_out) returns next { empty_desks_are_silent(plan, next, time) }
}
