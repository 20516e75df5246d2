// What each of a shift's agents would spill from each desk to each headset. The desk search looks
// these up many times over, so they're worked out once.
import ./floor { Barrier }
import ./geometry { Pose, Vector }
import ./plan { Plan }
import ./roster { Swivel, Voice }
import ./sound { Source }
import ./spill

// A `member` is a position in the crew that it was made for, and a `place` is one in the desks.
pub type SpillTable {
  // Each member's kind. Agents of one kind have the same voice and swivel, and so spill alike.
  pub readonly kinds: List<Int>,
  // By kind, place and headset. These are powers at one moment, and aren't weighted by hours.
  powers: List<List<List<Int>>>,
}

pub fn SpillTable.new(plan: Plan, crew: [Int], desks: [Pose], headsets: [Vector]) -> SpillTable {
  barriers = plan.floor.barriers()
  var powers = Map<(Voice, Swivel), List<List<Int>>>(), kinds = List<Int>()
  for id in crew {
    agent = plan.roster.agents[id]
    key = (agent.voice, agent.swivel)
    if not powers.has(key) {
      powers[key] = desks.map(desk => powers_at(headsets, spill.source_of(agent, desk), barriers))
    }

    kinds.push(powers.position(key) else panic("it was just added"))
  }

  SpillTable { kinds, powers: powers.values() }
}

// What reaches each headset from a member at a place. It's 0 at that place's own.
pub fn SpillTable.from(self, member: Int, place: Int) -> read List<Int> {
  @powers[@kinds[member]][place]
}

// What reaches each headset from one voice. Nobody hears their own.
pub fn powers_at(headsets: [Vector], source: Source, barriers: [Barrier]) -> List<Int> {
  headsets.map(it => if it == source.mouth { 0 } else { Int(source.path_to(it, barriers).power()) })
}
