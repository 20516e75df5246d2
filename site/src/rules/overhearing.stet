// Keeps count of who's overheard while a search reseats one shift. Members, places and seatings are
// as in desk_advice.
import ./geometry { Vector }
import ./plan { Plan }
import ./rating
import ./shifts { Shift }
import ./spill { Talker }
import ./spill_table { SpillTable, powers_at }

// The headsets are those at the places, and then those of the other shifts' agents whom the shift
// meets. Each has one level, which is its power at the loudest time of the shift.
pub type Tally {
  // The search's own table leaves out the other shifts' headsets, since a tally is seldom needed.
  spill: SpillTable,
  // The levels without the shift's own voices, and with them.
  background: List<Int>,
  levels: List<Int> = [],
  too_loud: Int,
  // For each of the other agents, whether they're also overheard outside the shift's hours.
  is_overheard_anyway: List<Bool>,
  most: Count = Count {},
  // How many more are overheard than in the present seating, or 0 if there are no more.
  pub readonly excess: Int = 0,
}

// Those who are overheard during the shift, and those of them who are at no other time.
data Count { during: Int = 0, only_then: Int = 0 }

pub fn Tally.new(plan: Plan, shift: Shift, desks: [Int], present: [Int]) -> Tally {
  crew = plan.roster.crew(shift)
  others = plan.seats.keys()
    .filter(id => {
      not crew.has(id) and crew.any(member => plan.roster.ever_meet(id, member))
    })
    .map(id => spill.talker(plan, id))

  poses = desks.map(desk => plan.floor.desks[desk])
  headsets = poses.map(pose => pose.at.vector()) + others.map(other => other.source.mouth)
  anyway = overheard_outside(plan, shift)
  var tally = Tally {
    spill: SpillTable(plan, crew, poses, headsets),
    background: background_at(headsets, plan, shift, others),
    too_loud: rating.least_overheard(plan.floor.limit),
    is_overheard_anyway: others.map(other => anyway.has(other.agent)),
  }

  tally.start_from(present)
  tally.most = tally.count(present)
  tally.excess = 0
  tally
}

fn background_at(headsets: [Vector], plan: Plan, shift: Shift, others: [Talker]) -> List<Int> {
  barriers = plan.floor.barriers()
  voices = others.map(other => powers_at(headsets, other.source, barriers))
  places = headsets.size - others.size
  var loudest = List.filled(headsets.size, 0)
  for period in plan.roster.timetable.periods().filter(it => it.shifts.has(shift)) {
    is_here = others.map(other => plan.roster.is_working(other.agent, period.hours.start))
    for headset in 0..headsets.size {
      if headset >= places and not is_here[headset - places] { continue }
      var level = 0
      for i, voice in voices {
        if is_here[i] { level += voice[headset] }
      }

      loudest[headset] = max(loudest[headset], level)
    }
  }

  loudest
}

fn overheard_outside(plan: Plan, shift: Shift) -> List<Int> {
  periods = plan.roster.timetable.periods().filter(it => not it.shifts.has(shift))
  readings = periods.flat_map(period => spill.readings(plan, period.hours.start))
  readings.filter(it => rating.rate(it, plan.floor.limit) == :overheard).map(it => it.agent)
}

pub fn Tally.start_from(edit self, places: [Int]) {
  @levels = @background
  for member in 0..@spill.kinds.size {
    for headset, power in @spill.from(member, places[member]) { @levels[headset] += power }
  }

  @excess = @excess_in(places)
}

// Judges the swap that led to `places`, and follows it if it's to be kept. One that lowers the
// excess always is, and one that leaves it alone is kept if it's quieter.
pub fn Tally.keeps_swap(edit self, places: [Int], one: Int, other: Int, is_quieter: Bool) -> Bool {
  if @excess == 0 and not is_quieter { return false }
  @move(one, places[other], places[one])
  @move(other, places[one], places[other])
  excess = @excess_in(places)
  if excess < @excess or (excess == @excess and is_quieter) {
    @excess = excess
    return true
  }

  @move(one, places[one], places[other])
  @move(other, places[other], places[one])
  false
}

// A position past the last member stands for a vacant place, which has no voice to move.
fn Tally.move(edit self, member: Int, from: Int, to: Int) {
  if member >= @spill.kinds.size { return }
  (lost, gained) = (@spill.from(member, from), @spill.from(member, to))
  for headset in 0..@levels.size { @levels[headset] += gained[headset] - lost[headset] }
}

fn Tally.excess_in(self, places: [Int]) -> Int {
  count = @count(places)
  max(max(count.during - @most.during, count.only_then - @most.only_then), 0)
}

fn Tally.count(self, places: [Int]) -> Count {
  members = places[..@spill.kinds.size].count(place => @levels[place] >= @too_loud)
  var count = Count { during: members, only_then: members }
  for i, is_overheard_anyway in @is_overheard_anyway {
    if @levels[places.size + i] < @too_loud { continue }
    count.during += 1
    if not is_overheard_anyway { count.only_then += 1 }
  }

  count
}
