// Suggests the desks that one shift should use, while everyone else stays where they are.
import random
import ./exposure
import ./geometry { Pose }
import ./overhearing { Tally }
import ./plan { Plan }
import ./seating { Wish }
import ./shifts { Shift }
import ./spill
import ./spill_table { SpillTable }

// The search starts from the present seating and from many shuffled ones. A larger shift gets fewer
// of those, so that the work stays near this many steps.
const effort = 400_000

// Nobody is asked to move for less than this much of the shift's own noise, which is about a tenth
// of a decibel. What the other shifts hear from each other is left out, since no move changes it.
const least_gain_percent = 2

// Returns the plan with the shift reseated, or none if nothing much quieter was found that leaves
// no more agents overheard.
pub fn suggest(plan: Plan, shift: Shift) -> Plan? {
  claim if result is some(next) { next.floor == plan.floor and next.roster == plan.roster }

  // It moves no other shift.
  claim if result is some(next) {
    every id, desk in plan.seats {
      plan.roster.shift_of(id) == shift or next.seats.get(id) == desk
    }
  }

  claim if result is some(next) { overhears_no_more(next, plan, shift) }

  // Counting who's overheard slows the search, so it's first tried without.
  search = Search(plan, shift)
  present = search.present_places(plan)
  quietest = try search.quieter_plan(plan, present, none)
  if overhears_no_more(quietest, plan, shift) { return quietest }

  next = try search.quieter_plan(plan, present, Tally(plan, shift, search.desks, present))
  if not overhears_no_more(next, plan, shift) { panic("the tally counts as the page does") }
  next
}

// The page shows both figures. They can part ways if the shift meets two others.
pub fn overhears_no_more(next: Plan, plan: Plan, shift: Shift) -> Bool {
  exposure.during(next, shift).overheard <= exposure.during(plan, shift).overheard
    and exposure.all_day(next).overheard <= exposure.all_day(plan).overheard
}

// A `member` is a position in `crew`, and a `place` is a position in `desks`. A seating is a list
// of all the places, whose first items are the members', and whose others are vacant.
type Search {
  crew: List<Int>,
  desks: List<Int>,
  // Its headsets are those at the places. The members hear each other for `half_hours`.
  spill: SpillTable,
  half_hours: Int,
  // What each member at each place would trade with the overlapping shifts, weighted by their time
  // together.
  traded: List<List<Int>>,
}

fn Search.new(plan: Plan, shift: Shift) -> Search {
  claim every id in result.crew { plan.roster.shift_of(id) == shift }
  claim every id, desk in plan.seats {
    if plan.roster.shift_of(id) != shift and result.desks.has(desk) {
      every member in result.crew { not plan.roster.ever_meet(member, id) }
    }
  }

  crew = plan.roster.crew(shift)
  others = plan.seats.filter((agent, _) => not crew.has(agent))
  desks = plan.floor.desks_in_service().keys().sorted().filter(desk => {
    crew.all(agent => seating.is_free(others, plan.roster, agent, desk))
  })

  poses = desks.map(desk => plan.floor.desks[desk])
  Search {
    crew,
    desks,
    spill: SpillTable(plan, crew, poses, poses.map(pose => pose.at.vector())),
    half_hours: plan.roster.timetable.hours(shift).length(),
    traded: crew.map(id => poses.map(pose => traded_at(plan, id, pose, others.keys()))),
  }
}

fn traded_at(plan: Plan, agent: Int, desk: Pose, others: [Int]) -> Int {
  barriers = plan.floor.barriers()
  mine = spill.source_of(plan.roster.agents[agent], desk)
  others.filter(other => plan.roster.ever_meet(agent, other)).sum(other => {
    theirs = spill.talker(plan, other).source
    sent = mine.path_to(theirs.mouth, barriers).power()
    heard = theirs.path_to(mine.mouth, barriers).power()
    plan.roster.time_together(agent, other) * (sent + heard)
  })
}

// With a tally, it keeps to seatings that leave no more agents overheard.
fn Search.quieter_plan(self, plan: Plan, present: [Int], take tally: Tally?) -> Plan? {
  best = @without_needless_moves(@best_places(present, edit tally), present)
  (before, after) = (@cost(present), @cost(best))
  if after >= before - before / 100 * least_gain_percent { return none }
  plan.with_moves(@moves(best)) catch _ { panic("the search only uses free desks") }
}

// Two members of one kind can trade places without changing what any headset picks up. So a member
// stays where they are, if their place would go to one of their own kind.
fn Search.without_needless_moves(self, take places: List<Int>, present: [Int]) -> List<Int> {
  for member, kind in @spill.kinds {
    heir = places.find(present[member]) else panic("a seating has every place")
    if @spill.kinds.get(heir) == kind { places.swap(member, heir) }
  }

  places
}

fn Search.moves(self, places: [Int]) -> List<Wish> {
  claim every move in result { @crew.has(move.agent) and @desks.has(move.desk) }

  List.filled_by(@crew.size, member => Wish { agent: @crew[member], desk: @desks[places[member]] })
}

fn Search.present_places(self, plan: Plan) -> List<Int> {
  taken = @crew.map(agent => @desks.find(plan.seats[agent]) else panic("their own desk is free"))
  taken + List.filled_by(@desks.size, place => place).filter(place => not taken.has(place))
}

// The shuffles are the same each time, so a suggestion that's been taken isn't followed by another.
fn Search.best_places(self, present: [Int], edit tally: Tally?) -> List<Int> {
  var shuffled = List.filled_by(@desks.size, place => place), shuffler = random.new(1)
  var best = @improved(present, edit tally)
  restarts = (effort / max(@crew.size * @crew.size * @desks.size, 1)).clamp(4, 300)
  for _ in 0..restarts {
    shuffler.shuffle(edit shuffled)
    found = @improved(shuffled, edit tally)
    is_allowed = tally is none or tally?.excess == 0
    if is_allowed and @cost(found) < @cost(best) { best = found }
  }

  best
}

// Swaps a member with a colleague or a vacant place, for as long as any such swap helps.
fn Search.improved(self, take places: List<Int>, edit tally: Tally?) -> List<Int> {
  if edit tally is some(it) { it.start_from(places) }
  var is_improving = true
  while is_improving {
    is_improving = false
    for member in 0..@crew.size {
      for other in member + 1..places.size {
        before = @cost_of_pair(places, member, other)
        places.swap(member, other)
        var helps = @cost_of_pair(places, member, other) < before
        if edit tally is some(it) { helps = it.keeps_swap(places, member, other, helps) }
        if helps { is_improving = true } else { places.swap(member, other) }
      }
    }
  }

  places
}

fn Search.cost(self, places: [Int]) -> Int {
  var total = 0
  for member in 0..@crew.size {
    total += @traded[member][places[member]]
    for other in 0..member { total += @between(places, member, other) }
  }

  total
}

// The part of the cost that a swap of these two can change.
fn Search.cost_of_pair(self, places: [Int], member: Int, other: Int) -> Int {
  own = @cost_of(places, member)
  if other >= @crew.size { return own }
  own + @cost_of(places, other) - @between(places, member, other)
}

// Most of the search's time is spent here, so this adds up the powers first and weights them once.
fn Search.cost_of(self, places: [Int], member: Int) -> Int {
  here = places[member]
  sent = @spill.from(member, here)
  var power = 0
  for other in 0..@crew.size {
    there = places[other]
    power += sent[there] + @spill.from(other, there)[here]
  }

  @traded[member][here] + @half_hours * power
}

fn Search.between(self, places: [Int], one: Int, other: Int) -> Int {
  (here, there) = (places[one], places[other])
  @half_hours * (@spill.from(one, here)[there] + @spill.from(other, there)[here])
}
