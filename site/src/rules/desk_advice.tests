import ./changes
import ./exposure
import ./floor { Limit }
import ./helpers {
  Few, Sketch, desks_of, night_row, plan_of, pose, row_of, scattered, usable_desks, with_limit,
}
import ./rating
import ./sample
import ./shifts { Hours, Timetable }

test "two agents on a quiet shift go to the two ends of a row" {
  next = suggest(plan_of(row_of(5), [:night, :night]), :night) else panic("none")
  expect desks_of(next).sorted() == [1, 5]
}

test "a shift may use the desks of one that it never meets, but not of one that it does" {
  next = suggest(plan_of(row_of(3), [:night, :night, :day]), :night) else panic("none")
  expect desks_of(next).sorted() == [1, 3, 3]
  expect suggest(plan_of(row_of(3), [:mid, :mid, :day]), :mid) is none
}

test "a small shift is spread out, however loud the shift that it hands over with" {
  // The two on mid sit side by side, far from 26 loud day agents, and desk 29 is free.
  crowd = List.filled_by(26, i => pose(100 + i % 7 * 140, 100 + i / 7 * 180))
  desks = crowd + [pose(1700, 100), pose(1900, 100), pose(1900, 900)]
  plan = plan_of(desks, List.filled(26, Shift.day) + [Shift.mid, Shift.mid])
  var roster = copy plan.roster
  for agent in roster.crew(:day) { roster.set_voice(agent, :loud) }
  next = suggest(plan.with_roster(roster), :mid) else panic("none")
  expect next.users_of(29).size == 1
}

test "there's nothing to suggest for one agent, or for none" {
  expect suggest(plan_of(row_of(3), [:night]), :night) is none
  expect suggest(plan_of([], []), :night) is none
}

test "a suggestion that's been taken isn't followed by another" {
  shift = each(Shift.day, Shift.mid, Shift.night)
  next = suggest(sample.plan(), shift) else panic("none")
  expect suggest(next, shift) is none
}

// Every way to seat a shift while the others stay where they are.
fn seatings(plan: Plan, shift: Shift, placed: [Wish]) -> List<Plan> {
  crew = plan.roster.crew(shift)
  agent = crew.get(placed.size) else return [plan.with_moves(placed)]
  free = usable_desks(plan.floor).filter(desk => {
    placed.all(wish => wish.desk != desk)
      and plan.users_of(desk).all(user => crew.has(user) or not plan.roster.ever_meet(agent, user))
  })

  free.flat_map(desk => seatings(plan, shift, placed + [Wish { agent, desk }]))
}

fn is_no_worse(next: Plan, plan: Plan, shift: Shift) -> Bool {
  exposure.during(next, shift).overheard <= exposure.during(plan, shift).overheard
    and exposure.all_day(next).overheard <= exposure.all_day(plan).overheard
}

// The least exposure of any seating that leaves no more overheard, found by trying every one.
fn quietest(plan: Plan, shift: Shift) -> Int {
  by_power = seatings(plan, shift, []).sorted_by(it => exposure.during(it, shift).power)
  best = by_power.first_where(it => is_no_worse(it, plan, shift)) else panic("none")
  exposure.during(best, shift).power
}

test "the search gets past a seating that no single swap improves" {
  plan = Sketch {
    desks: [(0, 0, 0), (22, 0, 0), (0, 0, 0), (0, 0, 0), (0, 0, 0), (0, 0, 0)],
    agents: [(:mid, :soft, 0), (:night, :loud, 0), (:night, :loud, 33), (:night, :normal, -25)],
    timetable: Timetable { night: Hours { start: 26, end: 44 } },
    screens_owned: 0,
    has_partition: true,
  }.plan()

  next = suggest(plan, :night) else plan
  expect exposure.during(next, :night).power == quietest(plan, :night)
}

// What a shift hears and is heard to say, which is all that would go if it stayed at home.
fn own_power(plan: Plan, shift: Shift) -> Int {
  var roster = copy plan.roster
  for agent in roster.crew(shift) { roster.set_shift(agent, none) }
  exposure.during(plan, shift).power - exposure.during(plan.with_roster(roster), shift).power
}

test "on a small floor, it's as quiet as any allowed seating, and moves no other shift" (
  sketch: Sketch,
  shift: Shift,
) {
  plan = sketch.plan()
  next = suggest(plan, shift) else plan
  for agent, desk in plan.seats {
    if plan.roster.shift_of(agent) != shift { expect next.seats[agent] == desk }
  }

  power = exposure.during(next, shift).power
  expect power - quietest(plan, shift) <= own_power(next, shift) / 50
}

test "with a desk out of service, it's as quiet as any allowed seating at the others" (
  sketch: Sketch,
  shift: Shift,
  dead: Few,
) {
  plan = sketch.plan().with_desk_out(dead + 1, true)
  next = suggest(plan, shift) else plan
  expect next.users_of(dead + 1) == []
  expect exposure.during(next, shift).power - quietest(plan, shift) <= own_power(next, shift) / 50
}

test "the sample's night shift does without two desks, and has them again when they're back" {
  first = suggest(sample.plan(), :night) else panic("none")
  expect desks_of(first)[23] == 16 and desks_of(first)[26] == 10

  marked = sample.plan().with_desk_out(10, true).with_desk_out(16, true)
  next = suggest(marked, :night) else panic("none")
  expect next.users_of(10) == [] and next.users_of(16) == []
  expect figures(marked).0 == 6 and figures(next).0 == 0
  expect suggest(marked.with_desk_out(10, false).with_desk_out(16, false), :night) == first
}

test "on a cluttered floor, a suggestion is quieter and moves no other shift" (
  seed: u32,
  shift: Shift,
) {
  plan = scattered(seed)
  next = suggest(plan, shift) else return
  expect exposure.during(next, shift).power < exposure.during(plan, shift).power
  for agent, desk in plan.seats {
    if plan.roster.shift_of(agent) != shift { expect next.seats[agent] == desk }
  }
}

fn figures(plan: Plan) -> (Int, Text?) {
  night = exposure.during(plan, :night)
  (night.overheard, night.average()?.to_fixed(1))
}

test "the quietest seating is passed over if it leaves someone overheard" {
  plan = night_row([:normal, :normal, :normal, :normal, :soft])
  next = suggest(plan, :night) else panic("none")
  expect next.seats[5] is 2 | 4
  expect figures(plan) == (0, "56.1") and figures(next) == (0, "55.8")
}

test "nothing is suggested if every quieter seating leaves more overheard" {
  plan = night_row([:loud, :loud, :loud, none, :loud])
  expect figures(plan).0 == 3
  expect suggest(plan, :night) is none
}

// The plan with each limit that one of its seats is just under, where a move could tip it over.
fn at_close_limits(plan: Plan) -> List<Plan> {
  times = plan.roster.timetable.periods().map(period => period.hours.start)
  readings = times.flat_map(time => spill.readings(plan, time))
  limits = readings.filter_map(it => Limit.of((try rating.level_of(it.total())) + 1))
  Set.of(limits).keys().map(limit => with_limit(plan, limit))
}

test "at any limit, a small floor gets the quietest seating that leaves no more overheard" (
  sketch: Sketch,
  shift: Shift,
) {
  set_time_limit(120s)
  for plan in at_close_limits(sketch.plan()) {
    next = suggest(plan, shift) else plan
    expect is_no_worse(next, plan, shift)
    expect exposure.during(next, shift).power - quietest(plan, shift) <= own_power(next, shift) / 50
  }
}

test "at any limit, a suggestion for a cluttered floor leaves no more overheard" (
  seed: u32,
  shift: Shift,
) {
  set_time_limit(120s)
  for plan in at_close_limits(scattered(seed)) {
    expect is_no_worse(suggest(plan, shift) else plan, plan, shift)
  }
}

test "at a limit of 52, the first search would leave one more of the sample overheard" {
  plan = with_limit(sample.plan(), 52)
  search = Search(plan, :mid)
  first = search.quieter_plan(plan, search.present_places(plan), none) else panic("none")
  offered = suggest(plan, :mid) else panic("none")
  expect [plan, first, offered].map(it => exposure.during(it, :mid).overheard) == [20, 21, 20]
}

test "a seating is passed over if only the whole day's figure shows more overheard" {
  plan = with_limit(scattered(17), 53)
  search = Search(plan, :mid)
  found = search.quieter_plan(plan, search.present_places(plan), none) else panic("none")
  expect exposure.during(found, :mid).overheard <= exposure.during(plan, :mid).overheard
  expect exposure.all_day(found).overheard > exposure.all_day(plan).overheard
  expect is_no_worse(suggest(plan, :mid) else plan, plan, :mid)
}

test "the sample's day shift gets quieter desks by moving just six agents" {
  plan = sample.plan()
  next = suggest(plan, :day) else panic("none")
  moved = changes.moves(plan, next).map(move => plan.roster.agents[move.agent].name)
  expect moved == ["Paolo", "Bea", "Enzo", "Iñigo", "Kiko", "Liza"]
  day = exposure.during(next, :day)
  expect (day.overheard, day.average()?.to_fixed(1)) == (4, "53.8")
}

// The second search, which counts who's overheard, is reached at the close limits.
test "nobody is moved from a desk that goes to someone with the same voice and facing" (
  seed: u32,
  shift: Shift,
) {
  set_time_limit(120s)
  for plan in at_close_limits(scattered(seed)) {
    next = suggest(plan, shift) else continue
    for move in changes.moves(plan, next) {
      heir =
        next.users_of(move.from).first_where(id => plan.roster.shift_of(id) == shift) else continue

      (leaving, coming) = (plan.roster.agents[move.agent], plan.roster.agents[heir])
      expect (leaving.voice, leaving.swivel) != (coming.voice, coming.swivel)
    }
  }
}
