import random
import ./exposure
import ./helpers { scattered, with_limit }
import ./seating { Wish }

type Level = Int where 48 <= it <= 66

test "after any swaps, the excess is what the page's own figures give" (
  seed: u32,
  shift: Shift,
  limit: Level,
) {
  plan = with_limit(scattered(seed), limit)
  crew = plan.roster.crew(shift)
  if crew.is_empty() { return }
  vacant = plan.floor.desks.keys().filter(desk => {
    plan.users_of(desk).all(user => not plan.roster.ever_meet(crew[0], user))
  })

  desks = crew.map(agent => plan.seats[agent]) + vacant
  var places = List.filled_by(desks.size, place => place), dice = random.new(seed)
  var tally = Tally(plan, shift, desks, places)
  for step in 0..20 {
    if step % 4 == 3 {
      dice.shuffle(edit places)
      tally.start_from(places)
    } else {
      (one, other) = (dice.below(crew.size), dice.below(desks.size))
      places.swap(one, other)
      if not tally.keeps_swap(places, one, other, dice.below(2) == 0) { places.swap(one, other) }
    }

    moves = List.filled_by(crew.size, i => Wish { agent: crew[i], desk: desks[places[i]] })
    next = plan.with_moves(moves)
    during = exposure.during(next, shift).overheard - exposure.during(plan, shift).overheard
    all_day = exposure.all_day(next).overheard - exposure.all_day(plan).overheard
    expect tally.excess == [during, all_day, 0].max()
  }
}
