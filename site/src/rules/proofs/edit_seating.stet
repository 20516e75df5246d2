// The lemma that a shift which chooses first is seated, if there's room for it at all.
part of edit_seating

spec fn members(roster: Roster, shift: Shift) -> [Int] {
  roster.agents.keys().filter(id => roster.shift_of(id) == shift)
}

// There's a different desk for each of a shift's agents, or else these are all the desks there are.
spec fn are_enough(chosen: [Int], roster: Roster, desks: Map<Int, Pose>, shift: Shift) -> Bool {
  chosen.all_distinct(desk => desk)
    and (every desk in chosen { desks.has(desk) })
    and chosen.size == min(members(roster, shift).size, desks.size)
}

proof fn the_first_shift_is_seated(
  shift: Shift,
  roster: Roster,
  desks: Map<Int, Pose>,
  chosen: [Int],
  first: [Wish],
  rest: [Wish],
) {
  require are_enough(chosen, roster, desks, shift)
  require every wish: Wish {
    first.has(wish) == (roster.shift_of(wish.agent) == shift and chosen.has(wish.desk))
  }

  claim not seating.has_room(roster, desks) or every agent: Int {
    roster.shift_of(agent) != shift or not seating.may_refuse(roster, desks, first + rest, agent)
  }

  crew = members(roster, shift)
  if crew.size > desks.size {
    seating.a_crowd_has_no_room(crew, roster, desks)
  } else {
    // The rest of the shift are too few to have taken every chosen desk.
    prove every kept: Seats {
      if seating.answers_all(kept, roster, desks, first + rest) {
        every agent in crew { kept.has(agent) }
      }
    } by {
      if crew.first_where(id => not kept.has(id)) is some(agent) {
        prove every desk in chosen {
          any other in crew { kept.get(other) == desk }
        } by {
          prove first.has(Wish { agent, desk })
        }

        others = crew.filter(id => id != agent)
        pigeonhole(chosen, desk => desk, others.map(id => kept.get(id) else 0))
      }
    }
  }
}
