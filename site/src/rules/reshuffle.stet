// Makes room when a change leaves someone standing, by moving as few of the others as it can.
//
// With three shifts, that's only of use when one shift meets two others that could share desks, and
// too few desks are wholly empty for it. So that shift chooses first, and the other two double up.
import ./geometry { Pose }
import ./roster { Roster }
import ./seating { NoFreeDesk, Seats, Wish }
import ./shifts { Shift }

part proofs/reshuffle

// `stays` has the desk that each agent has now. They're granted as by `seating.arrange`, unless
// that would leave someone standing.
pub fn arrange(roster: Roster, desks: Map<Int, Pose>, stays: [Wish]) -> Seats {
  claim if succeeds { seating.seats_everyone(result, roster, desks) }
  claim if succeeds {
    seating.answers_all(result, roster, desks, stays)
      or any agent: Int { seating.may_refuse(roster, desks, stays, agent) }
  }

  claim if fails { not seating.has_room(roster, desks) }
  claim if fails NoFreeDesk { agent } {
    seating.may_refuse(roster, desks, stays, agent)
      and seating.colleagues(roster, agent).size >= desks.size
  }

  seating.arrange(roster, desks, stays) catch standing {
    shift = roster.shift_of(standing.agent) else panic("only someone on a shift needs a desk")
    arrange_around(shift, roster, desks, stays) catch still {
      proof {
        seating.only_a_shift_that_meets_both_is_stuck(roster, desks, standing.agent)
        seating.only_a_shift_that_meets_both_is_stuck(roster, desks, still.agent)
      }

      fail standing
    }
  }
}

// One shift takes the desks that it needs, and everyone else stays unless they're in its way.
fn arrange_around(shift: Shift, roster: Roster, desks: Map<Int, Pose>, stays: [Wish]) -> Seats {
  claim if succeeds { seating.seats_everyone(result, roster, desks) }
  claim if fails NoFreeDesk { agent } {
    roster.shift_of(agent) is some(own)
      and seating.colleagues(roster, agent).size >= desks.size
      and (own != shift or not seating.has_room(roster, desks))
  }

  crew = roster.crew(shift)
  chosen = cheapest_desks(roster, desks, stays, shift)
  kept = stays.filter(it => crew.has(it.agent) and chosen.has(it.desk))
  first = kept + wishes_for_any(crew, chosen)

  // Spelling out where the displaced go keeps that from depending on the roster's order.
  rest = stays + wishes_for_any(roster.agents.keys().sorted(), desks.keys().sorted())
  proof the_first_shift_is_seated(shift, roster, desks, chosen, first, rest)
  seating.arrange(roster, desks, first + rest)
}

// A desk for each of a shift's agents, where that moves the fewest. Its own desks win a tie.
fn cheapest_desks(roster: Roster, desks: Map<Int, Pose>, stays: [Wish], shift: Shift) -> List<Int> {
  claim are_enough(result, roster, desks, shift)

  var ranked = desks.keys().sorted_by(desk => {
    users = Set.of(stays.filter(it => it.desk == desk).filter_map(it => roster.shift_of(it.agent)))
    (kept, displaced) = (Int(users.has(shift)), users.count(user => user != shift))
    (displaced - kept, -kept, desk)
  })

  ranked.truncate(roster.crew(shift).size)
  ranked
}

// Each agent in turn takes the first of these desks that's free for them.
fn wishes_for_any(agents: [Int], desks: [Int]) -> List<Wish> {
  claim every wish: Wish {
    result.has(wish) == (agents.has(wish.agent) and desks.has(wish.desk))
  }

  agents.flat_map(agent => desks.map(desk => Wish { agent, desk }))
}
