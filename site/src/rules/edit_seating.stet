// Seats everyone after one edit to the floor, the roster or the hours. Whoever can stay does, and
// only if that leaves someone standing does it make room, by moving as few others as it can.
//
// With three shifts, there's only room to make when one shift meets two others that could share
// desks, and too few desks are wholly empty for it. So that shift chooses first, and the other two
// double up.
//
// sheet_seating can't serve here. It always moves the fewest, even if that takes a desk from
// someone whose hours are the same, where an edit moves those whose hours it changed.
import ./geometry { Pose }
import ./roster { Roster }
import ./seating { NoFreeDesk, Seats, Wish }
import ./shifts { Shift }

part proofs/edit_seating

// `stays` has the desk that each agent has now. They're granted in order, unless that would leave
// someone standing.
pub fn seat_or_make_room(roster: Roster, desks: Map<Int, Pose>, stays: [Wish]) -> Seats {
  claim if succeeds { seating.seats_everyone(result, roster, desks) }
  claim if succeeds {
    seating.answers_all(result, roster, desks, stays)
      or any agent: Int { seating.may_refuse(roster, desks, stays, agent) }
  }

  claim if fails { not seating.has_room(roster, desks) }
  claim if fails NoFreeDesk { agent } {
    seating.may_refuse(roster, desks, stays, agent)
      and seating.colleagues(roster, agent).size >= desks.size
  }

  seating.seat_by_wishes(roster, desks, stays) catch standing {
    shift = roster.shift_of(standing.agent) else panic("only someone on a shift needs a desk")
    seat_shift_first(shift, roster, desks, stays) catch still {
      proof {
        seating.only_a_shift_that_meets_both_is_stuck(roster, desks, standing.agent)
        seating.only_a_shift_that_meets_both_is_stuck(roster, desks, still.agent)
      }

      fail standing
    }
  }
}

// One shift takes the desks that it needs, and everyone else stays unless they're in its way.
fn seat_shift_first(shift: Shift, roster: Roster, desks: Map<Int, Pose>, stays: [Wish]) -> Seats {
  claim if succeeds { seating.seats_everyone(result, roster, desks) }
  claim if fails NoFreeDesk { agent } {
    roster.shift_of(agent) is some(own)
      and seating.colleagues(roster, agent).size >= desks.size
      and (own != shift or not seating.has_room(roster, desks))
  }

  crew = roster.crew(shift)
  chosen = desks_to_clear(roster, desks, stays, shift)
  kept = stays.filter(it => crew.has(it.agent) and chosen.has(it.desk))
  first = kept + wishes_for_any(crew, chosen)

  // Spelling out where the displaced go keeps that from depending on the roster's order.
  rest = stays + wishes_for_any(roster.agents.keys().sorted(), desks.keys().sorted())
  proof the_first_shift_is_seated(shift, roster, desks, chosen, first, rest)
  seating.seat_by_wishes(roster, desks, first + rest)
}

// A desk for each of a shift's agents, where that moves the fewest. Its own desks win a tie.
// A sheet ranks desks differently, by `DeskOptions.cost_of_reserving`, which says why.
fn desks_to_clear(roster: Roster, desks: Map<Int, Pose>, stays: [Wish], shift: Shift) -> List<Int> {
  claim are_enough(result, roster, desks, shift)

  var ranked = desks.keys().sorted_by(desk => {
    users = Set.of(stays.filter(it => it.desk == desk).filter_map(it => roster.shift_of(it.agent)))
    (kept, displaced) = (Int(users.has(shift)), users.count(user => user != shift))
    (displaced - kept, -kept, desk)
  })

  ranked.truncate(roster.crew(shift).size)
  ranked
}

// Each agent in turn takes the first of these desks that's free for them.
fn wishes_for_any(agents: [Int], desks: [Int]) -> List<Wish> {
  claim every wish: Wish {
    result.has(wish) == (agents.has(wish.agent) and desks.has(wish.desk))
  }

  agents.flat_map(agent => desks.map(desk => Wish { agent, desk }))
}
