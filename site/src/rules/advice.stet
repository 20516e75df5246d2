// Both suggestions for one plan, each with what it would achieve.
import ./desk_advice
import ./exposure { Exposure }
import ./plan { Plan }
import ./screen_advice { Placement }
import ./shifts { Shift }

// A plan that could replace the present one.
pub data Proposal { plan: Plan, before: Exposure, after: Exposure }

pub data Advice {
  base: Plan,
  shift: Shift,
  desks: Proposal?,
  screens: Proposal?,
  placements: List<Placement>,
}

pub fn advise(base: Plan, shift: Shift) -> Advice {
  // The page goes by these to tell whether the advice is out of date.
  claim result.base == base and result.shift == shift

  // Taking the desks changes only that shift's seats.
  claim if result.desks is some(proposal) {
    proposal.plan.floor == base.floor
      and proposal.plan.roster == base.roster
      and every id, desk in base.seats {
        base.roster.shift_of(id) == shift or proposal.plan.seats.get(id) == desk
      }
  }

  // Taking the desks never leaves more agents overheard, in the figure beside them or over the day.
  claim if result.desks is some(proposal) {
    proposal.after.overheard <= proposal.before.overheard
      and exposure.all_day(proposal.plan).overheard <= exposure.all_day(base).overheard
  }

  // Taking the screens puts out just those that were listed, from the stock that the center has.
  claim if result.screens is some(proposal) {
    screen_advice.adds_only(result.placements, base, proposal.plan)
  } else {
    result.placements.is_empty()
  }

  // The page only lists a screen as between two agents who are at work together.
  claim every it in result.placements {
    it.talker != it.listener and base.roster.ever_meet(it.talker, it.listener)
  }

  desks = desk_advice.suggest(base, shift).map(plan => Proposal {
    plan,
    before: exposure.during(base, shift),
    after: exposure.during(plan, shift),
  })

  placements = screen_advice.suggest(base)
  Advice { base, shift, desks, screens: with_screens(base, placements), placements }
}

fn with_screens(base: Plan, placements: [Placement]) -> Proposal? {
  if placements.is_empty() { return none }
  plan = screen_advice.applied(base, placements) catch _ { panic("the screens are spare, and fit") }
  Proposal { plan, before: exposure.all_day(base), after: exposure.all_day(plan) }
}
