// What a sheet would do to a plan, worked out before anything changes.
import ./changes { Changes }
import ./exposure
import ./merging { Missing }
import ./plan { Plan }
import ./sheet { Mistake }
import ./sheet_seating { NoRoom }

// All that a preview depends on. The page goes by this to tell whether one is out of date.
pub data Request { base: Plan, text: Text, missing: Missing }

// `plan` is just what would replace the present one. The counts are for the whole day.
pub data Preview { plan: Plan, changes: Changes, overheard_before: Int, overheard_after: Int }

pub type Verdict = wrong(List<Mistake>) | refused(NoRoom) | no_change | ready(Preview)

pub fn judge(request: Request) -> Verdict {
  // Nothing is changed behind the manager's back: not the floor, the hours or anyone who's
  // unlisted.
  claim if result is :ready(it) {
    it.plan.floor == request.base.floor
      and it.plan.roster.timetable == request.base.roster.timetable
  }

  claim if result is :ready(it) {
    every id: Int {
      it.changes.mentions(id)
        or (it.plan.roster.agents.get(id) == request.base.roster.agents.get(id)
          and it.plan.seats.get(id) == request.base.seats.get(id))
    }
  }

  base = request.base
  entries = sheet.read(request.text, base) catch mistakes { return :wrong(mistakes.all) }
  plan = merging.merge(base, entries, request.missing) catch refusal { return :refused(refusal) }
  if plan == base { return :no_change }
  :ready(Preview {
    plan,
    changes: changes.between(base, plan),
    overheard_before: exposure.all_day(base).overheard,
    overheard_after: exposure.all_day(plan).overheard,
  })
}
