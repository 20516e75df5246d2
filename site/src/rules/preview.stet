// What a sheet would do to a plan, worked out before anything changes.
import ./changes { Changes }
import ./exposure
import ./merging { Missing }
import ./plan { Plan }
import ./sheet { Findings, Mistake, Sheet, Warnings }
import ./sheet_seating { NoRoom }

// All that a preview depends on. The page goes by this to tell whether one is out of date.
pub data Request { base: Plan, text: Text, missing: Missing }

// All that the page shows about a sheet. The warnings come whatever the verdict is.
pub data Preview { request: Request, warnings: Warnings, verdict: Verdict }

pub type Verdict = wrong(List<Mistake>) | refused(NoRoom) | no_change | ready(Effect)

// `plan` is just what would replace the present one. The counts are for the whole day.
pub data Effect { plan: Plan, changes: Changes, overheard_before: Int, overheard_after: Int }

pub fn judge(request: Request) -> Preview {
  claim result.request == request

  // Nothing is changed behind the manager's back: not the floor, the hours or anyone who's
  // unlisted.
  claim if result.verdict is :ready(it) {
    it.plan.floor == request.base.floor
      and it.plan.roster.timetable == request.base.roster.timetable
  }

  claim if result.verdict is :ready(it) {
    every id: Int {
      it.changes.mentions(id)
        or (it.plan.roster.agents.get(id) == request.base.roster.agents.get(id)
          and it.plan.seats.get(id) == request.base.seats.get(id))
    }
  }

  Findings { warnings, contents } = sheet.read(request.text, request.base)
  verdict: Verdict = match contents {
    :mistakes(mistakes) => :wrong(mistakes)
    :entries(entries) => verdict_on(entries, request.base, request.missing)
  }

  Preview { request, warnings, verdict }
}

fn verdict_on(entries: Sheet, base: Plan, missing: Missing) -> Verdict {
  plan = merging.merge(base, entries, missing) catch refusal { return :refused(refusal) }
  if plan == base { return :no_change }
  :ready(Effect {
    plan,
    changes: changes.between(base, plan),
    overheard_before: exposure.all_day(base).overheard,
    overheard_after: exposure.all_day(plan).overheard,
  })
}
