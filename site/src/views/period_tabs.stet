// The day as a row of tabs, one for each shift and one for each handover.
import icons { Icon }
import widgets/tabs
import ../rules/rating { Rating }
import ../rules/shifts { Period, Shift }
import ../rules/spill
import ../state/document
import ../state/viewing

pub view PeriodTabs() {
  <tabs.Tabs
    id="periods"
    class="periods"
    aria-label="Shifts"
    items={viewing.periods}
    selected={viewing.period}
    on.select={viewing.show(value.hours.start)}
  >
    view label(period) { <PeriodLabel period={period}/> }
  </tabs.Tabs>
}

view PeriodLabel(period: Period) {
  live ratings = spill.readings(document.plan, period.hours.start).map(it => viewing.rate(it))
  live overheard = @ratings.count(it => it == :overheard)

  <span class="period">
    <span class="name">
      for shift in period.shifts { <ShiftIcon shift={shift}/> }
      <strong>{period.label()}</strong>
      <small>{period.hours.label()}</small>
    </span>
    <span class="pips" aria-hidden="true">
      for kind in Rating.all.reversed() {
        for _ in 0..@ratings.count(it => it == kind) { <i class="rated-{kind.name}"></i> }
      }
    </span>
    <small class="tally">
      if @ratings.is_empty() {
        "Nobody at work"
      } else {
        "{@overheard} of {@ratings.size} overheard"
      }
    </small>
  </span>
}

pub view ShiftIcon(shift: Shift) {
  <span class="shift-icon shift-{shift.name}">
    match shift {
      :day => <Icon name={icons.sun}/>
      :mid => <Icon name={icons.sunset}/>
      :night => <Icon name={icons.moon}/>
    }
  </span>
}
