// A suggestion drawn over the plan, before it's been taken.
import ../rules/advice { Advice }
import ../rules/floor { screen_barrier }
import ../state/advising
import ../state/viewing
import ./furniture { BarrierLine, DeskLabel, DeskTop }
import ./suggestions { site_label }

// The marks go with the panel that explains them, which a selection replaces.
pub view Marks() {
  advice = advising.latest else return

  if not advising.is_current or viewing.selected is not none { return }

  <g class="marks">
    if advising.marked == :screens { <ScreenMarks advice={advice}/> }
    if advising.marked == :desks and viewing.period.shifts.has(advice.shift) {
      <DeskMarks advice={advice}/>
    }
  </g>
}

view ScreenMarks(advice: Advice) {
  for i, placement in advice.placements key i {
    <g class="site" data-site={site_label(i)}>
      <BarrierLine barrier={screen_barrier(placement.screen)}/>
      <circle cx={placement.screen.at.x} cy={placement.screen.at.y} r="17"/>
      <text x={placement.screen.at.x} y={placement.screen.at.y}>{site_label(i)}</text>
    </g>
  }
}

view DeskMarks(advice: Advice) {
  plan = advice.desks?.plan else return

  for agent in plan.roster.crew(advice.shift) {
    number = plan.seats[agent]
    pose = plan.floor.desks[number]
    <g class="post">
      <DeskTop pose={pose}/>
      <DeskLabel number={number} pose={pose} name={plan.roster.agents[agent].name}/>
    </g>
  }
}
