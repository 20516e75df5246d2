// The room from above, at the time that's being shown.
import ../rules/floor { screen_barrier }
import ../rules/geometry { Pose }
import ../state/document
import ../state/viewing
import ./arrows { Arrows }
import ./furniture { BarrierLine, DeskLabel, DeskTop, Sitter }
import ./noise_map { NoiseMap }

// The space that's drawn outside the walls.
const border = 20

pub view FloorPlan() {
  live room = document.plan.floor.room

  <svg
    id="plan"
    viewBox="{-border} {-border} {@room.width + 2 * border} {@room.depth + 2 * border}"
    role="group"
    aria-label="Floor plan"
  >
    <defs>
      <pattern id="meters" width="100" height="100" patternUnits="userSpaceOnUse">
        <path class="grid" d="M 100 0 V 100 H 0"/>
      </pattern>
    </defs>
    <rect class="carpet" width={@room.width} height={@room.depth}/>
    <NoiseMap/>
    <rect class="walls" fill="url(#meters)" width={@room.width} height={@room.depth}/>
    for number, pose in document.plan.floor.desks key number { <Desk number={number} pose={pose}/> }
    for i, partition in document.plan.floor.partitions key i {
      <BarrierLine class="partition" barrier={partition.barrier()}/>
    }
    for i, screen in document.plan.floor.screens key i {
      <BarrierLine class="screen" barrier={screen_barrier(screen)}/>
    }
    <Arrows/>
    for number, pose in document.plan.floor.desks key number {
      sitter = document.plan.sitter_at(number, viewing.time)
      <DeskLabel number={number} pose={pose} name={sitter.map(agent => viewing.name_of(agent))}/>
    }
  </svg>
}

view Desk(number: Int, pose: Pose) {
  live reading = viewing.readings.first_where(it => it.desk == number)
  live agent = document.plan.roster.agents.get(@reading?.agent else 0)

  <g class="desk" data-desk="{number}">
    <DeskTop pose={pose}/>
    if @reading is some(reading) and @agent is some(agent) {
      <Sitter pose={pose} agent={agent} reading={reading}/>
    }
  </g>
}
