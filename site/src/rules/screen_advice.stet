// Suggests where the spare screens would take the most voice out of the headsets, over a whole day.
import ./clearance
import ./floor { Barrier, screen_barrier }
import ./geometry { Pose, Segment, bearing }
import ./plan { Plan }
import ./sound { Path }
import ./spill

// A screen has to remove more than this much of what one average agent hears.
const least_gain_percent = 5

// `talker` and `listener` are the two agents between whom the screen does the most.
pub data Placement { screen: Pose, talker: Int, listener: Int }

// Places one screen at a time, each where it helps most given those before it.
pub fn suggest(plan: Plan) -> List<Placement> {
  // Suggestions never use more screens than the center owns.
  claim plan.floor.screens.size + result.size <= plan.floor.screens_owned

  // A screen is only said to be between two agents who are at work together.
  claim every it in result {
    it.talker != it.listener and plan.roster.ever_meet(it.talker, it.listener)
  }

  var links = links_of(plan), sites = sites_of(plan, links), chosen = List<Placement>()
  least_gain = links.sum(link => link.cost) / max(plan.seats.size, 1) / 100 * least_gain_percent
  while chosen.size < plan.floor.spare_screens() {
    site = take_best(edit sites, links) else break
    if site.gain <= least_gain { break }
    helped = links.max_by(link => link.gain(site.barrier)) else panic("a gain comes from a link")
    chosen.push(Placement { screen: site.screen, talker: helped.talker, listener: helped.listener })

    taken = [clearance.strip(site.barrier.line)]
    sites.retain(it => clearance.can_stand(it.barrier.line, plan.floor.room, taken))
    for edit link in links { link.add(site.barrier) }
  }

  chosen
}

// The screens are put out, and nothing else changes. Above all, the stock isn't raised to fit them.
pub spec fn adds_only(placements: [Placement], before: Plan, after: Plan) -> Bool {
  after.floor.screens == before.floor.screens + placements.map(it => it.screen)
    and after.floor.screens_owned == before.floor.screens_owned
    and after.floor.room == before.floor.room
    and after.floor.limit == before.floor.limit
    and after.floor.partitions == before.floor.partitions
    and identical(after.floor.desks, before.floor.desks)
    and after.floor.out_of_service == before.floor.out_of_service
    and identical(after.roster, before.roster)
    and every id, desk in before.seats { after.seats.get(id) == desk }
}

pub fn applied(plan: Plan, placements: [Placement]) -> Plan {
  claim if succeeds { adds_only(placements, plan, result) }

  var floor = copy plan.floor
  floor.add_screens(placements.map(placement => placement.screen))
  plan.with_floor(floor)
}

// One agent's voice on its way to another, and its power times the half hours that they share.
data Link { talker: Int, listener: Int, line: Segment, path: Path, half_hours: Int, cost: Int }

fn links_of(plan: Plan) -> List<Link> {
  claim every it in result {
    it.talker != it.listener and plan.roster.ever_meet(it.talker, it.listener)
  }

  barriers = plan.floor.barriers()
  everyone = plan.seats.keys().sorted().map(agent => spill.talker(plan, agent))
  var links = List<Link>()
  for from in everyone {
    for to in everyone {
      half_hours = plan.roster.time_together(from.agent, to.agent)
      if from.agent == to.agent or half_hours == 0 { continue }
      line = Segment { from: from.source.mouth, to: to.source.mouth }
      path = spill.path_between(from, to, barriers)
      cost = half_hours * path.power()
      links.push(Link { talker: from.agent, listener: to.agent, line, path, half_hours, cost })
    }
  }

  links
}

fn Link.add(edit self, barrier: Barrier) {
  top = sound.top_on(@line, barrier) else return
  @path.tops.push(top)
  @cost = @half_hours * @path.power()
}

fn Link.gain(self, barrier: Barrier) -> Int {
  top = sound.top_on(@line, barrier) else return 0
  @cost - @half_hours * Path { ..@path, tops: @path.tops + [top] }.power()
}

// A place where a screen could stand, and what it was last found to gain there.
data Site { screen: Pose, barrier: Barrier, gain: Int }

fn sites_of(plan: Plan, links: [Link]) -> List<Site> {
  taken = clearance.footprints(plan.floor)
  screens = plan.floor.desks.keys().sorted().flat_map(desk => around(plan.floor.desks[desk]))
  screens.filter_map(screen => {
    barrier = screen_barrier(screen)
    if not clearance.can_stand(barrier.line, plan.floor.room, taken) { return none }
    Site { screen, barrier, gain: links.sum(link => link.gain(barrier)) }
  })
}

// Along a desk's front and its two sides. The back is left open, as the way to its chair.
fn around(desk: Pose) -> List<Pose> {
  [(90, 0, 0), (20, -70, 90), (20, 70, 90)].filter_map(((ahead, right, turn)) => {
    Pose { at: try desk.offset(ahead, right).point(), facing: bearing(desk.facing + turn) }
  })
}

// Other screens leave less for a site to gain. So if the leader's figure is brought up to date and
// it still leads, the rest needn't be worked out again.
fn take_best(edit sites: List<Site>, links: [Link]) -> Site? {
  loop {
    leader = try sites.find_max_by(site => site.gain)
    gain = links.sum(link => link.gain(sites[leader].barrier))
    if gain == sites[leader].gain { return sites.remove(leader) }
    sites[leader].gain = gain
  }
}
