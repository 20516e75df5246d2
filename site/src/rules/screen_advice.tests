import ./desk_shape
import ./exposure
import ./floor { Room }
import ./geometry { Bearing }
import ./helpers { Few, Sketch, plan_of, pose, row_of }
import ./pieces
import ./sample

test "the one spare screen goes between the two who hear each other most" {
  desks = [pose(100, 200), pose(400, 200), pose(540, 200)]
  [only] = suggest(plan_of(desks, [:day, :day, :day], screens_owned: 1)) else panic("not one")
  expect only.screen == pose(470, 180, facing: 90)
  expect [only.talker, only.listener].sorted() == [2, 3]
}

test "a long shift together counts for more than a short handover" {
  // Agents 1 and 2 are closer, but share two hours. Agents 2 and 3 share nine.
  desks = [pose(100, 200), pose(240, 200), pose(440, 200)]
  [only] = suggest(plan_of(desks, [:mid, :day, :day], screens_owned: 1)) else panic("not one")
  expect only.screen.at.x > 240
}

test "no screen is spent on agents who never meet, and none is made up" {
  expect suggest(plan_of(row_of(2), [:day, :night], screens_owned: 3)).is_empty()
  expect suggest(plan_of(row_of(2), [:day, :day], screens_owned: 0)).is_empty()
}

test "the sample has a use for each of its six spare screens" {
  expect suggest(sample.plan()).size == 6
}

test "each screen stands clear, and is the best next one by the page's own readings" (
  sketch: Sketch,
) {
  var plan = sketch.plan()
  spots = plan.floor.desks.values().flat_map(around)
  for placement in suggest(plan) {
    taken = clearance.footprints(plan.floor)
    clear = spots.filter(spot => {
      clearance.can_stand(screen_barrier(spot).line, plan.floor.room, taken)
    })

    expect clear.has(placement.screen)
    powers = clear.map(
      screen => exposure.all_day(applied(plan, [Placement { ..placement, screen }])).power
    )
    before = exposure.all_day(plan).power
    plan = applied(plan, [placement])
    expect exposure.all_day(plan).power < before
    expect exposure.all_day(plan).power == powers.min()
  }
}

test "a screen that would barely help stays spare" {
  // The third agent is 17 m from the other two, and only one screen fits between those.
  desks = [pose(100, 200), pose(240, 200), pose(1940, 200)]
  expect suggest(plan_of(desks, [:day, :day, :day], screens_owned: 4)).size == 1
}

fn in_room(plan: Plan, room: Room) -> Plan {
  var floor = copy plan.floor
  pieces.resize(edit floor, room)
  plan.with_floor(floor)
}

test "no screen is suggested whose end would be in a wall" {
  // The desks reach to 1376 across, and a screen between them would reach to 1380.
  desks = [pose(1290, 220, facing: 90), pose(1290, 360, facing: 90)]
  plan = plan_of(desks, [:day, :day], screens_owned: 1)
  expect suggest(in_room(plan, Room { width: 1380, depth: 860 })).size == 1
  expect suggest(in_room(plan, Room { width: 1378, depth: 860 })).is_empty()
}

test "suggested screens are wholly inside the room, however close its walls are to the desks" (
  facing: Bearing,
  gap: Few,
) {
  first = pose(500, 500, facing: facing)
  desks = [first, Pose { at: first.offset(0, 140).point() else panic("it's near"), facing }]
  corners = desks.flat_map(desk_shape.corners)
  width = (corners.map(it => it.x).max() else 0.0).to_int_clamped() + gap
  depth = (corners.map(it => it.y).max() else 0.0).to_int_clamped() + gap

  plan = in_room(plan_of(desks, [:day, :day], screens_owned: 2), Room { width, depth })
  for placement in suggest(plan) {
    for end in [placement.screen.offset(0, -70), placement.screen.offset(0, 70)] {
      expect 0.0 <= end.x <= F64(width) and 0.0 <= end.y <= F64(depth)
    }
  }
}
