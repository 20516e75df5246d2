// The room and its furniture: desks, built-in partitions, and the movable screens that the center
// owns a fixed number of.
import json { Json }
import ./geometry { Point, Pose, Segment, longest_side }

pub const screen_width = 140
pub const screen_height = 160

// Two chairs can't be closer than this, or their sitters would be in each other's laps.
const chair_room = 60

pub type Side = Int where 300 <= it <= longest_side
pub type Height = Int where 100 <= it <= 240
pub type ScreenCount = Int where 0 <= it <= 999, "Enter a number from 0 to 999."

// The level in decibels from which a caller is taken to make out other people's words.
pub type Limit = Int where 30 <= it <= 80, "Enter a number from 30 to 80."

pub data Room { width: Side, depth: Side }

pub fn Room.holds(self, point: Point) -> Bool { point.x <= @width and point.y <= @depth }

pub data Partition { from: Point, to: Point, height: Height } where from != to

// Anything that stands in a voice's way, whether it's a partition or a screen.
pub data Barrier { line: Segment, height: Int }

pub fn Partition.barrier(self) -> Barrier {
  Barrier { line: Segment { from: @from.vector(), to: @to.vector() }, height: @height }
}

// A screen's pose is that of its middle, looking out from one face.
pub fn screen_barrier(screen: Pose) -> Barrier {
  half = screen_width / 2
  line = Segment { from: screen.offset(0, -half), to: screen.offset(0, half) }
  Barrier { line, height: screen_height }
}

pub type Misfit =
  | outside_room
  | chairs_too_close
  | no_length
  | no_space
  | no_spare_screens
  | screens_in_use

fn are_apart(a: Point, b: Point) -> Bool {
  (a.x - b.x) * (a.x - b.x) + (a.y - b.y) * (a.y - b.y) >= chair_room * chair_room
}

// Desks are known by their numbers, and a desk's pose is that of its chair.
pub type Floor {
  pub readonly room: Room,
  pub readonly desks: Map<Int, Pose> = Map(),
  pub readonly partitions: List<Partition> = [],
  pub readonly screens: List<Pose> = [],
  pub readonly screens_owned: ScreenCount,
  pub limit: Limit = 58,
  // The numbers of the desks that nobody may be given. They're still furniture.
  pub readonly out_of_service: Set<Int> = Set(),
}
  // A mark goes when its desk does, so that a new desk with that number starts in service.
  claim every number in @out_of_service { @desks.has(number) }
  // The floor never has more screens on it than the center owns.
  claim @screens.size <= @screens_owned
  // No chair is on top of another.
  // allow(slow-guard): One room holds some hundreds of desks at the most.
  claim every one, a in @desks {
    every other, b in @desks { one == other or are_apart(a.at, b.at) }
  }
  // Nothing is lost beyond the walls.
  claim every _, desk in @desks { @room.holds(desk.at) }
  claim every screen in @screens { @room.holds(screen.at) }
  claim every partition in @partitions { @room.holds(partition.from) and @room.holds(partition.to) }

pub Floor is Json

pub fn Floor.new(room: Room, screens_owned: ScreenCount) -> Floor { Floor { room, screens_owned } }

pub fn Floor.spare_screens(self) -> Int { @screens_owned - @screens.size }

pub fn Floor.barriers(self) -> List<Barrier> {
  // Every partition and every screen is in a voice's way, and nothing else is.
  claim result.size == @partitions.size + @screens.size
  claim every i, partition in @partitions { identical(result[i], partition.barrier()) }
  claim every i, screen in @screens {
    identical(result[@partitions.size + i], screen_barrier(screen))
  }

  @partitions.map(partition => partition.barrier()) + @screens.map(screen_barrier)
}

// Adds a desk under the lowest number that's free, and returns that number.
pub fn Floor.add_desk(edit self, pose: Pose) -> Int {
  claim if succeeds { @is_in_service(result) and not (old @desks).has(result) }
  claim @out_of_service == old @out_of_service

  var number = 1
  while @desks.has(number) { number += 1 }
  @put_desk(number, pose)
  number
}

pub fn Floor.put_desk(edit self, number: Int, pose: Pose) {
  claim @out_of_service == old @out_of_service

  if not @room.holds(pose.at) { fail Misfit.outside_room }
  if @desks.any((other, desk) => other != number and not are_apart(desk.at, pose.at)) {
    fail Misfit.chairs_too_close
  }

  @desks[number] = pose
}

pub fn Floor.remove_desk(edit self, number: Int) {
  @desks.swap_remove(number)
  @out_of_service.swap_remove(number)
}

pub fn Floor.is_in_service(self, desk: Int) -> Bool {
  @desks.has(desk) and not @out_of_service.has(desk)
}

// The desks that agents may be given.
pub fn Floor.desks_in_service(self) -> Map<Int, Pose> {
  claim every desk: Int { result.has(desk) == @is_in_service(desk) }

  @desks.filter((number, _) => not @out_of_service.has(number))
}

pub spec fn Floor.has_all_but_marks_of(self, other: Floor) -> Bool {
  @room == other.room
    and identical(@desks, other.desks)
    and @partitions == other.partitions
    and @screens == other.screens
    and @screens_owned == other.screens_owned
    and @limit == other.limit
}

pub fn Floor.set_out_of_service(edit self, desk: Int, is_out: Bool) {
  require @desks.has(desk)

  if is_out { @out_of_service.add(desk) } else { @out_of_service.swap_remove(desk) }
}

pub fn Floor.add_partition(edit self, partition: Partition) {
  if not (@room.holds(partition.from) and @room.holds(partition.to)) { fail Misfit.outside_room }
  @partitions.push(partition)
}

pub fn Floor.put_partition(edit self, index: Int, partition: Partition) {
  if not (@room.holds(partition.from) and @room.holds(partition.to)) { fail Misfit.outside_room }
  @partitions[index] = partition
}

pub fn Floor.remove_partition(edit self, index: Int) { @partitions.remove(index) }

// Adds all of the screens, or none of them.
pub fn Floor.add_screens(edit self, more: [Pose]) {
  claim succeeds == (more.size <= old @spare_screens() and more.all(it => @room.holds(it.at)))
  claim @screens == if succeeds { old @screens + more } else { old @screens }
  claim @screens_owned == old @screens_owned

  if more.size > @spare_screens() { fail Misfit.no_spare_screens }
  if not more.all(screen => @room.holds(screen.at)) { fail Misfit.outside_room }
  @screens.extend(more)
}

pub fn Floor.put_screen(edit self, index: Int, pose: Pose) {
  if not @room.holds(pose.at) { fail Misfit.outside_room }
  @screens[index] = pose
}

pub fn Floor.remove_screen(edit self, index: Int) { @screens.remove(index) }

pub fn Floor.set_screens_owned(edit self, count: ScreenCount) {
  if count < @screens.size { fail Misfit.screens_in_use }
  @screens_owned = count
}

pub fn Floor.resize(edit self, room: Room) {
  fits = @desks.all((_, desk) => room.holds(desk.at))
    and @screens.all(screen => room.holds(screen.at))
    and @partitions.all(partition => room.holds(partition.from) and room.holds(partition.to))
  if not fits { fail Misfit.outside_room }
  @room = room
}
