import ./helpers { scattered }

test "a room can always stay as it is or grow, even with furniture that's partly in a wall" (
  seed: u32,
  wider: u8,
  deeper: u8,
) {
  var floor = copy scattered(seed).floor
  room = Room { width: floor.room.width + wider, depth: floor.room.depth + deeper }
  resize(edit floor, room)
  expect floor.room == room
}
