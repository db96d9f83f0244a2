import ./crypt { Crypt }

// There's one wall, at 250. A barrel can cross it while the level is from 53 to 83.
fn flooded_to(level: Int) -> Water {
  var water = Water(Crypt { walls: [Wall { at: 5, top: 30, arch: 100 }], grates: [0] }, 10_000)
  while water.levels[0] < level { _ = water.pour() }
  water
}

fn after_drifting(level: Int, inches: Int, take barrels: List<Place>) -> List<Place> {
  require are_in_line(barrels)

  water = flooded_to(level)
  for _ in 0..inches { drift(water, edit barrels) }
  barrels
}

test "a barrel lies still until it floats" {
  expect after_drifting(22, 10, [100]) == [100]
  expect after_drifting(23, 10, [100]) == [110]
}

test "a barrel that would scrape the wall or the arch doesn't pass" {
  expect after_drifting(52, 300, [100]) == [212]
  expect after_drifting(53, 300, [100]) == [400]
  expect after_drifting(83, 300, [100]) == [400]
  expect after_drifting(84, 300, [100]) == [212]
}

test "barrels queue behind one that's stopped" {
  barrels = after_drifting(90, 300, [150, 90, 30])
  expect barrels == [212, 164, 116]
  expect motion(flooded_to(90), barrels, 0) == :stopped(:too_high)
  expect motion(flooded_to(40), barrels, 0) == :stopped(:too_shallow)
  expect motion(flooded_to(90), barrels, 1) == :queued
}

test "a barrel that's caught on a wall stays between the wall and its arch" {
  expect after_drifting(40, 10, [260]) == [260] and keel_height(flooded_to(40), 260) == 30
  expect after_drifting(200, 10, [260]) == [260] and keel_height(flooded_to(200), 260) == 62
  expect keel_height(flooded_to(200), 212) == 178
}

test "a delivered barrel doesn't block the door" {
  expect after_drifting(60, 1000, [150, 90, 30]) == [door_x, door_x, door_x]
}
