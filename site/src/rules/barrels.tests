import ./crypt { Crypt }
import ./helpers { flooded_to }

// There's one wall, at 250. A plain barrel can cross it while the level is from 53 to 83.
fn water_at(level: Int) -> Water {
  crypt = Crypt { walls: [Wall { at: 5, top: 30, arch: 100 }], grates: [0] }
  flooded_to(level, Water(crypt, 10_000))
}

fn after_drifting(level: Int, inches: Int, take barrels: List<Barrel>) -> List<Place> {
  require are_in_line(barrels)

  water = water_at(level)
  for _ in 0..inches { drift(water, edit barrels) }
  barrels.map(it => it.x)
}

test "a barrel lies still until it floats" {
  expect after_drifting(22, 10, [plain(100)]) == [100]
  expect after_drifting(23, 10, [plain(100)]) == [110]
}

test "a barrel that would scrape the wall or the arch doesn't pass" {
  expect after_drifting(52, 300, [plain(100)]) == [212]
  expect after_drifting(53, 300, [plain(100)]) == [400]
  expect after_drifting(83, 300, [plain(100)]) == [400]
  expect after_drifting(84, 300, [plain(100)]) == [212]
}

test "barrels queue behind one that's stopped" {
  places = after_drifting(90, 300, [150, 90, 30].map(plain))
  expect places == [212, 164, 116]
  barrels = places.map(plain)
  expect motion(water_at(90), barrels, 0) == :stopped(:too_high)
  expect motion(water_at(40), barrels, 0) == :stopped(:too_shallow)
  expect motion(water_at(90), barrels, 1) == :queued
}

test "a barrel that's caught on a wall stays between the wall and its arch" {
  expect after_drifting(40, 10, [plain(260)]) == [260]
  expect keel_height(water_at(40), plain(260)) == 30
  expect after_drifting(200, 10, [plain(260)]) == [260]
  expect keel_height(water_at(200), plain(260)) == 62
  expect keel_height(water_at(200), plain(212)) == 178
}

test "a delivered barrel doesn't block the door" {
  expect after_drifting(60, 1000, [150, 90, 30].map(plain)) == [door_x, door_x, door_x]
}

test "a tun and a keg each float at their own draft" {
  expect [34, 35].map(level => after_drifting(level, 10, [tun(100)])[0]) == [100, 110]
  expect [12, 13].map(level => after_drifting(level, 10, [keg(100)])[0]) == [100, 110]
}

test "a tun and a keg each cross in their own band, and stop with an end against the wall" {
  expect [64, 65, 79, 80].map(level => after_drifting(level, 300, [tun(100)])[0])
    == [204, 400, 400, 204]
  expect [42, 43, 85, 86].map(level => after_drifting(level, 300, [keg(100)])[0])
    == [220, 400, 400, 220]
}

test "a tun and a keg are each caught until their own length is past the wall" {
  high = water_at(200)
  expect [tun(295), tun(296), keg(279), keg(280)].map(it => keel_height(high, it))
    == [46, 166, 74, 188]
  expect [tun(295), tun(296), keg(279), keg(280)].map(it => after_drifting(200, 1, [it])[0])
    == [295, 297, 279, 281]
}

test "mixed barrels queue end to end, and a keg waits behind a tun that it could have passed" {
  expect after_drifting(60, 300, [tun(190), keg(130), keg(90), plain(30)]) == [204, 156, 124, 84]
}

test "a barrel passes where a keg burst, and queues behind the one beyond it" {
  wreck = Barrel { ..keg(130), strain: bursting_strain }
  expect after_drifting(60, 300, [tun(190), wreck, plain(30)]) == [204, 130, 148]
}
