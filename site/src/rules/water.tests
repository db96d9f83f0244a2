import ./helpers { three_chambers }

// The chambers are 4, 6 and 12 bays wide, and only the first has a grate.
fn dry_crypt(first_top: Height, second_top: Height, total: Buckets = 10_000) -> Water {
  Water(three_chambers((first_top, second_top), [0]), total)
}

fn pour_until(edit water: Water, used: Int) {
  while water.total - water.cistern < used { _ = water.pour() }
}

test "water fills each chamber, spills into the next, and then rises in all of them" {
  var water = dry_crypt(30, 10)
  pour_until(edit water, 120)
  expect water.levels == [30, 0, 0]
  pour_until(edit water, 120 + 60 + 24)
  expect water.levels == [30, 10, 2]
  pour_until(edit water, 120 + 18 * 15)
  expect water.levels == [30, 15, 15]
  pour_until(edit water, 22 * 40)
  expect water.levels == [40, 40, 40]
  expect (water.cistern, water.in_crypt(), water.drain) == (9120, 880, 0)
}

test "chambers drain together only until their wall comes out of the water" {
  var water = dry_crypt(10, 30)
  pour_until(edit water, 22 * 40)
  for _ in 0..20 { _ = water.sink(0) }
  expect water.levels == [20, 20, 30]
  for _ in 0..50 { _ = water.sink(0) }
  expect water.levels == [0, 10, 30]
  expect water.drain == 880 - 60 - 360
}

test "water falls only over a wall whose far side is lower" {
  var steps = dry_crypt(30, 10), drowned = dry_crypt(10, 30)
  pour_until(edit steps, 204)
  pour_until(edit drowned, 324)
  expect steps.levels == [30, 10, 2] and steps.spilling_walls() == [0, 1]
  expect drowned.levels == [30, 30, 2] and drowned.spilling_walls() == [1]
}

test "a full crypt overflows into the drain" {
  var water = dry_crypt(10, 30)
  pour_until(edit water, 10_000)
  expect water.levels == [240, 240, 240] and water.drain == 10_000 - 22 * 240
}

test "dregs that can't make an inch run to the drain" {
  var water = dry_crypt(10, 30, total: 11)
  pour_until(edit water, 11)
  expect water.levels == [2, 0, 0] and water.drain == 3
  expect water.pour() == 0
}

test "the cistern's last buckets aren't wasted if they make exactly an inch" {
  var water = dry_crypt(10, 30, total: 12)
  pour_until(edit water, 12)
  expect water.levels == [3, 0, 0] and water.drain == 0
}

type Move = pour(inches: u8) | sink(chamber: u8, inches: u8) | lower(Height)

test "any moves keep the total, and leave no water heaped over a wall" (
  first_top: Height,
  second_top: Height,
  moves: List<Move>,
) {
  var water = dry_crypt(first_top, second_top)
  for move in moves {
    match move {
      :pour(inches) => for _ in 0..inches { _ = water.pour() }
      :sink(chamber, inches) => for _ in 0..inches { _ = water.sink(chamber % 3) }
      :lower(inches) => water.lower(inches)
    }

    [a, b, c] = water.levels else panic("there are three chambers")
    expect water.cistern + 4 * a + 6 * b + 12 * c + water.drain == 10_000
    expect a == b or max(a, b) <= first_top
    expect b == c or max(b, c) <= second_top
  }
}
