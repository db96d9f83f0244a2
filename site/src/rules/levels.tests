import ./cellarer
import ./game { Game }
import ./helpers {
  cooperage, depths, level_number, level_numbers, needles_eye, night_stair, run_seconds, run_ticks,
  run_until, undercroft,
}

test "the cellarer clears every crypt before its cistern is empty" {
  game = cellarer.play(all[each(0..all.size)])
  expect game.is_won() and game.water.cistern > 0
}

test "no crypt is cleared by just holding the sluice open" {
  var game = Game(all[each(0..all.size)])
  while not game.is_over() { game.tick(true) }
  expect not game.is_won()
}

test "every barrel starts on the floor, clear of the walls and the door" {
  game = Game(all[each(0..all.size)])
  expect game.barrels.all(it => barrels.keel_height(game.water, it) == 0) and game.delivered() == 0
}

test "no arch stays drowned after a flood to the brim" {
  // The Cooperage's own cistern is too small to get there.
  var game = Game(Level { ..all[each(0..all.size)], cistern: 6000 })
  while game.water.levels[0] < crypt.brim { game.tick(true) }
  var water = copy game.water
  for _ in 0..crypt.brim {
    for grate in game.water.crypt.grates { _ = water.sink(grate) }
  }

  for wall in 0..water.crypt.walls.size {
    expect barrels.Kind.all.all(kind => barrels.passage(water, wall, kind) == :too_shallow)
  }
}

test "no two crypts share a name, since records are kept by it" {
  expect Set.of(all.map(level => level.name)).size == 12 and all.size == 12
}

test "any hold of five to ten seconds clears The Undercroft, as README.md tells a newcomer" {
  for ticks in 5 * 60..=10 * 60 {
    var game = Game(undercroft)
    run_ticks(edit game, ticks, true)
    run_seconds(edit game, 10, false)
    expect game.is_won()
  }
}

fn water_used(level: Level) -> Int { level.cistern - cellarer.play(level).water.cistern }

fn tightest_gap(level: Level) -> Int {
  level.crypt.walls.map(wall => wall.arch - wall.top).min() else panic("there are no walls")
}

test "each of the last three crypts has every kind, and at most a quarter more water than he uses" {
  level = level_number(each(10..=12))
  expect barrels.Kind.all.all(kind => level.barrels.any(it => it.kind == kind))
  expect level.crypt.walls.size >= 3 and level.barrels.size >= 7
  expect level.cistern * 4 <= water_used(level) * 5
}

test "each of them has more walls and barrels than the one before it, and a tighter arch" {
  for number in 10..=12 {
    (easier, harder) = (level_number(number - 1), level_number(number))
    expect harder.crypt.walls.size > easier.crypt.walls.size
    expect harder.barrels.size > easier.barrels.size and tightest_gap(harder) < tightest_gap(easier)
  }

  // This is each cistern, as a percentage of the water that he uses.
  expect level_numbers(10, 12).map(level => level.cistern * 100 / water_used(level))
    == [123, 117, 111]
}

fn in_cooperage(seconds: [Int]) -> Game { played(cooperage, seconds) }

// Holds and waits in turn, for these numbers of seconds.
fn played(level: Level, seconds: [Int]) -> Game {
  var game = Game(level)
  for turn, length in seconds { run_seconds(edit game, length, turn % 2 == 0) }

  game
}

fn flushed(take game: Game) -> Game {
  game.flush()
  game
}

fn figures(game: Game) -> List<Int> {
  [game.water.cistern, game.water.in_crypt(), game.water.drain]
}

fn places(game: Game) -> List<Int> { game.barrels.map(it => Int(it.x)) }

fn strains(game: Game) -> List<Int> { game.barrels.map(it => Int(it.strain)) }

fn band(game: Game, wall_index: Int) -> (Int, Int) {
  wall = game.water.crypt.walls[wall_index]
  kind = game.band_kind(wall)
  (kind.lowest_level(wall), kind.highest_level(wall))
}

test "a shallow flood in The Cooperage floats everything but the tuns" {
  start = in_cooperage([])
  expect band(start, 0) == (43, 100) and band(start, 1) == (130, 159)
  game = in_cooperage([1, 10])
  expect figures(game) == [4520, 0, 480] and places(game) == [640, 470, 438, 130, 74]
}

test "a keg that's freed keeps its strain, and leaves the band to the tun behind it" {
  pinned = in_cooperage([5])
  expect pinned.barrels[2].x == 500 and strains(pinned) == [0, 0, 25, 0, 0]
  freed = in_cooperage([5, 2])
  expect strains(freed) == [0, 0, 91, 0, 0] and band(freed, 0) == (65, 94)
  expect figures(freed) == [2580, 2046, 374] and places(freed) == [754, 706, 554, 464, 408]
}

test "holding throughout The Cooperage bursts a keg under each arch" {
  var game = Game(cooperage)
  expect run_until(edit game, true, it => it.barrels[2].strain > 0) == 276
  expect run_until(edit game, true, it => it.barrels[2].is_burst()) == 395 - 276
  expect run_until(edit game, true, it => it.barrels[1].is_burst()) == 573 - 395
  expect game.barrels[1].is_crossing(cooperage.crypt.walls[1])
  expect run_until(edit game, true, it => it.is_over()) == 625 - 573
  expect figures(game) == [0, 4994, 6] and game.delivered() == 0
}

test "strain from two arches adds up to a burst" {
  var game = in_cooperage([5, 4, 4, 1])
  expect game.barrels[2].strain == 91
  run_ticks(edit game, 60, true)
  _ = run_until(edit game, false, it => it.is_over())
  expect game.barrels[2].is_burst() and game.barrels[2].is_crossing(cooperage.crypt.walls[1])
  expect game.delivered() == 4 and game.water.cistern == 180
}

test "a keg can burst after the sluice is shut, and the barrels behind it go on" {
  var let_go = in_cooperage([6])
  expect run_until(edit let_go, false, it => it.barrels[2].is_burst()) == 395 - 6 * 60
  var game = in_cooperage([6, 6, 3])
  expect run_until(edit game, false, it => it.is_over()) == 1266 - 15 * 60
  expect figures(game) == [664, 2134, 2202] and game.delivered() == 4
}

test "a flush frees a keg that's a little too high, and its strain stops where it was" {
  var game = in_cooperage([5])
  before = copy game.barrels
  expect depths(game) == [110, 110, 110]
  game.flush()
  expect depths(game) == [98, 98, 98] and game.barrels == before and places(game)[2] == 500
  run_ticks(edit game, 120, false)
  expect strains(game) == [0, 0, 25, 0, 0] and figures(game) == [2580, 1764, 656]
}

test "a flush doesn't save a keg that's far too high" {
  var game = in_cooperage([6])
  expect depths(game) == [131, 131, 131]
  game.flush()
  expect depths(game) == [119, 119, 119]
  expect run_until(edit game, false, it => it.barrels[2].is_burst()) == 395 - 6 * 60
}

test "a flush leaves a shallow crypt dry" {
  var game = in_cooperage([1, 4])
  expect depths(game) == [6, 0, 0] and figures(game) == [4520, 60, 420]
  game.flush()
  expect depths(game) == [0, 0, 0] and figures(game) == [4520, 0, 480]
}

test "a flush lowers The Undercroft's chambers alike, whether they're joined or apart" {
  (seconds, before, after) = each((3, [66, 66], [54, 54]), (2, [60, 28], [48, 16]))
  game = played(undercroft, [seconds])
  expect depths(game) == before and depths(flushed(game)) == after
}

test "a flush leaves The Night Stair's third chamber alone while it tops neither wall" {
  game = played(night_stair, [3])
  expect depths(game) == [80, 80, 80, 0] and depths(flushed(game)) == [68, 68, 80, 0]
  expect figures(flushed(game)) == [5560, 1296, 144]
}

test "a flush lowers The Night Stair's third chamber by twelve inches, or to its lower wall" {
  deep = played(night_stair, [4])
  expect depths(deep) == [107, 107, 107, 0] and depths(flushed(deep)) == [95, 95, 95, 0]
  expect figures(flushed(deep)) == [5074, 1710, 216]
  ebbed = played(night_stair, [4, 3])
  expect depths(ebbed) == [87, 87, 87, 0] and depths(flushed(ebbed)) == [75, 75, 80, 0]
  expect figures(flushed(ebbed)) == [5074, 1380, 546]
}

test "a flush lowers The Needle's Eye's second chamber only once that tops a wall" {
  apart = played(needles_eye, [1])
  expect depths(apart)[..2] == [55, 30] and depths(flushed(apart))[..2] == [43, 30]
  expect figures(flushed(apart)) == [11_520, 408, 72]
  joined = played(needles_eye, [2])
  expect depths(joined)[..2] == [88, 88] and depths(flushed(joined))[..2] == [76, 76]
  expect figures(flushed(joined)) == [11_032, 836, 132]
}

test "The Night Stair's third chamber keeps its water through a long wait, and then a flush" {
  game = played(night_stair, [4, 30])
  expect depths(game) == [0, 0, 80, 0] and depths(flushed(game)) == [0, 0, 80, 0]
}
