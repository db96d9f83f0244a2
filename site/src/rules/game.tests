import ./barrels { keg, plain, tun }
import ./helpers { depths, flooded_to, game_in, run_ticks, three_chambers }

// A barrel can cross the wall while the level is from 53 to `arch` - 17.
fn one_wall(arch: crypt.Height) -> Game {
  crypt = Crypt { walls: [Wall { at: 10, top: 30, arch }], grates: [0, 1] }
  game_in(crypt, [100, 40].map(plain))
}

test "the sluice lets in 480 buckets a second, and a wet grate lets out 60" {
  var game = one_wall(100)
  run_ticks(edit game, 30, true)
  expect game.water.levels == [24, 0] and game.water.cistern == 6000 - 240
  run_ticks(edit game, 60, false)
  expect game.water.levels == [18, 0] and game.water.drain == 60
}

test "quick taps move water at the same rates" {
  var game = one_wall(100)
  for tick in 0..60 { game.tick(tick % 2 == 0) }
  expect game.water.cistern == 6000 - 240 and game.water.drain == 30
}

test "waiting in a dry crypt doesn't make it drain faster afterward" {
  var game = one_wall(100)
  run_ticks(edit game, 600, false)
  run_ticks(edit game, 30, true)
  run_ticks(edit game, 60, false)
  expect game.water.drain == 60
}

test "the game is over when the cistern is empty, and then nothing moves" {
  var game = one_wall(100)
  run_ticks(edit game, 750, true)
  expect game.is_over() and not game.is_won() and game.barrels == [plain(462), plain(414)]
  ended = game
  run_ticks(edit game, 3000, false)
  expect game == ended
}

test "the game is won when the last barrel reaches the door" {
  var game = one_wall(240)
  run_ticks(edit game, 400, true)
  run_ticks(edit game, 570, false)
  expect game.delivered() == 1 and not game.is_over()
  run_ticks(edit game, 60, false)
  expect game.is_won() and game.is_over()
}

test "a queue of any length is carried over a wall to the door" {
  queue = List.filled_by(each(1..=12), i => plain(560 - i * Kind.plain.length))
  crypt = Crypt { walls: [Wall { at: 12, top: 30, arch: 240 }], grates: [] }
  var game = game_in(crypt, queue)
  run_ticks(edit game, 200, true)
  run_ticks(edit game, door_x, false)
  expect game.delivered() == queue.size
}

test "a game that's won stays as it ended, whether the sluice is open or shut" {
  var game = one_wall(240)
  run_ticks(edit game, 400, true)
  while not game.is_won() { game.tick(false) }
  ended = game
  expect ended.water.cistern > 0 and ended.water.in_crypt() > 0
  run_ticks(edit game, 60, each(true, false))
  expect game == ended
}

// The arches are too low for the barrel to pass.
fn with_grates(take grates: List<Int>) -> Game {
  game_in(three_chambers((10, 30), grates, gap: 30), [plain(100)])
}

fn left_after_draining(take grates: List<Int>) -> List<crypt.Height> {
  var game = with_grates(grates)
  run_ticks(edit game, 110, true)
  run_ticks(edit game, 2000, false)
  game.water.levels
}

test "a chamber with no grate keeps what's below the walls between it and one" {
  expect left_after_draining([]) == [40, 40, 40]
  expect left_after_draining([0]) == [0, 10, 30]
  expect left_after_draining([1]) == [10, 0, 30]
  expect left_after_draining([2]) == [30, 30, 0]
  expect left_after_draining([2, 0]) == [0, 10, 0]
}

test "each grate adds 60 buckets a second" {
  var game = with_grates([0, 1, 2])
  run_ticks(edit game, 330, true)
  expect game.water.levels == [120, 120, 120]
  run_ticks(edit game, 11 * 30, false)
  expect game.water.levels == [75, 75, 75] and game.water.drain == 990
}

fn band_for(take cargo: List<Barrel>) -> Kind {
  wall = Wall { at: 10, top: 30, arch: 115 }
  crypt = Crypt { walls: [wall], grates: [] }
  game_in(crypt, cargo, cistern: 1).band_kind(wall)
}

test "a band is for the foremost barrel that isn't wholly past its wall, or else a plain one" {
  expect band_for([tun(545), keg(100)]) == :tun and band_for([tun(546), keg(100)]) == :keg
  expect band_for([keg(529), tun(100)]) == :keg and band_for([keg(530), tun(100)]) == :tun
  expect band_for([keg(700), tun(546)]) == :plain
}

// The wall is at 500, and is too high for a keg from 86. The barrels are still where they were put.
fn afloat_in(depth: Int, take cargo: List<Barrel>) -> Game {
  crypt = Crypt { walls: [Wall { at: 10, top: 30, arch: 100 }], grates: [] }
  var game = game_in(crypt, cargo)
  game.water = flooded_to(depth, game.water)
  game
}

fn strain_after(ticks: Int, level: Int, barrel: Barrel) -> Int {
  var game = afloat_in(level, [barrel])
  run_ticks(edit game, ticks, false)
  game.barrels[0].strain
}

test "a keg is strained only while some of it is over a wall, in water that's too high for it" {
  expect [470, 471, 529, 530].map(x => strain_after(50, 86, keg(x))) == [0, 50, 50, 0]
  expect [40, 85, 86].map(level => strain_after(50, level, keg(500))) == [0, 0, 50]
  expect [plain(500), tun(500)].map(barrel => strain_after(500, 200, barrel)) == [0, 0]
}

test "the last keg bursts at its 120th pinned tick, which ends the game for good" {
  var game = afloat_in(86, [keg(500)])
  run_ticks(edit game, 119, false)
  expect game.bursts() == 0 and not game.is_over()
  game.tick(false)
  expect game.bursts() == 1 and game.is_over() and not game.is_won()
  expect game.water.levels == [86, 86] and game.water.drain == 0
  ended = game
  run_ticks(edit game, 60, each(true, false))
  expect game == ended
}

test "two kegs can burst under one arch at once, and then block nothing and have no band" {
  var game = afloat_in(86, [keg(520), keg(480), tun(400)])
  wall = game.water.crypt.walls[0]
  run_ticks(edit game, 119, false)
  expect game.barrels[2].x == 432 and game.band_kind(wall) == :keg
  run_ticks(edit game, 60, false)
  expect game.bursts() == 2 and game.barrels[2].x == 454 and game.band_kind(wall) == :tun
}

test "a flush takes twelve inches, or all that's there, from each chamber with a way to a grate" {
  var open = with_grates([0, 2]), walled = with_grates([0])
  run_ticks(edit open, 45, true)
  run_ticks(edit walled, 45, true)
  expect open.water.levels == [30, 30, 5] and walled.water.levels == [30, 30, 5]
  open.flush()
  walled.flush()
  expect open.water.levels == [18, 18, 0] and open.water.drain == 48 + 72 + 60
  expect walled.water.levels == [18, 18, 5] and walled.water.drain == 48 + 72
}

test "a flush is used up even if the walls hold all the water back" {
  var game = with_grates([2])
  run_ticks(edit game, 20, true)
  game.flush()
  expect game.water.levels == [16, 16, 0] and game.water.drain == 0 and not game.can_flush()
}

test "a game has one flush, which is used up even in a dry crypt" {
  var game = one_wall(100)
  game.flush()
  run_ticks(edit game, 30, true)
  game.flush()
  expect game.water.levels == [24, 0] and game.water.drain == 0
}

test "a game that's over can't be flushed" {
  var game = one_wall(100)
  run_ticks(edit game, 750, true)
  ended = game
  game.flush()
  expect game == ended
}

test "the sluice and the grates carry on from a flush just where they were" {
  var steady = one_wall(100)
  run_ticks(edit steady, 200 + each(0..3), true)
  run_ticks(edit steady, each(1..5), false)
  var flushed = copy steady
  flushed.flush()
  for tick in 0..90 {
    steady.tick(tick % 3 == 0)
    flushed.tick(tick % 3 == 0)
    expect flushed.water.cistern == steady.water.cistern
    expect flushed.water.drain == steady.water.drain + 12 * 22
  }
}

// A slow model of the flush: twelve times over, every pool that has a grate loses an inch.
fn after_twelve_inches(water: Water) -> List<Int> {
  var levels = water.levels.map(it => Int(it))
  for _ in 0..12 {
    var falls = List.filled_by(levels.size, chamber => water.crypt.grates.has(chamber))
    for _ in water.crypt.walls {
      for i, wall in water.crypt.walls {
        if levels[i] > wall.top and (falls[i] or falls[i + 1]) { falls[i..i + 2].fill(true) }
      }
    }

    for i, edit level in levels {
      if falls[i] and level > 0 { level -= 1 }
    }
  }

  levels
}

// These heights are close enough for one flush to uncover several walls.
test "a flush takes just what would run to the grates, wherever the walls and the grates are" {
  tops: List<crypt.Height> = [0, 8, 15, 20]
  walls: List<Wall> = [4, 10, 15].map(at => Wall { at, top: tops[each(0..4)], arch: 30 })
  for layout in 0..16 {
    crypt = Crypt { walls, grates: [3, 0, 2, 1].filter(chamber => (layout >> chamber) % 2 == 1) }
    var game = game_in(crypt, [plain(100)])
    for tick in 0..300 {
      game.tick(tick < 100)
      if tick % 5 != 0 { continue }
      var flushed = copy game
      flushed.flush()
      expect depths(flushed) == after_twelve_inches(game.water)
    }
  }
}
