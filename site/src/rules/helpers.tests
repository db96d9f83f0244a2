import ./barrels { Barrel }
import ./crypt { Crypt, Height, Wall, brim }
import ./game { Game, Level }
import ./levels
import ./water { Buckets, Water }

// These two go by the numbers that a player sees, which start at 1.
pub fn level_number(number: Int) -> Level { levels.all[number - 1] }

pub fn level_numbers(first: Int, last: Int) -> List<Level> { levels.all[first - 1..last] }

pub const undercroft = level_number(1)
pub const low_arch = level_number(2)
pub const night_stair = level_number(3)
pub const needles_eye = level_number(7)
pub const abbots_vault = level_number(8)
pub const cooperage = level_number(9)

pub fn game_in(take crypt: Crypt, take cargo: List<Barrel>, cistern: Buckets = 6000) -> Game {
  Game(Level { name: "Test", hint: "", crypt, cistern, barrels: cargo })
}

// The chambers are 4, 6 and 12 bays wide. Each arch is `gap` above its wall, or else at the brim.
pub fn three_chambers(tops: (Height, Height), take grates: List<Int>, gap: Height = brim) -> Crypt {
  walls: List<Wall> = [
    Wall { at: 4, top: tops.0, arch: min(tops.0 + gap, brim) },
    Wall { at: 10, top: tops.1, arch: min(tops.1 + gap, brim) },
  ]
  Crypt { walls, grates }
}

// This fills the first chamber with no ticks, so nothing drains and no barrel drifts.
pub fn flooded_to(depth: Int, take water: Water) -> Water {
  while water.levels[0] < depth { _ = water.pour() }
  water
}

pub fn run_ticks(edit game: Game, ticks: Int, is_sluice_open: Bool) {
  for _ in 0..ticks { game.tick(is_sluice_open) }
}

pub fn run_seconds(edit game: Game, seconds: Int, is_sluice_open: Bool) {
  run_ticks(edit game, seconds * 60, is_sluice_open)
}

// Returns how many ticks that took.
pub fn run_until(edit game: Game, is_sluice_open: Bool, is_done: fn(Game) -> Bool) -> Int {
  for ticks in 0..10_000 {
    if is_done(game) { return ticks }
    game.tick(is_sluice_open)
  }

  panic("that never happened")
}

pub fn depths(game: Game) -> List<Int> { game.water.levels.map(it => Int(it)) }
