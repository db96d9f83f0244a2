// The cellarer is a simple player, whose game shows that a crypt can be cleared.
import ./game { Game, Level, ticks_per_second }
import ./tending { chamber_by_the_bands, chamber_to_leave, is_worth_tending, level_needed }

// He moves his hand at most five times a second, so a person can do whatever he does.
const reaction_ticks = ticks_per_second / 5

// He keeps this many inches of water in hand, so that it doesn't ebb too far while he isn't
// looking.
const margin = 3

const patience_ticks = 300 * ticks_per_second

pub type Cellarer { pub readonly is_holding: Bool = false, ticks: Int = 0 }

pub fn Cellarer.new() -> Cellarer { Cellarer {} }

pub fn Cellarer.play_tick(edit self, edit game: Game) {
  claim game.has_flushed == old game.has_flushed

  if @ticks % reaction_ticks == 0 { @is_holding = wants_water(game) }
  @ticks += 1
  game.tick(@is_holding)
}

// He has two plans, and the cargo that a crypt began with decides between them for the whole game.
fn wants_water(game: Game) -> Bool {
  has_kegs = game.barrels.any(it => it.kind == :keg)
  if has_kegs { work_from_the_front(game) } else { mind_the_bands(game) }
}

fn mind_the_bands(game: Game) -> Bool { is_low(game, chamber_by_the_bands(game)) }

// Sending the front barrels out first keeps a queue from backing up under an arch.
fn work_from_the_front(game: Game) -> Bool {
  is_low(game, chamber_from_the_front(game)) and not would_crack_a_keg(game)
}

// This is the chamber of the foremost barrel that has a wall to cross, or else the last chamber.
fn chamber_from_the_front(game: Game) -> Int {
  last_chamber = game.water.crypt.walls.size
  for i, barrel in game.barrels {
    chamber = chamber_to_leave(game, barrel)
    if chamber < last_chamber and is_worth_tending(game, i) { return chamber }
  }

  last_chamber
}

fn is_low(game: Game, chamber: Int) -> Bool {
  game.water.levels[chamber] < level_needed(game, chamber) + margin
}

// Whether holding until his next move would pin one.
fn would_crack_a_keg(game: Game) -> Bool {
  var flooded = copy game
  for _ in 0..reaction_ticks { flooded.tick(true) }
  flooded.barrels.sum(it => Int(it.strain)) > game.barrels.sum(it => Int(it.strain))
}

// Returns the game as it ended, or as it stood when he gave up.
pub fn play(level: Level) -> Game {
  var game = Game(level), cellarer = Cellarer()
  while not game.is_over() and cellarer.ticks < patience_ticks { cellarer.play_tick(edit game) }
  game
}
