// The cellarer is a simple player. He knows which wall needs attention, and he can play a whole
// game, which shows that a crypt can be cleared.
import ./barrels { Barrel, Kind }
import ./game { Game, Level, ticks_per_second }

// He moves his hand at most five times a second, so a person can do whatever he does.
const reaction_ticks = ticks_per_second / 5

// He keeps this many inches of water in hand, so that it doesn't ebb too far while he isn't
// looking.
const margin = 3

const patience_ticks = 300 * ticks_per_second

pub type Cellarer { pub readonly is_holding: Bool = false, ticks: Int = 0 }

pub fn Cellarer.new() -> Cellarer { Cellarer {} }

pub fn Cellarer.play_tick(edit self, edit game: Game) {
  claim game.has_flushed == old game.has_flushed

  if @ticks % reaction_ticks == 0 { @is_holding = wants_water(game) }
  @ticks += 1
  game.tick(@is_holding)
}

fn wants_water(game: Game) -> Bool {
  if not game.barrels.any(it => it.kind == :keg) { return is_low(game, chamber_to_tend(game)) }

  // With kegs to think of, he works from the front, so that no queue backs up under an arch.
  is_low(game, foremost_chamber(game)) and not would_crack_a_keg(game)
}

fn is_low(game: Game, chamber: Int) -> Bool {
  game.water.levels[chamber] < level_needed(game, chamber) + margin
}

// Whether holding until his next move would pin one.
fn would_crack_a_keg(game: Game) -> Bool {
  var flooded = copy game
  for _ in 0..reaction_ticks { flooded.tick(true) }
  flooded.barrels.sum(it => Int(it.strain)) > game.barrels.sum(it => Int(it.strain))
}

// This is the chamber of the foremost barrel that has a wall to cross, or else the last chamber.
fn foremost_chamber(game: Game) -> Int {
  last_chamber = game.water.crypt.walls.size
  for i, barrel in game.barrels {
    chamber = chamber_to_leave(game, barrel)
    if chamber < last_chamber and game.motion(i) is not :queued | :burst { return chamber }
  }

  last_chamber
}

// This is the bottom of the band at a chamber's wall. In the last chamber, it floats every barrel.
pub fn level_needed(game: Game, chamber: Int) -> Int {
  if game.water.crypt.walls.get(chamber) is some(wall) {
    return game.band_kind(wall).lowest_level(wall)
  }

  here = game.barrels.filter(it => it.is_in_crypt() and chamber_to_leave(game, it) == chamber)
  (here.map(it => it.kind.draft).max() else Kind.plain.draft) + 1
}

// Picks the chamber whose barrels should leave it next, going only by the bands. He stays with a
// wall while barrels are getting over it, and otherwise goes back for the stragglers.
pub fn chamber_to_tend(game: Game) -> Int {
  last_chamber = game.water.crypt.walls.size
  chambers = game.barrels.map(it => chamber_to_leave(game, it))
  for barrel, chamber in reverse chambers {
    is_clear = chamber < last_chamber and game.passage(chamber) == :clear
    if is_clear and game.motion(barrel) == :drifting { return chamber }
  }

  for barrel, chamber in reverse chambers {
    ahead = barrels.next_ahead(game.barrels, barrel)
    is_first_in_chamber = ahead.map(it => chambers[it]) != chamber
    if is_first_in_chamber and game.motion(barrel) is not :queued | :burst { return chamber }
  }

  last_chamber
}

// A barrel hasn't left a chamber until all of it is past the wall.
fn chamber_to_leave(game: Game, barrel: Barrel) -> Int {
  game.water.crypt.walls.count(wall => barrel.is_past(wall))
}

// Returns the game as it ended, or as it stood when he gave up.
pub fn play(level: Level) -> Game {
  var game = Game(level), cellarer = Cellarer()
  while not game.is_over() and cellarer.ticks < patience_ticks { cellarer.play_tick(edit game) }
  game
}
