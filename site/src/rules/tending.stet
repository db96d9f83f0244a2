// Which chamber needs tending, and how much water it needs. The caption speaks of that chamber, and
// the cellarer floods for it where there are no kegs.
import ./barrels { Barrel, Kind }
import ./game { Game }

// Picks the chamber whose barrels should leave it next, with no thought for kegs. It stays with a
// wall while barrels are getting over it, and otherwise goes back for the stragglers.
pub fn chamber_by_the_bands(game: Game) -> Int {
  last_chamber = game.water.crypt.walls.size
  chambers = game.barrels.map(it => chamber_to_leave(game, it))
  for barrel, chamber in reverse chambers {
    is_clear = chamber < last_chamber and game.passage(chamber) == :clear
    if is_clear and is_under_way(game, barrel) { return chamber }
  }

  for barrel, chamber in reverse chambers {
    ahead = barrels.next_ahead(game.barrels, barrel)
    is_first_in_chamber = ahead.map(it => chambers[it]) != chamber
    if is_first_in_chamber and is_worth_tending(game, barrel) { return chamber }
  }

  last_chamber
}

// This is the bottom of the band at a chamber's wall. In the last chamber, it floats every barrel.
pub fn level_needed(game: Game, chamber: Int) -> Int {
  if game.water.crypt.walls.get(chamber) is some(wall) {
    return game.band_kind(wall).lowest_level(wall)
  }

  here = game.barrels.filter(it => it.is_in_crypt() and chamber_to_leave(game, it) == chamber)
  (here.map(it => it.kind.draft).max() else Kind.plain.draft) + 1
}

// A barrel hasn't left a chamber until all of it is past the wall.
pub fn chamber_to_leave(game: Game, barrel: Barrel) -> Int {
  game.water.crypt.walls.count(wall => barrel.is_past(wall))
}

// Water does nothing for a keg that has burst, or for a barrel whose queue is at a standstill. It's
// the head of that queue that needs it.
pub fn is_worth_tending(game: Game, barrel: Int) -> Bool {
  match barrels.motion(game.water, game.barrels, barrel) {
    :burst => false
    :queued => is_queue_moving(game, barrel)
    else => true
  }
}

fn is_under_way(game: Game, barrel: Int) -> Bool {
  match barrels.motion(game.water, game.barrels, barrel) {
    :drifting => true
    :queued => is_queue_moving(game, barrel)
    else => false
  }
}

fn is_queue_moving(game: Game, queued_barrel: Int) -> Bool {
  ahead = barrels.next_ahead(game.barrels, queued_barrel) else panic("a queue has no head")
  is_under_way(game, ahead)
}
