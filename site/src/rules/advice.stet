// Says in words what the barrels are waiting for.
import ./barrels { Barrel, is_pinned, pinning_wall }
import ./game { Game }
import ./tending

table ordinal(wall: Int) -> Str {
  0    => "first"
  1    => "second"
  2    => "third"
  3    => "fourth"
  4    => "fifth"
  else => "next"
}

fn keg_in_most_danger(game: Game) -> Barrel? {
  // It's the pinned keg with the most strain, and then the one that's nearest the door.
  claim if result is some(keg) { game.barrels.has(keg) and is_pinned(game.water, keg) }
  claim every other in game.barrels {
    if is_pinned(game.water, other) {
      result is some(keg)
        and keg.strain >= other.strain
        and (keg.strain > other.strain or keg.x >= other.x)
    }
  }

  pinned = game.barrels.filter(it => pinning_wall(game.water, it) is not none)
  pinned.max_by(it => (it.strain, it.x))
}

pub fn advise(game: Game) -> Text {
  if keg_in_most_danger(game) is some(keg) and pinning_wall(game.water, keg) is some(wall) {
    return "A keg is cracking under the {ordinal(wall)} arch. Let go!"
  }

  chamber = tending.chamber_by_the_bands(game)
  if chamber == game.water.crypt.walls.size {
    if game.water.levels[chamber] >= tending.level_needed(game, chamber) {
      return "Every wall is behind them. Let them drift to the door."
    }

    return "The barrels are aground short of the door. Hold to float them."
  }

  match game.passage(chamber) {
    :too_shallow => "Too shallow for the {ordinal(chamber)} wall. Hold to raise the water."
    :clear => "The {ordinal(chamber)} wall is clear. Keep the water in its green band."
    :too_high => "Too high for the {ordinal(chamber)} arch. Let go, and it will drain."
  }
}
