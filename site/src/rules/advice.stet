// Says in words what the barrels are waiting for.
import ./cellarer
import ./game { Game }

table ordinal(wall: Int) -> Str {
  0    => "first"
  1    => "second"
  2    => "third"
  3    => "fourth"
  4    => "fifth"
  else => "next"
}

pub fn advise(game: Game) -> Text {
  chamber = cellarer.chamber_to_tend(game)
  if chamber == game.water.crypt.walls.size {
    if game.water.levels[chamber] >= cellarer.level_needed(game, chamber) {
      return "Every wall is behind them. Let them drift to the door."
    }

    return "The barrels are aground short of the door. Hold to float them."
  }

  match game.passage(chamber) {
    :too_shallow => "Too shallow for the {ordinal(chamber)} wall. Hold to raise the water."
    :clear => "The {ordinal(chamber)} wall is clear. Keep the water in its green band."
    :too_high => "Too high for the {ordinal(chamber)} arch. Let go, and it will drain."
  }
}
