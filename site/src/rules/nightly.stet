// Digs a new crypt for each date, which is the same for everyone.
import random { Rng }
import time { Date }
import ./barrels { Place, plain }
import ./cellarer
import ./crypt { Crypt, Wall, bay, bays }
import ./game { Level }

// This is more than any crypt worth playing needs.
const trial_cistern = 16_000
const barrel_count = 8

// Digs until the cellarer clears one, and then allows a fifth more water than he used.
pub fn level_for(date: Date) -> Level {
  var rng = random.new(date.day_number())
  loop {
    crypt = dig(edit rng)
    trial = Level {
      name: "The crypt for {date}",
      hint: "A new crypt is dug every night, and the cellarer has cleared this one. Can you?",
      barrels: stock(crypt, edit rng).map(plain),
      crypt,
      cistern: trial_cistern,
    }

    game = cellarer.play(trial)
    used = trial_cistern - game.water.cistern
    if game.is_won() {
      return Level { ..trial, cistern: (used * 6 / 5).ceil_div(100) * 100 }
    }
  }
}

// High and low walls take turns, so that no one level of water passes them all.
fn dig(edit rng: Rng) -> Crypt {
  wall_count = 3 + rng.below(2)
  var widths = List.filled(wall_count, 4)
  for _ in wall_count * 4..bays - 3 { widths[rng.below(wall_count)] += 1 }

  var walls = List<Wall>(), at = 0, is_high = rng.chance(0.5)
  for width in widths {
    at += width
    top = rng.below(40) + if is_high { 100 } else { 25 }
    walls.push(Wall { at, top, arch: top + 58 + rng.below(18) })
    is_high = not is_high
  }

  Crypt { walls, grates: List.filled_by(wall_count + 1, chamber => chamber) }
}

fn stock(crypt: Crypt, edit rng: Rng) -> List<Place> {
  var places = List<Place>()
  for at in 1..bays - 3 {
    if not crypt.walls.any(wall => wall.at == at) { places.push(at * bay) }
  }

  rng.sample(places, barrel_count).sorted().reversed()
}
