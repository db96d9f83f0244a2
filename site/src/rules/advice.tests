import ./barrels { keg, plain, tun }
import ./cellarer
import ./crypt { Crypt, Wall }
import ./game { Level }
import ./helpers {
  abbots_vault, cooperage, level_numbers, low_arch, run_seconds, run_ticks, undercroft,
}

fn advice_after(edit game: Game, seconds: Int, is_sluice_open: Bool) -> Text {
  run_seconds(edit game, seconds, is_sluice_open)
  advise(game)
}

test "the advice follows the barrels over a high wall and under a low arch" {
  var game = Game(low_arch)
  expect advise(game) == "Too shallow for the first wall. Hold to raise the water."
  expect advice_after(edit game, 7, true)
    == "The first wall is clear. Keep the water in its green band."
  expect advice_after(edit game, 4, false)
    == "Too high for the second arch. Let go, and it will drain."
  expect advice_after(edit game, 4, false)
    == "The second wall is clear. Keep the water in its green band."
  expect advice_after(edit game, 4, false)
    == "Every wall is behind them. Let them drift to the door."
}

test "a barrel that's aground in the last chamber needs water" {
  var stranded = Game(Level { ..undercroft, barrels: [plain(800)] })
  while stranded.barrels[0].x == 800 {
    expect advise(stranded) == "The barrels are aground short of the door. Hold to float them."
    stranded.tick(true)
  }

  expect advise(stranded) == "Every wall is behind them. Let them drift to the door."
}

test "the advice names the wall that's ahead of the barrel" {
  for (x, name) in [(550, "third"), (700, "fourth"), (900, "fifth")] {
    waiting = Game(Level { ..abbots_vault, barrels: [plain(x)] })
    expect advise(waiting) == "Too shallow for the {name} wall. Hold to raise the water."
  }
}

test "a tun is aground short of the door, though the kegs on either side of it are afloat" {
  var game = Game(Level { ..undercroft, barrels: [keg(900), tun(800), keg(700)] })
  while game.water.levels[1] < 35 {
    expect advise(game) == "The barrels are aground short of the door. Hold to float them."
    game.tick(true)
  }

  expect advise(game) == "Every wall is behind them. Let them drift to the door."
}

test "a tun that's been delivered needs no water" {
  var game = Game(Level { ..undercroft, barrels: [tun(crypt.door_x), keg(700)] })
  while game.water.levels[1] < 13 { game.tick(true) }
  expect advise(game) == "Every wall is behind them. Let them drift to the door."
}

test "the advice is for the next barrel to cross, and not for the one behind it" {
  // This wall is clear from 73 for a keg, and from 95 for a tun.
  var keg_first = Game(Level { ..undercroft, barrels: [keg(100), tun(40)] })
  var tun_first = Game(Level { ..undercroft, barrels: [tun(100), keg(40)] })
  expect advice_after(edit keg_first, 4, true)
    == "The first wall is clear. Keep the water in its green band."
  expect advice_after(edit tun_first, 4, true)
    == "Too shallow for the first wall. Hold to raise the water."
}

// Each of these kegs lies on a wall. The first wall's arch is at 100.
fn two_kegs(second_arch: crypt.Height) -> Game {
  walls: List<Wall> = [
    Wall { at: 5, top: 72, arch: 100 },
    Wall { at: 10, top: 72, arch: second_arch },
  ]
  Game(Level { ..undercroft, crypt: Crypt { walls, grates: [0] }, barrels: [keg(475), keg(225)] })
}

test "the warning is for the most strained keg, and then for the one nearest the door" {
  for (second_arch, name) in [(99, "second"), (100, "second"), (101, "first")] {
    var game = two_kegs(second_arch)
    expect advice_after(edit game, 5, true) == "A keg is cracking under the {name} arch. Let go!"
    expect game.barrels.all(it => it.strain > 0)
  }
}

test "the warning stops when the keg is free, or has burst" {
  var game = Game(cooperage)
  expect advice_after(edit game, 5, true) == "A keg is cracking under the first arch. Let go!"
  var held = copy game
  expect advice_after(edit game, 2, false)
    == "The first wall is clear. Keep the water in its green band."
  expect advice_after(edit held, 2, true)
    == "The second wall is clear. Keep the water in its green band."
}

// This works each wall's band out afresh, from the barrels' measures.
fn check_advice(game: Game) {
  said = advise(game)
  left = game.barrels.filter(it => it.is_in_crypt())
  for i, wall in game.water.crypt.walls {
    waiting = left.filter(it => it.x - it.kind.length / 2 < wall.x() + 14)
    kind = waiting.max_by(it => it.x)?.kind else :plain
    (keel, top) = (game.water.levels[i] - kind.draft, game.water.levels[i] + kind.freeboard)
    if said.starts_with("Too shallow for the {ordinal(i)}") { expect keel <= wall.top }
    if said.starts_with("Too high for the {ordinal(i)}") { expect top >= wall.arch }
    if said.starts_with("The {ordinal(i)} wall") { expect keel > wall.top and top < wall.arch }
    if said.starts_with("Every wall") { expect waiting.is_empty() }
  }

  is_any_aground = left.any(it => barrels.level_at(game.water, it.x) <= it.kind.draft)
  if said.contains("the door") { expect said.contains("aground") == is_any_aground }
}

test "the advice is true however a deep crypt is played" (turns: List<u8>) {
  for level in level_numbers(9, 12) {
    var game = Game(level), monk = cellarer.Cellarer()
    for turn, ticks in turns {
      run_ticks(edit game, ticks, turn % 2 == 0)
      check_advice(game)
    }

    // The cellarer carries on, so that some games get as far as the door.
    for _ in 0..60 {
      for _ in 0..50 { monk.play_tick(edit game) }
      check_advice(game)
    }
  }
}
