import ./levels

fn run(edit game: Game, seconds: Int, is_sluice_open: Bool) -> Text {
  for _ in 0..seconds * 60 { game.tick(is_sluice_open) }
  advise(game)
}

test "the advice follows the barrels over a high wall and under a low arch" {
  var game = Game(levels.all[1])
  expect advise(game) == "Too shallow for the first wall. Hold to raise the water."
  expect run(edit game, 7, true) == "The first wall is clear. Keep the water in its green band."
  expect run(edit game, 4, false) == "Too high for the second arch. Let go, and it will drain."
  expect run(edit game, 4, false) == "The second wall is clear. Keep the water in its green band."
  expect run(edit game, 4, false) == "Every wall is behind them. Let them drift to the door."
}

test "a barrel that's aground in the last chamber needs water" {
  var stranded = Game(game.Level { ..levels.all[0], barrels: [800] })
  while stranded.barrels == [800] {
    expect advise(stranded) == "The barrels are aground short of the door. Hold to float them."
    stranded.tick(true)
  }

  expect advise(stranded) == "Every wall is behind them. Let them drift to the door."
}

test "the advice names the wall that's ahead of the barrel" {
  for (x, name) in [(550, "third"), (700, "fourth"), (900, "fifth")] {
    waiting = Game(game.Level { ..levels.all[7], barrels: [x] })
    expect advise(waiting) == "Too shallow for the {name} wall. Hold to raise the water."
  }
}
