import ./cellarer
import ./game { Game }

test "the cellarer clears every crypt before its cistern is empty" {
  game = cellarer.play(all[each(0..all.size)])
  expect game.is_won() and game.water.cistern > 0
}

test "no crypt is cleared by just holding the sluice open" {
  var game = Game(all[each(0..all.size)])
  while not game.is_over() { game.tick(true) }
  expect not game.is_won()
}

test "every barrel starts on the floor, clear of the walls and the door" {
  game = Game(all[each(0..all.size)])
  expect game.barrels.all(it => barrels.keel_height(game.water, it) == 0) and game.delivered() == 0
}

test "no arch stays drowned after a flood to the brim" {
  var game = Game(all[each(0..all.size)])
  while game.water.levels[0] < crypt.brim { game.tick(true) }
  var water = copy game.water
  for _ in 0..crypt.brim {
    for grate in game.water.crypt.grates { _ = water.sink(grate) }
  }

  for wall in 0..water.crypt.walls.size {
    expect barrels.Kind.all.all(kind => barrels.passage(water, wall, kind) == :too_shallow)
  }
}

test "no two crypts share a name, since records are kept by it" {
  expect Set.of(all.map(level => level.name)).size == 8 and all.size == 8
}
