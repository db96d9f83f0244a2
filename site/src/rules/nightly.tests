import ./game { Game }

fn check(date: Date) {
  level = level_for(date)
  cleared = cellarer.play(level)
  expect cleared.delivered() == 8 and cleared.water.cistern * 7 > level.cistern

  var held = Game(level)
  expect held.barrels.all(it => barrels.keel_height(held.water, it) == 0)
  while not held.is_over() { held.tick(true) }
  expect not held.is_won()
}

fn day(text: Str) -> Date { Date.parse(text) else panic("not a date") }

test "each night's crypt can be cleared with water to spare, but not by just holding" {
  check(day("2027-01-01").plus_days(each(0..365)) else panic("not a date"))
}

test "a clock that's badly wrong still gets a crypt" {
  check(day(each("1969-12-31", "1970-01-01", "9999-12-31")))
}

expect level_for(day("2027-03-01")).crypt != level_for(day("2027-03-02")).crypt

// Records are kept by date, so a change to the digging would leave them on a different crypt.
test "a date always gets the same crypt" {
  level = level_for(day("2027-03-01"))
  expect level.crypt.walls.map(wall => (wall.at, wall.top, wall.arch))
    == [(5, 25, 83), (9, 106, 171), (14, 47, 112), (19, 130, 197)]
  expect level.cistern == 14_900
  expect level.barrels == [850, 800, 400, 350, 300, 200, 100, 50].map(plain)
}
