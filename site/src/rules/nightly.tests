import ./game { Game }

fn check(date: Date) {
  level = level_for(date)
  cleared = cellarer.play(level)
  expect cleared.delivered() == 8 and cleared.water.cistern * 7 > level.cistern

  var held = Game(level)
  while not held.is_over() { held.tick(true) }
  expect not held.is_won()
}

fn day(text: Str) -> Date { Date.parse(text) else panic("not a date") }

test "each night's crypt can be cleared with water to spare, but not by just holding" {
  check(day("2027-01-01").plus_days(each(0..60)) else panic("not a date"))
}

test "a clock that's badly wrong still gets a crypt" {
  check(day(each("1969-12-31", "1970-01-01", "9999-12-31")))
}

expect level_for(day("2027-03-01")).crypt != level_for(day("2027-03-02")).crypt
