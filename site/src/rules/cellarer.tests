import time { Date }
import ./barrels
import ./crypt { Crypt, Wall }
import ./helpers { game_in, level_number, level_numbers, run_ticks, run_until }
import ./levels
import ./nightly

// The first wall, at 250, is clear from 123 to 183. The second, at 500, is clear from 53 to 83.
fn held_until(second_depth: Int, places: [barrels.Place]) -> Game {
  walls: List<Wall> = [Wall { at: 5, top: 100, arch: 200 }, Wall { at: 10, top: 30, arch: 100 }]
  var game = game_in(Crypt { walls, grates: [0, 1, 2] }, places.map(barrels.plain), cistern: 9000)
  _ = run_until(edit game, true, it => it.water.levels[1] >= second_depth)
  game
}

test "minding the bands, he starts with the barrel that has furthest to go" {
  expect chamber_by_the_bands(held_until(0, [450, 100])) == 0
  expect chamber_by_the_bands(held_until(0, [700, 450])) == 1
  expect chamber_by_the_bands(held_until(0, [700])) == 2
}

test "he stops a rising flood to let a barrel under a low arch" {
  game = held_until(60, [450, 100])
  expect chamber_by_the_bands(game) == 1 and not wants_water(game)
  expect wants_water(held_until(60, [100]))
}

test "he moves his hand at most five times a second, and a player who copies him wins" {
  level = levels.all[each(0..levels.all.size)]
  var his = Game(level), copied = Game(level), monk = Cellarer(), ticks_at_rest = 12
  while not his.is_over() {
    was_holding = monk.is_holding
    monk.play_tick(edit his)
    copied.tick(monk.is_holding)
    if monk.is_holding != was_holding {
      expect ticks_at_rest >= 12
      ticks_at_rest = 0
    }

    ticks_at_rest += 1
  }

  expect copied == his and copied.is_won()
}

test "he delivers every keg without a crack" {
  expect play(level_number(each(9..=12))).barrels.all(it => it.is_delivered() and it.strain == 0)
}

test "he clears the last four crypts with 192, 1,203, 1,697 and 1,719 buckets to spare" {
  games = level_numbers(9, 12).map(play)
  expect games.all(game => game.is_won())
  expect games.map(game => game.water.cistern) == [192, 1203, 1697, 1719]
}

fn play_by(level: Level, ticks_per_move: Int, should_hold: fn(Game) -> Bool) -> Game {
  var game = Game(level)
  for _ in 0..patience_ticks / ticks_per_move {
    is_holding = should_hold(game)
    run_ticks(edit game, ticks_per_move, is_holding)
  }

  game
}

fn is_cracking(game: Game) -> Bool {
  game.barrels.any(it => barrels.pinning_wall(game.water, it) is not none)
}

fn obey_the_caption(game: Game) -> Bool { mind_the_bands(game) and not is_cracking(game) }

fn take_the_hint(game: Game) -> Bool {
  is_low(game, chamber_from_the_front(game)) and not is_cracking(game)
}

test "minding only the bands costs a keg in each of the last three crypts" {
  expect play_by(level_number(each(10..=12)), reaction_ticks, mind_the_bands).bursts() > 0
}

test "obeying the caption, warnings and all, clears neither of the last two" {
  game = play_by(level_number(each(11..=12)), each(6, 12, 20), obey_the_caption)
  expect game.is_over() and not game.is_won()
}

test "the hints' plan clears the last three, even for a slow hand that can't see ahead" {
  expect play_by(level_number(each(10..=12)), each(6, 12, 20), take_the_hint).is_won()
}

fn mix(edit hash: Int, numbers: [Int]) {
  for number in numbers { hash = (hash * 31 + number) % 1_000_000_007 }
}

// This covers the walls, and the water and every barrel after each tick of his game.
fn fingerprint(level: Level) -> Int {
  var game = Game(level), monk = Cellarer(), hash = 0
  for wall in level.crypt.walls { mix(edit hash, [wall.x(), wall.top, wall.arch]) }
  while not game.is_over() {
    monk.play_tick(edit game)
    mix(edit hash, [game.water.cistern, game.water.drain])
    for barrel in game.barrels { mix(edit hash, [barrel.x]) }
  }

  hash
}

// These numbers were taken before there were any tuns or kegs.
test "the first eight crypts, and his games in them, stay the same to the tick" {
  expect level_numbers(1, 8).map(fingerprint)
    == [204674830, 869411619, 461771710, 809528644, 304032684, 879780379, 276797705, 350543409]
}

test "the crypts with kegs, and his games in them, stay the same to the tick" {
  expect level_numbers(9, 12).map(fingerprint) == [944319346, 3566238, 746747489, 170741570]
}

test "a year of nightly crypts, and his games in them, stay the same to the tick" {
  set_time_limit(120s)
  first = Date.parse("2027-01-01") else panic("not a date")
  year = List.filled_by(365, day => first.plus_days(day) else panic("not a date"))
  expect year.sum(date => fingerprint(nightly.level_for(date))) == 185_829_016_780
}
