// The stonework of a crypt, which never changes during a game.
//
// Lengths are in inches, measured from the sluice's end and from the floor. Walls stand on a
// coarser grid of bays, and one bucket covers one bay an inch deep.

pub const bay = 50
pub const bays = 22
pub const wall_thickness = 28

// Water that would rise above this runs down the overflow.
pub const brim = 240

// The door is in the middle of the last three bays, where no wall may stand.
pub const door_x = bays * bay - 75

pub type Height = Int where 0 <= it <= brim
pub type WallBay = Int where 2 <= it <= bays - 3

// A wall rises from the floor to `top`, and the vault comes down over it as far as `arch`.
pub data Wall { at: WallBay, top: Height, arch: Height }

pub fn Wall.x(self) -> Int { @at * bay }

// Chamber 0 is under the sluice, and wall n divides chamber n from chamber n + 1. `grates` lists
// the chambers that have a drain in the floor.
pub data Crypt { walls: List<Wall>, grates: List<Int> }
  where are_spaced(walls) and grates.all(chamber => 0 <= chamber <= walls.size)

// Walls are in order, and too far apart for a barrel to touch two at once.
fn are_spaced(walls: [Wall]) -> Bool {
  every later in 0..walls.size {
    every earlier in 0..later { walls[earlier].at + 2 <= walls[later].at }
  }
}

pub fn Crypt.chamber_count(self) -> Int { @walls.size + 1 }

pub fn Crypt.start_bay(self, chamber: Int) -> Int {
  if chamber == 0 { 0 } else { @walls[chamber - 1].at }
}

pub fn Crypt.end_bay(self, chamber: Int) -> Int {
  if chamber == @walls.size { bays } else { @walls[chamber].at }
}

// This is in bays, so it's also the number of buckets that raise the chamber by an inch.
pub fn Crypt.width(self, chamber: Int) -> Int {
  require 0 <= chamber <= @walls.size
  claim 2 <= result <= bays

  @end_bay(chamber) - @start_bay(chamber)
}

pub fn Crypt.chamber_at(self, x: Int) -> Int {
  // The walls before that chamber are just those whose middles x has reached.
  claim 0 <= result <= @walls.size
  claim every i, wall in @walls { (i < result) == (wall.at * bay <= x) }

  @walls.find_where(wall => x < wall.x()) else @walls.size
}

// Whether this chamber has a grate, or a way to one with no wall that's higher than `level`.
pub spec fn Crypt.can_drain_to(self, chamber: Int, level: Int) -> Bool {
  any grate in @grates {
    every i, wall in @walls { (chamber <= i) == (grate <= i) or wall.top <= level }
  }
}

// Water can't drain from a chamber below this. It's 0 with a grate, and the brim if none has one.
pub fn Crypt.lowest_way_out(self, chamber: Int) -> Height {
  claim every level in 0..brim { @can_drain_to(chamber, level) == (result <= level) }

  var lowest: Height = brim
  for grate in @grates { lowest = min(lowest, @highest_wall_between(chamber, grate)) }

  lowest
}

fn Crypt.highest_wall_between(self, one: Int, other: Int) -> Height {
  claim every i, wall in @walls { (one <= i) == (other <= i) or wall.top <= result }
  claim result == 0 or any i, wall in @walls { (one <= i) != (other <= i) and wall.top == result }

  var highest: Height = 0
  for i, wall in @walls {
    if min(one, other) <= i < max(one, other) { highest = max(highest, wall.top) }
  }

  highest
}

// Neighbors have the same way out, unless it's lower than the wall between them.
pub proof fn ways_out_agree(crypt: Crypt, wall: Int) {
  require 0 <= wall < crypt.walls.size

  spec top = crypt.walls[wall].top
  spec near = max(crypt.lowest_way_out(wall), top)
  spec far = max(crypt.lowest_way_out(wall + 1), top)
  claim near == far

  prove crypt.can_drain_to(wall, min(near, far)) == crypt.can_drain_to(wall + 1, min(near, far))
}

// Counts a chamber's share of the first `count` bays of floor, one bay at a time.
spec fn Crypt.bays_in(self, chamber: Int, count: Int) -> Int {
  require 0 <= count <= bays

  if count == 0 { return 0 }
  @bays_in(chamber, count - 1) + if @chamber_at((count - 1) * bay) == chamber { 1 } else { 0 }
}

// A chamber's width is the floor that lies in it, so the bucket total counts each bay once.
pub proof fn width_is_floor(crypt: Crypt, chamber: Int) {
  require 0 <= chamber <= crypt.walls.size
  claim crypt.width(chamber) == crypt.bays_in(chamber, bays)

  bays_so_far(crypt, chamber, bays)
}

proof fn bays_so_far(crypt: Crypt, chamber: Int, count: Int) {
  require 0 <= chamber <= crypt.walls.size and 0 <= count <= bays
  claim crypt.bays_in(chamber, count)
    == min(count, crypt.end_bay(chamber)) - min(count, crypt.start_bay(chamber))

  if count > 0 { bays_so_far(crypt, chamber, count - 1) }
}
