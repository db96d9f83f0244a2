// The stonework of a crypt, which never changes during a game.
//
// Lengths are in inches, measured from the sluice's end and from the floor. Walls stand on a
// coarser grid of bays, and one bucket covers one bay an inch deep.

pub const bay = 50
pub const bays = 22
pub const wall_thickness = 28

// Water that would rise above this runs down the overflow.
pub const brim = 240

// The door is in the middle of the last three bays, where no wall may stand.
pub const door_x = bays * bay - 75

pub type Height = Int where 0 <= it <= brim
pub type WallBay = Int where 2 <= it <= bays - 3

// A wall rises from the floor to `top`, and the vault comes down over it as far as `arch`.
pub data Wall { at: WallBay, top: Height, arch: Height }

pub fn Wall.x(self) -> Int { @at * bay }

// Chamber 0 is under the sluice, and wall n divides chamber n from chamber n + 1. `grates` lists
// the chambers that have a drain in the floor.
pub data Crypt { walls: List<Wall>, grates: List<Int> }
  where are_spaced(walls) and grates.all(chamber => 0 <= chamber <= walls.size)

// Walls are in order, and too far apart for a barrel to touch two at once.
fn are_spaced(walls: [Wall]) -> Bool {
  every later in 0..walls.size {
    every earlier in 0..later { walls[earlier].at + 2 <= walls[later].at }
  }
}

pub fn Crypt.chamber_count(self) -> Int { @walls.size + 1 }

pub fn Crypt.start_bay(self, chamber: Int) -> Int {
  if chamber == 0 { 0 } else { @walls[chamber - 1].at }
}

pub fn Crypt.end_bay(self, chamber: Int) -> Int {
  if chamber == @walls.size { bays } else { @walls[chamber].at }
}

// This is in bays, so it's also the number of buckets that raise the chamber by an inch.
pub fn Crypt.width(self, chamber: Int) -> Int {
  require 0 <= chamber <= @walls.size
  claim 2 <= result <= bays

  @end_bay(chamber) - @start_bay(chamber)
}

pub fn Crypt.chamber_at(self, x: Int) -> Int {
  // The walls before that chamber are just those whose middles x has reached.
  claim 0 <= result <= @walls.size
  claim every i, wall in @walls { (i < result) == (wall.at * bay <= x) }

  @walls.find_where(wall => x < wall.x()) else @walls.size
}

// Counts a chamber's share of the first `count` bays of floor, one bay at a time.
spec fn Crypt.bays_in(self, chamber: Int, count: Int) -> Int {
  require 0 <= count <= bays

  if count == 0 { return 0 }
  @bays_in(chamber, count - 1) + if @chamber_at((count - 1) * bay) == chamber { 1 } else { 0 }
}

// A chamber's width is the floor that lies in it, so the bucket total counts each bay once.
pub proof fn width_is_floor(crypt: Crypt, chamber: Int) {
  require 0 <= chamber <= crypt.walls.size
  claim crypt.width(chamber) == crypt.bays_in(chamber, bays)

  bays_so_far(crypt, chamber, bays)
}

proof fn bays_so_far(crypt: Crypt, chamber: Int, count: Int) {
  require 0 <= chamber <= crypt.walls.size and 0 <= count <= bays
  claim crypt.bays_in(chamber, count)
    == min(count, crypt.end_bay(chamber)) - min(count, crypt.start_bay(chamber))

  if count > 0 { bays_so_far(crypt, chamber, count - 1) }
}
