// Where things are in the picture, which is a slice through the abbey's yard and what's under it.
// One of its units is an inch.
import ../rules/crypt { Crypt, bay, bays, wall_thickness }

pub const width = 1200.0
pub const height = 620.0

pub const ground = 150.0
pub const vault_crown = 176.0
pub const vault_foot = 268.0
pub const floor = 540.0

pub const left = 50.0
pub const right = left + F64(bays * bay)
pub const half_wall = F64(wall_thickness) / 2.0

pub data Rect { x: F64, y: F64, width: F64, height: F64 }

pub const cistern = Rect { x: 62.0, y: 58.0, width: 176.0, height: 84.0 }
pub const drain = Rect { x: left, y: 564.0, width: right - left + 30.0, height: 44.0 }

pub const spout_x = 84.0
pub const spout_y = 222.0
pub const overflow_x = right + 22.0

pub fn x(inches: Int) -> F64 { left + F64(inches) }
pub fn y(inches: Int) -> F64 { floor - F64(inches) }

// Returns the left and right sides of the open space in a chamber.
pub fn sides(crypt: Crypt, chamber: Int) -> (F64, F64) {
  from = if chamber == 0 { left } else { x(crypt.start_bay(chamber) * bay) + half_wall }
  to = if chamber == crypt.walls.size { right } else { x(crypt.end_bay(chamber) * bay) - half_wall }
  (from, to)
}

pub fn grate_x(crypt: Crypt, chamber: Int) -> F64 {
  (from, to) = sides(crypt, chamber)
  (from + to) / 2.0
}
