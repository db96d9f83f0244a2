// How barrels float and drift. A barrel is just the place of its middle, and a list of them starts
// with the one that's nearest the door.
import ./crypt { Wall, bay, door_x, wall_thickness }
import ./water { Water }

pub const length = 48

// A floating barrel has this much of itself under the surface, and this much above it.
pub const draft = 22
pub const freeboard = 16
pub const height = draft + freeboard

// A barrel whose middle is nearer than this to a wall's is partly over that wall.
pub const reach = (length + wall_thickness) / 2

pub type Place = Int where 0 <= it <= door_x
pub type Passage = too_shallow | clear | too_high
pub type Motion = drifting | aground | queued | stopped(Passage) | delivered

// These are the lowest and highest levels at which a barrel can cross a wall.
pub fn lowest_level(wall: Wall) -> Int { wall.top + draft + 1 }
pub fn highest_level(wall: Wall) -> Int { wall.arch - freeboard - 1 }

pub fn passage(water: Water, wall_index: Int) -> Passage {
  wall = water.crypt.walls[wall_index]
  level = water.levels[wall_index]
  if level < lowest_level(wall) { return :too_shallow }
  if level > highest_level(wall) { return :too_high }
  :clear
}

pub fn level_at(water: Water, x: Place) -> Int { water.levels[water.crypt.chamber_at(x)] }

// Whether a barrel's next inch would take it onto, along or off this wall.
pub fn is_crossing(wall: Wall, x: Place) -> Bool { wall.x() - reach <= x < wall.x() + reach }

// No two barrels overlap, apart from those that have gone out of the door.
pub fn are_in_line(barrels: [Place]) -> Bool {
  every i in 1..barrels.size {
    barrels[i - 1] == door_x or barrels[i] + length <= barrels[i - 1]
  }
}

// Checking neighbors is enough: any two barrels that are still in the crypt are a length apart.
pub proof fn none_overlap(barrels: [Place], ahead: Int, behind: Int) {
  require are_in_line(barrels) and 0 <= ahead < behind < barrels.size
  claim barrels[ahead] == door_x or barrels[ahead] - barrels[behind] >= length

  if ahead + 1 < behind { none_overlap(barrels, ahead, behind - 1) }
}

// Says what a barrel is doing, or what keeps it from moving.
pub fn motion(water: Water, barrels: [Place], index: Int) -> Motion {
  x = barrels[index]
  if x == door_x { return :delivered }
  if index > 0 and barrels[index - 1] < door_x and barrels[index - 1] <= x + length {
    return :queued
  }

  if water.crypt.walls.find_where(wall => is_crossing(wall, x)) is some(wall_index) {
    way = passage(water, wall_index)
    if way != :clear { return :stopped(way) }
  }

  if level_at(water, x) > draft { :drifting } else { :aground }
}

// The rule in the brief's terms, apart from how `motion` works it out: there's water under the
// barrel, and at any wall in its way there's room below and above it, judged from both sides.
pub spec fn has_clearance(water: Water, x: Place) -> Bool {
  water.levels[water.crypt.chamber_at(x)] > draft and every i, wall in water.crypt.walls {
    is_in_the_way = x + 1 + length / 2 > wall.at * bay - wall_thickness / 2
      and x - length / 2 < wall.at * bay + wall_thickness / 2
    if is_in_the_way {
      every side in i..=i + 1 {
        water.levels[side] - draft > wall.top and water.levels[side] + freeboard < wall.arch
      }
    }
  }
}

// Moves each barrel that's free an inch toward the door.
pub fn drift(water: Water, edit barrels: List<Place>) {
  proved require are_in_line(barrels)
  claim barrels.size == old barrels.size and are_in_line(barrels)

  // A barrel moves exactly when it has clearance and no other barrel is in its way.
  claim every i, x in old barrels {
    has_room = x < door_x and (i == 0 or barrels[i - 1] == door_x or x + length < barrels[i - 1])
    barrels[i] == if has_room and has_clearance(water, x) { x + 1 } else { x }
  }

  for i in 0..barrels.size {
    if motion(water, barrels, i) == :drifting { barrels[i] += 1 }
  }
}

// Whether any part of a barrel is over any part of this wall.
spec fn is_over(wall: Wall, x: Place) -> Bool {
  (x - wall.at * bay).abs() * 2 < length + wall_thickness
}

// How far a barrel's underside is from the floor. One that's caught partway over a wall rests on
// the wall if the water falls, and is held under by the arch if it rises.
pub fn keel_height(water: Water, x: Place) -> Int {
  claim never panics

  // No barrel is ever inside the floor, a wall or an arch that it could fit under.
  claim result >= 0
  claim every wall in water.crypt.walls {
    if is_over(wall, x) and wall.top + height <= wall.arch {
      wall.top <= result and result + height <= wall.arch
    }
  }

  // One that has clearance floats at its draft, and so does one in the open, unless it's aground.
  spec afloat = water.levels[water.crypt.chamber_at(x)] - draft
  claim if has_clearance(water, x) { result == afloat }
  claim if not water.crypt.walls.any(wall => is_over(wall, x)) { result == max(afloat, 0) }

  floating = level_at(water, x) - draft
  wall =
    water.crypt.walls.first_where(it => (x - it.x()).abs() < reach) else return max(floating, 0)
  max(min(floating, wall.arch - height), wall.top)
}
