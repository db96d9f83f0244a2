// How barrels float, drift and burst. A list of them starts with the one that began nearest the
// door, and keeps those that have been delivered or have burst.
import ./crypt { Wall, bay, door_x, wall_thickness }
import ./water { Water }

// A floating barrel has its draft under the surface, and its freeboard above it.
pub table Kind | length: Int | draft: Int | freeboard: Int {
  plain        | 48          | 22         | 16
  tun          | 64          | 34         | 20
  keg          | 32          | 12         | 14
}

pub fn Kind.height(self) -> Int { @draft + @freeboard }

// A barrel whose middle is nearer than this to a wall's is partly over that wall.
pub fn Kind.reach(self) -> Int { (@length + wall_thickness) / 2 }

// These are the lowest and highest levels at which a barrel can cross a wall.
pub fn Kind.lowest_level(self, wall: Wall) -> Int { wall.top + @draft + 1 }
pub fn Kind.highest_level(self, wall: Wall) -> Int { wall.arch - @freeboard - 1 }

pub type Place = Int where 0 <= it <= door_x

// A keg's strain is the number of ticks for which it's been pinned.
pub const bursting_strain = 120
pub type Strain = Int where 0 <= it <= bursting_strain

// `x` is the place of its middle.
pub data Barrel { kind: Kind, x: Place, strain: Strain = 0 }

pub fn plain(x: Place) -> Barrel { Barrel { kind: :plain, x } }
pub fn tun(x: Place) -> Barrel { Barrel { kind: :tun, x } }
pub fn keg(x: Place) -> Barrel { Barrel { kind: :keg, x } }

pub fn Barrel.is_delivered(self) -> Bool { @x == door_x }
pub fn Barrel.is_burst(self) -> Bool { @strain == bursting_strain }
pub fn Barrel.is_in_crypt(self) -> Bool { not @is_delivered() and not @is_burst() }

// Whether its next inch would take it onto, along or off this wall.
pub fn Barrel.is_crossing(self, wall: Wall) -> Bool {
  wall.x() - @kind.reach() <= @x and not @is_past(wall)
}

pub fn Barrel.is_past(self, wall: Wall) -> Bool { wall.x() + @kind.reach() <= @x }

// These are its two ends. The front is the one that's nearer the door.
pub fn Barrel.front(self) -> Int { @x + @kind.length / 2 }
pub fn Barrel.back(self) -> Int { @x - @kind.length / 2 }

pub type Passage = too_shallow | clear | too_high
pub type Motion = drifting | aground | queued | stopped(Passage) | delivered | burst

pub fn passage(water: Water, wall_index: Int, kind: Kind) -> Passage {
  wall = water.crypt.walls[wall_index]
  level = water.levels[wall_index]
  if level < kind.lowest_level(wall) { return :too_shallow }
  if level > kind.highest_level(wall) { return :too_high }
  :clear
}

pub fn level_at(water: Water, x: Place) -> Int { water.levels[water.crypt.chamber_at(x)] }

// No barrel overlaps or has overtaken one that's still in the crypt.
pub fn are_in_line(barrels: [Barrel]) -> Bool {
  every behind in 0..barrels.size {
    every ahead in 0..behind {
      not barrels[ahead].is_in_crypt() or barrels[behind].front() <= barrels[ahead].back()
    }
  }
}

// Returns the nearest barrel in front of this one that's still in the crypt.
pub fn next_ahead(barrels: [Barrel], index: Int) -> Int? {
  for ahead in reverse 0..index {
    if barrels[ahead].is_in_crypt() { return ahead }
  }

  none
}

// Says what a barrel is doing, or what keeps it from moving.
pub fn motion(water: Water, barrels: [Barrel], index: Int) -> Motion {
  require 0 <= index < barrels.size
  claim if are_in_line(barrels) {
    is_unblocked = every ahead in 0..index {
      not barrels[ahead].is_in_crypt() or barrels[index].front() < barrels[ahead].back()
    }

    (result == :drifting)
      == (barrels[index].is_in_crypt() and is_unblocked and has_clearance(water, barrels[index]))
  }

  barrel = barrels[index]
  if barrel.is_delivered() { return :delivered }
  if barrel.is_burst() { return :burst }
  if next_ahead(barrels, index) is some(ahead) and barrels[ahead].back() <= barrel.front() {
    return :queued
  }

  if water.crypt.walls.find_where(wall => barrel.is_crossing(wall)) is some(wall_index) {
    way = passage(water, wall_index, barrel.kind)
    if way != :clear { return :stopped(way) }
  }

  if level_at(water, barrel.x) > barrel.kind.draft { :drifting } else { :aground }
}

// The rule in the brief's terms, apart from how `motion` works it out: there's water under the
// barrel, and at any wall in its way there's room below and above it, judged from both sides.
pub spec fn has_clearance(water: Water, barrel: Barrel) -> Bool {
  (kind, x) = (barrel.kind, barrel.x)
  water.levels[water.crypt.chamber_at(x)] > kind.draft and every i, wall in water.crypt.walls {
    is_in_the_way = x + 1 + kind.length / 2 > wall.at * bay - wall_thickness / 2
      and x - kind.length / 2 < wall.at * bay + wall_thickness / 2
    if is_in_the_way {
      every side in i..=i + 1 {
        water.levels[side] - kind.draft > wall.top
          and water.levels[side] + kind.freeboard < wall.arch
      }
    }
  }
}

// Whether a barrel has an inch to move into, once those ahead of it have made their own moves. A
// keg bursts only as a tick ends, so it's in the way until then.
pub spec fn has_room(before: [Barrel], after: [Barrel], index: Int) -> Bool {
  require 0 <= index < before.size and after.size == before.size

  every ahead in 0..index {
    before[ahead].is_burst()
      or after[ahead].is_delivered()
      or (after[ahead].x - before[index].x) * 2
        > before[ahead].kind.length + before[index].kind.length
  }
}

spec fn has_drifted(water: Water, before: [Barrel], after: [Barrel], index: Int) -> Bool {
  require 0 <= index < before.size and after.size == before.size

  barrel = before[index]
  is_free = barrel.is_in_crypt() and has_room(before, after, index) and has_clearance(water, barrel)
  after[index].x == if is_free { barrel.x + 1 } else { barrel.x }
}

// Moves each barrel that's free an inch toward the door.
pub fn drift(water: Water, edit barrels: List<Barrel>) {
  proved require are_in_line(barrels)
  claim barrels.size == old barrels.size and are_in_line(barrels)
  claim every i, barrel in old barrels {
    barrels[i].kind == barrel.kind and barrels[i].strain == barrel.strain
  }

  // A barrel moves exactly when it has clearance and no other barrel is in its way.
  claim every i in 0..barrels.size { has_drifted(water, old barrels, barrels, i) }

  for i in 0..barrels.size {
    invariant barrels.size == old barrels.size
    invariant every j, barrel in old barrels {
      barrels[j].kind == barrel.kind and barrels[j].strain == barrel.strain
    }

    invariant every waiting in i..barrels.size { barrels[waiting] == (old barrels)[waiting] }
    invariant are_in_line(barrels)
    invariant every done in 0..i { has_drifted(water, old barrels, barrels, done) }

    if motion(water, barrels, i) == :drifting { barrels[i].x += 1 }
  }
}

// Whether any part of a barrel is over any part of this wall.
spec fn is_over_wall(wall: Wall, barrel: Barrel) -> Bool {
  (barrel.x - wall.at * bay).abs() * 2 < barrel.kind.length + wall_thickness
}

fn wall_under(water: Water, barrel: Barrel) -> Int? {
  water.crypt.walls.find_where(wall => (barrel.x - wall.x()).abs() < barrel.kind.reach())
}

// How far a barrel's underside is from the floor. One that's caught partway over a wall rests on
// the wall if the water falls, and is held under by the arch if it rises.
pub fn keel_height(water: Water, barrel: Barrel) -> Int {
  claim never panics

  // No barrel is ever inside the floor, a wall or an arch that it could fit under.
  spec height = barrel.kind.draft + barrel.kind.freeboard
  claim result >= 0
  claim every wall in water.crypt.walls {
    if is_over_wall(wall, barrel) and wall.top + height <= wall.arch {
      wall.top <= result and result + height <= wall.arch
    }
  }

  // One that has clearance floats at its draft, and so does one in the open, unless it's aground.
  spec afloat = water.levels[water.crypt.chamber_at(barrel.x)] - barrel.kind.draft
  claim if has_clearance(water, barrel) { result == afloat }
  claim if not water.crypt.walls.any(wall => is_over_wall(wall, barrel)) {
    result == max(afloat, 0)
  }

  floating = level_at(water, barrel.x) - barrel.kind.draft
  wall_index = wall_under(water, barrel) else return max(floating, 0)
  wall = water.crypt.walls[wall_index]
  max(min(floating, wall.arch - barrel.kind.height()), wall.top)
}

// The rule in the owner's terms: a keg has some of itself over a wall, and no room to float under
// that wall's arch.
pub spec fn is_pinned(water: Water, barrel: Barrel) -> Bool {
  top = water.levels[water.crypt.chamber_at(barrel.x)] + barrel.kind.freeboard
  barrel.kind == :keg
    and barrel.is_in_crypt()
    and any wall in water.crypt.walls { is_over_wall(wall, barrel) and top >= wall.arch }
}

// Returns the wall under whose arch this barrel is pinned.
pub fn pinning_wall(water: Water, barrel: Barrel) -> Int? {
  claim (result is not none) == is_pinned(water, barrel)

  if barrel.kind != :keg or not barrel.is_in_crypt() { return none }
  wall_index = try wall_under(water, barrel)
  highest = barrel.kind.highest_level(water.crypt.walls[wall_index])
  if level_at(water, barrel.x) > highest { wall_index } else { none }
}

pub fn strain_kegs(water: Water, edit barrels: List<Barrel>) {
  claim barrels.size == old barrels.size
  claim every i, barrel in old barrels {
    barrels[i].kind == barrel.kind
      and barrels[i].x == barrel.x
      and barrels[i].strain == barrel.strain + if is_pinned(water, barrel) { 1 } else { 0 }
  }

  for i in 0..barrels.size {
    if pinning_wall(water, barrels[i]) is not none { barrels[i].strain += 1 }
  }
}
