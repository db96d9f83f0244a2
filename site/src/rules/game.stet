// A game in one crypt. It advances in fixed ticks, and its only input is whether the sluice is
// open.
import ./barrels { Motion, Place, are_in_line }
import ./crypt { Crypt, door_x }
import ./water { Buckets, Water }

pub const ticks_per_second = 60

// These are in buckets a tick. Every grate drains at the same rate.
const sluice_rate = 8
const grate_rate = 1

pub data Level { name: Text, hint: Text, crypt: Crypt, cistern: Buckets, barrels: List<Place> }
  where are_in_line(barrels)

pub type Game {
  pub readonly water: Water,
  pub readonly barrels: List<Place>,
  // Water moves a whole inch at a time, so the sluice and each grate run a little ahead of their
  // rates, and then wait. These say by how many buckets. They last between presses, or quick taps
  // would move more water than a steady hand.
  sluice_lead: Int = 0,
  grate_leads: List<Int>,
}
  claim are_in_line(@barrels)

pub fn Game.new(level: Level) -> Game {
  claim result.water.total == level.cistern and result.water.cistern == level.cistern
  claim result.water.crypt == level.crypt and result.barrels == level.barrels
  claim result.water.levels.all(inches => inches == 0)

  Game {
    water: Water(level.crypt, level.cistern),
    barrels: level.barrels,
    grate_leads: List.filled(level.crypt.grates.size, 0),
  }
}

pub fn Game.delivered(self) -> Int { @barrels.count(x => x == door_x) }

pub fn Game.is_won(self) -> Bool {
  claim result == @barrels.all(x => x == door_x)

  @delivered() == @barrels.size
}

pub fn Game.is_over(self) -> Bool {
  claim result == not (@water.cistern > 0 and @barrels.any(x => x < door_x))

  @is_won() or @water.cistern == 0
}

// A barrel in a queue counts as drifting if the head of its queue is.
pub fn Game.motion(self, barrel: Int) -> Motion {
  motion = barrels.motion(@water, @barrels, barrel)
  if motion == :queued and @motion(barrel - 1) == :drifting { :drifting } else { motion }
}

pub fn Game.tick(edit self, is_sluice_open: Bool) {
  claim @water.total == old @water.total and @water.crypt == old @water.crypt

  // Nothing more is delivered once the cistern is empty, and a win keeps the water that it had.
  claim if old @water.cistern == 0 or old @is_won() { identical(self, old self) }

  // Only holding the sluice open spends water, and none ever comes back.
  claim @water.cistern <= old @water.cistern
  claim is_sluice_open or @water.cistern == old @water.cistern

  // Holding never lowers a chamber, and letting go never raises one.
  claim every i, level in old @water.levels {
    if is_sluice_open { @water.levels[i] >= level } else { @water.levels[i] <= level }
  }

  // Water leaves only through a grate, and only over the walls that it tops.
  claim every i, level in old @water.levels {
    if @water.levels[i] < level { can_drain_to(@water.crypt, i, @water.levels[i]) }
  }

  // Water reaches a chamber only once it's at the top of every wall on the way from the sluice.
  claim every i, level in old @water.levels {
    if @water.levels[i] > level {
      every wall in 0..i { @water.levels[wall] >= @water.crypt.walls[wall].top }
    }
  }

  // No barrel is lost, goes backward, jumps, or moves without clearance.
  claim @barrels.size == old @barrels.size
  claim every i, x in old @barrels {
    @barrels[i] == x or (@barrels[i] == x + 1 and barrels.has_clearance(@water, x))
  }

  // Until the game is over, every barrel that has room and clearance does move.
  claim every i, x in old @barrels {
    has_room = i == 0 or @barrels[i - 1] == door_x or x + barrels.length < @barrels[i - 1]
    is_free = x < door_x and has_room and barrels.has_clearance(@water, x)
    if is_free and not old @is_over() { @barrels[i] == x + 1 }
  }

  if @is_over() { return }
  if is_sluice_open {
    flood(edit @water, edit @sluice_lead)
  } else {
    ebb(edit @water, edit @grate_leads)
  }

  barrels.drift(@water, edit @barrels)
}

// Whether this chamber has a grate, or a way to one with no wall that's higher than `level`.
spec fn can_drain_to(crypt: Crypt, chamber: Int, level: Int) -> Bool {
  any grate in crypt.grates {
    every i, wall in crypt.walls { (chamber <= i) == (grate <= i) or wall.top <= level }
  }
}

fn flood(edit water: Water, edit lead: Int) {
  lead -= sluice_rate
  while lead < 0 and water.cistern > 0 { lead += water.pour() }
}

fn ebb(edit water: Water, edit leads: List<Int>) {
  for grate in 0..leads.size {
    leads[grate] -= grate_rate

    // A dry grate can't save up its turns for later.
    if leads[grate] < 0 {
      drained = water.sink(water.crypt.grates[grate])
      leads[grate] = max(leads[grate] + drained, 0)
    }
  }
}
